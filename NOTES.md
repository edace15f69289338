# Notes

## Rules that must always hold
1. Another choice in the same facet never loses me a product, and a choice in a new facet never adds
   one.
2. The count beside a value is the number of products that have it and pass all my other filters.
3. Numeric bands never overlap, and every matching product that has the number is in one of them.
4. If I follow a suggestion, sending its `q` when it has one, I get as many products as I was told,
   and never none.
5. A category has every attribute of the categories above it, and is never inside itself.
6. Every product fits its category: it has what's required, and nothing that the category lacks or
   an attribute doesn't allow. A manager's change that would break that is refused, as when an
   attribute that's in use is detached.
7. Only managers change the tree and the attributes, only staff change products, and a change that
   was acknowledged survives a crash.
8. Every product is found by its own name, and by its own SKU, typed exactly.
9. A change that would raise the number of attributes that any category requires to more than 100
   gets 409. Its own and its inherited ones count, each once. A category that was saved with more
   may be changed in any way that doesn't raise the number, and may be given a subcategory.
10. Words always go by the catalog as it is now. No product is found by a name, label, unit, option
    or category that no longer describes it, or missed for one that does.
11. Products whose name and SKU alone match every word are all found, and come first, by name and
    then SKU.
12. Setting, changing or removing bands never changes which products a search finds, or their order.
13. A manager's change that would be accepted alone is never refused just because other writes are
    waiting for it. They wait until it's checked and saved, and searches don't wait at all.
14. A name, a label, a unit or a new option gets 400 if it has a control character (one below the
    space, or from U+007F to U+009F), or if it has only spaces and invisible characters. Invisible
    means Unicode's default-ignorable characters, such as a zero-width space or a soft hyphen, which
    are allowed beside a visible one. An option that was saved with either fault may be kept and
    used, and may stand beside its mended spelling.

## Other rules

### The catalog
- An attribute has one meaning. It's defined once and attached where it's wanted, so that a search
  over several categories can count it. Price is a number like any other.
- An attribute may be attached again below where it's inherited, to require it there, but that can't
  make a required one optional.
- Redefining an attribute converts no value, so a number stays the same when its unit changes. An
  option is shown in a list just while its attribute is `multiple`.
- Respelling an option counts as removing it. If it's in use, a manager has to add the new one, have
  each product revised, and then remove the old.
- When an attribute is created or redefined, two options get 400 if they're the same once case and
  invisible characters are ignored, a run of spaces of any kind counts as one, and spaces at either
  end are dropped. Accents make options different, and a clerk has to spell one exactly.
- Keys and SKUs never change. Keys have lower-case letters and SKUs have capitals, so that no two
  differ only in case.
- A category can be deleted once it's empty, and an attribute once it's attached nowhere.
- A product is in one category, which needn't be a leaf. A PUT replaces all of it, and of two PUTs
  the later wins.

### Filters and facets
- A filter on an attribute or an option that doesn't exist gets 400. One that no product in the
  category has just matches nothing.
- A product that lacks an attribute fails any filter on it, and is in none of its bands.
- A search offers any attribute that its results have, even one that's attached further down.
- Facets that are in use come first. The rest are ranked by how many results one choice is likely to
  rule out, and one that can't narrow the results is left out. Options are listed by count.
- Where a manager has set no bands, up to 8 different numbers get a band each. More are cut at round
  numbers into up to 5 bands of similar counts, and the first and last are open-ended.
- A manager's bands are written as in a filter, in any order, and replies show them lowest first.
  They're texts, so the JSON number 18 gets 400 where "18" is a band. An empty list gets 400, as
  does an overlap, such as the same band twice. `"bands":null` is the same as leaving it out.
- A range that the shopper chose stays as a band, and a manager's bands keep only what's outside it.
  Chosen ranges that overlap each other are split where either ends.

### Suggestions
- Up to 3 are given, each of which drops the fewest words that it can, and then the fewest whole
  facets. The most results come first. Ties go by the dropped words as a sorted list, and then by
  the dropped facets, which are listed in the order in which their filters were sent.
- When words are dropped, the category is kept if it has any product.
- A suggestion's `q` can be over 200 bytes, since its words are spelled out (a Korean syllable takes
  up to 9 bytes). So a longer `q` is accepted, up to 2,200 bytes, if it's written as a suggestion
  writes it and its words find a product.

### Words
- Keys, options that a product doesn't have, and labels other than those of its true yes/no
  attributes never match a word. Words don't select any facet value.
- A number gives no words if it's negative, or if its unit is missing or isn't one word. A unit's
  words are counted as they're split, so m/m and o'clock aren't one word and % is none, while °C is
  the word "c". Zero isn't negative.
- An apostrophe between two letters is ignored, so Men's is the word "mens". In a name, a label or
  an option, the pieces count too, so `neill` finds O'Neill.
- Besides its pieces, a whole SKU without its - and _ is a word, so `ab123` finds AB-123.
- Words match without regard to case, accents (even those of ø and ł) or invisible characters.
  Symbols such as ™ part words as punctuation does, so a `q` of nothing else matches everything.
- Only ' and ’ are apostrophes, so ‘ and ʼ part words. The full-width ． counts as a point. A
  fraction or a power, such as ½ or ², isn't a digit.
