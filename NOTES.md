# Notes

## Open questions about the spec
- Should a repeated write get its first reply even when memory is short? The ticket on faults asks
  for any reply of up to 4 MiB. But while memory is over half full, the store keeps none of over
  2,000 bytes, and has no setting for that. The repeat then gets 409, and nothing is written twice.
  That's left as it is, since keeping more would soon leave no room for products.

## Rules that must always hold
1. Another choice in the same facet never loses me a product, and a choice in a new facet never adds
   one.
2. The count beside a value is the number of products that have it and pass all my other filters.
3. Numeric bands never overlap, and every matching product that has the number is in one of them.
4. If I follow a suggestion, sending its `q` when it has one, I get as many products as I was told,
   and never none.
5. A category has every attribute of the categories above it, and is never inside itself.
6. Every product fits its category: it has what's required, and nothing that the category lacks or
   an attribute doesn't allow. No change to the tree or an attribute breaks that.
7. Only managers change the tree and the attributes, only staff change products, and a change that
   was acknowledged survives a crash.
8. Every product is found by its own name, and by its own SKU, typed exactly.
9. No accepted change makes a category that required 100 attributes or fewer require more than 100,
   counting its own and inherited ones, each once.
10. Words always go by the catalog as it is now. No product is found by a name, label, unit, option
    or category that no longer describes it, or missed for one that does.
11. Products whose name and SKU alone match every word are all found, and come first, by name and
    then SKU.
12. Setting, changing or removing bands never changes which products a search finds, or their order.
13. A number without `bands` is cut by the service, also in a catalog saved before there were any.
14. A manager's change that would be accepted alone is never refused just because other writes are
    waiting for it.
15. No accepted change brings in a name, label, unit or option with nothing to see in it.

## Other rules
- Each manager and clerk has a token that the operator sets, and shoppers need none. A manager may
  also do a clerk's work.
- A manager's change that would leave a product unfit is refused, as when an attribute that's in use
  is detached.
- An attribute has one meaning. It's defined once and attached where it's wanted, so that a search
  over several categories can count it.
- Redefining an attribute with an option respelled counts as removing that option. If it's in use, a
  manager has to add the new one, have each product revised, and then remove the old.
- Price isn't built in. A store attaches it to its top category as a number, like any other.
- Keys and SKUs never change. Keys have lower-case letters and SKUs have capitals, so that no two
  differ only in case.
- When an attribute is created or redefined, two options get 400 if they're the same once case and
  invisible characters are ignored, a run of spaces of any kind counts as one, and spaces at either
  end are dropped. Accents make options different, and a clerk has to spell one exactly. Invisible
  means Unicode's default-ignorable characters, such as a zero-width space or a soft hyphen.
- A name, a label, a unit or a new option gets 400 if it's sent with a control character: one below
  the space, or from U+007F to U+009F. So does a blank one, which has only spaces and invisible
  characters. Beside a visible character, those are allowed. An option that was saved blank or with
  a control character may be kept and used, and may stand beside its mended spelling.
- A number has at most 9 digits before the point and 6 after. One with more is refused, not rounded.
- Changing an attribute's unit doesn't convert its numbers.
- An attribute may be attached again below where it's inherited, to require it there, but that can't
  make a required one optional.
- A change that would raise the number of attributes that any category requires to more than 100
  gets 409. A category that was saved with more stays so until a manager mends it. Meanwhile it may
  be changed in any way that doesn't raise the number, and be given a subcategory.
- A category can be deleted once it's empty, and an attribute once it's attached nowhere.
- A product is in one category, which needn't be a leaf. A PUT replaces all of it, and of two PUTs
  the later wins.
- Other writes wait while a manager's change is checked and saved, for up to a day. Searches don't.
- A product that lacks an attribute fails any filter on it, and is in none of its bands.
- A search offers any attribute that its results have, even one that's attached further down.
- Facets that are in use come first. The rest are ranked by how many results one choice is likely to
  rule out, and one that can't narrow the results is left out.
- A value with a count of 0 is listed only if it's selected. Options are listed by count.
- Where a manager has set no bands, up to 8 different numbers get a band each. More are cut at round
  numbers into up to 5 bands of similar counts, and the first and last are open-ended.
- A manager's bands are 1 to 20 texts, so the JSON number 18 gets 400 where "18" is a band. The same
  band twice is an overlap. `"bands":null` on a number is the same as leaving it out.
- A range that the shopper chose stays as a band, and chosen ranges that overlap are split where
  either ends. That's so among a manager's bands too, which keep only what's outside those ranges.
- A filter on an attribute or an option that doesn't exist gets 400. One that no product in the
  category has just matches nothing.
- Up to 3 suggestions are given, each of which drops the fewest words that it can, and then the
  fewest whole facets. The most results come first, and ties go by the dropped words as a sorted
  list, and then by the dropped facets.
- The category is dropped only if the search finds nothing even with no filters. Words are dropped
  only if together they find nothing in the whole catalog, and the category is then kept if it has
  any product.
- `q` may have 200 bytes. A suggestion's can be longer, since words are spelled out (a Korean
  syllable takes up to 9 bytes), so a longer one is accepted if it's written as a suggestion writes
  it and its words find a product.
- Keys, options that a product doesn't have, and labels other than those of its true yes/no
  attributes never match a word. Words don't select any facet value.
- A unit's words are counted as they're split, so m/m and o'clock aren't one word and % is none,
  while °C is the word "c". Zero isn't negative, so it gives words.
- Words match without regard to case, accents (even those of ø and ł) or invisible characters.
  Apart from the cases in README.md, punctuation and symbols such as ™ only part words, so a `q` of
  nothing else matches everything.
- Only ' and ’ are apostrophes, so ‘ and ʼ part words. The full-width ． counts as a point. A fraction
  or a power, such as ½ or ², isn't a digit.
- Chinese and Japanese aren't split into words.
- Quotas: 2,000 attributes with 1,000 options each; 10,000 categories, 20 levels deep, with 100
  attributes of their own; 100 attributes on a product, with 50 options each; 200 bytes for a name.
  Products are limited only by memory, and replies have no quota on bytes.
