# Reviews

## 2027-01-07, of 73342af

I found no wrong count, lost data or way past the sign-in. There are three small bugs, each of which
needs a very large catalog and ends in an error rather than a wrong answer.

### What I tried
All of this was on the built server, on 4 cores with 24 GB.
- 15,000 random searches against a model of my own, while products and bands changed and the server
  was killed. Products, their order, counts, bands and suggestions' totals all agreed.
- Numbers and bands at their limits, options that look like filters, bad queries and bodies, and
  names in a dozen scripts.
- A stranger and a clerk on the routes that write, repeats, 16 callers at once, and six kills during
  13,600 writes.
- Each data file cut short or missing, a linked data folder, and two servers on one folder. The
  server had every product, or else refused to start.
- Up to 1,000,000 products, 150,000 with 100 attributes each, and 1,900 inherited attributes of 1,000
  options each.

### Bugs, worst first
1. **Among a million products, a search with a typo gets 507 and no suggestion.**
   - Input: 1,000,000 products in 50 categories, with SKUs `SKU-0` and up, names like "Cordless
     hammer drill with case model 123456", five numbers and a choice. Then
     `GET /search?q=cordless+hammer+drll`.
   - Right: a total of 0, and a suggestion to drop `drll`, as 900,000 of those products give. NOTES.md
     limits products only by memory, and the server held 1.4 GB. README.md gives 256 MiB as a limit on
     replies, and this one is about 200 bytes.
   - Seen: 507 `over_memory`, three times out of three, also after a restart. `q=hammer+drll` is
     answered, and so is `q=cordless+hammer+drill`, which finds them all.
2. **A large category gets 500 now and then, below the size that README.md gives.**
   - Input: a chain of five categories, each with 100 choices of 1,000 options of 200 bytes. Then
     `GET /categories/KEY` for the lowest, whose reply is 101 MB.
   - Right: 200, since README.md says that a category can't be shown at about 120 MB. A `PATCH` of it
     with `{}` does get the whole reply.
   - Seen: 500 `over_cpu`, 9 times in 20. It depends on the machine's speed at the time. With 1,900
     inherited choices of 1,000 options of 20 bytes (43 MB), it failed in one run and not in the next.
3. **A repeated write doesn't get the first reply if that was over 1 MiB.**
   - Input: a category that has 50 choices of 1,000 options of 20 bytes. Send `POST /categories` for a
     subcategory twice, with the same `idempotency-key`.
   - Right: the same 201, since README.md says that such a repeat "gets the first reply".
   - Seen: 201, and then 409 `already_done`. Nothing is written twice. With 40 choices it's right.

### For the owner to decide
These follow README.md and NOTES.md, or aren't covered by them, but could hurt a user.
- **Changing a unit relabels every number without warning.** Redefine `price` from USD to EUR, and a
  product at 25 is now 25 EUR, though other changes that would spoil a product are refused.
- **Of two clerks who revise one product, the later silently undoes the other's change.** Likewise a
  manager who mends a label, and doesn't send `bands` again, loses the bands.
- **A shopper's range can make a manager's bands odd.** With `..25`, `25..50`, `50..100` and `100..`,
  `filter=price:25` lists `25.000001..50`. Bands of single numbers, such as `12` and `18`, likewise
  give the gap `18.000001..`.
- **Chosen ranges that overlap aren't listed as they were sent.** `price:10..30` with `price:20..40`
  lists `10..20`, `20..30` and `30..40`, so a page can't undo either by its listed value.
- **A misspelled parameter is ignored.** `/search?filters=price:25` finds everything, though a
  misspelled field in a body gets 400. A damaged `from` gives the first page of a list again.
- **Some ways of writing a number find the wrong size, or miss the right one.** `5mm` finds
  "Rod .5mm" and `0.5mm` doesn't. `1000` doesn't find "Rope 1,000 ft".

## 2027-01-07, a second look, of f636cdc

The code is the same as above, and I didn't repeat that review. I found one more bug, which needs a
tree near the quotas and ends in an error. I found no wrong count, and no write was lost to a kill
or a refused disk write.

### What I tried
All of this was on the built server, on 4 cores with 24 GB.
- 30,000 random writes against a model of my own: moves, attachments, deletions, and attributes
  changed from one kind to another, with restarts. Each was accepted just when it should be, and
  what replies showed of categories and products agreed. After each of 400 rounds of 16 writes at
  once, the catalog still kept its rules.
- 10,900 random names of awkward characters, each as a product, a category and an option. Each was
  found by its own text, and 11,400 suggestions gave their totals when followed.
- Clerks, shoppers, a second manager's change and SIGTERM, during a change that takes 15 s.
- A data file that can't grow, memory filled until writes were refused, and the data folder removed
  or replaced while in use. Also 20 stops during 71,600 large writes, as the log was being rewritten.
- Bands of skewed and tied numbers, the ranking of facets, ties among suggestions, the largest pages,
  100,000 products in each of four languages, and 48 long searches at once.

### Bugs
1. **A long change to the tree is thrown away if a clerk saves a product meanwhile.**
   - Input: the tree of test/largest_tree.py. That's a chain of 18 categories with 100 attributes
     each, and under it `department`, with 100 of its own and 9,970 subcategories of one product
     each. Send `PATCH /categories/department` with `{"parent":null}`. One second later, a clerk
     posts one product in an unrelated category.
   - Right: 200 for the move, and then 201. NOTES.md says "Other writes wait while a manager's change
     is checked against the products", and README.md says that this move takes 16 s. With no other
     write it does get 200, in 13 to 16 s.
   - Seen: the clerk waits 10 s and gets 201. The move gets 503, "it can't be done now", after 12 to
     15 s, and isn't saved. That was so three times out of three, and with the clerk 4 s late. While
     clerks kept working it failed at every try, and held them up for 10 s each time, though its
     `retry-after` says to try again in a second.

### For the owner to decide
These follow README.md and NOTES.md, or aren't covered by them, but could hurt a user.
- **A number and its unit can match different attributes.** `q=18 V drill` finds a 230 V drill whose
  price is 18 USD, though `18V drill` doesn't. `q=-18 °C` finds a cabinet of +18 °C, and misses the
  freezer of -18.
- **As memory fills, searches stop well before writes do.** With `STET_MEMORY=256M`, `q=drill` got
  503 from 160,000 products on, and a search of everything from 180,000, also after a restart. Clerks
  got 201 until 209,000, and `/healthz` still said ok at 200,000.
- **Names that aren't ASCII make a search several times slower than README.md's figures.** Among
  100,000 products, a word that finds them all took 0.25 s in English, 1.1 s in Russian, and 1.3 s
  with Korean names of 64 characters. The ticket on words asked for under a second.
- **A caller may use only 100,000 idempotency keys a day.** An import's next write with a key gets
  429, with a `retry-after` of nearly 24 hours. README.md doesn't give this limit.
- **A page of 200 products of 1 MB each can't be had,** though README.md says that anyone may ask for
  one. `limit=100` is answered, and `limit=120` gets 507.
- **The order of the filters can change which suggestions are given.** Take yes/no attributes `a` to
  `d`, and six products that are each false for a different pair. Filtering all four for true
  suggests dropping a+b, a+c or a+d. The same filters in reverse suggest b+a, c+a or c+b.
- **A popular number can swallow all those below it.** With prices of 1 to 12, fifty of 20, and 21 to
  58, the bands are `..21` (62) and four of about 10. The twelve cheap ones get no band of their own.
- **If the data folder is replaced while in use, `/healthz` stays ok** while writes get 503. In two
  runs of four, the first writes (1 and 6) still got 201, and were saved only in the folder that had
  been moved away.
- **Thai isn't split into words either,** so `ไม้` doesn't find "เก้าอี้ไม้". NOTES.md names only
  Chinese and Japanese.
