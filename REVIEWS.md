# Reviews

## 2027-01-07, of 73342af

I found no wrong count, lost data or way past the sign-in. There are three small bugs, each of which
needs a very large catalog and ends in an error rather than a wrong answer.

### What I tried
All of this was on the built server, on 4 cores with 24 GB.
- 15,000 random searches against a model of my own, while products and bands changed and the server
  was killed. Products, their order, counts, bands and suggestions' totals all agreed.
- Numbers and bands at their limits, options that look like filters, bad queries and bodies, and
  names in a dozen scripts.
- A stranger and a clerk on the routes that write, repeats, 16 callers at once, and six kills during
  13,600 writes.
- Each data file cut short or missing, a linked data folder, and two servers on one folder. The
  server had every product, or else refused to start.
- Up to 1,000,000 products, 150,000 with 100 attributes each, and 1,900 inherited attributes of 1,000
  options each.

### Bugs, worst first
1. **Among a million products, a search with a typo gets 507 and no suggestion.**
   - Input: 1,000,000 products in 50 categories, with SKUs `SKU-0` and up, names like "Cordless
     hammer drill with case model 123456", five numbers and a choice. Then
     `GET /search?q=cordless+hammer+drll`.
   - Right: a total of 0, and a suggestion to drop `drll`, as 900,000 of those products give. NOTES.md
     limits products only by memory, and the server held 1.4 GB. README.md gives 256 MiB as a limit on
     replies, and this one is about 200 bytes.
   - Seen: 507 `over_memory`, three times out of three, also after a restart. `q=hammer+drll` is
     answered, and so is `q=cordless+hammer+drill`, which finds them all.
2. **A large category gets 500 now and then, below the size that README.md gives.**
   - Input: a chain of five categories, each with 100 choices of 1,000 options of 200 bytes. Then
     `GET /categories/KEY` for the lowest, whose reply is 101 MB.
   - Right: 200, since README.md says that a category can't be shown at about 120 MB. A `PATCH` of it
     with `{}` does get the whole reply.
   - Seen: 500 `over_cpu`, 9 times in 20. It depends on the machine's speed at the time. With 1,900
     inherited choices of 1,000 options of 20 bytes (43 MB), it failed in one run and not in the next.
3. **A repeated write doesn't get the first reply if that was over 1 MiB.**
   - Input: a category that has 50 choices of 1,000 options of 20 bytes. Send `POST /categories` for a
     subcategory twice, with the same `idempotency-key`.
   - Right: the same 201, since README.md says that such a repeat "gets the first reply".
   - Seen: 201, and then 409 `already_done`. Nothing is written twice. With 40 choices it's right.

### For the owner to decide
These follow README.md and NOTES.md, or aren't covered by them, but could hurt a user.
- **Changing a unit relabels every number without warning.** Redefine `price` from USD to EUR, and a
  product at 25 is now 25 EUR, though other changes that would spoil a product are refused.
- **Of two clerks who revise one product, the later silently undoes the other's change.** Likewise a
  manager who mends a label, and doesn't send `bands` again, loses the bands.
- **A shopper's range can make a manager's bands odd.** With `..25`, `25..50`, `50..100` and `100..`,
  `filter=price:25` lists `25.000001..50`. Bands of single numbers, such as `12` and `18`, likewise
  give the gap `18.000001..`.
- **Chosen ranges that overlap aren't listed as they were sent.** `price:10..30` with `price:20..40`
  lists `10..20`, `20..30` and `30..40`, so a page can't undo either by its listed value.
- **A misspelled parameter is ignored.** `/search?filters=price:25` finds everything, though a
  misspelled field in a body gets 400. A damaged `from` gives the first page of a list again.
- **Some ways of writing a number find the wrong size, or miss the right one.** `5mm` finds
  "Rod .5mm" and `0.5mm` doesn't. `1000` doesn't find "Rope 1,000 ft".
