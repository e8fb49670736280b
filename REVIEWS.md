# Reviews

## 2027-01-07, of 605062d
Two small bugs, both about text that nobody can see. I found no wrong number, missing allergen, stale approval, leak or panic.

### Bugs, worst first
1. **A label loses its approval although it would print the same.**
   - Input: Chocolate has the parts `["sugar", "cr\u00e8me"]`. Chip is 100 g of it, and is approved. The supplier sends the same values and allergens with `["sugar", "cre\u0300me"]`, which is the same word with its accent typed separately.
   - Right answer: Chip stays approved. SPEC.md says that exactly the labels "whose printed content would differ" lose approval, and so does rule 4 of NOTES.md. NOTES.md also counts those two spellings as reading the same, and the server combines two entries that differ only in that way.
   - What it did: 200, and Chip is pending at version 2. In such a case the comparison shows the reviewer two lists that look identical.
   - The same happens when a part gains a zero-width space, and when `Cr\u00e8me` is renamed to `Cre\u0300me`, though the ticket says that a label is reopened "exactly when it reads differently".
2. **A name that prints as a blank is accepted.**
   - Input: Bar is Oats 60 and Peanuts 40. A formulator sends `PUT /ingredients/:id/name` for Peanuts, with `{"name": "\u2800"}`, the blank braille character that people paste to get an empty name.
   - Right answer: 400, as for U+200B and U+3164. NOTES.md and the ticket's case 6 refuse a name that would print as nothing.
   - What it did: 200, and Bar lists `Oats` and a blank. Bar does go back to pending.
   - U+2800 is also taken as a new ingredient's name, as a part and as a serving size's description. A rename to U+1D159 (the null notehead) or U+FFF9 (an annotation mark) is taken too.

### For the owner to decide
README.md or NOTES.md allows each of these. I tried them, and they could hurt a user.
1. **A full server refuses a new allergen, and the labels stay approved without it.** With `STET_MEMORY=1G`, 5,000 labels of 15 ingredients and the daily limit raised, the 292nd revision got 507. At the default limit that's a month of one feed. A warning of peanuts then got 507 too, but a reviewer's approval was still saved. No reply to an employee shows that a warning was turned away. After a restart it was taken.
2. **A new allergen can be refused for what's sent with it.** Cocoa has milk, and is in an approved label. Each of these left that label approved and without peanuts, and only the supplier was told:
   - changing milk to peanuts after ten revisions in a day (429)
   - adding peanuts along with parts, when Cocoa was created without any (400)
   - adding peanuts along with 5 g of sugars in 0 g of carbohydrate (400)
3. **An impossible label gets no warning.** 100 g of oil at a yield of 0.5 prints 200 g of fat in a serving of 100 g. So a mistyped yield is left for the reviewer to notice.
4. **A label may not print the new name.** Mix has 1 g of `SUGAR` and 99 g of Caster. After Caster is renamed to `Sugar`, Mix lists just `SUGAR`. The formulator has to find and rename the other ingredient too.
5. **A rename can be refused** (the open question in NOTES.md). With 40,745 recipes of Salt, which is the workload limit, `Salts` got 409 and `Sale` got 200.
6. **A supplier can time how widely an ingredient is used.** A revision took 0.13 s for one that's in 5,000 labels, and 0.002 s for an unused one.

### Tried, with no bug found
- 6,250 random steps against a model in exact fractions, written for this review. They had nesting, yields, brackets, water, parts, ties, clashing names, renames, previews, rounding tables, decisions and kills. Labels, statuses and past decisions all agreed.
- Twelve routes as each role, as another supplier and as a stranger. Repeated and reused idempotency keys, borrowed cursors, malformed JSON, and numbers and text at their limits.
- Nine callers renaming, revising and approving through six kills. No accepted revision or decision was lost, and each decision's ingredients matched its label. Also two halves of a cycle at once, and six verdicts at once.
- A second server on the same data, data behind a link, and a journal that was removed or cut in half, which stops the start. One that lost its last 20 bytes after a kill starts without its last change, and logs that.
- A decision on a recipe that contains 20,000 recipes and 10,000 ingredients (0.1 s), 25 revisions of 40,745 labels (under 2 s each), and megabytes of parts made of accents (up to 6 s).
