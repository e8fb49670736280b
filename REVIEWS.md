# Reviews
The four bugs below have since been fixed, and so have the second review's two choices. The owner settled the first review's choices as built.

## 2027-01-07, of 605062d
Two small bugs, both about text that nobody can see. I found no wrong number, missing allergen, stale approval, leak or panic.

### Bugs, worst first
1. **A label loses its approval although it would print the same.**
   - Input: Chocolate has the parts `["sugar", "cr\u00e8me"]`. Chip is 100 g of it, and is approved. The supplier sends the same values and allergens with `["sugar", "cre\u0300me"]`, which is the same word with its accent typed separately.
   - Right answer: Chip stays approved. SPEC.md says that exactly the labels "whose printed content would differ" lose approval, and so does rule 4 of NOTES.md. NOTES.md also counts those two spellings as reading the same, and the server combines two entries that differ only in that way.
   - What it did: 200, and Chip is pending at version 2. In such a case the comparison shows the reviewer two lists that look identical.
   - The same happens when a part gains a zero-width space, and when `Cr\u00e8me` is renamed to `Cre\u0300me`, though the ticket says that a label is reopened "exactly when it reads differently".
2. **A name that prints as a blank is accepted.**
   - Input: Bar is Oats 60 and Peanuts 40. A formulator sends `PUT /ingredients/:id/name` for Peanuts, with `{"name": "\u2800"}`, the blank braille character that people paste to get an empty name.
   - Right answer: 400, as for U+200B and U+3164. NOTES.md and the ticket's case 6 refuse a name that would print as nothing.
   - What it did: 200, and Bar lists `Oats` and a blank. Bar does go back to pending.
   - U+2800 is also taken as a new ingredient's name, as a part and as a serving size's description. A rename to U+1D159 (the null notehead) or U+FFF9 (an annotation mark) is taken too.

### For the owner to decide
README.md or NOTES.md allows each of these. I tried them, and they could hurt a user.
1. **A full server refuses a new allergen, and the labels stay approved without it.** With `STET_MEMORY=1G`, 5,000 labels of 15 ingredients and the daily limit raised, the 292nd revision got 507. At the default limit that's a month of one feed. A warning of peanuts then got 507 too, but a reviewer's approval was still saved. No reply to an employee shows that a warning was turned away. After a restart it was taken.
2. **A new allergen can be refused for what's sent with it.** Cocoa has milk, and is in an approved label. Each of these left that label approved and without peanuts, and only the supplier was told:
   - changing milk to peanuts after ten revisions in a day (429)
   - adding peanuts along with parts, when Cocoa was created without any (400)
   - adding peanuts along with 5 g of sugars in 0 g of carbohydrate (400)
3. **An impossible label gets no warning.** 100 g of oil at a yield of 0.5 prints 200 g of fat in a serving of 100 g. So a mistyped yield is left for the reviewer to notice.
4. **A label may not print the new name.** Mix has 1 g of `SUGAR` and 99 g of Caster. After Caster is renamed to `Sugar`, Mix lists just `SUGAR`. The formulator has to find and rename the other ingredient too.
5. **A rename can be refused** (the open question in NOTES.md). With 40,745 recipes of Salt, which is the workload limit, `Salts` got 409 and `Sale` got 200.
6. **A supplier can time how widely an ingredient is used.** A revision took 0.13 s for one that's in 5,000 labels, and 0.002 s for an unused one.

### Tried, with no bug found
- 6,250 random steps against a model in exact fractions, written for this review. They had nesting, yields, brackets, water, parts, ties, clashing names, renames, previews, rounding tables, decisions and kills. Labels, statuses and past decisions all agreed.
- Twelve routes as each role, as another supplier and as a stranger. Repeated and reused idempotency keys, borrowed cursors, malformed JSON, and numbers and text at their limits.
- Nine callers renaming, revising and approving through six kills. No accepted revision or decision was lost, and each decision's ingredients matched its label. Also two halves of a cycle at once, and six verdicts at once.
- A second server on the same data, data behind a link, and a journal that was removed or cut in half, which stops the start. One that lost its last 20 bytes after a kill starts without its last change, and logs that.
- A decision on a recipe that contains 20,000 recipes and 10,000 ingredients (0.1 s), 25 revisions of 40,745 labels (under 2 s each), and megabytes of parts made of accents (up to 6 s).

## 2027-01-07, of fc5bab4
A second look at the same code, where the first didn't go. Two more bugs, both on unusual input. The two above are still open.

### Bugs, worst first
1. **Recipes in brackets can get past the workload limit, and then a new allergen is refused.** It takes absurd yields, so it's unlikely to happen by accident.
   - Input: the serving is 100 g, every nutrient rounds to the nearest 1, and every line is 100 g. Salt has 1 of each nutrient. Plain is Salt alone, and is approved. A formulator adds a recipe of Salt, and on top of it a chain of 400 recipes, each made of the one before at a yield of 0.000001. B is the last of those with `"brackets": true`, and 3,000 more recipes are each B alone. All get 201. Salt's supplier then sends the same values with `peanuts`.
   - Right answer: one of the recipes gets 409, the warning gets 200, and Plain is pending with peanuts. Rule 14 of NOTES.md says that the workload limit refuses recipes "and never a supplier's revision", and NOTES.md says that the limit is there "so that any revision can be saved in one change". That's just what happens without the brackets, where the 2,127th recipe of B gets 409.
   - What it did: the warning got 413 `too_large` ("a change can write at most 67108864 bytes"), and Plain stayed approved without peanuts. A preview of it got 200. It got 413 again after a restart, and so did an admin's change to the serving size's description.
   - The warning also gets 413 with yields of 0.01 and 8,500 recipes of B, and where Salt's values are all 0 until the warning raises them to 1.
2. **A Turkish name doesn't combine with its own capitals, so the ingredient is listed twice and too low.**
   - Input: a recipe is Oats 40, `Pirinç` 30 (rice), and 30 of a second ingredient named `PİRİNÇ`.
   - Right answer: one entry for the rice, at 60 g, and then `Oats`, as for `Un` with `UN` or `Süßmolke` with `SÜSSMOLKE`. NOTES.md and README.md say that entries which differ only in case are printed once, by their combined weight.
   - What it did: it lists `Oats`, `Pirinç`, `PİRİNÇ`. `Ayçiçek yağı` and `AYÇİÇEK YAĞI` stay apart too. A formulator can get around it by renaming one.

### For the owner to decide
1. **An apostrophe can split an ingredient in the same way.** 30 g each of `Baker's yeast` and `Baker’s yeast`, with a straight and a curly apostrophe, are both listed after 40 g of Oats. NOTES.md doesn't count those as reading the same, but a shopper would.
2. **A fourth way to lose a new allergen,** besides the three above. Once a supplier has used 100,000 idempotency keys in a day, changing milk to soy gets 429, and the label stays approved without soy. The message is just `too_many`, so unlike the other limits it doesn't say that adding soy and keeping milk would be taken.

### Tried, with no bug found
- Upgrades from three earlier releases (0f27620, e04b181 and 9a6de38), after a kill and after a clean stop, with 150 recipes each. Every label, decision and version read the same, and the daily limit and an idempotency key carried over. Renaming every ingredient then changed no past record. An old release refused the renamed data, and left it intact. A label that the first release printed differently was reopened by `release`.
- A journal that can't grow, by a limit on file size in place of a full disk. Revisions got 507 and saved nothing, a token could still be revoked, and writes went on without a restart once there was room. Also a 256 MB server that was filled, killed and restarted six times, and eight copies of data/ taken during revisions, each of which started with all its labels current.
- Fifteen warnings and eight previews at once on 20,000 labels in 1 GB (the last took 10 s), reads on 16 connections straight after each of 399 revisions, and a warning past a real 100,000 idempotency keys.
- Paging through 300 versions and 299 decisions, through serving sizes with odd ids, and to 3 rejected labels among 15,000. Also 31 versions of an 18 MB label, and a decision on a recipe with 1.35 million lines inside it (0.2 s).
- Exponents, repeated JSON keys, ids of 40,000 bytes, the text of the smallest and largest amounts, tokens in the log or the data, and README.md's walk-through.
- I didn't try a clock that's set back either.
