# Notes

## Open questions about the spec
- **May a supplier change some parts and keep a saved one that has no letter or number?** They may "resend an ingredient's current parts". For now that means the whole list, as it does for the ten values. So any other list with such a part gets 400, even in a warning.

## Rules that must always hold
1. A label's numbers are exact through every nested recipe and yield, and are rounded once, for printing.
2. A label never leaves out an allergen or an ingredient, however deep it's nested.
3. No label is ever out of date. A revision or a rename, and every label that it changes, are saved together.
4. A label loses its approval exactly when it would print differently (README.md gives the limit), and an approval covers only the content that the reviewer saw.
5. Past approvals, and the ingredient versions behind them, are never changed or lost.
6. Only its supplier revises an ingredient, only formulators write recipes and rename ingredients, and only reviewers decide. A supplier sees nothing but their own ingredients.
7. No recipe contains itself.
8. No limit on how many revisions, or how often, ever refuses a *warning*, which is a revision that adds at least one allergen and removes none. It's saved whole, values and parts included.
9. A refused revision changes no ingredient, label or approval.
10. Whether the limits on revisions or the checks on values refuse a supplier, and what the refusal says, never depends on any recipe, label or decision.
11. Brackets always hold exactly the supplier's current parts, or the entries on that recipe's own current label. Here and in rule 15, texts that print the same count as one.
12. Parts and marks never change a nutrient or an allergen, and never drop an ingredient from a label.
13. An upgrade reopens only the labels that now print differently. Parts and marks change no label that doesn't use them.
14. No recipes that the service accepts can make a supplier's revision too large to save. The workload limit refuses recipes and renames, and never a revision.
15. Current labels always go by each ingredient's current name, however deep it's nested.
16. A rename never changes a nutrient or an allergen.

## Other rules that a user would notice
- The nutrient and allergen lists are fixed: ten nutrients, and the EU's fourteen allergens plus wheat. A supplier has to state all ten values and the allergen list, so that a typo or an omission is refused and never printed as "none".
- Ingredients are ordered by their weight before cooking. So 100 g of a sauce with a yield of 0.5 counts as the 200 g that it was made from. Nested recipes are flattened. The two marks below are the only exceptions.
- A recipe's line that's marked `brackets` makes one entry, as in `Pastry (Flour, Butter)`, which weighs the line's grams. From there on it's like a bought ingredient, so nothing inside it combines with anything outside, or is reordered by later cooking.
- An ingredient's line that's marked `water` is ranked by what's left. For each label, after flattening, that's the finished weight less the weight before cooking of everything else, and at least 0. Added waters share it by how much of each went in, and are listed even if nothing is left.
- A mark on the wrong kind of line gets 400. `false` is the same as leaving it out.
- An ingredient that was created with `parts` is printed as in `Chocolate (sugar, cocoa mass)`. They're 1 to 30 names, of at most 500 bytes together, and belong to its version. A revision or a preview that leaves them out, or sends null, keeps the current ones. One that sends parts for an ingredient without any gets 400, even if it's a warning. That comes after the 404 for another supplier's ingredient, and before the limits.
- A label that's kept because it prints the same keeps its saved text, until something else gives it a new version. A comparison leaves out a name, a serving or a list that prints the same, even between past versions.
- Which spelling of a combined entry is printed doesn't depend on how accents were typed, or on zero-width characters.
- An approval doesn't come back when a label returns to content that was once approved. A reviewer has to approve it again.
- A fourth role, the admin, keeps the serving sizes, the rounding tables and the users.
- Every recipe has a label, and so a serving size, even if it's only used inside others. No recipe is taken until the rounding tables are set.
- A line always stands for the current version of its ingredient or recipe.
- Revising a recipe, a serving size or the rounding tables reopens labels by the same rule as a supplier's revision. A rejected label goes back to pending in the same way.
- A decision records the versions that were current when it was made. Later revisions that leave the label alone don't change that record.
- A `PUT` that says the same as the current version adds no version. Otherwise the later of two `PUT`s wins, and both are kept.
- Entries whose whole texts read the same are printed once, in one of their spellings, by their combined weight. That ignores case, the kind and number of spaces, how an accent was typed, and invisible characters, and counts each of README.md's three groups as one character. Any dot above an i is taken for the dot of `İ`. Equal weights are in order of the text that's printed, and there the groups don't count.
- A saved name or description that has no letter or number gets 400 if it's sent again, as in a recipe's `PUT`.
- A start recomputes every label. One that a new release prints differently is reopened, with the cause `release`. If that can't be saved, the server doesn't start.
- A rename isn't a revision. The ingredient keeps its id, supplier, version number, values, allergens and parts, and the limits on revisions neither count a rename nor refuse one. The name may be another ingredient's. Sending exactly the current name changes nothing, but a change of case is a rename. A revision keeps the current name, and gets 400 if it sends one.
- A rename reopens labels by the same rule as a revision, with the cause `renamed`. It doesn't touch any supplier's parts, even those that spell the old name.
- A decision shows each ingredient under the name that it had when the decision was made. `/ingredients/:id/versions/:n` shows the name that it had when that version was saved, even if that's still the current version.
- Nothing can be deleted. Revoking a token keeps its user.
- A supplier isn't told which labels their revision reached, and can't preview one, since that would give away recipes. They may learn from its timing roughly how much an ingredient is used.
- A number that's sent may have six decimal places, and one with more is refused. A yield is above 0 and at most 1. 100 g can't have more than 100 g of one nutrient, or 1,000 kcal, but a computed label isn't held to that.
- Values that contradict each other (README.md) get 400 in a new ingredient, a revision, a warning or a preview. That comes before the quotas and the daily limit, and after the 404 for another supplier's ingredient. If all ten equal the current version's, they aren't checked. Saved versions stay in use whatever their values, and computed labels aren't held to these rules.
- A recipe has up to 100 lines. A supplier has up to 10,000 ingredients, and each up to 10,000 versions. After that, any revision but a warning gets 409 `quota`, which says that a warning would be taken.
- A revision that isn't a warning gets 429 `too_often` if its ingredient has `REVISIONS_PER_DAY` or more that are less than 24 hours old. That also says that a warning would be taken, and `Retry-After` has the seconds until this one would be, rounded up. Every saved revision counts, warnings too, but creating the ingredient doesn't. Where both limits apply, the reply is the 409.
- If the server's clock is set back, a revision that's now dated in the future counts until 24 hours after its date. `Retry-After` is never over a day, so a retry may then be told to wait again.
- Neither limit applies to a preview, or to a `PUT` that says the same as the current version.
- A caller may use 100,000 idempotency keys in a day, and a write with another gets 429 `too_many`. A warning, or an ingredient's `PUT` that changes nothing, is still taken, but its key isn't remembered. Any other revision's 429 says that a warning would be taken.
- Depth has no limit of its own, but all recipes together have a workload limit, so that any revision can be saved in one change. It's some 20,000 ordinary recipes, or a chain of over 1,000 that each add an ingredient. A recipe that would pass it gets 409, and one that alone takes over 30 s may get 422. A rename that would pass it, by lengthening entries or splitting one, gets 409 too.
- Saved recipes that are past that limit still open. Until formulators bring them under it, a recipe or a rename is taken only if it doesn't raise the total, and a revision is still saved unless it runs out of time or memory.
- That limit counts each ingredient with parts as if they were as long as they can be, and each entry with brackets as if it combined with no other. Low yields count inside brackets too. So fewer recipes fit if they use parts or marks.
