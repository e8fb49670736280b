# Notes
README.md defines the terms *warning*, *match* and *prints the same*.

## Rules that must always hold
Labels:
1. A label's numbers are exact through every nested recipe and yield, and are rounded once, for printing.
2. A label never leaves out an allergen or an ingredient, however deep it's nested, and whatever parts or marks it has.
3. No label is ever out of date. It goes by each ingredient's current values, allergens and name, however deep that's nested, and its brackets hold exactly the supplier's current parts, or the entries on that recipe's own current label. Here, texts that print the same count as one. A revision or a rename, and every label that it changes, are saved together.
4. Parts, marks and renames never change a nutrient or an allergen.
5. No recipe contains itself.

Approvals:

6. A label loses its approval exactly when it would print differently, whatever the cause, even an upgrade. An approval covers only the content that the reviewer saw.
7. Past approvals, and the ingredient versions behind them, are never changed or lost.

Roles and privacy:

8. Only its supplier revises an ingredient, only formulators write recipes and rename ingredients, and only reviewers decide.
9. A supplier sees nothing but their own ingredients. Whether the limits on revisions or the checks on values refuse them, and what the refusal says, never depends on any recipe, label or decision.

Revisions:

10. No limit on how many revisions, or how often, ever refuses a warning. It's saved whole, values and parts included.
11. No recipes that the service accepts can make a supplier's revision too large to save. The workload limit refuses recipes and renames, and never a revision.
12. A refused revision changes no ingredient, label or approval.

## Other rules that a user would notice
### Any request
- A `PUT` that says the same as the current version adds no version. Otherwise the later of two `PUT`s wins, and both are kept.
- A number that's sent may have six decimal places, and one with more is refused.
- A saved name or description that has no letter or number gets 400 if it's sent again, as in a recipe's `PUT`.
- Revoking a token keeps its user.

### Values and parts
- The lists of nutrients and allergens are fixed. A supplier has to state all ten values and the allergen list, so that a typo or an omission is refused and never printed as "none".
- 100 g can't have more than 100 g of one nutrient, or 1,000 kcal. A computed label isn't held to that, or to the rules on values that contradict each other.
- Those rules apply to a new ingredient, a revision, a warning and a preview. If all ten values equal the current version's, they aren't checked. Saved versions stay in use whatever their values.
- Only the whole current list of parts is exempt from needing a letter or a number. Any other list that keeps such a part gets 400, even in a warning.
- Parts belong to an ingredient's version. A preview treats them as a revision does, and sending null is the same as leaving them out. Sending parts for an ingredient without any gets 400, even in a warning.
- The 404 for another supplier's ingredient comes first, then any 400 for contradictory values or for such parts, and then the limits.
- A supplier isn't told which labels their revision reached, and can't preview one, since that would give away recipes. They may learn from its timing roughly how much an ingredient is used.

### Limits on suppliers
- A supplier has up to 10,000 ingredients.
- A revision past 10,000 versions gets 409 `quota`, and one past the daily limit gets 429 `too_often`. Where both apply, the reply is the 409. Neither applies to a preview, or to a `PUT` that says the same as the current version.
- The daily limit counts the revisions that are less than 24 hours old, warnings too, but not the ingredient's creation. `Retry-After` has the seconds until the refused one would be taken, rounded up.
- If the server's clock is set back, a revision that's now dated in the future counts until 24 hours after its date. `Retry-After` is never over a day, so a retry may then be told to wait again.
- Any caller may use 100,000 idempotency keys in a day, and a write with another gets 429 `too_many`. A warning, or an ingredient's `PUT` that changes nothing, is still taken, but its key isn't remembered.
- Whichever of these limits refuses a revision, the reply says that a warning would be taken.

### Renames
- A rename keeps the ingredient's id, supplier, values, allergens and parts, even parts that spell the old name. The limits on revisions neither count a rename nor refuse one.
- The new name may be another ingredient's. Sending exactly the current name changes nothing, but a change of case is a rename.
- A revision keeps the current name, and gets 400 if it sends one.
- `/ingredients/:id/versions/:n` shows the name that the version was saved under, even if that's still the current version.

### Recipes
- A recipe has 1 to 100 lines. A line always stands for the current version of its ingredient or recipe.
- Every recipe has a label, and so a serving size, even if it's only used inside others. No recipe is taken until the rounding tables are set.
- A mark on the wrong kind of line gets 400. `false` is the same as leaving it out.

### Ingredient lists
- Ingredients are ordered by their weight before cooking, apart from the two marks. So 100 g of a sauce with a yield of 0.5 counts as the 200 g that it was made from.
- A recipe in brackets is like a bought ingredient from there on, so nothing inside it combines with anything outside, or is reordered by later cooking.
- What's left for added water is worked out for each label, after flattening. It goes by everything else's weight before cooking, and is at least 0. Added waters share it by how much of each went in.
- Entries match by their whole texts, brackets included. Both the kind and the number of spaces are ignored, and any dot above an i is taken for the dot of `İ`.
- Which spelling of a combined entry is printed doesn't depend on how accents were typed, or on zero-width characters.
- Equal weights are in order of the text that's printed, and there README.md's three groups of characters don't count.

### Versions and decisions
- A label that's kept because it prints the same keeps its saved text, until something else gives it a new version. A comparison leaves out a name, a serving or a list that prints the same, even between past versions.
- A rejected label goes back to pending by the same rule as an approved one.
- An approval doesn't come back when a label returns to content that was once approved. A reviewer has to approve it again.
- A decision records the versions that were current when it was made. Later revisions that leave the label alone don't change that record.
- A start recomputes every label. If those that now print differently can't be saved, the server doesn't start.

### The workload limit
- Depth has no limit of its own, but all recipes together have a workload limit, so that any revision can be saved in one change. It's some 20,000 ordinary recipes, or a chain of over 1,000 that each add an ingredient.
- A recipe that would pass it gets 409, and one that alone takes over 30 s may get 422. A rename can pass it by lengthening entries or splitting one.
- It counts each ingredient with parts as if they were as long as they can be, and each entry with brackets as if it combined with no other. Low yields count inside brackets too. So fewer recipes fit if they use parts or marks.
- Saved recipes that are past it still open. Until formulators bring them under it, a recipe or a rename is taken only if it doesn't raise the total. The store has no limit on the size of one change, so a revision is still saved unless it runs out of time or memory.
