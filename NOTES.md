# Notes

## Open questions about the spec
- **Which nutrients and allergens?** The spec names none. Both lists are fixed: ten nutrients, and the EU's fourteen allergens plus wheat. A supplier has to state all ten values and the allergen list, so that a typo or an omission is refused and never printed as "none".
- **Which weight orders the ingredient list?** Here it's the weight that went in, before any cooking. So 100 g of a sauce with a yield of 0.5 counts as the 200 g that it was made from. Nested recipes are flattened, and not printed in brackets.
- **Does an approval come back if a label returns to content that was once approved?** Here it doesn't. A reviewer has to approve it again.
- **Who keeps the serving sizes, the rounding tables and the users?** The spec names no role for that, so there's a fourth one, the admin.

## Rules that must always hold
1. A label's numbers are exact through every nested recipe and yield, and are rounded once, for printing.
2. A label never leaves out an allergen or an ingredient, however deep it's nested.
3. No label is ever out of date. A revision and every label that it changes are saved together.
4. A label loses its approval exactly when its printed content changes, and an approval covers only the content that the reviewer saw.
5. Past approvals, and the ingredient versions behind them, are never changed or lost.
6. Only its supplier revises an ingredient, only formulators write recipes, and only reviewers decide. A supplier sees nothing but their own ingredients.
7. No recipe contains itself.
