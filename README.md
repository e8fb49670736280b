# Recipe label approval

An HTTP service that computes food labels from nested recipes and records reviewers' approvals. When a supplier revises an ingredient, or a formulator renames one, just the labels that would print differently lose their approval.

## Running it

    stet build
    ADMIN_TOKENS=root:change-this-long-token tmp/main

It listens on 127.0.0.1:8080 and saves in data/. `HOST`, `PORT` and `DATA` change those. `ADMIN_TOKENS` is a list of `name:token` pairs, with commas between them. `REVISIONS_PER_DAY`, from 1 to 10,000, is how often an ingredient may be revised in any 24 hours, and is 10 if it's unset. In another shell:

```sh
call() { curl -s -X "$2" "127.0.0.1:8080$3" -H "Authorization: Bearer $1" ${4:+--json "$4"}; echo; }
field() { python3 -c "import json, sys; print(json.load(sys.stdin)['$1'])"; }
nutrients() { printf '{"fat":%s' "$1"
  for n in energy saturated_fat trans_fat cholesterol sodium carbohydrate fiber sugars protein
  do printf ',"%s":%s' $n "$2"; done; printf '}'; }

admin=change-this-long-token
supplier=$(call $admin POST /users '{"name":"Dairy","role":"supplier"}' | field token)
formulator=$(call $admin POST /users '{"name":"Fay","role":"formulator"}' | field token)
reviewer=$(call $admin POST /users '{"name":"Rae","role":"reviewer"}' | field token)
table='{"zero_below":0.5,"bands":[{"from":0,"step":0.5},{"from":5,"step":1}]}'
call $admin PUT /rounding-tables "$(nutrients "$table" "$table")"
call $admin PUT /serving-sizes/spoon '{"description":"1 tbsp","grams":14}'

butter=$(call $supplier POST /ingredients \
  '{"name":"Butter","allergens":["milk"],"per_100g":'"$(nutrients 81 0)"'}' | field id)
ghee=$(call $formulator POST /recipes '{"name":"Ghee","serving_size":"spoon","yield":0.84,
  "lines":[{"kind":"ingredient","id":"'$butter'","grams":500}]}' | field id)
call $reviewer POST /labels/$ghee/decisions '{"label_version":1,"verdict":"approved"}'

# The label says 14 g of fat. It still does at 82, and says 13 g at 80.
for fat in 82 80; do
  call $supplier PUT /ingredients/$butter '{"allergens":["milk"],"per_100g":'"$(nutrients $fat 0)"'}'
  call $reviewer GET /labels/$ghee | field status   # approved, and then pending
done
call $reviewer GET "/labels/$ghee/compare?from=1"
call $reviewer GET /labels/$ghee/decisions/1
```

Back up data/ before you upgrade from a release without renames, since that release can't read the newer data.

### When the server is full
Every version of every label stays in memory, and nothing can be deleted. The daily limit only slows that growth. A revision that changes 5,000 labels adds about 5 MB, so ten a day would fill a 1 GB server in about two weeks, and sooner if several ingredients are revised like that. Large revisions from any supplier, even warnings, then get 507 or 503, and their labels stay approved. An admin should:
1. Stop a runaway feed with `DELETE /users/:id/token`, which works on a full server. The `cause` in a label's versions names the ingredient, and that names its `supplier`.
2. Restart the server with more memory, as in `STET_MEMORY=4G`, on a machine that has it. If the disk is full, make room on that. A lower `REVISIONS_PER_DAY` slows the growth further.
3. Ask suppliers to resend the revisions that failed, since those weren't saved. A supplier with no token can't send a warning either, so give them a new one (`POST /users/:id/token`) as soon as their feed is mended.

## Routes
*Employees* are formulators, reviewers and admins. A list takes `limit` and `from`, and returns `items` and `next`, which is the following page's `from`. A write may have an `Idempotency-Key`. An error has an `error` code and a `message`.

| Route | Who | What |
|-|-|-|
| `POST /users`, `GET /users` | admin | `name` and `role`. A new user's `token` is shown once |
| `POST`, `DELETE /users/:id/token` | admin | Replaces or revokes a token |
| `PUT /serving-sizes/:id` | admin | `description` and `grams`, under an id that the admin chooses |
| `PUT /rounding-tables` | admin | A table for each nutrient |
| `GET /serving-sizes`, `/rounding-tables`, `/rounding-tables/versions/:n` | employees | |
| `POST /ingredients` | supplier | `name`, `per_100g`, `allergens` and maybe `parts` |
| `PUT /ingredients/:id` | its supplier | A revision: `per_100g`, `allergens` and maybe new `parts`. It gets 429 past the daily limit or 100,000 idempotency keys in a day, and 409 past 10,000 versions, unless it's a *warning*, which adds allergens and removes none |
| `PUT /ingredients/:id/name` | formulator | A new `name`, which labels print at once. It isn't a revision, so the `version` stays. It gets 409 if the labels would pass the workload limit (NOTES.md) |
| `GET /ingredients`, `/ingredients/:id`, `/ingredients/:id/versions/:n` | employees, and its supplier | The first two show the current name, and a version shows the one that it was saved under |
| `POST /ingredients/:id/preview` | employees | Takes a revision, saves nothing, and lists the labels that would be `changed` (how, and whether each `loses_approval`) and `unchanged` |
| `POST /recipes`, `PUT /recipes/:id` | formulator | `name`, `serving_size`, `yield` and `lines`, each with a `kind` (`ingredient` or `recipe`), `id`, `grams` and maybe a mark, `water` or `brackets`. A circular recipe gets 409 with its `cycle` |
| `GET /recipes`, `/recipes/:id`, `/recipes/:id/versions/:n` | employees | |
| `GET /labels`, `/labels/:id` | employees | The current label, by its recipe's id, and its `status`: `pending`, `approved` or `rejected`. `/labels?status=pending` is the review queue. `last_approved_version` is the one to compare with, and skips an approval that was overturned |
| `GET /labels/:id/versions`, `/labels/:id/versions/:n` | employees | Each version, with the revision that was its `cause`, or `{"renamed": "<the ingredient's id>"}`, or `"release"` if an upgrade of the server changed it |
| `GET /labels/:id/compare?from=1&to=2` | employees | What differs. `to` defaults to the current version |
| `POST /labels/:id/decisions` | reviewer | `label_version`, `verdict` (`approved` or `rejected`) and maybe a `comment`. Any version but the current one gets 409. To overturn the decision in force, give its number as `replaces` |
| `GET /labels/:id/decisions`, `/labels/:id/decisions/:n` | employees | Past decisions. A single one comes with its label and the ingredient versions behind it, under the names that they had then |
| `GET /healthz` | anyone | |

- **Nutrients:** `energy` in kcal, `cholesterol` and `sodium` in mg, and `fat`, `saturated_fat`, `trans_fat`, `carbohydrate`, `fiber`, `sugars` and `protein` in g.
- **Values that contradict each other** get 400. Saturated and trans fat together may pass fat by at most 1 g, and sugars may pass carbohydrate by at most 1 g. Fat, carbohydrate and protein together may be at most 105 g.
- **Allergens:** `celery`, `crustaceans`, `eggs`, `fish`, `gluten`, `lupin`, `milk`, `molluscs`, `mustard`, `peanuts`, `sesame`, `soy`, `sulphites`, `tree_nuts` and `wheat`.
- **A name, a part or a serving size's description** needs at least one letter or number, of any script, or it gets 400. Invisible characters, such as U+3164, don't count. Saved text stays in use, and a revision or a preview may resend an ingredient's current parts, whatever they are.
- **A label keeps its version and its status** if it *prints the same*, whatever the cause. That means that its texts differ only in how an accent or a Korean syllable was typed, as one character or several, or in the zero-width characters U+200B, U+2060 and U+FEFF. The revision or rename is still saved. Any other difference reopens the label, even if it's hard to see: case, spacing, another invisible character, or a look-alike such as the kelvin sign for K.
- **Entries that match** are listed once, by their combined weight, in one of their spellings. Two texts *match* if they differ only in case, spacing, how an accent was typed, or invisible characters. A name's language is unknown, so each of these groups also counts as one character. Other accents, synonyms and look-alike letters stay apart.
  - `i`, `I`, `ı` and `İ`
  - the apostrophes U+0027, U+2018, U+2019 and U+02BC
  - the hyphens U+002D, U+2010 and U+2011
- **Parts** say what a bought ingredient is made of, and print as in `Chocolate (sugar, cocoa mass)`. They're 1 to 30 names, of at most 500 bytes together. A revision that leaves them out keeps them, and an ingredient that was created without any can't be given any.
- **`"brackets": true`**, on a recipe's line, prints that recipe as one entry that weighs the line's grams, as in `Pastry (Flour, Butter, Water)`. Other recipes are flattened.
- **`"water": true`**, on an ingredient's line, ranks it by what's left after cooking: the finished weight, less all else that went in. Several such lines share that, and are listed even if it's nothing.
- **A rounding table:** a value under `zero_below` prints as 0, and any other under `less_than` prints as in "less than 1 g". Both are optional. The rest go to the nearest multiple of their band's `step`, and a tie goes up. A band runs from its `from` up to the next band's, and the first is from 0.

## What's proved, and what isn't
Proved, trusting Stet's libraries, and within the limits that follow this list.

Labels:
- **No label is ever out of date.** Recomputing all labels, as each start does, leaves every recipe with a label that prints the same as the one that cooking it from scratch would give, from the current ingredients, names, recipes, serving size and rounding tables. Every route's change keeps that true (src/freshness.stet).
- So a label has every allergen that suppliers now declare for anything inside its recipe, however deep. It also names each of those ingredients, as an entry or in an entry's brackets, by a text that matches its current name.
- An ingredient with parts has an entry that matches its name with just the supplier's current parts in brackets. A recipe in brackets has one that matches its name with just the entries on its own current label.
- Cooking a recipe gives exactly the weighted average of its lines divided by its yield, for every nutrient and every ingredient's weight. It adds or drops no entry or allergen, and nor does printing. Parts and marks change no nutrient or allergen.
- Entries that match are listed once, by their combined weight. The heaviest comes first, and ties go by text. Added water weighs its share of what's left.
- Each nutrient is the exact amount in one serving, rounded as its own table says. "Less than" is never chosen falsely.

Ingredients:
- When a supplier's ingredient or revision is accepted, its current version has just the values, allergens and parts that they sent, or the parts that it had if they sent none. A revision that's refused changes nothing.
- When a rename is accepted, the ingredient's current name is the one that was sent. No other name changes, and nor does any ingredient's supplier, version, values, allergens or parts. Saving the current name again changes nothing, and a revision renames nothing.
- No limit on how many revisions, or how often, refuses a warning. A well-formed one is only refused for new values that contradict each other, new parts of which one has no letter or number, or parts for an ingredient that has none.
- No route gives an ingredient values that contradict each other, unless they're its current ones. Which values contradict each other is only tested.
- Given the times of an ingredient's revisions, in any order, the daily limit works out just when there's room for another. Finding those times, and the 429 and `Retry-After` that follow, are only tested.
- What a supplier is sent on listing, reading, adding or revising ingredients, refusals included, doesn't depend on any recipe, label, decision, serving size or rounding table (src/privacy.stet).

Approvals and history:
- An approved label that's recomputed stays approved exactly when it prints the same, and so never if an allergen, an amount or the number of entries has changed.
- A decision is accepted only for the version that the reviewer named, while that's the current one. A label counts as approved exactly when the last decision approved its current version.
- If a label shows a `last_approved_version`, that version was approved, and not rejected afterward. That it's the latest such version is only tested.
- A decision records the current version of the rounding tables, of its recipe, and of every recipe and ingredient inside that. It also records which of its names each ingredient had then.
- No route changes or removes a past decision or rename, or a past version of an ingredient, a recipe, a label or the rounding tables. None removes a user or a serving size.
- A comparison of two labels lists every allergen that was added.

Where the proofs stop:
- `SUGAR` and `Sugar` match, so a label that has both prints just one of them, even after a rename. Which texts match, which print the same, and which have a letter or a number, is only tested.
- What's said above of a label's entries is proved of the freshly computed label. The saved one prints the same as that, but may be typed differently.
- They cover what's computed and saved. That a request is read correctly, that a reply shows what was saved, and that a start really runs the recomputing, are only tested.
- Except for warnings, they don't show that a valid request is accepted. Only tests do.
- They don't cover a request that panics or runs out of time or memory, or one that the store refuses, as when it's full. Such a request saves nothing, even if it's a warning. That a warning gets past the store's limit on idempotency keys is only tested.
- The one about what a supplier is sent takes the time and a new ingredient's id as given. It doesn't cover timing: a revision takes longer when it reaches more labels.

Checked on every change, which saves nothing if it fails:
- Each role writes only what's its own, so only a formulator renames an ingredient.
- A label gets a new version only if it prints differently.
- A version whose cause is a rename prints differently from the one before only in its ingredient list, and so in no nutrient or allergen.
- No recipe or rename is saved that takes the total further past the workload limit (NOTES.md).
- While labels are recomputed: that no recipe contains itself, that each is cooked after those inside it, and that shortening a fraction leaves no remainder. It's proved that, with those checks, no circular recipe can be saved.

Only tested:
- Previews, the 409 for a circular recipe, that a decision is only overturned by naming it, and that a decision records nothing extra. Random histories are compared with a plain model, over every nutrient, parts, both marks, renames, two serving sizes and both verdicts.
- The 400s for too many or too long parts and for a mark on the wrong line, and that replies show parts and marks.
- A rename's reply, refusals and `cause`, that the daily limit doesn't refuse one, and that past versions and decisions show the names of their own time.
- That parts and marks change no label that doesn't use them, and that an upgrade reopens just the labels that print differently. `stet check` shows that older data still opens.
- That the workload allows for any values and parts that a supplier could send, and is what it was for a recipe with no parts or marks. Random recipes are compared with their largest revision. test/long_entries.py and test/low_yields.py fill the server, and then grow the parts, the names and the amounts.
- Turning a rounded amount or a serving size into text, each nutrient's field and unit, which spelling of an ingredient is printed and that retyping doesn't change that, and the rest of a comparison.
- That a supplier can read only their own ingredients, and can't use the employees' routes. Pairs of servers that differ in one recipe or decision have to send suppliers the same bytes, on every route.
- That a revision or a rename and its labels are saved together, through crashes, disk faults and races.
- That each limit's refusal of a revision says that a warning would be taken.
- The daily limit, against a model, through restarts and a clock that's set back, and with revisions that arrive together.
- That contradictory values and blank parts which an earlier release saved stay readable and in use, and that recipes which it saved past the workload limit open and can be brought down.
- A supplier's quotas, that a bad `REVISIONS_PER_DAY` stops the start, and that a token which is revoked during a request saves nothing (test/suppliers.py).
- Size. test/full_size.py checks 5,000 recipes, and nesting 1,000 deep, against Python's fractions. A revision that changes all 5,000 labels takes under half a second. slow/limits.py fills the server to its limit, where one takes 1 to 3 s, or up to about 12 s if every label lists 2,000 ingredients, or megabytes of parts in rare characters. Other writes wait meanwhile, and a rename or a start takes about as long.
