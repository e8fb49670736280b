# Recipe label approval

This HTTP service keeps a food maker's recipes, computes the label for each one, and records whether a reviewer has approved it. A label lists the nutrients in a serving, the allergens, and the ingredients from heaviest to lightest. When a supplier revises an ingredient, the service recomputes every label that depends on it, however deeply the recipes are nested. Just the labels that would now print differently lose their approval.

Everyone signs in with a token, and has one of four roles:
- A **supplier** declares the nutrients and allergens of the ingredients that they sell, and revises them when they change. Suppliers see only their own ingredients.
- A **formulator** writes recipes, and can correct an ingredient's name.
- A **reviewer** approves or rejects labels.
- An **admin** adds the other users, and sets the company's serving sizes and rounding tables.

A recipe is a list of *lines*, each of which is some grams of an ingredient or of another recipe. It also has a *yield*, which is the share of its weight that's left after cooking drives off water, and is above 0 and at most 1. At a yield of 0.9, 500 g of dough makes 450 g of biscuits, which hold all of the dough's nutrients.

## Running it
Build the server, and start it with a token for its first admin:

    stet build
    ADMIN_TOKENS=root:change-this-long-token tmp/main

It takes its settings from the environment.

| Setting | Default | Meaning |
|-|-|-|
| `ADMIN_TOKENS` | | The admins, as `name:token` pairs with commas between them |
| `HOST`, `PORT` | 127.0.0.1, 8080 | Where it listens |
| `DATA` | data | The folder that it saves in |
| `REVISIONS_PER_DAY` | 10 | How often an ingredient may be revised in any 24 hours, from 1 to 10,000 |

Back up data/ before you upgrade from a release without renames, since that release can't read the newer data.

## An example
This takes a shortbread's label from its first approval to a revision that reopens it. Run the steps in order in a second shell, against a new server. They need curl and Python.

First define two helpers. `call` sends a request with a token, and `field` prints one field of the reply.

```sh
call() { curl -s -X "$2" "127.0.0.1:8080$3" -H "Authorization: Bearer $1" ${4:+--json "$4"}; echo; }
field() { python3 -c "import json, sys; v = json.load(sys.stdin)['$1']
print(v if isinstance(v, str) else json.dumps(v, indent=2))"; }
```

The admin adds a user in each of the other roles, and keeps their tokens. Then the admin has every nutrient rounded to the nearest 1, and defines a serving of 20 g.

```sh
admin=change-this-long-token
supplier=$(call $admin POST /users '{"name":"Sam","role":"supplier"}' | field token)
formulator=$(call $admin POST /users '{"name":"Fay","role":"formulator"}' | field token)
reviewer=$(call $admin POST /users '{"name":"Rae","role":"reviewer"}' | field token)

whole='{"bands":[{"from":0,"step":1}]}'
call $admin PUT /rounding-tables '{"energy":'$whole',"fat":'$whole',"saturated_fat":'$whole',
  "trans_fat":'$whole',"cholesterol":'$whole',"sodium":'$whole',"carbohydrate":'$whole',
  "fiber":'$whole',"sugars":'$whole',"protein":'$whole'}'
call $admin PUT /serving-sizes/biscuit '{"description":"1 biscuit","grams":20}'
```

The supplier declares what's in 100 g of flour, and in 100 g of butter. The butter's values come from a function, since its fat will change later.

```sh
flour=$(call $supplier POST /ingredients '{"name":"Flour","allergens":["wheat"],
  "per_100g":{"energy":364,"fat":1,"saturated_fat":0,"trans_fat":0,"cholesterol":0,
    "sodium":2,"carbohydrate":76,"fiber":3,"sugars":0,"protein":10}}' | field id)

butter_with_fat() { echo '"allergens":["milk"],
  "per_100g":{"energy":717,"fat":'$1',"saturated_fat":51,"trans_fat":3,"cholesterol":215,
    "sodium":11,"carbohydrate":0,"fiber":0,"sugars":0,"protein":1}'; }
butter=$(call $supplier POST /ingredients '{"name":"Butter",'"$(butter_with_fat 81)"'}' | field id)
```

The formulator writes the recipe. That gives it a label, under the same id, which the reviewer reads.

```sh
shortbread=$(call $formulator POST /recipes '{"name":"Shortbread","serving_size":"biscuit",
  "yield":0.9,"lines":[{"kind":"ingredient","id":"'$flour'","grams":300},
    {"kind":"ingredient","id":"'$butter'","grams":200}]}' | field id)
call $reviewer GET /labels/$shortbread | field label
```

```json
{
  "name": "Shortbread",
  "serving": "1 biscuit (20 g)",
  "nutrients": {
    "energy": "112 kcal",
    "fat": "7 g",
    "saturated_fat": "5 g",
    "trans_fat": "0 g",
    "cholesterol": "19 mg",
    "sodium": "1 mg",
    "carbohydrate": "10 g",
    "fiber": "0 g",
    "sugars": "0 g",
    "protein": "1 g"
  },
  "ingredients": [
    "Flour",
    "Butter"
  ],
  "allergens": [
    "milk",
    "wheat"
  ]
}
```

The reviewer approves that version. The supplier then raises the butter's fat from 81 g to 82 g, and the label stays approved, because it still says 7 g. At 84 g it would say 8 g, so it goes back to pending.

```sh
call $reviewer POST /labels/$shortbread/decisions '{"label_version":1,"verdict":"approved"}'

call $supplier PUT /ingredients/$butter "{$(butter_with_fat 82)}"
call $reviewer GET /labels/$shortbread | field status   # approved
call $supplier PUT /ingredients/$butter "{$(butter_with_fat 84)}"
call $reviewer GET /labels/$shortbread | field status   # pending
```

The reviewer can now ask what has changed since the version that they approved. The reply shows fat going from `7 g` to `8 g`. The old approval stays readable, with the ingredient versions behind it.

```sh
call $reviewer GET "/labels/$shortbread/compare?from=1" | field difference
call $reviewer GET /labels/$shortbread/decisions/1
```

## Routes
*Employees* are formulators, reviewers and admins. A list takes `from` and a `limit` of 1 to 200, and returns `items` and `next`, which is the following page's `from`. A write may have an `Idempotency-Key`, so that repeating it gets the first reply. An error has an `error` code and a `message`.

| Route | Who | What |
|-|-|-|
| `POST /users`, `GET /users` | admin | `name` and `role`. A new user's `token` is shown once |
| `POST`, `DELETE /users/:id/token` | admin | Replaces or revokes a token |
| `PUT /serving-sizes/:id` | admin | `description` and `grams`, under an id that the admin chooses |
| `PUT /rounding-tables` | admin | A table for each nutrient |
| `GET /serving-sizes`, `/rounding-tables`, `/rounding-tables/versions/:n` | employees | |
| `POST /ingredients` | supplier | `name`, `per_100g`, `allergens` and maybe `parts` |
| `PUT /ingredients/:id` | its supplier | A revision: `per_100g`, `allergens` and maybe new `parts`. It gets 429 past the daily limit or 100,000 idempotency keys in a day, and 409 past 10,000 versions, unless it's a *warning*, which adds allergens and removes none |
| `PUT /ingredients/:id/name` | formulator | A new `name`, which labels print at once. It isn't a revision, so the `version` stays. It gets 409 if the labels would pass the workload limit (NOTES.md) |
| `GET /ingredients`, `/ingredients/:id`, `/ingredients/:id/versions/:n` | employees, and its supplier | The first two show the current name, and a version shows the one that it was saved under |
| `POST /ingredients/:id/preview` | employees | Takes a revision, saves nothing, and lists the labels that would be `changed` (how, and whether each `loses_approval`) and `unchanged` |
| `POST /recipes`, `PUT /recipes/:id` | formulator | `name`, `serving_size`, `yield` and `lines`, each with a `kind` (`ingredient` or `recipe`), `id`, `grams` and maybe a mark, `water` or `brackets`. A circular recipe gets 409 with its `cycle` |
| `GET /recipes`, `/recipes/:id`, `/recipes/:id/versions/:n` | employees | |
| `GET /labels`, `/labels/:id` | employees | The current label, by its recipe's id, and its `status`: `pending`, `approved` or `rejected`. `/labels?status=pending` is the review queue. `last_approved_version` is the one to compare with, and skips an approval that was overturned |
| `GET /labels/:id/versions`, `/labels/:id/versions/:n` | employees | Each version, with the revision that was its `cause`, or `{"renamed": "<the ingredient's id>"}`, or `"release"` if an upgrade of the server changed it |
| `GET /labels/:id/compare?from=1&to=2` | employees | What differs. `to` defaults to the current version |
| `POST /labels/:id/decisions` | reviewer | `label_version`, `verdict` (`approved` or `rejected`) and maybe a `comment`. Any version but the current one gets 409. To overturn the decision in force, give its number as `replaces` |
| `GET /labels/:id/decisions`, `/labels/:id/decisions/:n` | employees | Past decisions. A single one comes with its label and the ingredient versions behind it, under the names that they had then |
| `GET /healthz` | anyone | |

### What's sent
- **The nutrients** are `energy` in kcal, `cholesterol` and `sodium` in mg, and `fat`, `saturated_fat`, `trans_fat`, `carbohydrate`, `fiber`, `sugars` and `protein` in g.
- **Values that contradict each other** get 400. Saturated and trans fat together may pass fat by at most 1 g, and sugars may pass carbohydrate by at most 1 g. Fat, carbohydrate and protein together may be at most 105 g.
- **The allergens** are `celery`, `crustaceans`, `eggs`, `fish`, `gluten`, `lupin`, `milk`, `molluscs`, `mustard`, `peanuts`, `sesame`, `soy`, `sulphites`, `tree_nuts` and `wheat`.
- **A name, a part or a serving size's description** needs at least one letter or number, of any script, or it gets 400. Invisible characters, such as U+3164, don't count. Saved text stays in use, and a revision or a preview may resend an ingredient's whole current list of parts, whatever it is.
- **Parts** say what a bought ingredient is made of, and print as in `Chocolate (sugar, cocoa mass)`. They're 1 to 30 names, of at most 500 bytes together. A revision that leaves them out keeps them, and an ingredient that was created without any can't be given any.
- **`"brackets": true`**, on a recipe's line, prints that recipe as one entry that weighs the line's grams, as in `Pastry (Flour, Butter, Water)`. Other recipes are flattened.
- **`"water": true`**, on an ingredient's line, ranks it by what's left after cooking: the finished weight, less all else that went in. Several such lines share that, and are listed even if it's nothing.
- **In a rounding table,** a value under `zero_below` prints as 0, and any other under `less_than` prints as in "less than 1 g". Both are optional. The rest go to the nearest multiple of their band's `step`, and a tie goes up. A band runs from its `from` up to the next band's, and the first is from 0.

### When texts count as one
There are two tests. The stricter one decides whether a label keeps its approval, and the looser one decides whether two entries of an ingredient list are combined.
- **A label keeps its version and its status** if it *prints the same*, whether the cause is a revision, a rename, a recipe, a serving size, the rounding tables or an upgrade. That means that its texts differ only in how an accent or a Korean syllable was typed, as one character or several, or in the zero-width characters U+200B, U+2060 and U+FEFF. The revision or rename is still saved. Any other difference reopens the label, even if it's hard to see: case, spacing, another invisible character, or a look-alike such as the kelvin sign for K.
- **Entries that match** are listed once, by their combined weight, in one of their spellings. Two texts *match* if they differ only in case, spacing, how an accent was typed, or invisible characters. A name's language is unknown, so each of these groups also counts as one character. Other accents, synonyms and look-alike letters stay apart.
  - `i`, `I`, `ı` and `İ`
  - the apostrophes U+0027, U+2018, U+2019 and U+02BC
  - the hyphens U+002D, U+2010 and U+2011

## When the server is full
Every version of every label stays in memory, and nothing can be deleted. The daily limit only slows that growth. A revision that changes 5,000 labels adds about 5 MB, so ten a day would fill a 1 GB server in about two weeks, and sooner if several ingredients are revised like that. Large revisions from any supplier, even warnings, then get 507 or 503, and their labels stay approved. An admin should:
1. Stop a runaway feed with `DELETE /users/:id/token`, which works on a full server. The `cause` in a label's versions names the ingredient, and that names its `supplier`.
2. Restart the server with more memory, as in `STET_MEMORY=4G`, on a machine that has it. If the disk is full, make room on that. A lower `REVISIONS_PER_DAY` slows the growth further.
3. Ask suppliers to resend the revisions that failed, since those weren't saved. A supplier with no token can't send a warning either, so give them a new one (`POST /users/:id/token`) as soon as their feed is mended.

## What's proved, and what's only tested
`stet prove` checks the proofs, which hold for every input. `stet test --scripts` runs the tests, which try only some.

### The main promises
These are proved, within the limits below.
1. **No label is ever out of date.** Every recipe's label prints the same as the one that cooking it from scratch would give, from the current ingredients, names, recipes, serving size and rounding tables. Recomputing all labels, as each start does, makes that true, and every route's change keeps it true (src/freshness.stet).
2. **No allergen or ingredient is left out.** A label has every allergen that suppliers now declare for anything inside its recipe, however deep. It also names each of those ingredients, as an entry or in an entry's brackets, by a text that matches its current name.
3. **The numbers are exact until they're printed.** Cooking a recipe gives exactly the weighted average of its lines divided by its yield, for every nutrient and every ingredient's weight. Each nutrient on a label is the exact amount in one serving, rounded as its own table says.
4. **An approval covers only what the reviewer saw.** A decision is accepted only for the version that the reviewer named, while that's the current one, and a label counts as approved exactly when the last decision approved its current version. An approved label that's recomputed stays approved exactly when it prints the same, and so never if an allergen, an amount or the number of entries has changed.
5. **History is kept.** No route changes or removes a past decision or rename, or a past version of an ingredient, a recipe, a label or the rounding tables. A decision records the current version of the rounding tables, of its recipe, and of every recipe and ingredient inside that.
6. **No limit on how many revisions, or how often, refuses a warning,** which is a revision that adds allergens and removes none. A well-formed one is only refused for new values that contradict each other, new parts of which one has no letter or number, or parts for an ingredient that has none.
7. **Replies about ingredients don't give away recipes.** What a supplier is sent on listing, reading, adding or revising ingredients, refusals included, doesn't depend on any recipe, label, decision, serving size or rounding table (src/privacy.stet).

### Where the proofs stop
- They trust Stet's libraries, such as its store.
- They cover what's computed and saved. That a request is read correctly, that a reply shows what was saved, and that a start really runs the recomputing, are only tested.
- Except for warnings, they don't show that a valid request is accepted. Only tests do.
- They don't cover a request that panics or runs out of time or memory, or one that the store refuses, as when it's full. Such a request saves nothing, even if it's a warning. That a warning gets past the store's limit on idempotency keys is only tested.
- Which texts match, which print the same, and which have a letter or a number, is only tested. So is which values contradict each other.
- What's proved of a label's entries is proved of the freshly computed label. The saved one prints the same as that, but may be typed differently. `SUGAR` and `Sugar` match, so a label that has both prints just one of them, even after a rename.
- The promise about what a supplier is sent takes the time and a new ingredient's id as given. It doesn't cover timing: a revision takes longer when it reaches more labels.

### Smaller things that are proved
These have the same limits.

**On a label,** entries that match are listed once, by their combined weight. The heaviest comes first, ties go by text, and added water weighs its share of what's left. An ingredient with parts has an entry that matches its name with just the supplier's current parts in brackets, and a recipe in brackets has one that matches its name with just the entries on its own current label. Cooking and printing add or drop no entry or allergen, and parts and marks change no nutrient or allergen. "Less than" is never chosen falsely.

**When an ingredient or a revision is accepted,** its current version has just the values, allergens and parts that were sent, or the parts that it had if none were. A revision renames nothing, and one that's refused changes nothing. No route gives an ingredient values that contradict each other, unless they're its current ones. Given the times of an ingredient's revisions, in any order, the daily limit works out just when there's room for another. Finding those times, and the 429 and `Retry-After` that follow, are only tested.

**When a rename is accepted,** the ingredient's current name is the one that was sent. No other name changes, and nor does any ingredient's supplier, version, values, allergens or parts. Saving the current name again changes nothing.

**For reviewers,** a comparison of two labels lists every allergen that was added. A decision records which of its names each ingredient had then, and no route removes a user or a serving size. If a label shows a `last_approved_version`, that version was approved, and not rejected afterward. That it's the latest such version is only tested.

### Checked on every change
The server tests these as it runs, and a change that breaks one saves nothing.
- Each role writes only what's its own.
- A label gets a new version only if it prints differently. If the cause is a rename, only its ingredient list may differ, and so no nutrient or allergen.
- No recipe or rename is saved that takes the total further past the workload limit (NOTES.md).
- While labels are recomputed, the server checks that no recipe contains itself, that each is cooked after those inside it, and that shortening a fraction leaves no remainder. It's proved that, with those checks, no circular recipe can be saved.

### Only tested
Besides what's named above, these rest on tests alone.
- **Previews and decisions.** Random histories are compared with a plain model, over every nutrient, parts, both marks, renames, two serving sizes and both verdicts. They cover previews, the 409 for a circular recipe, and that a decision records nothing extra. Other tests show that a decision is only overturned by naming it.
- **Printing.** Tests cover turning a rounded amount or a serving size into text, each nutrient's field and unit, and the rest of a comparison. They also cover which spelling of an ingredient is printed, that retyping doesn't change that, and that parts and marks change no label that doesn't use them.
- **Replies and refusals.** Tests cover paging, repeated writes, the 400s for too many or too long parts and for a mark on the wrong line, and that replies show parts and marks. They also cover a rename's reply, refusals and `cause`, and that past versions and decisions show the names of their own time.
- **Access.** A supplier can read only their own ingredients, and can't use the employees' routes. Pairs of servers that differ in one recipe or decision have to send suppliers the same bytes, on every route. A token that's revoked during a request saves nothing.
- **Faults.** A revision or a rename and its labels are saved together, through crashes, disk faults and races.
- **Limits on suppliers.** The daily limit is compared with a model, through restarts and a clock that's set back, and is tried with revisions that arrive together. It doesn't refuse a rename. Each limit's refusal of a revision says that a warning would be taken. test/suppliers.py reaches the quotas, and shows that a bad `REVISIONS_PER_DAY` stops the start.
- **The workload limit.** It allows for any values and parts that a supplier could send, and is what it always was for a recipe with no parts or marks. Random recipes are compared with their largest revision. test/long_entries.py and test/low_yields.py fill the server, and then grow the parts, the names and the amounts.
- **Upgrades.** An upgrade reopens just the labels that print differently. Contradictory values, blank parts and blank recipe names that an earlier release saved stay readable and in use. Recipes that it saved past the workload limit open, hold up no warning, and can be brought down. `stet check` shows that older data still opens.
- **Size.** test/full_size.py checks 5,000 recipes, and nesting 1,000 deep, against Python's fractions. A revision that changes all 5,000 labels takes under half a second. slow/limits.py fills the server to its limit, where one takes 1 to 3 s, or up to about 12 s if every label lists 2,000 ingredients, or megabytes of parts in rare characters. Other writes wait meanwhile, and a rename or a start takes about as long.
