// These tests break each rule in `State.rules` on purpose. The routes never do, so nothing else
// would notice if a rule were weakened or removed.
import ./food { Amount, per_nutrient }
import ./recipe
import ./rounding { Band }

fn version_of_flour() -> IngredientVersion {
  declared = Declaration { per_100g: per_nutrient<Amount>(_ => 1), allergens: [] }
  IngredientVersion { declared, at: Moment.epoch() }
}

fn rename_flour(edit state: State) {
  _ = append(edit state.renames, "flour", Rename { name: "Meal" })
}

fn write_bread(edit state: State, name: Name) {
  lines: List<Line> = [Line { kind: :ingredient, id: "flour", grams: 1 }]
  bread = Recipe { name, serving_size: "slice", yield: 1, lines }
  state.recipes.put("bread", bread)
  row = RecipeVersion { recipe: bread, by: "fay", at: Moment.epoch() }
  _ = append(edit state.recipe_versions, "bread", row)
}

fn print_bread(edit state: State, name: Str) {
  nutrients = per_nutrient(_ => Text("1 g"))
  printed = Label { name, serving: "1 slice", nutrients, ingredients: ["Flour"], allergens: [] }
  row = LabelVersion { label: printed, cause: :rounding_tables(1), at: Moment.epoch() }
  _ = append(edit state.labels, "bread", row)
}

fn approve_bread(edit state: State, label_version: Int) {
  basis = Basis { ingredients: [], recipes: [], rounding_tables: 1 }
  at = Moment.epoch()
  row = Decision { label_version, verdict: :approved, comment: "", reviewer: "rae", at, basis }
  _ = append(edit state.decisions, "bread", row)
}

fn set_tables(edit state: State, version: Int, step: rounding.Step) {
  rules = RoundingTable { bands: [Band { from: 0, step }] }
  state.rounding_tables.put(version, per_nutrient(_ => rules))
}

// Returns the rule that this edit breaks, or "". It starts from an approved loaf of Mill's flour.
fn broken_rule(user_id: Str, role: Role, make_edit: fn(edit State)) -> Text {
  var before = State {}
  before.users.insert("rae", User { name: "Rae", role: :reviewer, token_hash: none })
  before.serving_sizes.insert("slice", ServingSize { description: "1 slice", grams: 25 })
  set_tables(edit before, 1, 1)
  before.ingredients.insert("flour", Ingredient { supplier: "mill", original_name: "Flour" })
  _ = append(edit before.ingredient_versions, "flour", version_of_flour())
  rename_flour(edit before)
  write_bread(edit before, "Bread")
  print_bread(edit before, "Loaf")
  print_bread(edit before, "Bread")
  approve_bread(edit before, 2)

  var after = copy before, tx = saved_state.fake_tx(user_id, Moment.epoch(), role.rank)
  make_edit(edit after)
  saved_state.run_rules(before, after, edit tx)
  tx.broken_rule.map(failure => "{failure.text()}") else ""
}

fn revise_flour(edit state: State) {
  _ = append(edit state.ingredient_versions, "flour", version_of_flour())
}

fn add_rye(edit state: State) {
  state.ingredients.insert("rye", Ingredient { supplier: "mill", original_name: "Rye" })
}

test "each role changes only what's its own" {
  role = each(Role.all)
  size = ServingSize { description: "1 slice", grams: 30 }
  user = User { name: "Bo", role: :reviewer, token_hash: none }
  expect (broken_rule("root", role, it => it.users.put("bo", user)) == "") == (role is :admin)
  expect (broken_rule("root", role, it => it.serving_sizes.put("slice", size)) == "")
    == (role is :admin)
  expect (broken_rule("root", role, it => set_tables(edit it, 2, 5)) == "") == (role is :admin)
  expect (broken_rule("mill", role, add_rye) == "") == (role is :supplier)
  expect (broken_rule("mill", role, revise_flour) == "") == (role is :supplier)
  expect (broken_rule("mill", role, rename_flour) == "") == (role is :formulator)
  expect (broken_rule("fay", role, it => write_bread(edit it, "Bun")) == "")
    == (role is :formulator)
  expect (broken_rule("rae", role, it => approve_bread(edit it, 2)) == "") == (role is :reviewer)
}

test "nobody acts in another's name" {
  expect broken_rule("dairy", :supplier, add_rye).contains("their own name")
  expect broken_rule("dairy", :supplier, revise_flour).contains("only its supplier")
  expect broken_rule("bo", :reviewer, it => approve_bread(edit it, 2)).contains("their own name")
}

test "history is never changed or lost" {
  rule = "history is never"
  expect broken_rule("mill", :supplier, it => it.ingredients.remove("flour")).contains(rule)
  expect broken_rule("mill", :supplier, it => it.ingredient_versions.remove(("flour", 1)))
    .contains(rule)
  expect broken_rule("fay", :formulator, it => it.recipe_versions.remove(("bread", 1)))
    .contains(rule)
  expect broken_rule("fay", :formulator, it => it.renames.remove(("flour", 1))).contains(rule)
  expect broken_rule("rae", :reviewer, it => it.decisions.remove(("bread", 1))).contains(rule)
  expect broken_rule("fay", :formulator, it => {
    _ = it.labels.update(("bread", 2), row => { row.label.name = "Cake" })
  }).contains(rule)
}

test "not even an admin changes or removes a past version of the rounding tables" {
  rule = "history is never"
  expect broken_rule("root", :admin, it => set_tables(edit it, 1, 5)).contains(rule)
  expect broken_rule("root", :admin, it => it.rounding_tables.remove(1)).contains(rule)
}

test "no user or serving size is removed" {
  expect broken_rule("root", :admin, it => it.users.remove("rae")).contains("is removed")
  expect broken_rule("root", :admin, it => it.serving_sizes.remove("slice")).contains("is removed")
}

test "a recipe is the last of its versions" {
  expect broken_rule("fay", :formulator, it => it.recipes.remove("bread")).contains("the last of")
  expect broken_rule("fay", :formulator, it => {
    _ = it.recipes.update("bread", bread => { bread.yield = 0.5 })
  }).contains("the last of")
}

test "a label gets a new version only if it prints differently" {
  expect broken_rule("mill", :supplier, it => print_bread(edit it, "Loaf")) == ""
  same = each("Bread", "Bre\u{200b}ad")
  expect broken_rule("mill", :supplier, it => print_bread(edit it, same))
    .contains("prints differently")
}

// Gives the bread's label a new version, for a rename, with this slip in it.
fn reprint_for_rename(edit state: State, slip: fn(edit Label)) {
  var printed = Label { ..latest(state.labels, "bread").1.label, ingredients: ["Meal"] }
  slip(edit printed)
  row = LabelVersion { label: printed, cause: :renamed("flour"), at: Moment.epoch() }
  _ = append(edit state.labels, "bread", row)
}

test "a rename changes no nutrient or allergen" {
  rule = "a rename changes only"
  expect broken_rule("fay", :formulator, it => reprint_for_rename(edit it, _ => {})) == ""
  expect broken_rule("fay", :formulator, it => {
    reprint_for_rename(edit it, printed => { printed.nutrients.fat = "2 g" })
  }).contains(rule)

  expect broken_rule("fay", :formulator, it => {
    reprint_for_rename(edit it, printed => { printed.allergens = [:soy] })
  }).contains(rule)
}

test "a decision is about the label's current version" {
  expect broken_rule("rae", :reviewer, it => approve_bread(edit it, each(1, 3)))
    .contains("current version")
}

fn set_workload(edit state: State, amount: Int) {
  state.workloads.put("bread", amount)
  state.total_workload = amount
}

fn write_bun(edit state: State, amount: Int) {
  write_bread(edit state, "Bun")
  set_workload(edit state, amount)
}

test "a recount that finds the saved recipes over the limit isn't refused" {
  expect broken_rule("root", :admin, it => set_workload(edit it, workload.limit + 1)) == ""
}

test "the workloads add up, and stay within the limit" {
  expect broken_rule("fay", :formulator, it => write_bun(edit it, workload.limit)) == ""
  expect broken_rule("fay", :formulator, it => write_bun(edit it, workload.limit + 1))
    .contains("too many")
  expect broken_rule("fay", :formulator, it => it.workloads.put("bread", 1)).contains("add up")
}

test "a rename stays within the workload limit" {
  amount = each(workload.limit, workload.limit + 1)
  broken = broken_rule("fay", :formulator, it => {
    rename_flour(edit it)
    set_workload(edit it, amount)
  })

  expect if amount == workload.limit { broken == "" } else { broken.contains("With that name") }
}
