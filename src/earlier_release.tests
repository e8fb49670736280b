// A stand-in for the earlier releases, for tests of upgrades. It has today's routes, and others
// that save what today's would refuse or print in another way. It recomputes nothing when it
// starts.
import json
import settings
import server/config
import server/http { Request, Response }
import server/saved_state
import server/scenarios { start }
import server/verbs { Verbs }
import ./access { Formulator, Supplier }
import ./food { Declaration, per_nutrient }
import ./label { Label }
import ./main
import ./recipe { Recipe }
import ./revision_limits { DailyLimit }
import ./scene { admin_setting, Company }
import ./state {
  append, database, Ingredient, IngredientVersion, LabelVersion, latest, RecipeVersion,
}

// Runs a scene that begins on the earlier release, and goes on to today's once it calls `upgrade`.
pub fn with_earlier_release(scene: fn()) {
  scenarios.run(chosen_release, settings: [admin_setting, "RELEASE=earlier"], scene)
}

// Stops the earlier release if it's running, and starts today's on the same data.
pub fn upgrade() { start(["RELEASE=today"]) }

fn chosen_release() -> u8 {
  if Env.get("RELEASE") == "today" { return main.main() }
  serve() catch _ { panic("the earlier release failed") }
  0
}

fn serve() {
  admins = config.tokens_from_env("ADMIN_TOKENS")
  with saved_state.Store = database.open(),
      settings.Given = settings.give(DailyLimit.from_settings()) {
    http.serve(
      "127.0.0.1",
      scenarios.port,
      http.Config {},
      request => access.sign_in(admins, request),
      http.coded_errors,
      add_routes,
      store: database.upkeep(),
    )
  }
}

fn add_routes(edit router: http.Router<Text>) {
  main.add_routes(edit router)
  router.write("PUT /unchecked-butter", add_butter)
  router.write("POST /unchecked-recipes/:copies", add_recipes)
  router.write("PUT /unchecked-labels/:id", add_label_version)
}

// Saves Butter, with the id "butter", whatever its values and parts are.
pub fn save_butter(company: Company, declared: Str) {
  expect company.supplier.put("/unchecked-butter", declared).status() == 204
}

fn add_butter(caller: Supplier, request: Request, declared: Declaration) -> Response {
  database.write(request, caller.by, (state, tx) => {
    state.ingredients.insert("butter", Ingredient { supplier: tx.user_id, original_name: "Butter" })
    _ = append(edit state.ingredient_versions, "butter", IngredientVersion { declared, at: tx.now })
    http.empty(204)
  })
}

// Saves copies of a recipe, with blank labels and no workload, and returns the last one's id.
pub fn save_recipe(company: Company, body: Str, copies: Int = 1) -> Text {
  reply = company.formulator.post("/unchecked-recipes/{copies}", body)
  expect reply.status() == 201
  reply.body
}

fn add_recipes(caller: Formulator, request: Request, copies: Int, sent: Recipe) -> Response {
  nutrients = per_nutrient(_ => Text())
  blank = Label { name: sent.name, serving: "", nutrients, ingredients: [], allergens: [] }
  database.write(request, caller.by, (state, tx) => {
    var id = ""
    for _ in 0..copies {
      id = tx.new_id()
      state.recipes.put(id, sent)
      row = RecipeVersion { recipe: sent, by: tx.user_id, at: tx.now }
      _ = append(edit state.recipe_versions, id, row)
      _ = append(edit state.labels, id, LabelVersion { label: blank, cause: :release, at: tx.now })
    }

    http.text(201, id)
  })
}

// Gives a recipe's label a new version, which is the current one with this change.
pub fn save_label(company: Company, id: Str, change: fn(edit Label)) {
  var printed = json.decode<Label>(company.label(id).json_at("label"))
  change(edit printed)
  expect company.formulator.put("/unchecked-labels/{id}", json.encode(printed)).status() == 204
}

fn add_label_version(caller: Formulator, request: Request, id: Str, sent: Label) -> Response {
  database.write(request, caller.by, (state, _) => {
    row = LabelVersion { ..latest(state.labels, id).1, label: sent }
    _ = append(edit state.labels, id, row)
    http.empty(204)
  })
}
