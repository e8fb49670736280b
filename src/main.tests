// Tests that cover every route, or the whole server through faults.
import json { Json }
import server/request_search
import server/scenarios { kill, set_disk_fault, start }
import server/verbs { Verbs }
import ./food { Declaration, Nutrient, per_nutrient }
import ./label { Label }
import ./recipe { Recipe }
import ./scene {
  add_ingredient, bracketed, declaration_of, grams_of, nested, new_company, post_ingredient,
  recipe_body, set_up_supplier, with_parts, with_server,
}
import ./state { append, Ingredient, IngredientVersion, LabelVersion, latest, RecipeVersion }

type Misprint = name | serving | nutrient | order | allergens

fn misprint(edit label: Label, how: Misprint) {
  match how {
    :name => label.name = "PIE"
    :serving => label.serving = "1 piece"
    :nutrient => label.nutrients.sodium = "0.0 mg"
    :order => label.ingredients.reverse()
    :allergens => label.allergens = []
  }
}

fn add_earlier_routes(edit router: http.Router<Text>) {
  add_routes(edit router)
  router.write("PUT /unchecked-butter", add_unchecked_butter)
  router.write("POST /unchecked-recipes/:copies", add_unchecked_recipes)
  router.write("PUT /unchecked-labels/:id", set_unchecked_entries)
}

fn add_unchecked_butter(
  caller: access.Supplier,
  request: http.Request,
  declared: Declaration,
) -> http.Response {
  database.write(request, caller.by, (state, tx) => {
    state.ingredients.insert("butter", Ingredient { supplier: tx.user_id, original_name: "Butter" })
    _ = append(edit state.ingredient_versions, "butter", IngredientVersion { declared, at: tx.now })
    http.empty(204)
  })
}

// Saves copies of a recipe, with blank labels and no workload, and replies with the last one's id.
fn add_unchecked_recipes(
  caller: access.Formulator,
  request: http.Request,
  copies: Int,
  sent: Recipe,
) -> http.Response {
  nutrients = per_nutrient(_ => Text())
  blank = Label { name: sent.name, serving: "", nutrients, ingredients: [], allergens: [] }
  database.write(request, caller.by, (state, tx) => {
    var id = ""
    for _ in 0..copies {
      id = tx.new_id()
      state.recipes.put(id, sent)
      _ = append(edit state.recipe_versions, id, RecipeVersion {
        recipe: sent,
        by: tx.user_id,
        at: tx.now,
      })

      _ = append(edit state.labels, id, LabelVersion { label: blank, cause: :release, at: tx.now })
    }

    http.text(201, id)
  })
}

data Entries is Json { entries: List<Text> }

// Saves a recipe's label again, with these entries.
fn set_unchecked_entries(
  caller: access.Formulator,
  request: http.Request,
  id: Str,
  sent: Entries,
) -> http.Response {
  database.write(request, caller.by, (state, _) => {
    var row = latest(state.labels, id).1
    row.label.ingredients = sent.entries
    _ = append(edit state.labels, id, row)
    http.empty(204)
  })
}

// Stands in for an earlier release, which printed the pie's label in another way, and took values
// that contradict each other and recipes past the workload limit.
fn earlier_release(how: Misprint) {
  with saved_state.Store = database.open() {
    database.change(rules.no_caller(), (state, _) => {
      for id in state.recipes.all().keys() {
        var row = latest(state.labels, id).1
        if row.label.name != "Pie" { continue }
        misprint(edit row.label, how)
        _ = append(edit state.labels, id, row)
      }
    })

    serve_open_store()
  }
}

fn serve_open_store() {
  admins = config.tokens_from_env("ADMIN_TOKENS")
  with settings.Given = settings.give(DailyLimit.from_settings()) {
    http.serve(
      "127.0.0.1",
      scenarios.port,
      http.Config {},
      request => access.sign_in(admins, request),
      http.coded_errors,
      add_earlier_routes,
      store: database.upkeep(),
    )
  }
}

fn either_release() -> u8 {
  how = Misprint.from_name(Env.get("MISPRINT") else "") else return main()
  earlier_release(how) catch _ { panic("the earlier release failed") }
  0
}

test "just the labels that an earlier release printed differently are reopened" with scenarios {
  how = each(Misprint.all)
  scenarios.run(either_release, settings: [scene.admin_setting], () => {
    company = new_company()
    menu = company.add_menu()
    right = company.label(menu.pie).json_at("label")
    ids = [menu.pastry, menu.pie, menu.salad]
    kill()
    start(["MISPRINT={how.name}"])
    for id in ids { company.approve(id) }
    wrong = company.label(menu.pie).json_at("label")
    expect wrong != right

    kill()
    start(["MISPRINT=none"])
    expect company.label(menu.pie).json_at("label") == right
    expect company.label(menu.pie).text_at("cause") == "release"
    expect ids.map(id => company.status(id)) == ["approved", "pending", "approved"]
    expect company.reviewer.get("/labels/{menu.pie}/decisions/1").json_at("label") == wrong
  })
}

test "an upgrade reopens a label whose entries now combine, and none that prints the same"
    with scenarios {
  scenarios.run(either_release, settings: [scene.admin_setting, "MISPRINT=name"], () => {
    company = new_company()
    lines = [("Oats", 40), ("Pirinç", 30), ("PİRİNÇ", 30), ("Cre\u{300}me", 100)].map(
      ((name, grams)) => { grams_of(add_ingredient(company.supplier, name, "0"), grams) }
    )

    pilaf = company.add_recipe("Pilaf", lines[..3])
    (tart, flan) = (company.add_recipe("Tart", lines[3..]), company.add_recipe("Flan", lines[3..]))
    apart = Entries { entries: ["Oats", "Pirinç", "PİRİNÇ"] }
    for (id, saved) in [
      (pilaf, apart),
      (flan, Entries { entries: ["Cream"] }),
      (flan, Entries { entries: ["\u{feff}Cr\u{e8}me"] }),
    ] {
      expect company.formulator.put("/unchecked-labels/{id}", json.encode(saved)).status() == 204
    }

    for id in [pilaf, tart, flan] { company.approve(id) }

    start(["MISPRINT=none"])
    expect company.is_at(pilaf, "pending", 3) and company.label(pilaf).text_at("cause") == "release"
    expect company.entries(pilaf) == ["Pirinç", "Oats"]
    approval = company.reviewer.get("/labels/{pilaf}/decisions/1")
    expect approval.json_at("label.ingredients") == json.encode(apart.entries)
    expect company.is_at(tart, "approved", 1) and company.is_at(flan, "approved", 3)
  })
}

fn butter_with(fat: Str, sodium: Str, allergens: [Str]) -> Text {
  declaration_of([(:fat, fat), (:saturated_fat, "51"), (:sodium, sodium)], allergens)
}

test "a slip that an earlier release saved stays in use, and holds up no allergen" with scenarios {
  scenarios.run(either_release, settings: [scene.admin_setting, "MISPRINT=name"], () => {
    company = new_company()
    slip = butter_with("8.1", "0", ["milk"])
    expect company.supplier.put("/unchecked-butter", slip).status() == 204
    pat = company.add_recipe("Pat", [grams_of("butter", 1)])
    company.approve(pat)

    start(["MISPRINT=none"])
    expect company.status(pat) == "approved"
    expect company.label(pat).text_at("label.nutrients.fat") == "8 g"
    expect company.label(pat).text_at("label.nutrients.saturated_fat") == "51 g"

    path = "/ingredients/butter"
    expect company.supplier.put(path, slip).int_at("version") == 1
    warning = butter_with("8.1", "0", ["milk", "soy"])
    expect company.reviewer.post("{path}/preview", warning).status() == 200
    expect company.supplier.put(path, warning).int_at("version") == 2
    expect company.status(pat) == "pending"

    saltier = butter_with("8.1", "5", ["milk", "soy"])
    expect company.reviewer.post("{path}/preview", saltier).status() == 400
    expect company.supplier.put(path, saltier).status() == 400
    expect company.supplier.put(path, butter_with("81", "0", ["milk", "soy"])).int_at("version")
      == 3

    // Those values are no longer current.
    expect company.supplier.put(path, warning).status() == 400

    approval = company.reviewer.get("/labels/{pat}/decisions/1")
    expect approval.int_at("ingredients.0.version") == 1
    expect approval.json_at("ingredients.0.per_100g.fat") == "8.100000"
  })
}

test "a blank part that an earlier release saved stays in use, and holds up no allergen"
    with scenarios {
  scenarios.run(either_release, settings: [scene.admin_setting, "MISPRINT=name"], () => {
    company = new_company()
    saved: List<Text> = ["cream", "\u{2800}"]
    expect company.supplier.put("/unchecked-butter", with_parts(saved)).status() == 204
    pat = company.add_recipe("Pat", [grams_of("butter", 100)])
    company.approve(pat)

    start(["MISPRINT=none"])
    expect company.status(pat) == "approved"
      and company.entries(pat) == ["Butter (cream, \u{2800})"]

    path = "/ingredients/butter"
    warning = with_parts(saved, ["peanuts"])
    expect company.reviewer.post("{path}/preview", warning).status() == 200
    expect company.supplier.put(path, warning).int_at("version") == 2
    expect company.status(pat) == "pending" and company.label(pat).contains("peanuts")

    salted = with_parts(saved + ["salt"], ["peanuts"])
    expect company.reviewer.post("{path}/preview", salted).status() == 400
    expect company.supplier.put(path, salted).status() == 400
    expect company.supplier.put(path, with_parts(["cream"], ["peanuts"])).int_at("version") == 3

    // Those parts are no longer current.
    expect company.supplier.put(path, warning).status() == 400
  })
}

// These labels come to over 80 MB, and the upgrade has to reprint all but one.
test "saved recipes that are past the workload limit open, and can be brought down" with scenarios {
  set_time_limit(5m)
  scenarios.run(either_release, settings: [scene.admin_setting, "MISPRINT=name"], () => {
    company = new_company()
    ones = Nutrient.all.map(it => (it, "1"))
    salt = post_ingredient(company.supplier, "Salt", declaration_of(ones)).text_at("id")
    plain = company.add_recipe("Plain", [grams_of(salt, 100)])
    company.approve(plain)
    var top = company.add_recipe("Brine", [grams_of(salt, 100)])
    for _ in 0..400 {
      reduced = recipe_body("Brine", [nested(top, 100)], 0.000001)
      top = company.formulator.post("/unchecked-recipes/1", reduced).body
    }

    b = company.formulator.post("/unchecked-recipes/1", recipe_body("B", [
      bracketed(top, 100),
    ])).body
    of_b = recipe_body("Bar", [nested(b, 100)])
    bar = company.formulator.post("/unchecked-recipes/3000", of_b).body

    start(["MISPRINT=none"])
    expect company.status(plain) == "approved" and company.entries(bar) == ["Brine (Salt)"]
    expect company.formulator.post("/recipes", of_b).status() == 409

    company.revise_recipe(top, "Brine", [grams_of(salt, 100)])
    warning = declaration_of(ones, ["peanuts"])
    expect company.supplier.put("/ingredients/{salt}", warning).status() == 200
    expect company.status(plain) == "pending" and company.label(plain).contains("peanuts")
    expect company.formulator.post("/recipes", of_b).status() == 201
  })
}

test "a server whose labels are up to date starts on a full disk" with scenarios {
  with_server(() => {
    company = new_company()
    pie = company.add_menu().pie
    company.approve(pie)
    kill()
    set_disk_fault(:full, optional: true)
    start([])
    expect company.status(pie) == "approved"
  })
}

test "no sequence of requests breaks a rule" (seed: request_search.Seed) with scenarios {
  set_time_limit(5m)
  request_search.run(with_server, seed, set_up_supplier)
}
