// Tests that cover every route, or the whole server through faults.
import json { Json }
import random
import server/access_test { Customer }
import server/request_search
import server/scenarios { anonymous, kill, set_disk_fault, start }
import server/two_worlds
import server/verbs { Verbs }
import ./food { Allergen, Declaration, Nutrient, per_nutrient }
import ./label { Label }
import ./recipe { Recipe }
import ./scene {
  add_ingredient, added_water, admin, bracketed, declaration, declaration_of, grams_of, nested,
  new_company, new_user, post_ingredient, recipe_body, with_parts, with_server,
}
import ./state { append, Ingredient, IngredientVersion, LabelVersion, latest, RecipeVersion }

test "whatever fails, a revision and the approvals that it ends are saved together" with scenarios {
  with_server(() => {
    company = new_company()
    menu = company.add_menu()
    for id in [menu.pastry, menu.pie] { company.approve(id) }
    path = "/ingredients/{menu.butter}"
    revision = declaration("80", ["milk", "peanuts"])
    reply = simulate(() => company.supplier.put(path, revision))

    is_saved = company.supplier.get(path).contains("peanuts")
    if reply.end is :status(200) { expect is_saved }
    for id in [menu.pastry, menu.pie] {
      expect company.label(id).contains("peanuts") == is_saved
      expect company.status(id) == if is_saved { "pending" } else { "approved" }
    }

    // A supplier who got no reply sends it again.
    expect company.supplier.put(path, revision).int_at("version") == 2
    expect company.label(menu.pie).int_at("version") == 2
  })
}

test "whatever fails, a rename and the approvals that it ends are saved together" with scenarios {
  with_server(() => {
    company = new_company()
    menu = company.add_menu()
    for id in [menu.pastry, menu.pie] { company.approve(id) }
    reply = simulate(() => company.rename(menu.butter, "Ghee"))

    is_saved = company.supplier.get("/ingredients/{menu.butter}").text_at("name") == "Ghee"
    if reply.end is :status(200) { expect is_saved }
    for id in [menu.pastry, menu.pie] {
      expect company.entries(id).has("Ghee") == is_saved
      expect company.status(id) == if is_saved { "pending" } else { "approved" }
    }

    expect company.rename(menu.butter, "Ghee").status() == 200
    expect company.label(menu.pie).int_at("version") == 2
  })
}

type Misprint = name | serving | nutrient | order | allergens

fn misprint(edit label: Label, how: Misprint) {
  match how {
    :name => label.name = "PIE"
    :serving => label.serving = "1 piece"
    :nutrient => label.nutrients.sodium = "0.0 mg"
    :order => label.ingredients.reverse()
    :allergens => label.allergens = []
  }
}

fn add_earlier_routes(edit router: http.Router<Text>) {
  add_routes(edit router)
  router.write("PUT /unchecked-butter", add_unchecked_butter)
  router.write("POST /unchecked-recipes/:copies", add_unchecked_recipes)
  router.write("PUT /unchecked-labels/:id", set_unchecked_entries)
}

fn add_unchecked_butter(
  caller: access.Supplier,
  request: http.Request,
  declared: Declaration,
) -> http.Response {
  database.write(request, caller.by, (state, tx) => {
    state.ingredients.insert("butter", Ingredient { supplier: tx.user_id, original_name: "Butter" })
    _ = append(edit state.ingredient_versions, "butter", IngredientVersion { declared, at: tx.now })
    http.empty(204)
  })
}

// Saves copies of a recipe, with blank labels and no workload, and replies with the last one's id.
fn add_unchecked_recipes(
  caller: access.Formulator,
  request: http.Request,
  copies: Int,
  sent: Recipe,
) -> http.Response {
  nutrients = per_nutrient(_ => Text())
  blank = Label { name: sent.name, serving: "", nutrients, ingredients: [], allergens: [] }
  database.write(request, caller.by, (state, tx) => {
    var id = ""
    for _ in 0..copies {
      id = tx.new_id()
      state.recipes.put(id, sent)
      _ = append(edit state.recipe_versions, id, RecipeVersion {
        recipe: sent,
        by: tx.user_id,
        at: tx.now,
      })

      _ = append(edit state.labels, id, LabelVersion { label: blank, cause: :release, at: tx.now })
    }

    http.text(201, id)
  })
}

data Entries is Json { entries: List<Text> }

// Saves a recipe's label again, with these entries.
fn set_unchecked_entries(
  caller: access.Formulator,
  request: http.Request,
  id: Str,
  sent: Entries,
) -> http.Response {
  database.write(request, caller.by, (state, _) => {
    var row = latest(state.labels, id).1
    row.label.ingredients = sent.entries
    _ = append(edit state.labels, id, row)
    http.empty(204)
  })
}

// Stands in for an earlier release, which printed the pie's label in another way, and took values
// that contradict each other and recipes past the workload limit.
fn earlier_release(how: Misprint) {
  with saved_state.Store = database.open() {
    database.change(rules.no_caller(), (state, _) => {
      for id in state.recipes.all().keys() {
        var row = latest(state.labels, id).1
        if row.label.name != "Pie" { continue }
        misprint(edit row.label, how)
        _ = append(edit state.labels, id, row)
      }
    })

    serve_open_store()
  }
}

fn serve_open_store() {
  admins = config.tokens_from_env("ADMIN_TOKENS")
  with settings.Given = settings.give(DailyLimit.from_settings()) {
    http.serve(
      "127.0.0.1",
      scenarios.port,
      http.Config {},
      request => access.sign_in(admins, request),
      http.coded_errors,
      add_earlier_routes,
      store: database.upkeep(),
    )
  }
}

fn either_release() -> u8 {
  how = Misprint.from_name(Env.get("MISPRINT") else "") else return main()
  earlier_release(how) catch _ { panic("the earlier release failed") }
  0
}

test "just the labels that an earlier release printed differently are reopened" with scenarios {
  how = each(Misprint.all)
  scenarios.run(either_release, settings: [scene.admin_setting], () => {
    company = new_company()
    menu = company.add_menu()
    right = company.label(menu.pie).json_at("label")
    ids = [menu.pastry, menu.pie, menu.salad]
    kill()
    start(["MISPRINT={how.name}"])
    for id in ids { company.approve(id) }
    wrong = company.label(menu.pie).json_at("label")
    expect wrong != right

    kill()
    start(["MISPRINT=none"])
    expect company.label(menu.pie).json_at("label") == right
    expect company.label(menu.pie).text_at("cause") == "release"
    expect ids.map(id => company.status(id)) == ["approved", "pending", "approved"]
    expect company.reviewer.get("/labels/{menu.pie}/decisions/1").json_at("label") == wrong
  })
}

test "an upgrade reopens a label whose entries now combine, and none that prints the same"
    with scenarios {
  scenarios.run(either_release, settings: [scene.admin_setting, "MISPRINT=name"], () => {
    company = new_company()
    lines = [("Oats", 40), ("Pirinç", 30), ("PİRİNÇ", 30), ("Cre\u{300}me", 100)].map(
      ((name, grams)) => { grams_of(add_ingredient(company.supplier, name, "0"), grams) }
    )

    pilaf = company.add_recipe("Pilaf", lines[..3])
    (tart, flan) = (company.add_recipe("Tart", lines[3..]), company.add_recipe("Flan", lines[3..]))
    apart = Entries { entries: ["Oats", "Pirinç", "PİRİNÇ"] }
    for (id, saved) in [
      (pilaf, apart),
      (flan, Entries { entries: ["Cream"] }),
      (flan, Entries { entries: ["\u{feff}Cr\u{e8}me"] }),
    ] {
      expect company.formulator.put("/unchecked-labels/{id}", json.encode(saved)).status() == 204
    }

    for id in [pilaf, tart, flan] { company.approve(id) }

    start(["MISPRINT=none"])
    expect company.is_at(pilaf, "pending", 3) and company.label(pilaf).text_at("cause") == "release"
    expect company.entries(pilaf) == ["Pirinç", "Oats"]
    approval = company.reviewer.get("/labels/{pilaf}/decisions/1")
    expect approval.json_at("label.ingredients") == json.encode(apart.entries)
    expect company.is_at(tart, "approved", 1) and company.is_at(flan, "approved", 3)
  })
}

fn butter_with(fat: Str, sodium: Str, allergens: [Str]) -> Text {
  declaration_of([(:fat, fat), (:saturated_fat, "51"), (:sodium, sodium)], allergens)
}

test "a slip that an earlier release saved stays in use, and holds up no allergen" with scenarios {
  scenarios.run(either_release, settings: [scene.admin_setting, "MISPRINT=name"], () => {
    company = new_company()
    slip = butter_with("8.1", "0", ["milk"])
    expect company.supplier.put("/unchecked-butter", slip).status() == 204
    pat = company.add_recipe("Pat", [grams_of("butter", 1)])
    company.approve(pat)

    start(["MISPRINT=none"])
    expect company.status(pat) == "approved"
    expect company.label(pat).text_at("label.nutrients.fat") == "8 g"
    expect company.label(pat).text_at("label.nutrients.saturated_fat") == "51 g"

    path = "/ingredients/butter"
    expect company.supplier.put(path, slip).int_at("version") == 1
    warning = butter_with("8.1", "0", ["milk", "soy"])
    expect company.reviewer.post("{path}/preview", warning).status() == 200
    expect company.supplier.put(path, warning).int_at("version") == 2
    expect company.status(pat) == "pending"

    saltier = butter_with("8.1", "5", ["milk", "soy"])
    expect company.reviewer.post("{path}/preview", saltier).status() == 400
    expect company.supplier.put(path, saltier).status() == 400
    expect company.supplier.put(path, butter_with("81", "0", ["milk", "soy"])).int_at("version")
      == 3

    // Those values are no longer current.
    expect company.supplier.put(path, warning).status() == 400

    approval = company.reviewer.get("/labels/{pat}/decisions/1")
    expect approval.int_at("ingredients.0.version") == 1
    expect approval.json_at("ingredients.0.per_100g.fat") == "8.100000"
  })
}

test "a blank part that an earlier release saved stays in use, and holds up no allergen"
    with scenarios {
  scenarios.run(either_release, settings: [scene.admin_setting, "MISPRINT=name"], () => {
    company = new_company()
    saved: List<Text> = ["cream", "\u{2800}"]
    expect company.supplier.put("/unchecked-butter", with_parts(saved)).status() == 204
    pat = company.add_recipe("Pat", [grams_of("butter", 100)])
    company.approve(pat)

    start(["MISPRINT=none"])
    expect company.status(pat) == "approved"
      and company.entries(pat) == ["Butter (cream, \u{2800})"]

    path = "/ingredients/butter"
    warning = with_parts(saved, ["peanuts"])
    expect company.reviewer.post("{path}/preview", warning).status() == 200
    expect company.supplier.put(path, warning).int_at("version") == 2
    expect company.status(pat) == "pending" and company.label(pat).contains("peanuts")

    salted = with_parts(saved + ["salt"], ["peanuts"])
    expect company.reviewer.post("{path}/preview", salted).status() == 400
    expect company.supplier.put(path, salted).status() == 400
    expect company.supplier.put(path, with_parts(["cream"], ["peanuts"])).int_at("version") == 3

    // Those parts are no longer current.
    expect company.supplier.put(path, warning).status() == 400
  })
}

// These labels come to over 80 MB, and the upgrade has to reprint all but one.
test "saved recipes that are past the workload limit open, and can be brought down" with scenarios {
  set_time_limit(5m)
  scenarios.run(either_release, settings: [scene.admin_setting, "MISPRINT=name"], () => {
    company = new_company()
    ones = Nutrient.all.map(it => (it, "1"))
    salt = post_ingredient(company.supplier, "Salt", declaration_of(ones)).text_at("id")
    plain = company.add_recipe("Plain", [grams_of(salt, 100)])
    company.approve(plain)
    var top = company.add_recipe("Brine", [grams_of(salt, 100)])
    for _ in 0..400 {
      reduced = recipe_body("Brine", [nested(top, 100)], 0.000001)
      top = company.formulator.post("/unchecked-recipes/1", reduced).body
    }

    b = company.formulator.post("/unchecked-recipes/1", recipe_body("B", [
      bracketed(top, 100),
    ])).body
    of_b = recipe_body("Bar", [nested(b, 100)])
    bar = company.formulator.post("/unchecked-recipes/3000", of_b).body

    start(["MISPRINT=none"])
    expect company.status(plain) == "approved" and company.entries(bar) == ["Brine (Salt)"]
    expect company.formulator.post("/recipes", of_b).status() == 409

    company.revise_recipe(top, "Brine", [grams_of(salt, 100)])
    warning = declaration_of(ones, ["peanuts"])
    expect company.supplier.put("/ingredients/{salt}", warning).status() == 200
    expect company.status(plain) == "pending" and company.label(plain).contains("peanuts")
    expect company.formulator.post("/recipes", of_b).status() == 201
  })
}

// The store lets a caller use 100,000 idempotency keys in a day. Here it's two.
fn serve_with_two_keys() {
  options = saved_state.Options { max_idempotency_keys_per_caller: 2 }
  with saved_state.Store = database.open(options) { serve_open_store() }
}

fn main_with_two_keys() -> u8 {
  serve_with_two_keys() catch _ { panic("the server failed") }
  0
}

test "a supplier who has used up their idempotency keys can still add an allergen" with scenarios {
  scenarios.run(main_with_two_keys, settings: [scene.admin_setting], () => {
    company = new_company()
    menu = company.add_menu()
    company.approve(menu.pie)
    path = "/ingredients/{menu.butter}"
    for key in ["first", "second"] {
      keyed = company.supplier.with_header("idempotency-key", key)
      expect keyed.put(path, declaration("80", ["milk"])).int_at("version") == 1
    }

    feed = company.supplier.with_header("idempotency-key", "third")
    expect feed.put(path, declaration("70", ["milk"])).text_at("error") == "too_many"
    swap = feed.put(path, declaration("80", ["soy"]))
    expect swap.status() == 429 and swap.text_at("error") == "too_many"
    expect swap.header("retry-after") == "86400"
    expect swap.text_at("message").contains("too many idempotency keys")
    expect swap.text_at("message").contains("adds allergens and removes none would be taken")
    expect company.status(menu.pie) == "approved"

    warning = declaration("80", ["milk", "peanuts"])
    expect feed.put(path, warning).status() == 200
    expect company.status(menu.pie) == "pending" and company.label(menu.pie).contains("peanuts")

    // A repeat isn't told that it failed.
    expect feed.put(path, warning).int_at("version") == 2

    cream = add_ingredient(new_user("Dairy", "supplier"), "Cream", "30")
    foreign = feed.put("/ingredients/{cream}", warning)
    expect foreign.status() == 404 and foreign.body == feed.put("/ingredients/none", warning).body
  })
}

// test/suppliers.py has the quota on versions, which is too high to reach here.
test "whichever limit refuses a revision, it says what would be taken, and that is" (seed: u64)
    with scenarios {
  set_time_limit(120s)
  var rng = random.new(seed)
  per_day = "REVISIONS_PER_DAY={1 + rng.below(6)}"
  scenarios.run(main_with_two_keys, settings: [scene.admin_setting, per_day], () => {
    mill = new_user("Mill", "supplier")
    path = "/ingredients/{add_ingredient(mill, "Cocoa", "0")}"
    for step in 0..10 {
      feed = if rng.below(3) == 0 { mill } else { mill.with_header("idempotency-key", "{step}") }
      fat = "{rng.below(2)}"
      reply =
        feed.put(path, declaration(fat, ["eggs", "milk", "soy"].filter(_ => rng.below(2) == 0)))
      if reply.status() == 200 { continue }
      expect reply.text_at("message").contains("adds allergens and removes none would be taken")

      current = json.decode<List<Text>>(mill.get(path).json_at("allergens"))
      added = Allergen.all.first_where(it => not current.has(it.name)) else panic("there are 15")
      expect feed.put(path, declaration(fat, current.map(it => it[..]) + [added.name])).status()
        == 200
    }
  })
}

test "a server whose labels are up to date starts on a full disk" with scenarios {
  with_server(() => {
    company = new_company()
    pie = company.add_menu().pie
    company.approve(pie)
    kill()
    set_disk_fault(:full, optional: true)
    start([])
    expect company.status(pie) == "approved"
  })
}

test "no route takes a name that would print as nothing" with scenarios {
  (name, is_taken) = each(
    ("\u{200b}", false),
    ("\u{3164}", false),
    ("\u{feff} \u{ad}", false),
    ("\u{2800}", false),
    ("\u{2800} \u{2800}", false),
    ("\u{1d159}", false),
    ("\u{fff9}", false),
    ("-", false),
    ("E330", true),
    ("7", true),
    ("½", true),
    ("塩", true),
    ("Rye\u{200b}", true),
    ("دانه\u{200c}ها", true),  // Persian needs this invisible mark.
  )

  with_server(() => {
    company = new_company()
    menu = company.add_menu()
    company.approve(menu.pie)
    jam = post_ingredient(company.supplier, "Jam", with_parts(["fig"])).text_at("id")
    parts = with_parts(["fig", Text(name)])
    quoted = json.quote(name)
    ingredient = "\{\"name\":{quoted},{declaration("1").trim_prefix(`{`)}"
    recipe = recipe_body("Pie", [grams_of(menu.apple, 1)]).replace(`"Pie"`, quoted)
    for reply in [
      company.supplier.post("/ingredients", ingredient),
      post_ingredient(company.supplier, "Jelly", parts),
      company.reviewer.post("/ingredients/{jam}/preview", parts),
      company.supplier.put("/ingredients/{jam}", parts),
      company.rename(menu.apple, name),
      company.formulator.post("/recipes", recipe),
      company.formulator.put("/recipes/{menu.pie}", recipe),
      admin().put("/serving-sizes/piece", "\{\"description\":{quoted},\"grams\":1}"),
      admin().post("/users", "\{\"name\":{quoted},\"role\":\"reviewer\"}"),
    ] {
      expect if is_taken { reply.status() is 200 | 201 } else { reply.status() == 400 }
    }

    expect company.status(menu.pie) == if is_taken { "pending" } else { "approved" }
  })
}

// Suppliers are kept apart from each other, and from all that's the company's.
fn set_up_supplier(name: Str) -> Customer {
  company = new_company()
  supplier = new_user(name, "supplier")
  flour = add_ingredient(supplier, "{name} flour", "1")
  bread = company.add_recipe("{name} bread", [grams_of(flour, 1)])
  toast = company.add_recipe("{name} toast", [nested(bread, 1)])
  decision = `{"label_version":1,"verdict":"approved","comment":"Checked"}`
  expect company.reviewer.post("/labels/{bread}/decisions", decision).status() == 201
  expect company.decide(toast, 1, "rejected").status() == 201
  expect supplier.put("/ingredients/{flour}", declaration("2")).status() == 200
  expect company.rename(flour, "{name} meal").status() == 200
  malt = post_ingredient(supplier, "{name} malt", with_parts(["{name} barley"])).text_at("id")
  parts = with_parts(["{name} rye"])
  expect company.reviewer.post("/ingredients/{malt}/preview", parts).status() == 200
  expect supplier.put("/ingredients/{malt}", parts).status() == 200
  lines = [grams_of(flour, 2), nested(bread, 1), added_water(malt, 1), bracketed(bread, 1)]
  body = recipe_body("{name} loaf", lines)
  expect company.formulator.put("/recipes/{toast}", body).status() == 200
  Customer {
    people: [supplier],
    staff: [admin(), company.formulator, company.reviewer],
    staff_only: [
      "/users/*",
      "/serving-sizes/*",
      "/rounding-tables/*",
      "/recipes/*",
      "/labels/*",
      "/ingredients/:id/preview",
      "/ingredients/:id/name",
    ],
  }
}

test "no route shows a supplier anything but their own ingredients" with scenarios {
  set_time_limit(5m)
  access_test.run(with_server, set_up_supplier)
}

type Secret = new_recipe | whose_ingredient | approval | verdict

// In each pair of worlds the suppliers go on to revise what the secret is made from, and to add
// more. Then they try every route.
test "a supplier is sent the same, whatever the recipes and decisions are" with scenarios {
  set_time_limit(5m)
  secret = each(Secret.all)
  two_worlds.run(with_server, worlds => {
    company = new_company()
    dairy = new_user("Dairy", "supplier")
    flour = add_ingredient(company.supplier, "Flour", "1", ["wheat"])
    cream = add_ingredient(dairy, "Cream", "30", ["milk"])
    salt = add_ingredient(company.supplier, "Salt", "0")
    dough = company.add_recipe("Dough", [grams_of(flour, 1)])
    outsiders = [company.supplier, dairy, anonymous()]
    owner = company.reviewer
    _ = match secret {
      :new_recipe => worlds.secretly(owner, outsiders, () => {
        lines = [nested(dough, 9), grams_of(cream, 3), grams_of(salt, 1)]
        company.formulator.post("/recipes", recipe_body("Scone", lines))
      })
      :whose_ingredient => worlds.secretly(owner, outsiders, () => {
        company.formulator.put("/recipes/{dough}", recipe_body("Dough", [grams_of(cream, 1)]))
      })
      :approval => worlds.secretly(owner, outsiders, () => company.decide(dough, 1, "approved"))
      :verdict => worlds.secretly_either(
        owner,
        outsiders,
        () => company.decide(dough, 1, "approved"),
        () => company.decide(dough, 1, "rejected"),
      )
    }

    company.revise(flour, "1.1", ["wheat"])  // too little to show on a label
    company.revise(flour, "9", ["wheat", "soy"])
    expect company.rename(salt, "Sea salt").status() == 200
    company.revise(salt, "0", ["celery"])
    expect dairy.put("/ingredients/{cream}", declaration("40", ["milk"])).status() == 200
    _ = add_ingredient(dairy, "Whey", "0", ["milk"])
    worlds.also_get(["/ingredients?limit=1", "/labels?status=approved"])
  })
}

test "no sequence of requests breaks a rule" (seed: request_search.Seed) with scenarios {
  set_time_limit(5m)
  request_search.run(with_server, seed, set_up_supplier)
}
