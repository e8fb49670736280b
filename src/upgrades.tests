// What today's release does with the data that an earlier one saved.
import json
import server/scenarios { kill, start }
import ./earlier_release { save_butter, save_label, save_recipe, upgrade, with_earlier_release }
import ./food { Nutrient, per_nutrient }
import ./label { Label }
import ./scene {
  add_ingredient, bracketed, Company, declaration_of, grams_of, nested, new_company,
  post_ingredient, recipe_body, with_parts,
}

with scenarios

type Misprint = name | serving | nutrient | order | allergens

fn misprint(edit label: Label, how: Misprint) {
  match how {
    :name => label.name = "PIE"
    :serving => label.serving = "1 piece"
    :nutrient => label.nutrients.sodium = "0.0 mg"
    :order => label.ingredients.reverse()
    :allergens => label.allergens = []
  }
}

test "just the labels that an earlier release printed differently are reopened" {
  how = each(Misprint.all)
  with_earlier_release(() => {
    company = new_company()
    menu = company.add_menu()
    right = company.label(menu.pie).json_at("label")
    ids = [menu.pastry, menu.pie, menu.salad]
    save_label(company, menu.pie, printed => misprint(edit printed, how))
    for id in ids { company.approve(id) }
    wrong = company.label(menu.pie).json_at("label")
    expect wrong != right

    kill()
    upgrade()
    expect company.label(menu.pie).json_at("label") == right
    expect company.label(menu.pie).text_at("cause") == "release"
    expect ids.map(id => company.status(id)) == ["approved", "pending", "approved"]
    expect company.reviewer.get("/labels/{menu.pie}/decisions/1").json_at("label") == wrong
  })
}

test "an upgrade reopens a label whose entries now combine, and none that prints the same" {
  with_earlier_release(() => {
    company = new_company()
    lines = [("Oats", 40), ("Pirinç", 30), ("PİRİNÇ", 30), ("Cre\u{300}me", 100)].map(
      ((name, grams)) => { grams_of(add_ingredient(company.supplier, name, "0"), grams) }
    )

    pilaf = company.add_recipe("Pilaf", lines[..3])
    (tart, flan) = (company.add_recipe("Tart", lines[3..]), company.add_recipe("Flan", lines[3..]))
    apart: List<Text> = ["Oats", "Pirinç", "PİRİNÇ"]
    save_label(company, pilaf, printed => { printed.ingredients = apart })

    // A new version has to print differently, so the flan's retyped one comes by way of another.
    save_label(company, flan, printed => { printed.ingredients = ["Cream"] })
    save_label(company, flan, printed => { printed.ingredients = ["\u{feff}Cr\u{e8}me"] })
    for id in [pilaf, tart, flan] { company.approve(id) }

    upgrade()
    expect company.is_at(pilaf, "pending", 3) and company.label(pilaf).text_at("cause") == "release"
    expect company.entries(pilaf) == ["Pirinç", "Oats"]
    approval = company.reviewer.get("/labels/{pilaf}/decisions/1")
    expect approval.json_at("label.ingredients") == json.encode(apart)
    expect company.is_at(tart, "approved", 1) and company.is_at(flan, "approved", 3)
  })
}

fn butter_with(fat: Str, sodium: Str, allergens: [Str]) -> Text {
  declaration_of([(:fat, fat), (:saturated_fat, "51"), (:sodium, sodium)], allergens)
}

test "a slip that an earlier release saved stays in use, and holds up no allergen" {
  with_earlier_release(() => {
    company = new_company()
    slip = butter_with("8.1", "0", ["milk"])
    save_butter(company, slip)
    pat = company.add_recipe("Pat", [grams_of("butter", 1)])
    company.approve(pat)

    upgrade()
    expect company.status(pat) == "approved"
    expect company.label(pat).text_at("label.nutrients.fat") == "8 g"
    expect company.label(pat).text_at("label.nutrients.saturated_fat") == "51 g"

    path = "/ingredients/butter"
    expect company.supplier.put(path, slip).int_at("version") == 1
    warning = butter_with("8.1", "0", ["milk", "soy"])
    expect company.reviewer.post("{path}/preview", warning).status() == 200
    expect company.supplier.put(path, warning).int_at("version") == 2
    expect company.status(pat) == "pending"

    saltier = butter_with("8.1", "5", ["milk", "soy"])
    expect company.reviewer.post("{path}/preview", saltier).status() == 400
    expect company.supplier.put(path, saltier).status() == 400
    expect company.supplier.put(path, butter_with("81", "0", ["milk", "soy"])).int_at("version")
      == 3

    // Those values are no longer current.
    expect company.supplier.put(path, warning).status() == 400

    approval = company.reviewer.get("/labels/{pat}/decisions/1")
    expect approval.int_at("ingredients.0.version") == 1
    expect approval.json_at("ingredients.0.per_100g.fat") == "8.100000"
  })
}

test "a blank part that an earlier release saved stays in use, and holds up no allergen" {
  with_earlier_release(() => {
    company = new_company()
    saved: List<Text> = ["cream", "\u{2800}"]
    save_butter(company, with_parts(saved))
    pat = company.add_recipe("Pat", [grams_of("butter", 100)])
    company.approve(pat)

    upgrade()
    expect company.status(pat) == "approved"
      and company.entries(pat) == ["Butter (cream, \u{2800})"]

    path = "/ingredients/butter"
    warning = with_parts(saved, ["peanuts"])
    expect company.reviewer.post("{path}/preview", warning).status() == 200
    expect company.supplier.put(path, warning).int_at("version") == 2
    expect company.status(pat) == "pending" and company.label(pat).contains("peanuts")

    salted = with_parts(saved + ["salt"], ["peanuts"])
    expect company.reviewer.post("{path}/preview", salted).status() == 400
    expect company.supplier.put(path, salted).status() == 400
    expect company.supplier.put(path, with_parts(["cream"], ["peanuts"])).int_at("version") == 3

    // Those parts are no longer current.
    expect company.supplier.put(path, warning).status() == 400
  })
}

test "a blank recipe name that an earlier release saved stays in use, but can't be sent again" {
  with_earlier_release(() => {
    company = new_company()
    oats = add_ingredient(company.supplier, "Oats", "0")
    body = recipe_body("-", [grams_of(oats, 100)])
    dash = save_recipe(company, body)
    save_label(company, dash, printed => {
      printed.serving = "1 piece (100 g)"
      printed.nutrients = per_nutrient(it => "0 {it.unit}")
      printed.ingredients = ["Oats"]
    })

    box = company.add_recipe("Box", [bracketed(dash, 100)])
    for id in [dash, box] { company.approve(id) }

    upgrade()
    expect [dash, box].all(id => company.status(id) == "approved")
    expect company.entries(box) == ["- (Oats)"]
    expect company.formulator.put("/recipes/{dash}", body).status() == 400

    company.revise(oats, "0", ["gluten"])
    expect [dash, box].all(id => company.status(id) == "pending")
    company.revise_recipe(dash, "Flakes", [grams_of(oats, 100)])
    expect company.entries(box) == ["Flakes (Oats)"]
  })
}

fn salt_with(allergens: [Str]) -> Text {
  declaration_of(Nutrient.all.map(it => (it, "1")), allergens)
}

// Plain is just salt, and is approved. `top` ends a chain of 400 low yields, `b` is that in
// brackets, and `bar` is the last of 3,000 recipes that are made of `b`.
data Overload { salt: Text, plain: Text, top: Text, b: Text, bar: Text }

// These labels come to over 80 MB, and an upgrade has to reprint nearly all of them.
fn save_overload(company: Company) -> Overload {
  salt = post_ingredient(company.supplier, "Salt", salt_with([])).text_at("id")
  plain = company.add_recipe("Plain", [grams_of(salt, 100)])
  company.approve(plain)
  var top = company.add_recipe("Brine", [grams_of(salt, 100)])
  for _ in 0..400 {
    top = save_recipe(company, recipe_body("Brine", [nested(top, 100)], 0.000001))
  }

  b = save_recipe(company, recipe_body("B", [bracketed(top, 100)]))
  bar = save_recipe(company, recipe_body("Bar", [nested(b, 100)]), copies: 3_000)
  Overload { salt, plain, top, b, bar }
}

test "saved recipes that are past the workload limit open, and can be brought down" {
  set_time_limit(5m)
  with_earlier_release(() => {
    company = new_company()
    Overload { salt, plain, top, b, bar } = save_overload(company)

    upgrade()
    expect company.status(plain) == "approved" and company.entries(bar) == ["Brine (Salt)"]
    of_b = recipe_body("Bar", [nested(b, 100)])
    expect company.formulator.post("/recipes", of_b).status() == 409

    company.revise_recipe(top, "Brine", [grams_of(salt, 100)])
    expect company.supplier.put("/ingredients/{salt}", salt_with(["peanuts"])).status() == 200
    expect company.status(plain) == "pending" and company.label(plain).contains("peanuts")
    expect company.formulator.post("/recipes", of_b).status() == 201
  })
}

test "saved recipes that are past the workload limit hold up no allergen, only a longer name" {
  set_time_limit(5m)
  with_earlier_release(() => {
    company = new_company()
    Overload { salt, plain, bar, .. } = save_overload(company)

    upgrade()
    expect company.supplier.put("/ingredients/{salt}", salt_with(["peanuts"])).status() == 200
    kill()
    start([])
    expect company.status(plain) == "pending"
    last = company.label(bar)
    expect last.json_at("label.allergens") == `["peanuts"]`
    expect last.text_at("cause.ingredient.id") == salt
    expect last.int_at("cause.ingredient.version") == 2

    expect company.rename(salt, "Salts").status() == 409
    expect company.rename(salt, "Sale").status() == 200
  })
}
