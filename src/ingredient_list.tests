// The ingredient list, as the whole server prints it.
import json
import server/scenarios { TestClient }
import ./recipe { Line }
import ./scene {
  add_ingredient, added_water, bracketed, Company, declaration, grams_of, nested, new_company,
  new_user, post_ingredient, recipe_body, with_daily_limit, with_parts, with_server,
}

with scenarios

fn add_chocolate(supplier: TestClient) -> Text {
  post_ingredient(supplier, "Chocolate", with_parts(["sugar", "cocoa mass"])).text_at("id")
}

test "an entry has its supplier's current parts, and combines by its whole text" {
  with_daily_limit(1, () => {
    company = new_company()
    second = new_user("Cocoa Co", "supplier")
    oats = add_ingredient(company.supplier, "Oats", "0")
    (one, other) = (add_chocolate(company.supplier), add_chocolate(second))
    bar = company.add_recipe("Bar", [grams_of(oats, 40), grams_of(one, 30), grams_of(other, 30)])
    expect company.entries(bar) == ["Chocolate (sugar, cocoa mass)", "Oats"]
    company.approve(bar)

    path = "/ingredients/{other}"
    swapped = with_parts(["cocoa mass", "sugar"])
    split = `["Oats","Chocolate (cocoa mass, sugar)","Chocolate (sugar, cocoa mass)"]`
    expect company.reviewer.post("{path}/preview", declaration("0")).int_at("changed.size") == 0
    preview = company.reviewer.post("{path}/preview", swapped)
    expect preview.json_at("changed.0.loses_approval") == "true"
    expect preview.json_at("changed.0.difference.ingredients.to") == split
    expect company.status(bar) == "approved"

    expect second.put(path, swapped).status() == 200
    expect company.status(bar) == "pending" and json.encode(company.entries(bar)) == split
    compared = company.reviewer.get("/labels/{bar}/compare?from=1")
    expect compared.json_at("difference") == preview.json_at("changed.0.difference")
    approval = company.reviewer.get("/labels/{bar}/decisions/1")
    expect approval.text_at("ingredients.2.id") == other
    expect approval.json_at("ingredients.2.parts") == `["sugar","cocoa mass"]`

    expect second.put(path, with_parts(["cocoa mass"])).status() == 429
    warning = with_parts(["cocoa mass", "sugar", "soy lecithin"], ["soy"])
    expect second.put(path, warning).status() == 200
    expect second.put(path, declaration("0", ["soy", "milk"])).status() == 200
    expect company.entries(bar).has("Chocolate (cocoa mass, sugar, soy lecithin)")
    expect company.label(bar).json_at("label.allergens") == `["milk","soy"]`
  })
}

fn Company.add_plain(self, name: Str) -> Text { add_ingredient(@supplier, name, "0") }

test "added water is ranked by what's left of it, and is listed even if that's nothing" {
  with_server(() => {
    company = new_company()
    (sugar, water) = (company.add_sweetener("Sugar"), company.add_plain("Water"))
    unmarked = [grams_of(sugar, 300), grams_of(water, 700)]
    syrup = company.add_recipe("Syrup", unmarked, 0.4)
    expect company.entries(syrup) == ["Water", "Sugar"]
    company.approve(syrup)
    same = recipe_body("Syrup", unmarked, 0.4).replace(`"grams"`, `"water":false,"grams"`)
    expect company.formulator.put("/recipes/{syrup}", same).int_at("version") == 1

    marked = [grams_of(sugar, 300), added_water(water, 700)]
    company.revise_recipe(syrup, "Syrup", marked, 0.4)
    expect company.entries(syrup) == ["Sugar", "Water"] and company.status(syrup) == "pending"
    expect company.label(syrup).text_at("label.nutrients.carbohydrate") == "75 g"

    company.revise_recipe(syrup, "Syrup", marked, 0.25)
    expect company.entries(syrup) == ["Sugar", "Water"]
    company.revise_recipe(syrup, "Syrup", marked, 0.6)
    expect company.entries(syrup) == ["Sugar", "Water"]
    company.revise_recipe(syrup, "Syrup", marked, 0.600001)
    expect company.entries(syrup) == ["Water", "Sugar"]
  })
}

test "added waters share what's left, and unmarked water keeps its weight" {
  with_server(() => {
    company = new_company()
    water = company.add_plain("Water")
    lines: List<Line> = [
      grams_of(company.add_plain("Flour"), 500),
      grams_of(company.add_plain("Oil"), 100),
      added_water(water, 300),
      added_water(company.add_plain("Ice"), 100),
    ]

    bread = company.add_recipe("Bread", lines, 0.72)
    expect company.entries(bread) == ["Flour", "Oil", "Water", "Ice"]
    company.revise_recipe(bread, "Bread", lines + [grams_of(water, 20)], 0.72)
    expect company.entries(bread) == ["Flour", "Water", "Oil", "Ice"]
  })
}

test "what's left for water goes by a nested recipe's weight before cooking" {
  with_server(() => {
    company = new_company()
    paste = company.add_recipe("Paste", [grams_of(company.add_plain("Tomato"), 1_000)], 0.25)
    oil = grams_of(company.add_plain("Oil"), 100)
    water = added_water(company.add_plain("Water"), 350)
    sauce = company.add_recipe("Sauce", [nested(paste, 100), oil, water])
    expect company.entries(sauce) == ["Tomato", "Oil", "Water"]

    // In brackets, it weighs its line's grams.
    company.revise_recipe(sauce, "Sauce", [bracketed(paste, 100), oil, water])
    expect company.entries(sauce) == ["Water", "Oil", "Paste (Tomato)"]
  })
}

test "a recipe in brackets keeps its own list, and reopens just the labels that print it" {
  with_server(() => {
    company = new_company()
    (flour, water) = (company.add_plain("Flour"), company.add_plain("Water"))
    butter = add_ingredient(company.supplier, "Butter", "0", ["milk"])
    chocolate = add_chocolate(company.supplier)
    var pastry_lines: List<Line> = [
      grams_of(flour, 300),
      grams_of(butter, 150),
      added_water(water, 100),
      grams_of(chocolate, 50),
    ]
    pastry = company.add_recipe("Pastry", pastry_lines)
    syrup_lines = [grams_of(company.add_sweetener("Sugar"), 300), added_water(water, 700)]
    syrup = company.add_recipe("Syrup", syrup_lines, 0.4)
    apple = company.add_plain("Apple")
    lines = [grams_of(apple, 500), bracketed(pastry, 450), nested(syrup, 400), grams_of(butter, 50)]
    pie = company.add_recipe("Pie", lines)
    crust = "Pastry (Flour, Butter, Water, Chocolate (sugar, cocoa mass))"
    expect company.entries(pie) == ["Apple", crust, "Sugar", "Water", "Butter"]

    company.revise_recipe(pie, "Pie", lines, 0.9)
    expect company.entries(pie) == ["Apple", crust, "Sugar", "Butter", "Water"]
    expect company.label(pie).json_at("label.allergens") == `["milk"]`
    expect company.label(pie).text_at("label.nutrients.carbohydrate") == "24 g"
    box = company.add_recipe("Box", [nested(pie, 100)])
    expect company.entries(box) == company.entries(pie)

    ids = [pastry, pie, box, company.add_recipe("Biscuit", [nested(pastry, 100)]), syrup]
    for id in ids { company.approve(id) }
    pastry_lines[0] = grams_of(flour, 310)
    company.revise_recipe(pastry, "Pastry", pastry_lines)
    expect ids.all(id => company.status(id) == "approved")

    company.revise_recipe(pastry, "Shortcrust", pastry_lines)
    expect ids.map(id => company.status(id))
      == ["pending", "pending", "pending", "approved", "approved"]
    compared = company.reviewer.get("/labels/{box}/compare?from=1")
    expect compared.text_at("difference.ingredients.to.1") == crust.replace("Pastry", "Shortcrust")
  })
}

test "brackets nest, and combine with whatever matches" {
  with_server(() => {
    company = new_company()
    bought = add_chocolate(company.supplier)
    (sugar, cocoa) = (company.add_sweetener("Sugar"), company.add_plain("Cocoa mass"))
    own = company.add_recipe("Chocolate", [grams_of(sugar, 2), grams_of(cocoa, 1)])
    chips = company.add_recipe("Chips", [grams_of(bought, 3), bracketed(own, 3), nested(own, 6)])
    cookie = company.add_recipe("Cookie", [bracketed(chips, 1)])
    expect company.entries(cookie) == ["Chips (Chocolate (Sugar, Cocoa mass), Sugar, Cocoa mass)"]

    expect company.supplier.put("/ingredients/{bought}", with_parts(["carob"])).status() == 200
    expect company.entries(cookie)
      == ["Chips (Sugar, Chocolate (carob), Chocolate (Sugar, Cocoa mass), Cocoa mass)"]
  })
}

test "a name's Turkish capitals, or another apostrophe or hyphen, don't split its entry" {
  with_server(() => {
    company = new_company()
    oats = grams_of(company.add_plain("Oats"), 40)
    for (one, other) in [
      ("Pirinç", "PİRİNÇ"),
      ("Ayçiçek yağı", "AYÇİÇEK YAĞI"),
      ("Milk", "MILK"),
      ("Baker's yeast", "Baker\u{2019}s yeast"),
      ("Semi-skimmed milk", "Semi\u{2011}skimmed milk"),
    ] {
      lines = [oats, grams_of(company.add_plain(one), 30), grams_of(company.add_plain(other), 30)]
      listed = company.entries(company.add_recipe("Pilaf", lines))
      expect listed.size == 2 and (listed[0] == one or listed[0] == other) and listed[1] == "Oats"
    }

    lines = [oats, grams_of(company.add_plain("Pâte"), 30), grams_of(company.add_plain("Pâté"), 30)]
    expect company.entries(company.add_recipe("Pilaf", lines)) == ["Oats", "Pâte", "Pâté"]
  })
}
