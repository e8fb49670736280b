import server/scenarios
import ./scene {
  add_ingredient, admin, Company, grams_of, Menu, nested, new_company, serving_size, tables,
  with_server,
}

with scenarios

fn versions(company: Company, menu: Menu) -> List<Int> {
  [menu.pastry, menu.pie, menu.salad].map(id => company.label(id).int_at("version"))
}

test "a label covers every nested recipe, and the yield" {
  with_server(() => {
    company = new_company()
    pie = company.label(company.add_menu().pie)
    expect pie.text_at("label.serving") == "1 piece (100 g)"
    expect pie.text_at("label.nutrients.fat") == "5 g"
    expect pie.json_at("label.ingredients") == `["Apple","Butter","Flour"]`
    expect pie.json_at("label.allergens") == `["milk","wheat"]`
  })
}

test "a nested recipe's numbers are used before they're rounded" {
  with_server(() => {
    company = new_company()
    stock =
      company.add_recipe("Stock", [grams_of(add_ingredient(company.supplier, "Bones", "0.4"), 1)])
    glaze = company.add_recipe("Glaze", [nested(stock, 1)], 0.1)
    expect company.label(stock).text_at("label.nutrients.fat") == "0 g"
    expect company.label(glaze).text_at("label.nutrients.fat") == "4 g"
  })
}

test "a supplier's revision gives a new version to just the labels that print differently" {
  with_server(() => {
    company = new_company()
    menu = company.add_menu()
    company.revise(menu.butter, "80.9", ["milk"])
    expect versions(company, menu) == [1, 1, 1]
    company.revise(menu.butter, "87.999999", ["milk"])
    expect versions(company, menu) == [2, 1, 1]
    company.revise(menu.butter, "88", ["milk"])  // The pie now has exactly 5.5 g.
    expect versions(company, menu) == [2, 2, 1]
    company.revise(menu.butter, "88", ["milk", "soy"])
    expect versions(company, menu) == [3, 3, 1]

    history = company.reviewer.get("/labels/{menu.pie}/versions")
    expect history.int_at("items.size") == 3
    expect history.text_at("items.0.cause.ingredient.id") == menu.butter
    expect history.int_at("items.0.cause.ingredient.version") == 5
    expect company.reviewer.get("/labels/{menu.pie}/versions/1").text_at("label.nutrients.fat")
      == "5 g"
  })
}

test "revising a recipe, a serving size or the rounding tables reprints labels too" {
  with_server(() => {
    company = new_company()
    menu = company.add_menu()
    lines = [grams_of(menu.butter, 1), grams_of(menu.butter, 2)]
    company.revise_recipe(menu.pastry, "Pastry", lines)
    expect versions(company, menu) == [2, 2, 1]
    expect admin().put("/rounding-tables", tables("20")).status() == 200
    expect versions(company, menu) == [2, 3, 1]
    expect admin().put("/serving-sizes/piece", serving_size("50")).status() == 200
    expect versions(company, menu) == [3, 4, 2]
  })
}

test "a label follows the serving size that its recipe has now, and no other" {
  with_server(() => {
    company = new_company()
    menu = company.add_menu()
    expect admin().put("/serving-sizes/sheet", serving_size("200")).status() == 200
    expect versions(company, menu) == [1, 1, 1]

    company.revise_recipe(menu.pastry, "Pastry", [grams_of(menu.butter, 1)])
    for id in [menu.pastry, menu.pie] { company.approve(id) }

    // The pie contains the pastry, but has a serving size of its own.
    company.revise_recipe(menu.pastry, "Pastry", [grams_of(menu.butter, 1)], size: "sheet")
    expect company.label(menu.pastry).text_at("label.nutrients.fat") == "160 g"
    expect company.status(menu.pastry) == "pending" and company.status(menu.pie) == "approved"
    expect versions(company, menu) == [3, 2, 1]

    expect admin().put("/serving-sizes/sheet", serving_size("300")).status() == 200
    expect company.label(menu.pastry).text_at("label.nutrients.fat") == "240 g"
    expect versions(company, menu) == [4, 2, 1]
    expect admin().put("/serving-sizes/piece", serving_size("50")).status() == 200
    expect versions(company, menu) == [4, 3, 2]
  })
}

test "a comparison has what differs between two versions, and nothing else" {
  with_server(() => {
    company = new_company()
    menu = company.add_menu()
    company.revise(menu.butter, "60", ["soy"])
    company.revise_recipe(menu.pastry, "Crust", [grams_of(menu.butter, 1)])
    expect admin().put("/serving-sizes/piece", serving_size("50")).status() == 200

    path = "/labels/{menu.pastry}/compare"
    expect company.reviewer.get("{path}?from=1&to=2").json_at("difference")
      == `{"nutrients":[{"nutrient":"fat","from":"40 g","to":"30 g"}],`
        + `"allergens_added":["soy"],"allergens_removed":["milk"]}`

    since = company.reviewer.get("{path}?from=2")
    expect since.int_at("to") == 4 and since.int_at("difference.nutrients.size") == 0
    expect since.json_at("difference.name") == `{"from":"Pastry","to":"Crust"}`
    expect since.text_at("difference.serving.to") == "1 piece (50 g)"
    expect since.json_at("difference.ingredients") == `{"from":["Butter","Flour"],"to":["Butter"]}`
    expect company.reviewer.get("{path}?from=5").status() == 404
  })
}

// Returns Bar, whose three versions were approved, rejected and approved.
fn Company.add_reviewed_bar(self) -> Text {
  cocoa = add_ingredient(@supplier, "Cocoa", "10", ["milk"])
  bar = @add_recipe("Bar", [grams_of(cocoa, 100)])
  @approve(bar)
  @revise(cocoa, "20", ["soy"])
  expect @decide(bar, 2, "rejected").status() == 201
  @revise(cocoa, "30", ["soy"])
  @approve(bar)
  bar
}

test "a label's versions and decisions come newest first, a page at a time" {
  (list, number) = each(("versions", "version"), ("decisions", "number"))
  with_server(() => {
    company = new_company()
    path = "/labels/{company.add_reviewed_bar()}/{list}"
    first = company.reviewer.get("{path}?limit=2")
    expect first.int_at("items.size") == 2
    expect first.int_at("items.0.{number}") == 3 and first.int_at("items.1.{number}") == 2
    second = company.reviewer.get("{path}?limit=2&from={first.text_at("next")}")
    expect second.int_at("items.size") == 1 and second.int_at("items.0.{number}") == 1
    expect second.json_at("next") == "null"
    if list == "decisions" {
      expect first.json_at("items.0.is_in_force") == "true"
      expect first.json_at("items.1.is_in_force") == "false"
      expect second.json_at("items.0.is_in_force") == "false"
    }

    expect company.reviewer.get("{path}?limit=200").int_at("items.size") == 3
    for limit in [0, 201] {
      expect company.reviewer.get("{path}?limit={limit}").status() == 400
    }
  })
}

test "a comparison may go backward, or stay on one version, but needs a version to start from" {
  with_server(() => {
    company = new_company()
    path = "/labels/{company.add_reviewed_bar()}/compare"
    expect company.reviewer.get("{path}?from=3&to=1").json_at("difference")
      == `{"nutrients":[{"nutrient":"fat","from":"30 g","to":"10 g"}],`
        + `"allergens_added":["milk"],"allergens_removed":["soy"]}`

    same = company.reviewer.get("{path}?from=3")
    expect same.int_at("to") == 3
    expect same.json_at("difference")
      == `{"nutrients":[],"allergens_added":[],"allergens_removed":[]}`
    expect company.reviewer.get(path).status() == 400
  })
}
