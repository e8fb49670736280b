// The ingredient list, as the whole server prints it.
import json
import server/scenarios { TestClient }
import ./recipe { Line }
import ./scene {
  add_ingredient, added_water, Company, declaration, declaration_of, grams_of, nested, new_company,
  new_user, post_ingredient, recipe_body, with_daily_limit, with_parts, with_server,
}

with scenarios

fn Company.entries(self, id: Str) -> List<Text> {
  json.decode<List<Text>>(@label(id).json_at("label.ingredients"))
}

fn add_chocolate(supplier: TestClient) -> Text {
  post_ingredient(supplier, "Chocolate", with_parts(["sugar", "cocoa mass"])).text_at("id")
}

test "an entry has its supplier's current parts, and combines by its whole text" {
  with_daily_limit(1, () => {
    company = new_company()
    second = new_user("Cocoa Co", "supplier")
    oats = add_ingredient(company.supplier, "Oats", "0")
    (one, other) = (add_chocolate(company.supplier), add_chocolate(second))
    bar = company.add_recipe("Bar", [grams_of(oats, 40), grams_of(one, 30), grams_of(other, 30)])
    expect company.entries(bar) == ["Chocolate (sugar, cocoa mass)", "Oats"]
    company.approve(bar)

    path = "/ingredients/{other}"
    swapped = with_parts(["cocoa mass", "sugar"])
    split = `["Oats","Chocolate (cocoa mass, sugar)","Chocolate (sugar, cocoa mass)"]`
    expect company.reviewer.post("{path}/preview", declaration("0")).int_at("changed.size") == 0
    preview = company.reviewer.post("{path}/preview", swapped)
    expect preview.json_at("changed.0.loses_approval") == "true"
    expect preview.json_at("changed.0.difference.ingredients.to") == split
    expect company.status(bar) == "approved"

    expect second.put(path, swapped).status() == 200
    expect company.status(bar) == "pending" and json.encode(company.entries(bar)) == split
    compared = company.reviewer.get("/labels/{bar}/compare?from=1")
    expect compared.json_at("difference") == preview.json_at("changed.0.difference")
    approval = company.reviewer.get("/labels/{bar}/decisions/1")
    expect approval.text_at("ingredients.2.id") == other
    expect approval.json_at("ingredients.2.parts") == `["sugar","cocoa mass"]`

    expect second.put(path, with_parts(["cocoa mass"])).status() == 429
    warning = with_parts(["cocoa mass", "sugar", "soy lecithin"], ["soy"])
    expect second.put(path, warning).status() == 200
    expect second.put(path, declaration("0", ["soy", "milk"])).status() == 200
    expect company.entries(bar).has("Chocolate (cocoa mass, sugar, soy lecithin)")
    expect company.label(bar).json_at("label.allergens") == `["milk","soy"]`
  })
}

fn Company.add_plain(self, name: Str) -> Text { add_ingredient(@supplier, name, "0") }

fn Company.add_sugar(self) -> Text {
  post_ingredient(@supplier, "Sugar", declaration_of([(:carbohydrate, "100")])).text_at("id")
}

test "added water is ranked by what's left of it, and is listed even if that's nothing" {
  with_server(() => {
    company = new_company()
    (sugar, water) = (company.add_sugar(), company.add_plain("Water"))
    unmarked = [grams_of(sugar, 300), grams_of(water, 700)]
    syrup = company.add_recipe("Syrup", unmarked, 0.4)
    expect company.entries(syrup) == ["Water", "Sugar"]
    company.approve(syrup)
    same = recipe_body("Syrup", unmarked, 0.4).replace(`"grams"`, `"water":false,"grams"`)
    expect company.formulator.put("/recipes/{syrup}", same).int_at("version") == 1

    marked = [grams_of(sugar, 300), added_water(water, 700)]
    company.revise_recipe(syrup, "Syrup", marked, 0.4)
    expect company.entries(syrup) == ["Sugar", "Water"] and company.status(syrup) == "pending"
    expect company.label(syrup).text_at("label.nutrients.carbohydrate") == "75 g"

    company.revise_recipe(syrup, "Syrup", marked, 0.25)
    expect company.entries(syrup) == ["Sugar", "Water"]
    company.revise_recipe(syrup, "Syrup", marked, 0.6)
    expect company.entries(syrup) == ["Sugar", "Water"]
    company.revise_recipe(syrup, "Syrup", marked, 0.600001)
    expect company.entries(syrup) == ["Water", "Sugar"]
  })
}

test "added waters share what's left, and unmarked water keeps its weight" {
  with_server(() => {
    company = new_company()
    water = company.add_plain("Water")
    lines: List<Line> = [
      grams_of(company.add_plain("Flour"), 500),
      grams_of(company.add_plain("Oil"), 100),
      added_water(water, 300),
      added_water(company.add_plain("Ice"), 100),
    ]

    bread = company.add_recipe("Bread", lines, 0.72)
    expect company.entries(bread) == ["Flour", "Oil", "Water", "Ice"]
    company.revise_recipe(bread, "Bread", lines + [grams_of(water, 20)], 0.72)
    expect company.entries(bread) == ["Flour", "Water", "Oil", "Ice"]
  })
}

test "what's left for water goes by a nested recipe's weight before cooking" {
  with_server(() => {
    company = new_company()
    paste = company.add_recipe("Paste", [grams_of(company.add_plain("Tomato"), 1_000)], 0.25)
    oil = grams_of(company.add_plain("Oil"), 100)
    water = added_water(company.add_plain("Water"), 350)
    sauce = company.add_recipe("Sauce", [nested(paste, 100), oil, water])
    expect company.entries(sauce) == ["Tomato", "Oil", "Water"]
  })
}
