// The ingredient list, as the whole server prints it.
import json
import server/scenarios { TestClient }
import ./scene {
  add_ingredient, Company, declaration, grams_of, new_company, new_user, post_ingredient,
  with_daily_limit, with_parts,
}

with scenarios

fn Company.entries(self, id: Str) -> List<Text> {
  json.decode<List<Text>>(@label(id).json_at("label.ingredients"))
}

fn add_chocolate(supplier: TestClient) -> Text {
  post_ingredient(supplier, "Chocolate", with_parts(["sugar", "cocoa mass"])).text_at("id")
}

test "an entry has its supplier's current parts, and combines by its whole text" {
  with_daily_limit(1, () => {
    company = new_company()
    second = new_user("Cocoa Co", "supplier")
    oats = add_ingredient(company.supplier, "Oats", "0")
    (one, other) = (add_chocolate(company.supplier), add_chocolate(second))
    bar = company.add_recipe("Bar", [grams_of(oats, 40), grams_of(one, 30), grams_of(other, 30)])
    expect company.entries(bar) == ["Chocolate (sugar, cocoa mass)", "Oats"]
    company.approve(bar)

    path = "/ingredients/{other}"
    swapped = with_parts(["cocoa mass", "sugar"])
    split = `["Oats","Chocolate (cocoa mass, sugar)","Chocolate (sugar, cocoa mass)"]`
    expect company.reviewer.post("{path}/preview", declaration("0")).int_at("changed.size") == 0
    preview = company.reviewer.post("{path}/preview", swapped)
    expect preview.json_at("changed.0.loses_approval") == "true"
    expect preview.json_at("changed.0.difference.ingredients.to") == split
    expect company.status(bar) == "approved"

    expect second.put(path, swapped).status() == 200
    expect company.status(bar) == "pending" and json.encode(company.entries(bar)) == split
    compared = company.reviewer.get("/labels/{bar}/compare?from=1")
    expect compared.json_at("difference") == preview.json_at("changed.0.difference")
    approval = company.reviewer.get("/labels/{bar}/decisions/1")
    expect approval.text_at("ingredients.2.id") == other
    expect approval.json_at("ingredients.2.parts") == `["sugar","cocoa mass"]`

    expect second.put(path, with_parts(["cocoa mass"])).status() == 429
    warning = with_parts(["cocoa mass", "sugar", "soy lecithin"], ["soy"])
    expect second.put(path, warning).status() == 200
    expect second.put(path, declaration("0", ["soy", "milk"])).status() == 200
    expect company.entries(bar).has("Chocolate (cocoa mass, sugar, soy lecithin)")
    expect company.label(bar).json_at("label.allergens") == `["milk","soy"]`
  })
}
