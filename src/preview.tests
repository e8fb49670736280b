import server/scenarios
import ./scene { declaration, new_company, with_server }

with scenarios

test "a preview says which labels would change and lose approval, and saves nothing" {
  with_server(() => {
    company = new_company()
    menu = company.add_menu()
    company.approve(menu.pastry)
    path = "/ingredients/{menu.butter}/preview"

    small = company.reviewer.post(path, declaration("84", ["milk", "milk"]))
    expect small.int_at("changed.size") == 1 and small.text_at("changed.0.id") == menu.pastry
    expect small.json_at("changed.0.loses_approval") == "true"
    expect small.text_at("changed.0.difference.nutrients.0.to") == "42 g"
    expect small.int_at("unchanged.size") == 1 and small.text_at("unchanged.0.id") == menu.pie

    large = company.reviewer.post(path, declaration("80", ["milk", "soy"]))
    expect large.text_at("changed.1.id") == menu.pie
    expect large.json_at("changed.1.loses_approval") == "false"

    expect company.status(menu.pastry) == "approved"
    expect company.reviewer.get("/ingredients/{menu.butter}").int_at("version") == 1
    expect company.supplier.post(path, declaration("84")).status() == 403
    expect company.reviewer.post("/ingredients/nothing/preview", declaration("1")).status() == 404
  })
}
