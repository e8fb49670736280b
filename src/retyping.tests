// A label whose texts are only retyped prints the same, and so keeps its approval.
import server/scenarios { kill, start }
import ./scene {
  add_ingredient, bracketed, grams_of, new_company, post_ingredient, with_parts, with_server,
}

with scenarios

test "a part that's typed in another way keeps every approval, unless it prints differently" {
  with_server(() => {
    company = new_company()
    created = post_ingredient(company.supplier, "Chocolate", with_parts(["sugar", "cr\u{e8}me"]))
    chip = company.add_recipe("Chip", [grams_of(created.text_at("id"), 100)])
    ids = [chip, company.add_recipe("Box", [bracketed(chip, 100)])]
    for id in ids { company.approve(id) }

    path = "/ingredients/{created.text_at("id")}"
    retyped = with_parts(["sugar", "cre\u{300}me"])
    preview = company.reviewer.post("{path}/preview", retyped)
    expect preview.int_at("changed.size") == 0 and preview.int_at("unchanged.size") == 2
    revised = company.supplier.put(path, retyped)
    expect revised.int_at("version") == 2 and revised.text_at("parts.1") == "cre\u{300}me"
    expect ids.all(id => company.is_at(id, "approved", 1))
    kill()
    start([])
    expect ids.all(id => company.is_at(id, "approved", 1))

    expect company.supplier.put(path, with_parts(["sugar", "cr\u{e8}\u{200b}me"])).status() == 200
    expect ids.all(id => company.is_at(id, "approved", 1))
    expect company.supplier.put(path, with_parts(["sugar", "Cr\u{e8}me"])).status() == 200
    expect ids.all(id => company.is_at(id, "pending", 2))
  })
}

test "a name that's typed in another way keeps its approval, and isn't shown as a difference" {
  with_server(() => {
    company = new_company()
    cream = add_ingredient(company.supplier, "Cr\u{e8}me", "0")
    tart = company.add_recipe("Tart", [grams_of(cream, 100)])
    company.approve(tart)
    expect company.rename(cream, "Cre\u{300}me").text_at("name") == "Cre\u{300}me"
    expect company.is_at(tart, "approved", 1)
    company.revise_recipe(tart, "Tart\u{2060}", [grams_of(cream, 100)])
    expect company.is_at(tart, "approved", 1)

    expect company.rename(cream, "Creme").status() == 200
    expect company.is_at(tart, "pending", 2) and company.entries(tart) == ["Creme"]
    compared = company.reviewer.get("/labels/{tart}/compare?from=1")
    expect compared.contains("Creme") and not compared.contains("Tart")
  })
}
