// A change and its labels are saved together, through crashes and faults of the disk and network.
import server/scenarios
import ./scene { declaration, new_company, with_server }

with scenarios

test "whatever fails, a revision and the approvals that it ends are saved together" {
  with_server(() => {
    company = new_company()
    menu = company.add_menu()
    for id in [menu.pastry, menu.pie] { company.approve(id) }
    path = "/ingredients/{menu.butter}"
    revision = declaration("80", ["milk", "peanuts"])
    reply = simulate(() => company.supplier.put(path, revision))

    is_saved = company.supplier.get(path).contains("peanuts")
    if reply.end is :status(200) { expect is_saved }
    for id in [menu.pastry, menu.pie] {
      expect company.label(id).contains("peanuts") == is_saved
      expect company.status(id) == if is_saved { "pending" } else { "approved" }
    }

    // A supplier who got no reply sends it again.
    expect company.supplier.put(path, revision).int_at("version") == 2
    expect company.label(menu.pie).int_at("version") == 2
  })
}

test "whatever fails, a rename and the approvals that it ends are saved together" {
  with_server(() => {
    company = new_company()
    menu = company.add_menu()
    for id in [menu.pastry, menu.pie] { company.approve(id) }
    reply = simulate(() => company.rename(menu.butter, "Ghee"))

    is_saved = company.supplier.get("/ingredients/{menu.butter}").text_at("name") == "Ghee"
    if reply.end is :status(200) { expect is_saved }
    for id in [menu.pastry, menu.pie] {
      expect company.entries(id).has("Ghee") == is_saved
      expect company.status(id) == if is_saved { "pending" } else { "approved" }
    }

    expect company.rename(menu.butter, "Ghee").status() == 200
    expect company.label(menu.pie).int_at("version") == 2
  })
}
