import server/scenarios
import ./scene {
  add_ingredient, declaration, declaration_of, new_company, new_user, post_ingredient, with_parts,
  with_server,
}

with scenarios

test "a revision adds a version, and the old one stays readable" {
  with_server(() => {
    mill = new_user("Mill", "supplier")
    path = "/ingredients/{add_ingredient(mill, "Flour", "1.5", ["wheat"])}"
    revised = mill.put(path, declaration("2", ["wheat", "soy", "wheat"]))
    expect revised.int_at("version") == 2 and revised.json_at("allergens") == `["soy","wheat"]`
    expect mill.get(path).json_at("per_100g.fat") == "2.000000"
    expect mill.get("{path}/versions/1").json_at("per_100g.fat") == "1.500000"
    expect mill.get("{path}/versions/3").status() == 404

    // Saying the same again isn't a revision.
    expect mill.put(path, declaration("2.0", ["soy", "wheat"])).int_at("version") == 2
  })
}

test "a supplier sees and revises only their own ingredients" {
  with_server(() => {
    (mill, dairy) = (new_user("Mill", "supplier"), new_user("Dairy", "supplier"))
    path = "/ingredients/{add_ingredient(mill, "Flour", "1.5")}"
    expect dairy.get(path).status() == 404 and dairy.get("{path}/versions/1").status() == 404
    expect dairy.put(path, declaration("9")).status() == 404
    expect dairy.get("/ingredients").int_at("items.size") == 0
    expect mill.get("/ingredients").int_at("items.size") == 1

    formulator = new_user("Fay", "formulator")
    expect formulator.get("/ingredients").text_at("items.0.name") == "Flour"
    expect formulator.put(path, declaration("9")).status() == 403
  })
}

test "a declaration that's incomplete, impossible or too precise is refused" {
  with_server(() => {
    mill = new_user("Mill", "supplier")
    path = "/ingredients/{add_ingredient(mill, "Oil", "100")}"
    for body in [
      declaration("100.000001"),
      declaration("-1"),
      declaration("0.0000001"),
      declaration("1", ["peanut"]),
      declaration("1").replace(`"sodium":0,`, ""),
      declaration("1").replace(`,"allergens":[]`, ""),
      declaration("1").replace(`[]`, "null"),
    ] {
      expect mill.put(path, body).status() == 400
    }

    expect mill.get(path).int_at("version") == 1
  })
}

test "butter with more saturated fat than fat reaches no label" {
  with_server(() => {
    company = new_company()
    menu = company.add_menu()
    company.approve(menu.pastry)
    slip = declaration_of([(:fat, "8.1"), (:saturated_fat, "51")], ["milk"])
    expect company.supplier.put("/ingredients/{menu.butter}", slip).status() == 400
    expect company.status(menu.pastry) == "approved"
  })
}

// Each is at a margin, and passes it if `fraction` is more than zero.
fn at_margins(fraction: Str) -> List<Text> {
  [
    declaration_of([(:fat, "10"), (:saturated_fat, "8"), (:trans_fat, "3{fraction}")], ["soy"]),
    declaration_of([(:carbohydrate, "20"), (:sugars, "21{fraction}")]),
    declaration_of([(:fat, "50"), (:carbohydrate, "30"), (:protein, "25{fraction}")]),
  ]
}

test "values at a margin are taken, and so is more fiber than carbohydrate" {
  with_server(() => {
    company = new_company()
    path = "/ingredients/{add_ingredient(company.supplier, "Bran", "0")}"
    for body in at_margins("") + [declaration_of([(:carbohydrate, "2"), (:fiber, "85")])] {
      expect post_ingredient(company.supplier, "Rye", body).status() == 201
      expect company.reviewer.post("{path}/preview", body).status() == 200
      expect company.supplier.put(path, body).status() == 200
    }
  })
}

test "values just past a margin are refused, by their nutrients' names" {
  names = [
    "saturated_fat and trans_fat together pass fat",
    "sugars pass carbohydrate",
    "fat, carbohydrate and protein",
  ]
  with_server(() => {
    company = new_company()
    dairy = new_user("Dairy", "supplier")
    path = "/ingredients/{add_ingredient(company.supplier, "Bran", "0")}"
    for at, body in at_margins(".000001") {
      for reply in [
        post_ingredient(company.supplier, "Rye", body),
        company.reviewer.post("{path}/preview", body),
        company.supplier.put(path, body),
      ] {
        expect reply.status() == 400 and reply.text_at("message").contains(names[at])
      }

      foreign = dairy.put(path, body)
      expect foreign.status() == 404 and foreign.body == dairy.put("/ingredients/none", body).body
    }

    expect company.supplier.get("/ingredients").int_at("items.size") == 1
    expect company.supplier.get(path).int_at("version") == 1
  })
}

test "parts belong to a version, and a revision that leaves them out keeps them" {
  with_server(() => {
    mill = new_user("Mill", "supplier")
    created = post_ingredient(mill, "Muesli", with_parts(["oats", "Nuts", "oats"]))
    expect created.json_at("parts") == `["oats","Nuts","oats"]`
    path = "/ingredients/{created.text_at("id")}"
    for same in [
      with_parts(["oats", "Nuts", "oats"]),
      declaration("0"),
      with_parts(["x"]).replace(`["x"]`, "null"),
    ] {
      expect mill.put(path, same).body == created.body
    }

    expect mill.put(path, with_parts(["rye"])).int_at("version") == 2
    expect mill.put(path, declaration("1")).int_at("version") == 3
    expect mill.get("/ingredients").json_at("items.0.parts") == `["rye"]`
    expect mill.get("{path}/versions/1").body == created.body
  })
}

test "parts are 1 to 30 names, of at most 500 bytes together" {
  long = "x".repeat(200)
  refused: List<List<Text>> = [
    [],
    List.filled(31, Text("x")),
    [long, long, "x".repeat(101)],
    [long, long, "é".repeat(51)],
    ["x".repeat(201)],
    ["sugar", "\u{200b}"],
    [""],
    [" sugar"],
    ["cane\nsugar"],
  ]

  taken: List<List<Text>> = [List.filled(30, Text("x")), [long, long, "x".repeat(100)]]
  with_server(() => {
    company = new_company()
    created = post_ingredient(company.supplier, "Chocolate", with_parts(["sugar"]))
    path = "/ingredients/{created.text_at("id")}"
    for parts in refused {
      body = with_parts(parts, ["soy"])
      expect post_ingredient(company.supplier, "Fudge", body).status() == 400
      expect company.reviewer.post("{path}/preview", body).status() == 400
      expect company.supplier.put(path, body).status() == 400
    }

    expect company.supplier.get("/ingredients").json_at("items") == "[{created.body}]"
    for parts in taken {
      body = with_parts(parts)
      expect post_ingredient(company.supplier, "Fudge", body).status() == 201
      expect company.reviewer.post("{path}/preview", body).status() == 200
      expect company.supplier.put(path, body).json_at("parts") == json.encode(parts)
    }
  })
}

test "an ingredient that was created without parts shows none, and can't be given any" {
  with_server(() => {
    company = new_company()
    path = "/ingredients/{add_ingredient(company.supplier, "Sugar", "0")}"
    dairy = new_user("Dairy", "supplier")
    for body in [with_parts(["cane"]), with_parts(["cane"], ["soy"])] {
      expect company.supplier.put(path, body).status() == 400
      expect company.reviewer.post("{path}/preview", body).status() == 400
      foreign = dairy.put(path, body)
      expect foreign.status() == 404 and foreign.body == dairy.put("/ingredients/none", body).body
    }

    shown = company.supplier.get(path)
    expect shown.int_at("version") == 1 and not shown.contains("parts")
  })
}
