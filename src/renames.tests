import tasks
import server/scenarios { anonymous, kill, start }
import ./scene {
  add_ingredient, admin, bracketed, Company, declaration, grams_of, new_company, post_ingredient,
  with_daily_limit, with_member, with_parts, with_server,
}

with scenarios

data Snacks { sugar: Text, oats: Text, bar: Text, box: Text, porridge: Text }

// All three labels are approved, and the sugar is misspelled.
fn Company.add_snacks(self) -> Snacks {
  sugar = @add_sweetener("Suger")
  oats = add_ingredient(@supplier, "Oats", "0", ["gluten"])
  bar = @add_recipe("Bar", [grams_of(oats, 60), grams_of(sugar, 40)])
  box = @add_recipe("Box", [bracketed(bar, 100)])
  porridge = @add_recipe("Porridge", [grams_of(oats, 100)])
  for id in [bar, box, porridge] { @approve(id) }
  Snacks { sugar, oats, bar, box, porridge }
}

test "a rename reopens the labels that print the name, and changes nothing else" {
  with_server(() => {
    company = new_company()
    Snacks { sugar, bar, box, porridge, .. } = company.add_snacks()
    path = "/ingredients/{sugar}"
    before = company.supplier.get(path).body
    renamed = company.rename(sugar, "Sugar")
    expect renamed.status() == 200 and renamed.int_at("version") == 1
    expect renamed.body == before.replace("Suger", "Sugar")
    expect company.supplier.get(path).body == renamed.body
    expect company.reviewer.get("/ingredients").json_at("items.0") == renamed.body

    expect company.entries(bar) == ["Oats", "Sugar"]
    expect company.entries(box) == ["Bar (Oats, Sugar)"]
    for id in [bar, box] {
      shown = company.label(id)
      expect shown.json_at("label.allergens") == `["gluten"]`
      expect shown.text_at("label.nutrients.carbohydrate") == "40 g"
      expect shown.json_at("cause") == "\{\"renamed\":\"{sugar}\"}"
      expect company.is_at(id, "pending", 2)
    }

    expect company.is_at(porridge, "approved", 1)
  })
}

test "sending the current name changes nothing, and nor does a restart" {
  with_server(() => {
    company = new_company()
    Snacks { sugar, bar, box, .. } = company.add_snacks()
    expect company.rename(sugar, "Sugar").status() == 200
    for id in [bar, box] { company.approve(id) }
    expect company.rename(sugar, "Sugar").status() == 200
    expect [bar, box].all(id => company.is_at(id, "approved", 2))

    kill()
    start([])
    expect [bar, box].all(id => company.is_at(id, "approved", 2))
    expect company.supplier.get("/ingredients").text_at("items.0.name") == "Sugar"

    // Another case is another name.
    expect company.rename(sugar, "SUGAR").text_at("name") == "SUGAR"
    expect company.entries(bar) == ["Oats", "SUGAR"]
  })
}

test "entries combine, and ties are ordered, by the new name" {
  with_server(() => {
    company = new_company()
    Snacks { sugar, oats, bar, box, .. } = company.add_snacks()
    expect company.rename(sugar, "Sugar").status() == 200
    for id in [bar, box] { company.approve(id) }
    caster = company.add_sweetener("Caster")
    mix = company.add_recipe("Mix", [grams_of(oats, 40), grams_of(sugar, 30), grams_of(caster, 30)])
    expect company.entries(mix) == ["Oats", "Caster", "Sugar"]
    expect company.label(mix).text_at("label.nutrients.carbohydrate") == "60 g"

    for (name, entries) in [
      ("Sugar", `["Sugar","Oats"]`),
      ("White sugar", `["Oats","Sugar","White sugar"]`),
    ] {
      expect company.rename(caster, name).status() == 200
      expect company.label(mix).json_at("label.ingredients") == entries
      expect company.label(mix).text_at("label.nutrients.carbohydrate") == "60 g"
      expect [bar, box].all(id => company.is_at(id, "approved", 2))
    }
  })
}

test "a label that prints another spelling of the name stays approved" {
  with_server(() => {
    company = new_company()
    (one, other) = (company.add_sweetener("Sugar"), company.add_sweetener("sugar"))
    blend = company.add_recipe("Blend", [grams_of(one, 1), grams_of(other, 1)])
    company.approve(blend)
    expect company.rename(other, "Sugar").text_at("name") == "Sugar"
    expect company.is_at(blend, "approved", 1)
  })
}

test "a rename keeps the parts, and the daily limit neither counts nor refuses it" {
  with_daily_limit(1, () => {
    company = new_company()
    parts = with_parts(["sugar", "cocoa mass"])
    chocolate = post_ingredient(company.supplier, "Choclate", parts).text_at("id")
    chip = company.add_recipe("Chip", [grams_of(chocolate, 100)])
    for name in ["Chocolate", "Cocoa bar", "Dark chocolate"] {
      expect company.rename(chocolate, name).status() == 200
      expect company.entries(chip) == ["{name} (sugar, cocoa mass)"]
    }

    path = "/ingredients/{chocolate}"
    revised = company.supplier.put(path, with_parts(["cocoa mass", "sugar"]))
    expect revised.status() == 200 and revised.int_at("version") == 2
    expect revised.text_at("name") == "Dark chocolate"
    expect company.supplier.put(path, parts).status() == 429
    expect company.rename(chocolate, "Plain chocolate").status() == 200
    expect company.entries(chip) == ["Plain chocolate (cocoa mass, sugar)"]
  })
}

test "a rename by another role, or to a bad name, changes nothing" {
  with_server(() => {
    company = new_company()
    Snacks { sugar, bar, box, .. } = company.add_snacks()
    path = "/ingredients/{sugar}"
    before = company.supplier.get(path).body
    for caller in [company.supplier, company.reviewer, admin()] {
      expect caller.put("{path}/name", `{"name":"Sugar"}`).status() == 403
      expect caller.put("/ingredients/none/name", `{"name":"Sugar"}`).status() == 403
    }

    expect anonymous().put("{path}/name", `{"name":"Sugar"}`).status() == 401
    expect company.rename("none", "Sugar").status() == 404
    expect company.rename(bar, "Sugar").status() == 404
    expect company.formulator.put("{path}/name", `{}`).status() == 400
    bad_names: List<Text> = ["", "x".repeat(201), " Sugar", "\u{200b}"]
    for name in bad_names { expect company.rename(sugar, name).status() == 400 }
    with_name = with_member(declaration("0"), "name", `"Sugar"`)
    expect company.supplier.put(path, with_name).status() == 400

    expect company.supplier.get(path).body == before
    expect [bar, box].all(id => company.is_at(id, "approved", 1))
  })
}

test "a decision keeps the names of its own time, through a restart" {
  with_server(() => {
    company = new_company()
    Snacks { sugar, bar, .. } = company.add_snacks()

    // The sugar stays at version 1 throughout.
    for name in ["Sugar", "Cane sugar"] {
      expect company.rename(sugar, name).status() == 200
      company.approve(bar)
    }

    expect company.rename(sugar, "Beet sugar").status() == 200
    kill()
    start([])
    for at, name in ["Suger", "Sugar", "Cane sugar"] {
      past = company.reviewer.get("/labels/{bar}/decisions/{at + 1}")
      expect past.text_at("label.ingredients.1") == name
      expect past.text_at("ingredients.0.name") == "Oats"
      expect past.text_at("ingredients.1.name") == name
      expect past.int_at("ingredients.1.version") == 1
    }
  })
}

test "an ingredient's version keeps the name that it was saved under" {
  with_server(() => {
    company = new_company()
    sugar = company.add_sweetener("Suger")
    path = "/ingredients/{sugar}"
    first = company.supplier.get(path).body
    expect company.rename(sugar, "Sugar").status() == 200
    expect company.supplier.get("{path}/versions/1").body == first

    second = company.supplier.put(path, declaration("1"))
    expect second.text_at("name") == "Sugar"
    expect company.rename(sugar, "Cane sugar").status() == 200
    expect company.supplier.get("{path}/versions/1").body == first
    expect company.supplier.get("{path}/versions/2").body == second.body
  })
}

test "renames, a revision and an approval that arrive together lose nothing" {
  with_server(() => {
    company = new_company()
    menu = company.add_menu()
    statuses = simulate(only: [], () => tasks.map_index(4, i => {
      reply = match i {
        0 => company.rename(menu.butter, "Ghee")
        1 => company.rename(menu.butter, "Cream")
        2 => company.supplier.put("/ingredients/{menu.butter}", declaration("80", ["milk", "soy"]))
        else => company.decide(menu.pie, 1, "approved")
      }

      reply.status()
    }))

    expect statuses[..3].all(status => status == 200)
    butter = company.supplier.get("/ingredients/{menu.butter}")
    expect butter.text_at("name") is "Ghee" | "Cream" and butter.int_at("version") == 2
    expect company.entries(menu.pie).has(butter.text_at("name"))
    expect company.label(menu.pie).json_at("label.allergens") == `["milk","soy","wheat"]`
    expect company.is_at(menu.pie, "pending", 4)
    if statuses[3] != 409 {
      past = company.reviewer.get("/labels/{menu.pie}/decisions/1")
      expect past.text_at("ingredients.2.name") == "Butter"
    }
  })
}
