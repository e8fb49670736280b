import tasks
import server/scenarios
import ./scene {
  add_ingredient, admin, bracketed, new_user, serving_size, grams_of, nested, new_company,
  recipe_body, with_server,
}

with scenarios

test "a formulator revises a recipe, and its old version stays readable" {
  with_server(() => {
    company = new_company()
    flour = add_ingredient(company.supplier, "Flour", "1")
    path = "/recipes/{company.add_recipe("Dough", [grams_of(flour, 100)])}"
    body = recipe_body("Bread", [grams_of(flour, 100)], 0.9)
    for _ in 0..2 {
      expect company.formulator.put(path, body).int_at("version") == 2
    }

    expect company.reviewer.get("/recipes").text_at("items.0.name") == "Bread"
    expect company.reviewer.get("{path}/versions/1").text_at("name") == "Dough"
    expect company.reviewer.put(path, body).status() == 403
    expect company.supplier.get(path).status() == 403
  })
}

test "a recipe needs known lines, a known serving size and a yield from above 0 to 1" {
  with_server(() => {
    company = new_company()
    flour = add_ingredient(company.supplier, "Flour", "1")
    long_id = "x".repeat(20_000)
    expect company.label(long_id).status() == 414
    good = recipe_body("Dough", [grams_of(flour, 100)])
    for (from, to, status) in [
      (flour[..], "nothing", 422),
      (flour[..], long_id[..], 422),
      (`"ingredient"`, `"recipe"`, 422),
      ("piece", "slice", 422),
      (`"yield":1.000000`, `"yield":0`, 400),
      (`"yield":1.000000`, `"yield":1.01`, 400),
      (`"grams":100.000000`, `"grams":0`, 400),
    ] {
      expect company.formulator.post("/recipes", good.replace(from, to)).status() == status
    }

    expect company.formulator.get("/recipes").int_at("items.size") == 0
  })
}

test "a recipe has 1 to 100 lines" {
  (count, status) = each((0, 400), (100, 201), (101, 400))
  with_server(() => {
    company = new_company()
    line = grams_of(add_ingredient(company.supplier, "Flour", "0"), 1)
    lines = List.filled(count, json.encode(line)).join(",")
    body = recipe_body("Dough", [line]).replace(json.encode(line), lines)
    expect company.formulator.post("/recipes", body).status() == status
  })
}

test "a recipe that would contain itself is refused, with the cycle" {
  with_server(() => {
    company = new_company()
    flour = add_ingredient(company.supplier, "Flour", "1")
    dough = company.add_recipe("Dough", [grams_of(flour, 100)])
    bread = company.add_recipe("Bread", [nested(dough, 100)])
    crumbs = company.add_recipe("Crumbs", [nested(bread, 100)])
    for (inner, length) in [(dough, 1), (crumbs, 3)] {
      reply = company.put_recipe(dough, "Dough", [nested(inner, 1)])
      expect reply.status() == 409 and reply.text_at("error") == "circular_recipe"
      expect reply.int_at("cycle.size") == length and reply.contains(inner)
    }

    expect company.formulator.get("/recipes/{dough}").int_at("version") == 1
  })
}

test "a cycle through brackets is refused too, in order, and costs no approval" {
  with_server(() => {
    company = new_company()
    sugar = add_ingredient(company.supplier, "Sugar", "0")
    dough = company.add_recipe("Dough", [grams_of(sugar, 100)])
    company.approve(dough)
    bread = company.add_recipe("Bread", [bracketed(dough, 100)])
    crumbs = company.add_recipe("Crumbs", [nested(bread, 100)])

    reply = company.put_recipe(dough, "Dough", [bracketed(crumbs, 100)])
    expect reply.status() == 409 and reply.text_at("error") == "circular_recipe"
    expect json.decode<List<Text>>(reply.json_at("cycle")) == [dough, crumbs, bread]
    expect company.is_at(dough, "approved", 1)
    expect company.formulator.get("/recipes/{dough}").int_at("version") == 1
  })
}

test "two formulators can't each make half of a cycle" {
  with_server(() => {
    company = new_company()
    flour = add_ingredient(company.supplier, "Flour", "1")
    ids = ["A", "B"].map(name => company.add_recipe(name, [grams_of(flour, 1)]))
    statuses = simulate(only: [], () => tasks.map_index(2, i => {
      company.put_recipe(ids[i], "C", [nested(ids[1 - i], 1)]).status()
    }))

    expect statuses.has(200) and statuses.has(409)
  })
}

test "no recipe is taken until there are rounding tables to print its label by" {
  with_server(() => {
    expect admin().put("/serving-sizes/piece", serving_size("30")).status() == 200
    flour = add_ingredient(new_user("Mill", "supplier"), "Flour", "1")
    reply =
      new_user("Fay", "formulator").post("/recipes", recipe_body("Dough", [grams_of(flour, 1)]))
    expect reply.status() == 409 and reply.text_at("error") == "no_rounding_tables"
  })
}

test "a mark is only taken on its own kind of line, and only shown where it's true" {
  (mark, own_line) = each(("water", 0), ("brackets", 1))
  with_server(() => {
    company = new_company()
    menu = company.add_menu()
    path = "/recipes/{menu.pie}"
    plain = recipe_body("Pie", [grams_of(menu.apple, 1), nested(menu.pastry, 2)])
    unmarked = company.formulator.put(path, plain)
    expect unmarked.int_at("version") == 2 and not unmarked.contains(mark)
    all_false = plain.replace(`"grams"`, "\"{mark}\":false,\"grams\"")
    expect company.formulator.put(path, all_false).body == unmarked.body

    marked = [`"grams":1`, `"grams":2`].map(it => plain.replace(it, "\"{mark}\":true,{it}"))
    expect company.formulator.put(path, marked[1 - own_line]).status() == 400
    expect company.formulator.post("/recipes", marked[1 - own_line]).status() == 400
    expect company.formulator.put(path, marked[own_line]).int_at("version") == 3

    expect not company.formulator.put(path, plain).contains(mark)
    expect company.reviewer.get("{path}/versions/3").json_at("lines.{own_line}.{mark}") == "true"
  })
}
