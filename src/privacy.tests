// What a supplier can learn, on every route of the whole server.
import server/access_test
import server/scenarios { anonymous }
import server/two_worlds
import ./scene {
  add_ingredient, declaration, grams_of, nested, new_company, new_user, recipe_body,
  set_up_supplier, with_server,
}

with scenarios

test "no route shows a supplier anything but their own ingredients" {
  set_time_limit(5m)
  access_test.run(with_server, set_up_supplier)
}

type Secret = new_recipe | whose_ingredient | approval | verdict

// In each pair of worlds the suppliers go on to revise what the secret is made from, and to add
// more. Then they try every route.
test "a supplier is sent the same, whatever the recipes and decisions are" {
  set_time_limit(5m)
  secret = each(Secret.all)
  two_worlds.run(with_server, worlds => {
    company = new_company()
    dairy = new_user("Dairy", "supplier")
    flour = add_ingredient(company.supplier, "Flour", "1", ["wheat"])
    cream = add_ingredient(dairy, "Cream", "30", ["milk"])
    salt = add_ingredient(company.supplier, "Salt", "0")
    dough = company.add_recipe("Dough", [grams_of(flour, 1)])
    outsiders = [company.supplier, dairy, anonymous()]
    owner = company.reviewer
    _ = match secret {
      :new_recipe => worlds.secretly(owner, outsiders, () => {
        lines = [nested(dough, 9), grams_of(cream, 3), grams_of(salt, 1)]
        company.formulator.post("/recipes", recipe_body("Scone", lines))
      })
      :whose_ingredient => worlds.secretly(owner, outsiders, () => {
        company.put_recipe(dough, "Dough", [grams_of(cream, 1)])
      })
      :approval => worlds.secretly(owner, outsiders, () => company.decide(dough, 1, "approved"))
      :verdict => worlds.secretly_either(
        owner,
        outsiders,
        () => company.decide(dough, 1, "approved"),
        () => company.decide(dough, 1, "rejected"),
      )
    }

    company.revise(flour, "1.1", ["wheat"])  // too little to show on a label
    company.revise(flour, "9", ["wheat", "soy"])
    expect company.rename(salt, "Sea salt").status() == 200
    company.revise(salt, "0", ["celery"])
    expect dairy.put("/ingredients/{cream}", declaration("40", ["milk"])).status() == 200
    _ = add_ingredient(dairy, "Whey", "0", ["milk"])
    worlds.also_get(["/ingredients?limit=1", "/labels?status=approved"])
  })
}
