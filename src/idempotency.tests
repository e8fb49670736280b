// Writes that have an `Idempotency-Key`.
import server/scenarios { kill, start }
import ./scene { add_ingredient, grams_of, new_company, recipe_body, with_server }

with scenarios

test "a repeated write gets its first reply, even after a restart, and its key can't be reused" {
  with_server(() => {
    company = new_company()
    lines = [grams_of(add_ingredient(company.supplier, "Salt", "0"), 100)]
    keyed = company.formulator.with_header("idempotency-key", "the-brine")
    first = keyed.post("/recipes", recipe_body("Brine", lines))
    expect first.status() == 201

    again = keyed.post("/recipes", recipe_body("Brine", lines))
    expect again.status() == 201 and again.body == first.body
    kill()
    start([])
    restarted = keyed.post("/recipes", recipe_body("Brine", lines))
    expect restarted.status() == 201 and restarted.body == first.body

    reused = keyed.post("/recipes", recipe_body("Pickle", lines))
    expect reused.status() == 409 and reused.text_at("error") == "key_reused"
    expect company.formulator.get("/recipes").int_at("items.size") == 1
  })
}
