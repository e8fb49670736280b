// Writes that have an `Idempotency-Key`.
import json
import random
import server/saved_state
import server/scenarios { kill, start }
import ./food { Allergen }
import ./main
import ./scene {
  add_ingredient, declaration, grams_of, new_company, new_user, recipe_body, with_server,
}

with scenarios

test "a repeated write gets its first reply, even after a restart, and its key can't be reused" {
  with_server(() => {
    company = new_company()
    lines = [grams_of(add_ingredient(company.supplier, "Salt", "0"), 100)]
    keyed = company.formulator.with_header("idempotency-key", "the-brine")
    first = keyed.post("/recipes", recipe_body("Brine", lines))
    expect first.status() == 201

    again = keyed.post("/recipes", recipe_body("Brine", lines))
    expect again.status() == 201 and again.body == first.body
    kill()
    start([])
    restarted = keyed.post("/recipes", recipe_body("Brine", lines))
    expect restarted.status() == 201 and restarted.body == first.body

    reused = keyed.post("/recipes", recipe_body("Pickle", lines))
    expect reused.status() == 409 and reused.text_at("error") == "key_reused"
    expect company.formulator.get("/recipes").int_at("items.size") == 1
  })
}

// Today's server, except that a caller may use two keys in a day, and not 100,000.
fn main_with_two_keys() -> u8 {
  options = saved_state.Options { ..main.store_options, max_idempotency_keys_per_caller: 2 }
  main.run(options) catch _ { panic("the server failed") }
  0
}

test "a supplier who has used up their idempotency keys can still add an allergen" {
  scenarios.run(main_with_two_keys, settings: [scene.admin_setting], () => {
    company = new_company()
    menu = company.add_menu()
    company.approve(menu.pie)
    path = "/ingredients/{menu.butter}"
    for key in ["first", "second"] {
      keyed = company.supplier.with_header("idempotency-key", key)
      expect keyed.put(path, declaration("80", ["milk"])).int_at("version") == 1
    }

    feed = company.supplier.with_header("idempotency-key", "third")
    expect feed.put(path, declaration("70", ["milk"])).text_at("error") == "too_many"
    swap = feed.put(path, declaration("80", ["soy"]))
    expect swap.status() == 429 and swap.text_at("error") == "too_many"
    expect swap.header("retry-after") == "86400"
    expect swap.text_at("message").contains("too many idempotency keys")
    expect swap.text_at("message").contains("adds allergens and removes none would be taken")
    expect company.status(menu.pie) == "approved"

    warning = declaration("80", ["milk", "peanuts"])
    expect feed.put(path, warning).status() == 200
    expect company.status(menu.pie) == "pending" and company.label(menu.pie).contains("peanuts")

    // A repeat isn't told that it failed.
    expect feed.put(path, warning).int_at("version") == 2

    cream = add_ingredient(new_user("Dairy", "supplier"), "Cream", "30")
    foreign = feed.put("/ingredients/{cream}", warning)
    expect foreign.status() == 404 and foreign.body == feed.put("/ingredients/none", warning).body
  })
}

// test/suppliers.py has the quota on versions, which is too high to reach here.
test "whichever limit refuses a revision, it says what would be taken, and that is" (seed: u64) {
  set_time_limit(120s)
  var rng = random.new(seed)
  per_day = "REVISIONS_PER_DAY={1 + rng.below(6)}"
  scenarios.run(main_with_two_keys, settings: [scene.admin_setting, per_day], () => {
    mill = new_user("Mill", "supplier")
    path = "/ingredients/{add_ingredient(mill, "Cocoa", "0")}"
    for step in 0..10 {
      feed = if rng.below(3) == 0 { mill } else { mill.with_header("idempotency-key", "{step}") }
      fat = "{rng.below(2)}"
      reply =
        feed.put(path, declaration(fat, ["eggs", "milk", "soy"].filter(_ => rng.below(2) == 0)))
      if reply.status() == 200 { continue }
      expect reply.text_at("message").contains("adds allergens and removes none would be taken")

      current = json.decode<List<Text>>(mill.get(path).json_at("allergens"))
      added = Allergen.all.first_where(it => not current.has(it.name)) else panic("there are 15")
      expect feed.put(path, declaration(fat, current.map(it => it[..]) + [added.name])).status()
        == 200
    }
  })
}
