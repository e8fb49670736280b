import tasks
import server/scenarios { kill, start }
import ./scene { admin, Company, grams_of, nested, new_company, tables, with_server }

with scenarios

test "just the labels that would print differently lose their approval" {
  with_server(() => {
    company = new_company()
    menu = company.add_menu()
    ids = [menu.pastry, menu.pie, menu.salad]
    for id in ids { company.approve(id) }

    company.revise(menu.butter, "84", ["milk"])
    expect ids.map(id => company.status(id)) == ["pending", "approved", "approved"]
    queue = company.reviewer.get("/labels?status=pending")
    expect queue.int_at("items.size") == 1 and queue.text_at("items.0.id") == menu.pastry
    expect queue.int_at("items.0.last_approved_version") == 1

    // Going back to the old values doesn't bring the approval back.
    company.revise(menu.butter, "80", ["milk"])
    expect ids.map(id => company.status(id)) == ["pending", "approved", "approved"]
  })
}

test "only a reviewer decides, and only on the version that's current" {
  with_server(() => {
    company = new_company()
    menu = company.add_menu()
    expect Company { ..company, reviewer: company.formulator }.decide(menu.pie, 1, "approved")
        .status()
      == 403

    company.revise(menu.butter, "80", ["milk", "peanuts"])
    for version in [0, 1, 3] {
      expect company.decide(menu.pie, version, "approved").text_at("error") == "stale_version"
    }

    expect company.decide("nothing", 0, "approved").status() == 404
    expect company.status(menu.pie) == "pending"
  })
}

test "a decision is overturned only by a reviewer who names it" {
  with_server(() => {
    company = new_company()
    pie = company.add_menu().pie
    expect company.decide(pie, 1, "rejected").status() == 201
    expect company.decide(pie, 1, "approved").text_at("error") == "stale_decision"
    expect company.status(pie) == "rejected" and company.label(pie).int_at("decision") == 1

    expect company.decide(pie, 1, "approved", replaces: 1).status() == 201
    expect company.status(pie) == "approved"
    history = company.reviewer.get("/labels/{pie}/decisions")
    expect history.json_at("items.0.is_in_force") == "true"
    expect history.json_at("items.1.is_in_force") == "false"
  })
}

test "a comment has up to 4,000 bytes, and is shown whole" {
  with_server(() => {
    company = new_company()
    pie = company.add_menu().pie
    path = "/labels/{pie}/decisions"
    longest = "é".repeat(2_000)
    expect company.reviewer.post(path, approval_with(longest + "a")).status() == 400
    expect company.status(pie) == "pending"
    expect company.reviewer.post(path, approval_with(longest)).status() == 201
    expect company.reviewer.get("{path}/1").text_at("decision.comment") == longest
  })
}

fn approval_with(comment: Str) -> Text {
  json.object().put("label_version", 1).put("verdict", "approved").put("comment", comment).finish()
}

test "a reopened label isn't compared with a version whose approval was overturned" {
  with_server(() => {
    company = new_company()
    menu = company.add_menu()
    company.approve(menu.pastry)

    // The butter's milk goes missing. That's approved by mistake, and then rejected.
    company.revise(menu.butter, "80")
    company.approve(menu.pastry)
    expect company.decide(menu.pastry, 2, "rejected", replaces: 2).status() == 201

    company.revise(menu.butter, "84")
    from = company.label(menu.pastry).int_at("last_approved_version")
    comparison = company.reviewer.get("/labels/{menu.pastry}/compare?from={from}")
    expect comparison.json_at("difference.allergens_removed") == `["milk"]`
  })
}

test "a past approval keeps its label and its ingredient versions, through a restart" {
  with_server(() => {
    company = new_company()
    menu = company.add_menu()
    company.revise(menu.butter, "80.5", ["milk"])
    company.approve(menu.pie)
    company.revise(menu.butter, "20", ["soy"])
    kill()
    start([])

    past = company.formulator.get("/labels/{menu.pie}/decisions/1")
    expect past.text_at("decision.reviewer_name") == "Rae"
    expect past.json_at("decision.is_in_force") == "false"
    expect past.json_at("label.allergens") == `["milk","wheat"]`
    expect past.int_at("recipes.size") == 2 and past.int_at("ingredients.size") == 3
    expect past.text_at("ingredients.2.id") == menu.butter
    expect past.int_at("ingredients.2.version") == 2
    expect past.json_at("ingredients.2.per_100g.fat") == "80.500000"
  })
}

test "a decision records the recipes and rounding tables of its own time" {
  with_server(() => {
    company = new_company()
    menu = company.add_menu()
    company.approve(menu.pie)

    // None of these changes the pie's label, so the versions come from the time of the decision,
    // and not from when the label was printed.
    for grams in [20, 30] {
      scaled = [nested(menu.pastry, grams), grams_of(menu.apple, 9 * grams)]
      company.revise_recipe(menu.pie, "Pie", scaled, 0.8)
    }

    lines = [grams_of(menu.flour, 1), grams_of(menu.butter, 1)]
    company.revise_recipe(menu.pastry, "Crust", lines)
    for step in ["0.5", "5", "2.5"] {
      expect admin().put("/rounding-tables", tables(step)).status() == 200
    }

    expect company.decide(menu.pie, 1, "rejected", replaces: 1).status() == 201
    expect admin().put("/rounding-tables", tables("2")).status() == 200

    for (number, pie, pastry, tables_version) in [(1, 1, 1, 1), (2, 3, 2, 4)] {
      past = company.reviewer.get("/labels/{menu.pie}/decisions/{number}")
      expect past.int_at("rounding_tables_version") == tables_version
      expect past.int_at("recipes.size") == 2
      expect past.text_at("recipes.0.id") == menu.pie and past.int_at("recipes.0.version") == pie
      expect past.text_at("recipes.1.id") == menu.pastry
      expect past.int_at("recipes.1.version") == pastry
    }
  })
}

test "an approval that races a revision never covers the new content" {
  with_server(() => {
    company = new_company()
    menu = company.add_menu()
    simulate(only: [], () => {
      _ = tasks.map_index(2, i => {
        if i == 0 {
          company.revise(menu.butter, "80", ["milk", "peanuts"])
        } else {
          _ = company.decide(menu.pie, 1, "approved")
        }
      })
    })

    expect company.status(menu.pie) == "pending" and company.label(menu.pie).contains("peanuts")
  })
}

test "of two reviewers who decide at once, one is told of the other" {
  with_server(() => {
    company = new_company()
    pie = company.add_menu().pie
    verdicts = ["approved", "rejected"]
    statuses = simulate(
      only: [],
      () => tasks.map_index(2, i => company.decide(pie, 1, verdicts[i]).status()),
    )
    expect statuses.has(409)
      and company.status(pie) == verdicts[statuses.find(201) else panic("neither won")]
  })
}
