import server/scenarios { kill, Reply, start }
import ./scene { add_ingredient, Company, declaration_of, grams_of, new_company, with_server }

with scenarios

fn with_sodium(sodium: Int, allergens: [Str] = []) -> Text {
  declaration_of([(:sodium, "{sodium}")], allergens)
}

fn send(company: Company, id: Str, sodium: Int, allergens: [Str] = []) -> Reply {
  company.supplier.put("/ingredients/{id}", with_sodium(sodium, allergens))
}

fn is_too_often(reply: Reply) -> Bool {
  reply.status() == 429
    and reply.text_at("error") == "too_often"
    and reply.text_at("message").contains("adds allergens and removes none would be taken")
}

test "after ten revisions in a day, only a warning is taken" {
  with_server(() => {
    company = new_company()
    salt = add_ingredient(company.supplier, "Salt", "0")
    for sodium in 1..=10 {
      expect send(company, salt, sodium).int_at("version") == sodium + 1
    }

    brine = company.add_recipe("Brine", [grams_of(salt, 1)])
    company.approve(brine)

    expect is_too_often(send(company, salt, 11))
    kill()
    start([])
    expect is_too_often(send(company, salt, 11))
    expect send(company, salt, 10).int_at("version") == 11
    expect company.reviewer.post("/ingredients/{salt}/preview", with_sodium(11)).status() == 200
    expect send(company, add_ingredient(company.supplier, "Rye", "0"), 1).status() == 200
    expect company.status(brine) == "approved"
    expect company.label(brine).text_at("label.nutrients.sodium") == "10 mg"

    expect send(company, salt, 12, ["soy"]).int_at("version") == 12
    expect company.status(brine) == "pending"
    expect company.label(brine).json_at("label.allergens") == `["soy"]`
    expect company.label(brine).text_at("label.nutrients.sodium") == "12 mg"
    expect is_too_often(send(company, salt, 12))
    expect is_too_often(send(company, salt, 12, ["sesame"]))
    expect send(company, salt, 12, ["soy", "sesame"]).int_at("version") == 13
  })
}
