import json
import server/scenarios
import ./samples { chars_with }
import ./scene {
  admin, declaration, grams_of, new_company, post_ingredient, recipe_body, with_parts, with_server,
}

fn is_taken(name: Name) -> Bool {
  check_visible("name", name) catch _ { return false }
  true
}

test "just a letter or a number makes a name, whatever is around it" {
  set_time_limit(120s)
  letters_and_numbers = Set.of(chars_with("Letter") + chars_with("Number"))
  invisible = Set.of(chars_with("Default_Ignorable_Code_Point"))
  for code in 0..0x110000 {
    char = Char.of(u32(code)) else continue
    if char.is_unsafe_to_print() { continue }  // No name can have one.
    expect is_taken("\u{200b}{char} \u{3164}")
      == (letters_and_numbers.has(char) and not invisible.has(char))
  }
}

test "no route takes a name that would print as nothing" with scenarios {
  (name, is_taken) = each(
    ("\u{200b}", false),
    ("\u{3164}", false),
    ("\u{feff} \u{ad}", false),
    ("\u{2800}", false),
    ("\u{2800} \u{2800}", false),
    ("\u{1d159}", false),
    ("\u{fff9}", false),
    ("-", false),
    ("E330", true),
    ("7", true),
    ("½", true),
    ("塩", true),
    ("Rye\u{200b}", true),
    ("دانه\u{200c}ها", true),  // Persian needs this invisible mark.
  )

  with_server(() => {
    company = new_company()
    menu = company.add_menu()
    company.approve(menu.pie)
    jam = post_ingredient(company.supplier, "Jam", with_parts(["fig"])).text_at("id")
    parts = with_parts(["fig", Text(name)])
    quoted = json.quote(name)
    recipe = recipe_body("Pie", [grams_of(menu.apple, 1)]).replace(`"Pie"`, quoted)
    for reply in [
      post_ingredient(company.supplier, name, declaration("1")),
      post_ingredient(company.supplier, "Jelly", parts),
      company.reviewer.post("/ingredients/{jam}/preview", parts),
      company.supplier.put("/ingredients/{jam}", parts),
      company.rename(menu.apple, name),
      company.formulator.post("/recipes", recipe),
      company.formulator.put("/recipes/{menu.pie}", recipe),
      admin().put("/serving-sizes/piece", "\{\"description\":{quoted},\"grams\":1}"),
      admin().post("/users", "\{\"name\":{quoted},\"role\":\"reviewer\"}"),
    ] {
      expect if is_taken { reply.status() is 200 | 201 } else { reply.status() == 400 }
    }

    expect company.status(menu.pie) == if is_taken { "pending" } else { "approved" }
  })
}
