// Helpers for the tests that run the whole server on a simulated network, disk and clock.
import json
import server/access_test { Customer }
import server/scenarios { Reply, TestClient, as_user }
import ./food { Millionths, Nutrient }
import ./main
import ./mix { Yield }
import ./recipe { Line, Recipe }

const admin_token = "an-admin-token-for-tests"
pub const admin_setting = "ADMIN_TOKENS=root:{admin_token}"

pub fn with_server(scene: fn()) { scenarios.run(main.main, settings: [admin_setting], scene) }

pub fn with_daily_limit(revisions: Int, scene: fn()) {
  scenarios.run(main.main, settings: [admin_setting, "REVISIONS_PER_DAY={revisions}"], scene)
}

pub fn admin() -> TestClient {
  as_user("root").with_header("authorization", "Bearer {admin_token}")
}

pub fn new_user(name: Str, role: Str) -> TestClient {
  reply = admin().post("/users", json.object().put("name", name).put("role", role).finish())
  expect reply.status() == 201
  as_user(name).with_login(reply)
}

// A declaration of these nutrients' values, in which all the others are zero.
pub fn declaration_of(values: [(Nutrient, Str)], allergens: [Str] = []) -> Text {
  members = Nutrient.all.map(nutrient => {
    "\"{nutrient.name}\":{values.first_where(it => it.0 == nutrient)?.1 else "0"}"
  })

  names = allergens.map(name => json.quote(name))
  "\{\"per_100g\":\{{members.join(",")}},\"allergens\":[{names.join(",")}]}"
}

pub fn declaration(fat: Str, allergens: [Str] = []) -> Text {
  declaration_of([(:fat, fat)], allergens)
}

// A JSON object with one more member. It isn't parsed, so its numbers stay as they're written.
pub fn with_member(body: Str, name: Str, value_json: Str) -> Text {
  "\{{json.quote(name)}:{value_json},{body.trim_prefix(`{`)}"
}

// A declaration of these parts, in which every value is zero.
pub fn with_parts(parts: [Text], allergens: [Str] = []) -> Text {
  with_member(declaration("0", allergens), "parts", json.encode(parts))
}

pub fn post_ingredient(supplier: TestClient, name: Str, declared: Str) -> Reply {
  supplier.post("/ingredients", with_member(declared, "name", json.quote(name)))
}

// Returns the new ingredient's id.
pub fn add_ingredient(supplier: TestClient, name: Str, fat: Str, allergens: [Str] = []) -> Text {
  reply = post_ingredient(supplier, name, declaration(fat, allergens))
  expect reply.status() == 201
  reply.text_at("id")
}

// Rounding tables that round every nutrient to a multiple of `step`.
pub fn tables(step: Str) -> Text {
  members = Nutrient.all.map(it => "\"{it.name}\":\{\"bands\":[\{\"from\":0,\"step\":{step}}]}")
  "\{{members.join(",")}}"
}

pub fn serving_size(grams: Str) -> Text { "\{\"description\":\"1 piece\",\"grams\":{grams}}" }

pub data Company { supplier: TestClient, formulator: TestClient, reviewer: TestClient }

// A company whose serving is 100 g, and which rounds to whole numbers.
pub fn new_company() -> Company {
  expect admin().put("/rounding-tables", tables("1")).status() == 200
  expect admin().put("/serving-sizes/piece", serving_size("100")).status() == 200
  Company {
    supplier: new_user("Mill", "supplier"),
    formulator: new_user("Fay", "formulator"),
    reviewer: new_user("Rae", "reviewer"),
  }
}

pub fn grams_of(id: Str, grams: Int) -> Line {
  Line { kind: :ingredient, id, grams: Millionths(grams) }
}

pub fn added_water(id: Str, grams: Int) -> Line { Line { ..grams_of(id, grams), water: true } }

pub fn nested(id: Str, grams: Int) -> Line { Line { kind: :recipe, id, grams: Millionths(grams) } }

pub fn bracketed(id: Str, grams: Int) -> Line { Line { ..nested(id, grams), brackets: true } }

pub fn recipe_body(name: Str, lines: [Line], yield: Yield = 1, size: Str = "piece") -> Text {
  json.encode(Recipe { name, serving_size: size, yield, lines })
}

// Returns the new recipe's id.
pub fn Company.add_recipe(self, name: Str, lines: [Line], yield: Yield = 1) -> Text {
  reply = @formulator.post("/recipes", recipe_body(name, lines, yield))
  expect reply.status() == 201
  reply.text_at("id")
}

pub fn Company.put_recipe(
  self,
  id: Str,
  name: Str,
  lines: [Line],
  yield: Yield = 1,
  size: Str = "piece",
) -> Reply {
  @formulator.put("/recipes/{id}", recipe_body(name, lines, yield, size))
}

pub fn Company.revise_recipe(
  self,
  id: Str,
  name: Str,
  lines: [Line],
  yield: Yield = 1,
  size: Str = "piece",
) {
  expect @put_recipe(id, name, lines, yield, size).status() == 200
}

// Adds an ingredient that's all carbohydrate, and returns its id.
pub fn Company.add_sweetener(self, name: Str) -> Text {
  post_ingredient(@supplier, name, declaration_of([(:carbohydrate, "100")])).text_at("id")
}

pub fn Company.revise(self, ingredient: Str, fat: Str, allergens: [Str] = []) {
  expect @supplier.put("/ingredients/{ingredient}", declaration(fat, allergens)).status() == 200
}

pub fn Company.rename(self, ingredient: Str, name: Str) -> Reply {
  @formulator.put("/ingredients/{ingredient}/name", json.object().put("name", name).finish())
}

pub fn Company.entries(self, id: Str) -> List<Text> {
  json.decode<List<Text>>(@label(id).json_at("label.ingredients"))
}

pub fn Company.label(self, id: Str) -> Reply { @reviewer.get("/labels/{id}") }

// Butter is half of the pastry, and the pastry is a tenth of the pie. The salad has neither.
pub data Menu { butter: Text, flour: Text, apple: Text, pastry: Text, pie: Text, salad: Text }

pub fn Company.add_menu(self) -> Menu {
  butter = add_ingredient(@supplier, "Butter", "80", ["milk"])
  flour = add_ingredient(@supplier, "Flour", "0", ["wheat"])
  apple = add_ingredient(@supplier, "Apple", "0")
  pastry = @add_recipe("Pastry", [grams_of(flour, 50), grams_of(butter, 50)])
  pie = @add_recipe("Pie", [nested(pastry, 10), grams_of(apple, 90)], 0.8)
  Menu { butter, flour, apple, pastry, pie, salad: @add_recipe("Salad", [grams_of(apple, 1)]) }
}

pub fn Company.status(self, id: Str) -> Text { @label(id).text_at("status") }

pub fn Company.is_at(self, id: Str, status: Str, version: Int) -> Bool {
  @status(id) == status and @label(id).int_at("version") == version
}

pub fn Company.decide(self, id: Str, version: Int, verdict: Str, replaces: Int? = none) -> Reply {
  body =
    json.object().put("label_version", version).put("verdict", verdict).put("replaces", replaces)
  @reviewer.post("/labels/{id}/decisions", body.finish())
}

pub fn Company.approve(self, id: Str) {
  expect @decide(id, @label(id).int_at("version"), "approved").status() == 201
}

// A supplier with some of everything, for the tests that try every route. Suppliers are kept apart
// from each other, and from all that's the company's.
pub fn set_up_supplier(name: Str) -> Customer {
  company = new_company()
  supplier = new_user(name, "supplier")
  flour = add_ingredient(supplier, "{name} flour", "1")
  bread = company.add_recipe("{name} bread", [grams_of(flour, 1)])
  toast = company.add_recipe("{name} toast", [nested(bread, 1)])
  decision = `{"label_version":1,"verdict":"approved","comment":"Checked"}`
  expect company.reviewer.post("/labels/{bread}/decisions", decision).status() == 201
  expect company.decide(toast, 1, "rejected").status() == 201
  expect supplier.put("/ingredients/{flour}", declaration("2")).status() == 200
  expect company.rename(flour, "{name} meal").status() == 200
  malt = post_ingredient(supplier, "{name} malt", with_parts(["{name} barley"])).text_at("id")
  parts = with_parts(["{name} rye"])
  expect company.reviewer.post("/ingredients/{malt}/preview", parts).status() == 200
  expect supplier.put("/ingredients/{malt}", parts).status() == 200
  lines = [grams_of(flour, 2), nested(bread, 1), added_water(malt, 1), bracketed(bread, 1)]
  company.revise_recipe(toast, "{name} loaf", lines)
  Customer {
    people: [supplier],
    staff: [admin(), company.formulator, company.reviewer],
    staff_only: [
      "/users/*",
      "/serving-sizes/*",
      "/rounding-tables/*",
      "/recipes/*",
      "/labels/*",
      "/ingredients/:id/preview",
      "/ingredients/:id/name",
    ],
  }
}
