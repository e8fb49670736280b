// Random histories, sent to the real server and checked against the model after every step.
import json
import random
import server/scenarios
import ./food { Millionths }
import ./model { coarse_from, coarse_step, Dish, Food, Model, nutrients, Printed, Table }
import ./recipe { Line }
import ./scene {
  admin, Company, grams_of, nested, new_company, post_ingredient, recipe_body, serving_size,
  with_daily_limit,
}

const food_names: List<Text> = [
  "Oil", "OİL", "Salt", "Salt", "salt", "Crème", "CrèMe", "Water", "Jam", "Jam",
]

const size_ids: List<Text> = ["piece", "slice"]
const dish_count = 5

// What the model expects of a label.
data Expected { printed: Printed, version: Int = 1, status: Text = "pending" }

// What's expected of a dish. `records` has each decision, as it read when it was made.
data Tracked {
  id: Text,
  version: Int = 1,
  label: Expected,
  records: List<Text> = [],
  last_verdicts: Map<Int, Text> = Map(),  // by the label's version
}

data World {
  company: Company,
  model: Model,
  food_ids: List<Text> = [],
  dishes: List<Tracked> = [],
  tables_version: Int = 1,
}

fn random_line(edit rng: random.Rng, among: Int) -> (Int, Int, Bool) {
  (rng.below(among), 1 + rng.below(4), rng.below(3) == 0)
}

// The same text, typed in a way that may be different and can't be seen.
fn retyped(edit rng: random.Rng, text: Str) -> Text {
  match rng.below(6) {
    0 => text.replace("è", "e\u{300}")
    1 => text.replace("è", "e\u{200b}\u{300}")
    2 => "\u{feff}{text}"
    3 => "{text}\u{2060}"
    else => text
  }
}

// Only what began as jam has parts. There are few to choose from, so the two jams often match.
fn random_parts(edit rng: random.Rng, name: Str) -> List<Text> {
  if name != "Jam" { return [] }
  List.filled_by(1 + rng.below(2), _ => {
    part = ["fig", "FİG", "Fig", "crème"][rng.below(4)]
    retyped(edit rng, part)
  })
}

// Few grams and round yields make ties likely, both in rounding and in the order of ingredients.
fn random_dish(edit rng: random.Rng, among: Int) -> Dish {
  inner_count = if among == 0 { 0 } else { rng.below(3) }
  food_count = if inner_count == 0 { 1 + rng.below(3) } else { rng.below(2) }
  Dish {
    name: "Dish",
    size: rng.below(size_ids.size),
    foods: List.filled_by(food_count, _ => random_line(edit rng, food_names.size)),
    dishes: List.filled_by(inner_count, _ => random_line(edit rng, among)),
    yield_percent: [100, 100, 50, 80, 93][rng.below(5)],
  }
}

fn random_food(edit rng: random.Rng, name: Str) -> Food {
  loop {
    food = Food {
      name,
      values: List.filled_by(nutrients.size, _ => 50 * rng.below(6)),
      allergens: [],
      parts: random_parts(edit rng, name),
    }

    if not food.is_refused() { return food }
  }
}

fn random_table(edit rng: random.Rng) -> Table {
  Table { zero_below: rng.below(3), less_than: [0, 0, 5][rng.below(3)], step: 1 + rng.below(2) }
}

// A JSON object with a member for each nutrient.
fn by_nutrient(values: [Text]) -> Text {
  members = List.filled_by(nutrients.size, i => "\"{nutrients[i].0}\":{values[i]}")
  "\{{members.join(",")}}"
}

fn declaration_for(food: Food) -> Text {
  values = by_nutrient(food.values.map(tenths => "{tenths / 10}.{tenths % 10}"))
  parts = if food.parts.is_empty() { "" } else { ",\"parts\":{json.encode(food.parts)}" }
  "\{\"per_100g\":{values},\"allergens\":{json.encode(food.allergens)}{parts}}"
}

fn World.body_of(self, dish: Dish) -> Text {
  lines = dish.foods.map(((at, grams, water)) => Line { ..grams_of(@food_ids[at], grams), water })
    + dish.dishes.map(((at, grams, brackets)) => Line { ..nested(@dishes[at].id, grams), brackets })
  recipe_body(dish.name, lines, Millionths.units(dish.yield_percent * 10_000), size_ids[dish.size])
}

fn World.send_tables(self) {
  body = by_nutrient(@model.tables.map(it => {
    bands = "[\{\"from\":0,\"step\":{it.step}},\{\"from\":{coarse_from},\"step\":{coarse_step}}]"
    "\{\"zero_below\":{it.zero_below},\"less_than\":{it.less_than},\"bands\":{bands}}"
  }))

  expect admin().put("/rounding-tables", body).int_at("version") == @tables_version
}

fn World.send_size(self, at: Int) {
  body = serving_size("{@model.serving_grams[at]}").replace("1 piece", @model.descriptions[at])
  expect admin().put("/serving-sizes/{size_ids[at]}", body).status() == 200
}

fn new_world(edit rng: random.Rng) -> World {
  tables = List.filled_by(nutrients.size, _ => random_table(edit rng))
  descriptions: List<Text> = ["1 piece", "1 piece"]
  model = Model { foods: [], dishes: [], serving_grams: [100, 30], descriptions, tables }
  var world = World { company: new_company(), model, tables_version: 2 }
  world.send_tables()
  world.send_size(1)
  for name in food_names {
    food = random_food(edit rng, name)
    created = post_ingredient(world.company.supplier, name, declaration_for(food))
    world.food_ids.push(created.text_at("id"))
    world.model.foods.push(food)
  }

  for at in 0..dish_count {
    dish = random_dish(edit rng, at)
    id = world.company.formulator.post("/recipes", world.body_of(dish)).text_at("id")
    world.model.dishes.push(dish)
    world.dishes.push(Tracked { id, label: Expected { printed: world.model.printed(at) } })
  }

  world
}

// Sends revisions until one is taken.
fn World.revise_food(edit self, edit rng: random.Rng) {
  (at, nutrient) = (rng.below(food_names.size), rng.below(nutrients.size))
  var food = @model.foods[at]
  match rng.below(4) {
    0 => food.allergens = ["eggs", "milk"].filter(_ => rng.below(2) == 0).map(it => Text(it))
    1 => food.values[nutrient] = rng.below(1_001)
    else => food.values[nutrient] = (food.values[nutrient] + rng.below(12)) % 1_001
  }

  sends_parts = rng.below(3) > 0
  if sends_parts { food.parts = random_parts(edit rng, food_names[at]) }
  sent = if sends_parts { food } else { Food { ..food, parts: [] } }
  body = declaration_for(sent)
  path = "/ingredients/{@food_ids[at]}"
  preview = @company.reviewer.post("{path}/preview", body)
  if food.is_refused() {
    expect preview.status() == 400 and @company.supplier.put(path, body).status() == 400
    return @revise_food(edit rng)
  }

  @model.foods[at] = food
  dishes = List.filled_by(dish_count, dish => dish)
  changed = dishes.filter(dish => @model.printed(dish).seen() != @dishes[dish].label.printed.seen())
  previewed = List.filled_by(preview.int_at("changed.size"), i => {
    (preview.text_at("changed.{i}.id"), preview.json_at("changed.{i}.loses_approval") == "true")
  })

  expect previewed.sorted()
    == changed.map(dish => (@dishes[dish].id, @dishes[dish].label.status == "approved")).sorted()
  expect changed.size + preview.int_at("unchanged.size")
    == dishes.count(dish => @model.foods_in(dish).has(at))
  expect @company.supplier.put(path, body).status() == 200
}

// The new name is often another food's, or the same as before.
fn World.rename_food(edit self, edit rng: random.Rng) {
  at = rng.below(food_names.size)
  names = food_names + ["Agar", "Dish", "Oıl", "Jam's", "Jam’s"]
  drawn = if rng.below(3) == 0 { food_names[at] } else { names[rng.below(names.size)] }
  name = retyped(edit rng, drawn)
  before = @company.supplier.get("/ingredients/{@food_ids[at]}").body
  expect @company.rename(@food_ids[at], name).body
    == before.replace(json.quote(@model.foods[at].name), json.quote(name))
  @model.foods[at].name = name
}

// Renames a dish, moves it to another serving size, or makes it in a new way.
fn World.revise_dish(edit self, edit rng: random.Rng) {
  at = rng.below(dish_count)
  current = @model.dishes[at]
  dish = match rng.below(5) {
    0 => {
      name = ["Dish", "Pièce"][rng.below(2)]
      Dish { ..current, name: retyped(edit rng, name) }
    }
    1 => Dish { ..current, size: (current.size + 1) % size_ids.size }
    else => random_dish(edit rng, dish_count)
  }

  is_circular = dish.dishes.any(line => @model.contains(line.0, at))
  reply = @company.formulator.put("/recipes/{@dishes[at].id}", @body_of(dish))
  expect reply.status() == if is_circular { 409 } else { 200 }
  if not is_circular and dish != current {
    @model.dishes[at] = dish
    @dishes[at].version += 1
  }
}

fn World.revise_standards(edit self, edit rng: random.Rng) {
  if rng.below(2) == 0 {
    (at, table) = (rng.below(nutrients.size), random_table(edit rng))
    if table != @model.tables[at] { @tables_version += 1 }
    @model.tables[at] = table
    @send_tables()
  } else {
    at = rng.below(size_ids.size)
    @model.serving_grams[at] = [30, 100][rng.below(2)]
    description = ["1 piece", "1 pièce"][rng.below(2)]
    @model.descriptions[at] = retyped(edit rng, description)
    @send_size(at)
  }
}

// Approves or rejects a label, over any decision that's in force.
fn World.decide(edit self, at: Int, verdict: Str) {
  Tracked { id, label, records, .. } = @dishes[at]
  replaces = if label.status == "pending" { none } else { some(records.size) }
  number = @company.decide(id, label.version, verdict, replaces).int_at("number")
  expect number == records.size + 1

  record = @company.reviewer.get("/labels/{id}/decisions/{number}")
  expect record.text_at("decision.verdict") == verdict
  expect record.json_at("label") == @company.label(id).json_at("label")
  expect record.int_at("rounding_tables_version") == @tables_version

  behind = List.filled_by(record.int_at("ingredients.size"), i => record.json_at("ingredients.{i}"))
  current =
    @model.foods_in(at).map(food => @company.reviewer.get("/ingredients/{@food_ids[food]}").body)
  expect behind.sorted() == current.sorted()

  recipes = List.filled_by(record.int_at("recipes.size"), i => {
    (record.text_at("recipes.{i}.id"), record.int_at("recipes.{i}.version"))
  })

  inside = List.filled_by(dish_count, dish => dish).filter(dish => @model.contains(at, dish))
  expect recipes.sorted() == inside.map(dish => (@dishes[dish].id, @dishes[dish].version)).sorted()

  @dishes[at].last_verdicts[label.version] = verdict
  @dishes[at].label.status = verdict
  @dishes[at].records.push(record.body)
}

fn World.check_labels(edit self) {
  for at, edit dish in @dishes {
    fresh = @model.printed(at)
    if fresh.seen() != dish.label.printed.seen() {
      dish.label = Expected { printed: fresh, version: dish.label.version + 1 }
    }

    printed = dish.label.printed
    shown = @company.label(dish.id)
    expect shown.text_at("label.name") == printed.name
    expect shown.text_at("label.serving") == "{printed.description} ({printed.grams} g)"
    expect nutrients.map(((name, _)) => shown.text_at("label.nutrients.{name}"))
      == printed.nutrients
    expect shown.json_at("label.ingredients") == json.encode(printed.ingredients)
    expect shown.json_at("label.allergens") == json.encode(printed.allergens)
    expect shown.int_at("version") == dish.label.version
    expect shown.text_at("status") == dish.label.status
    approved = dish.last_verdicts.keys().filter(it => dish.last_verdicts[it] == "approved")
    expect json.parse(shown.body).at("last_approved_version").opt_int() == approved.max()
  }
}

// Every decision reads as it did, except that only a label's last one may still be in force.
fn World.check_past_decisions(self) {
  for dish in @dishes {
    for at, record in dish.records {
      is_in_force = at + 1 == dish.records.size and dish.label.status != "pending"
      expect @company.reviewer.get("/labels/{dish.id}/decisions/{at + 1}").body
        == record.replace(`"is_in_force":true`, "\"is_in_force\":{is_in_force}")
    }
  }
}

test "labels, decisions and previews agree with the model" (seed: u64) with scenarios {
  set_time_limit(120s)
  with_daily_limit(10_000, () => {
    var rng = random.new(seed)
    var world = new_world(edit rng)
    world.check_labels()
    for _ in 0..30 {
      match rng.below(13) {
        0..=3 => world.revise_food(edit rng)
        4..=6 => world.revise_dish(edit rng)
        7 => world.revise_standards(edit rng)
        8 | 9 => world.rename_food(edit rng)
        else => for at in 0..dish_count {
          if rng.below(2) == 0 {
            world.decide(at, ["approved", "approved", "rejected"][rng.below(3)])
          }
        }
      }

      world.check_labels()
    }

    world.check_past_decisions()
  })
}
