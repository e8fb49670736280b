// Random histories, sent to the real server and checked against the model after every step.
import json
import random
import server/scenarios
import ./food { Millionths }
import ./model { Dish, Food, Model, Printed }
import ./scene {
  add_ingredient, admin, Company, declaration, grams_of, nested, new_company, recipe_body,
  serving_size, tables, with_server,
}

const food_names: List<Text> = ["Oil", "Salt", "Salt", "Water"]
const dish_count = 5

// What the model expects of a label.
data Expected { printed: Printed, version: Int = 1, is_approved: Bool = false }

data World {
  company: Company,
  model: Model = Model { foods: [], dishes: [], serving_grams: 100, step: 1 },
  food_ids: List<Text> = [],
  dish_ids: List<Text> = [],
  expected: List<Expected> = [],
}

// Few grams and round yields make ties likely, both in rounding and in the order of ingredients.
fn random_dish(edit rng: random.Rng, among: Int) -> Dish {
  inner_count = if among == 0 { 0 } else { rng.below(3) }
  food_count = if inner_count == 0 { 1 + rng.below(3) } else { rng.below(2) }
  Dish {
    foods: List.filled_by(food_count, _ => (rng.below(food_names.size), 1 + rng.below(4))),
    dishes: List.filled_by(inner_count, _ => (rng.below(among), 1 + rng.below(4))),
    yield_percent: [100, 100, 50, 80, 93][rng.below(5)],
  }
}

fn World.body_of(self, dish: Dish) -> Text {
  lines = dish.foods.map(((at, grams)) => grams_of(@food_ids[at], grams))
    + dish.dishes.map(((at, grams)) => nested(@dish_ids[at], grams))
  recipe_body("Dish", lines, Millionths.units(dish.yield_percent * 10_000))
}

fn new_world(edit rng: random.Rng) -> World {
  var world = World { company: new_company() }
  for name in food_names {
    world.food_ids.push(add_ingredient(world.company.supplier, name, "10"))
    world.model.foods.push(Food { name, fat: 100, allergens: [] })
  }

  for at in 0..dish_count {
    dish = random_dish(edit rng, at)
    world.dish_ids.push(
      world.company.formulator.post("/recipes", world.body_of(dish)).text_at("id")
    )
    world.model.dishes.push(dish)
    world.expected.push(Expected { printed: world.model.printed(at) })
  }

  world
}

fn World.revise_food(edit self, edit rng: random.Rng) {
  at = rng.below(food_names.size)
  edit food = @model.foods[at]
  match rng.below(4) {
    0 => food.allergens = ["eggs", "milk"].filter(_ => rng.below(2) == 0).map(it => Text(it))
    1 => food.fat = rng.below(1_001)
    else => food.fat = (food.fat + rng.below(12)) % 1_001
  }

  body = declaration("{food.fat / 10}.{food.fat % 10}", food.allergens.map(it => it[..]))
  path = "/ingredients/{@food_ids[at]}"
  preview = @company.reviewer.post("{path}/preview", body)
  dishes = List.filled_by(dish_count, dish => dish)
  changed = dishes.filter(dish => @model.printed(dish) != @expected[dish].printed)
  previewed = List.filled_by(preview.int_at("changed.size"), i => preview.text_at("changed.{i}.id"))
  expect previewed.sorted() == changed.map(dish => @dish_ids[dish]).sorted()
  expect changed.size + preview.int_at("unchanged.size")
    == dishes.count(dish => @model.foods_in(dish).has(at))
  expect @company.supplier.put(path, body).status() == 200
}

fn World.revise_dish(edit self, edit rng: random.Rng) {
  (at, dish) = (rng.below(dish_count), random_dish(edit rng, dish_count))
  is_circular = dish.dishes.any(line => @model.contains(line.0, at))
  reply = @company.formulator.put("/recipes/{@dish_ids[at]}", @body_of(dish))
  expect reply.status() == if is_circular { 409 } else { 200 }
  if not is_circular { @model.dishes[at] = dish }
}

fn World.revise_standards(edit self, edit rng: random.Rng) {
  if rng.below(2) == 0 {
    @model.step = 1 + rng.below(2)
    expect admin().put("/rounding-tables", tables("{@model.step}")).status() == 200
  } else {
    @model.serving_grams = [30, 100][rng.below(2)]
    expect admin().put("/serving-sizes/piece", serving_size("{@model.serving_grams}")).status()
      == 200
  }
}

fn World.approve(edit self, at: Int) {
  if @expected[at].is_approved { return }
  number = @company.decide(@dish_ids[at], @expected[at].version, "approved").int_at("number")
  @expected[at].is_approved = true

  record = @company.reviewer.get("/labels/{@dish_ids[at]}/decisions/{number}")
  behind = List.filled_by(record.int_at("ingredients.size"), i => record.json_at("ingredients.{i}"))
  current =
    @model.foods_in(at).map(food => @company.reviewer.get("/ingredients/{@food_ids[food]}").body)
  expect behind.sorted() == current.sorted()
}

fn World.check_labels(edit self) {
  for at, id in @dish_ids {
    printed = @model.printed(at)
    if printed != @expected[at].printed {
      @expected[at] = Expected { printed, version: @expected[at].version + 1 }
    }

    shown = @company.label(id)
    expect shown.text_at("label.serving") == "1 piece ({printed.grams} g)"
    expect shown.text_at("label.nutrients.fat") == printed.fat
    expect shown.json_at("label.ingredients") == json.encode(printed.ingredients)
    expect shown.json_at("label.allergens") == json.encode(printed.allergens)
    expect shown.int_at("version") == @expected[at].version
    expect shown.text_at("status") == if @expected[at].is_approved { "approved" } else { "pending" }
  }
}

test "labels, approvals and previews agree with the model" (seed: u64) with scenarios {
  set_time_limit(120s)
  with_server(() => {
    var rng = random.new(seed)
    var world = new_world(edit rng)
    world.check_labels()
    for _ in 0..25 {
      match rng.below(10) {
        0..=3 => world.revise_food(edit rng)
        4..=5 => world.revise_dish(edit rng)
        6 => world.revise_standards(edit rng)
        else => for at in 0..dish_count {
          if rng.below(2) == 0 { world.approve(at) }
        }
      }

      world.check_labels()
    }
  })
}
