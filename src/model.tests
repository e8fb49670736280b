// A slow, plain model of the service, written from the spec. It shares no code with the real one.
// It follows each path down to an ingredient by itself, and never reduces a fraction.
import big { Nat }

data Fraction { top: Nat, bottom: Nat }

fn fraction(top: Int, bottom: Int) -> Fraction {
  Fraction { top: Nat.from_u64(u64(top)), bottom: Nat.from_u64(u64(bottom)) }
}

fn Fraction.times(self, other: Fraction) -> Fraction {
  Fraction { top: @top.mul(other.top), bottom: @bottom.mul(other.bottom) }
}

fn Fraction.plus(self, other: Fraction) -> Fraction {
  top = @top.mul(other.bottom).add(other.top.mul(@bottom))
  Fraction { top, bottom: @bottom.mul(other.bottom) }
}

// It's 0 if `other` is larger.
fn Fraction.less(self, other: Fraction) -> Fraction {
  top = @top.mul(other.bottom).checked_sub(other.top.mul(@bottom)) else Nat.zero()
  Fraction { top, bottom: @bottom.mul(other.bottom) }
}

fn Fraction.over(self, other: Fraction) -> Fraction {
  @times(Fraction { top: other.bottom, bottom: other.top })
}

fn Fraction.is_below(self, other: Fraction) -> Bool {
  @top.mul(other.bottom).compare(other.top.mul(@bottom)) < 0
}

// Rounds to the nearest whole number, with a half going up.
fn Fraction.rounded(self) -> Nat {
  raised = @plus(fraction(1, 2))
  raised.top.div_rem(raised.bottom)?.quotient else panic("a fraction's bottom isn't zero")
}

// Each nutrient's name and unit. The lists below have an item for each, in this order.
pub const nutrients: List<(Text, Text)> = [
  ("energy", "kcal"),
  ("fat", "g"),
  ("saturated_fat", "g"),
  ("trans_fat", "g"),
  ("cholesterol", "mg"),
  ("sodium", "mg"),
  ("carbohydrate", "g"),
  ("fiber", "g"),
  ("sugars", "g"),
  ("protein", "g"),
]

// The values are in tenths of a unit in 100 g.
pub data Food { name: Text, values: List<Int>, allergens: List<Text>, parts: List<Text> }

pub fn Food.is_refused(self) -> Bool {
  [_, fat, saturated, trans, _, _, carbohydrate, _, sugars, protein] =
    @values else panic("there are ten nutrients")
  saturated + trans - fat > 10 or sugars - carbohydrate > 10 or fat + carbohydrate + protein > 1_050
}

// A line is the position of a food or a dish, its grams, and whether it's marked as water or for
// brackets. `size` is a serving size's position.
pub data Dish {
  name: Text,
  size: Int,
  foods: List<(Int, Int, Bool)>,
  dishes: List<(Int, Int, Bool)>,
  yield_percent: Int,
}

// A rounding table, in whole units. From `coarse_from` up, the step is `coarse_step`.
pub data Table { zero_below: Int, less_than: Int, step: Int }
pub const coarse_from = 20
pub const coarse_step = 5

fn Table.print(self, amount: Fraction, unit: Str) -> Text {
  if amount.is_below(fraction(@zero_below, 1)) { return "0 {unit}" }
  if amount.is_below(fraction(@less_than, 1)) { return "less than {@less_than} {unit}" }
  step = if amount.is_below(fraction(coarse_from, 1)) { @step } else { coarse_step }
  steps = amount.times(fraction(1, step)).rounded()
  "{steps.mul(Nat.from_u64(u64(step)))} {unit}"
}

pub data Printed {
  name: Text,
  description: Text,
  grams: Int,
  nutrients: List<Text>,
  ingredients: List<Text>,
  allergens: List<Text>,
}

// The histories only draw ASCII, and the characters that are named here and in `matched_by`.
fn as_seen(text: Str) -> Text {
  text
    .replace("\u{200b}", "")
    .replace("\u{2060}", "")
    .replace("\u{feff}", "")
    .replace("e\u{300}", "è")
}

// What a reviewer would see.
pub fn Printed.seen(self) -> Printed {
  Printed {
    ..self,
    name: as_seen(@name),
    description: as_seen(@description),
    ingredients: @ingredients.map(it => as_seen(it)),
  }
}

pub data Model {
  foods: List<Food>,
  dishes: List<Dish>,
  serving_grams: List<Int>,
  descriptions: List<Text>,
  tables: List<Table>,
}

// The grams of each food that go into this weight of a dish, with an item for each path. Nutrients
// and allergens come from these, which take no notice of marks.
fn Model.paths(self, at: Int, weight: Fraction) -> List<(Int, Fraction)> {
  dish = @dishes[at]
  raw = (dish.foods + dish.dishes).sum(line => line.1)
  batches = weight.times(fraction(100, raw * dish.yield_percent))
  var found = dish.foods.map(((food, grams, _)) => (food, batches.times(fraction(grams, 1))))
  for (inner, grams, _) in dish.dishes { found += @paths(inner, batches.times(fraction(grams, 1))) }

  found
}

pub fn Model.contains(self, outer: Int, inner: Int) -> Bool {
  outer == inner or @dishes[outer].dishes.any(line => @contains(line.0, inner))
}

// The positions of the foods that a dish is made from, in order.
pub fn Model.foods_in(self, at: Int) -> List<Int> {
  Set.of(@paths(at, fraction(1, 1)).map(path => path.0)).keys().sorted()
}

data Item { text: Text, grams: Fraction, is_water: Bool }

fn text_of(name: Str, inside: [Text]) -> Text {
  if inside.is_empty() { name } else { name + " (" + inside.join(", ") + ")" }
}

// What this weight of a dish lists, with an item for each path, by its weight before cooking.
fn Model.flattened(self, at: Int, weight: Fraction) -> List<Item> {
  dish = @dishes[at]
  raw = (dish.foods + dish.dishes).sum(line => line.1)
  batches = weight.times(fraction(100, raw * dish.yield_percent))
  var found = dish.foods.map(((food, grams, is_water)) => {
    text = text_of(@foods[food].name, @foods[food].parts)
    Item { text, grams: batches.times(fraction(grams, 1)), is_water }
  })

  for (inner, line_grams, has_brackets) in dish.dishes {
    grams = batches.times(fraction(line_grams, 1))
    if has_brackets {
      found.push(Item {
        text: text_of(@dishes[inner].name, @entries(inner)),
        grams,
        is_water: false,
      })
    } else {
      found += @flattened(inner, grams)
    }
  }

  found
}

fn lower_case(text: Str) -> Text { as_seen(text).replace("İ", "i\u{307}").lower_ascii() }

fn matched_by(text: Str) -> Text {
  as_seen(text).replace("İ", "i").replace("ı", "i").replace("’", "'").lower_ascii()
}

fn Model.entries(self, at: Int) -> List<Text> {
  items = @flattened(at, fraction(1, 1))
  var left = fraction(1, 1), added = fraction(0, 1)
  for item in items {
    if item.is_water { added = added.plus(item.grams) } else { left = left.less(item.grams) }
  }

  var weights = Map<Text, Fraction>()
  for item in items {
    grams = if item.is_water { left.times(item.grams.over(added)) } else { item.grams }
    key = matched_by(item.text)
    weights[key] = grams.plus(weights.get(key) else fraction(0, 1))
  }

  spellings = items.map(item => item.text).sorted_by(text => (as_seen(text), text))
  var listed = weights.keys().map(key => {
    spellings.first_where(text => matched_by(text) == key) else panic("it was added")
  })

  listed.sort_by(text => lower_case(text))
  listed.sort_with((a, b) => weights[matched_by(b)].is_below(weights[matched_by(a)]))
  listed
}

pub fn Model.printed(self, at: Int) -> Printed {
  serving = @serving_grams[@dishes[at].size]
  var amounts = List.filled(nutrients.size, fraction(0, 1))
  var allergens = Set<Text>()
  for (position, grams) in @paths(at, fraction(serving, 1)) {
    food = @foods[position]
    for i, value in food.values {
      amounts[i] = amounts[i].plus(grams.times(fraction(value, 1_000)))
    }

    allergens.extend(food.allergens)
  }

  Printed {
    name: @dishes[at].name,
    description: @descriptions[@dishes[at].size],
    grams: serving,
    nutrients: List.filled_by(nutrients.size, i => @tables[i].print(amounts[i], nutrients[i].1)),
    ingredients: @entries(at),
    allergens: allergens.keys().sorted(),
  }
}
