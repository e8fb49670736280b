// A slow, plain model of the service, written from the spec. It shares no code with the real one.
// It follows each path down to an ingredient by itself, and never reduces a fraction.
import big { Nat }

data Fraction { top: Nat, bottom: Nat }

fn fraction(top: Int, bottom: Int) -> Fraction {
  Fraction { top: Nat.from_u64(u64(top)), bottom: Nat.from_u64(u64(bottom)) }
}

fn Fraction.times(self, other: Fraction) -> Fraction {
  Fraction { top: @top.mul(other.top), bottom: @bottom.mul(other.bottom) }
}

fn Fraction.plus(self, other: Fraction) -> Fraction {
  top = @top.mul(other.bottom).add(other.top.mul(@bottom))
  Fraction { top, bottom: @bottom.mul(other.bottom) }
}

fn Fraction.is_below(self, other: Fraction) -> Bool {
  @top.mul(other.bottom).compare(other.top.mul(@bottom)) < 0
}

// Rounds to the nearest whole number, with a half going up.
fn Fraction.rounded(self) -> Nat {
  raised = @plus(fraction(1, 2))
  raised.top.div_rem(raised.bottom)?.quotient else panic("a fraction's bottom isn't zero")
}

// Fat is in tenths of a gram in 100 g.
pub data Food { name: Text, fat: Int, allergens: List<Text> }

// A line is the position of a food or a dish, and its grams.
pub data Dish { foods: List<(Int, Int)>, dishes: List<(Int, Int)>, yield_percent: Int }

pub data Printed { grams: Int, fat: Text, ingredients: List<Text>, allergens: List<Text> }

pub data Model { foods: List<Food>, dishes: List<Dish>, serving_grams: Int, step: Int }

// The grams of each food that go into this weight of a dish, with an item for each path.
fn Model.paths(self, at: Int, weight: Fraction) -> List<(Int, Fraction)> {
  dish = @dishes[at]
  raw = (dish.foods + dish.dishes).sum(line => line.1)
  batches = weight.times(fraction(100, raw * dish.yield_percent))
  var found = dish.foods.map(((food, grams)) => (food, batches.times(fraction(grams, 1))))
  for (inner, grams) in dish.dishes { found += @paths(inner, batches.times(fraction(grams, 1))) }

  found
}

pub fn Model.contains(self, outer: Int, inner: Int) -> Bool {
  outer == inner or @dishes[outer].dishes.any(line => @contains(line.0, inner))
}

// The positions of the foods that a dish is made from, in order.
pub fn Model.foods_in(self, at: Int) -> List<Int> {
  Set.of(@paths(at, fraction(1, 1)).map(path => path.0)).keys().sorted()
}

pub fn Model.printed(self, at: Int) -> Printed {
  var fat = fraction(0, 1), weights = Map<Text, Fraction>(), allergens = Set<Text>()
  for (position, grams) in @paths(at, fraction(@serving_grams, 1)) {
    food = @foods[position]
    fat = fat.plus(grams.times(fraction(food.fat, 1_000)))
    weights[food.name] = grams.plus(weights.get(food.name) else fraction(0, 1))
    allergens.extend(food.allergens)
  }

  var listed = weights.entry_list().sorted_by(entry => entry.key[..])
  listed.sort_with((a, b) => b.value.is_below(a.value))
  steps = fat.times(fraction(1, @step)).rounded()
  Printed {
    grams: @serving_grams,
    fat: "{steps.mul(Nat.from_u64(u64(@step)))} g",
    ingredients: listed.map(entry => entry.key),
    allergens: allergens.keys().sorted(),
  }
}
