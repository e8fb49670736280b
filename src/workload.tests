import bytes { Bytes }
import random
import ./entry
import ./food { Allergen, Amount, Declaration, Millionths, PartNames, per_nutrient }
import ./label { ServingSize }
import ./mix { Grams, Yield }
import ./rounding { Band, RoundingTable }
import ./state { LabelVersion, Versioned }

fn raw(name: Str, id: Str = "id", parts: PartNames? = none) -> Frozen<Mix> {
  declared = Declaration { per_100g: per_nutrient<Amount>(_ => 1), allergens: [] }
  Frozen.of(mix.of_ingredient(entry.of_ingredient(id, name, parts), declared))
}

// Levels with odd weights make both the numerators and the denominator longer. Levels with a low
// yield leave the denominator alone.
data Chain { odd_weights: Int, low_yields: Int }

fn Chain.cook(self) -> Frozen<Mix> {
  var made = raw("Stock")
  for _ in 0..@odd_weights {
    parts = [Part { grams: 999_999_999.999_999, mix: made }, Part { grams: 2, mix: raw("Oil") }]
    made = Frozen.of(mix.cook(parts, 1))
  }

  for _ in 0..@low_yields {
    made = Frozen.of(mix.cook([Part { grams: 1, mix: made }], 0.000001))
  }

  made
}

// The products of two words that it takes to bring each part's numbers over the common denominator.
fn word_products(parts: [Part], made: Mix) -> Int {
  parts.sum(part => {
    factor = made.denominator.div_rem(part.mix.denominator)?.quotient else panic("it isn't zero")
    words = food.Nutrient.all.sum(it => part.mix.nutrients.get(it).limbs.size)
      + part.mix.ingredients.values().sum(weight => weight.limbs.size)
    words * factor.limbs.size
  })
}

fn is_charged_enough(lines: [(Chain, Int)]) -> Bool {
  parts =
    lines.flat_map(((chain, copies)) => List.filled(copies, Part { grams: 1, mix: chain.cook() }))
  made = mix.cook(parts, 1)
  of_recipe(parts, made) >= word_products(parts, made)
}

test "a recipe is charged for multiplying long numerators by a long denominator" {
  blended = Chain { odd_weights: 300, low_yields: 0 }
  reduced = Chain { odd_weights: 0, low_yields: 500 }
  expect is_charged_enough([(blended, 1), (reduced, 99)])
}

test "no recipe is charged for fewer products than it takes" {
  one = Chain { odd_weights: each(0, 40, 500), low_yields: each(0, 40, 500) }
  other = Chain { odd_weights: each(0, 40, 500), low_yields: each(0, 40, 500) }
  expect is_charged_enough([(one, 1), (other, each(1, 99))])
}

fn of_blend(mixes: [Frozen<Mix>]) -> Int {
  parts = mixes.map(it => Part { grams: 1, mix: it })
  of_recipe(parts, mix.cook(parts, 1))
}

fn longest_parts() -> PartNames {
  List.filled_by(30, i => "x".repeat(if i < 20 { 17 } else { 16 }))
}

test "an entry allows for just the longest parts" {
  expect entry.of_ingredient("id", "Jam", ["a"]).max_size
    == entry.of_ingredient("id", "Jam", longest_parts()).text.size
}

test "no parts that a supplier sends change a workload, even if they split an entry" {
  one = raw("Jam", "one", ["a"])
  expect of_blend([one, raw("Jam", "other", ["a"])])
    == of_blend([one, raw("Jam", "other", longest_parts())])
}

test "a recipe with no parts or marks is charged what it was before there were any" {
  // Two suppliers' salt is one entry, so that's 32 numbers for each line, and 1,511 bytes.
  expect of_blend([raw("Salt", "one"), raw("Salt", "other"), raw("Oil")]) == 127_792
}

test "a recipe with added water is charged for ranking its long weights" {
  declared = Declaration { per_100g: per_nutrient<Amount>(_ => 0), allergens: [] }
  water = mix.of_ingredient(entry.of_ingredient("id", "Water", none, true), declared)
  blended = Chain { odd_weights: 300, low_yields: 0 }.cook()
  expect of_blend([blended, Frozen.of(water)]) - of_blend([blended, raw("Water")])
    >= 3 * blended.denominator.limbs.size.pow(2)
}

fn bracketed_jams(one: PartNames, other: PartNames) -> entry.Entry {
  jams = [raw("Jam", "one", one), raw("Jam", "other", other)]
  made = mix.cook(jams.map(it => Part { grams: 1, mix: it }), 1)
  label.in_brackets("id", "Filling", made, label.ingredient_list(made)).ingredients.keys()[0]
}

test "a recipe in brackets allows for just the longest that its list could become" {
  expect bracketed_jams(["a"], ["a"]).max_size
    == bracketed_jams(longest_parts(), longest_parts().reversed()).text.size
}

// What suppliers declare, at its smallest or its largest.
fn extreme(is_largest: Bool) -> Declaration {
  Declaration {
    per_100g: per_nutrient<Amount>(it => if is_largest { Millionths(it.most) } else { 0 }),
    allergens: Allergen.all.filter(_ => is_largest),
    parts: if is_largest { longest_parts() } else { ["a"] },
  }
}

const odd_grams: List<Grams> = [0.000001, 1, 100, 999_999_999.999_999]
const odd_yields: List<Yield> = [0.000001, 0.000001, 0.01, 0.999_999, 1]

// Draws recipes that are each made of the one before, and maybe of others and of ingredients, with
// any marks. The same seed gives the same recipes, whatever is declared.
fn draw_recipes(seed: u64, declared: Declaration) -> List<(List<Part>, Frozen<Mix>)> {
  var rng = random.new(seed), recipes = List<(List<Part>, Frozen<Mix>)>()
  for _ in 0..8 {
    level = recipes.size
    var mixes = List<Frozen<Mix>>()
    for at in 0..[1, 1, 2, 3][rng.below(4)] {
      if level == 0 or (at > 0 and rng.below(4) > 0) {
        id = rng.below(4)
        parts = if id < 2 { declared.parts } else { none }
        listed = entry.of_ingredient("{id}", "Jam", parts, is_added_water: rng.below(4) == 0)
        mixes.push(Frozen.of(mix.of_ingredient(listed, declared)))
      } else {
        inner = if at == 0 { level - 1 } else { rng.below(level) }
        made = recipes[inner].1
        has_brackets = rng.below(3) == 0
        mixes.push(
          if has_brackets {
            Frozen.of(label.in_brackets("r{inner}", "R", made, label.ingredient_list(made)))
          } else {
            made
          }
        )
      }
    }

    parts = mixes.map(it => Part { grams: odd_grams[rng.below(odd_grams.size)], mix: it })
    yield = odd_yields[rng.below(odd_yields.size)]
    recipes.push((parts, Frozen.of(mix.cook(parts, yield))))

    // It takes a long run of levels at one yield to make the numbers long.
    for _ in 0..[0, 0, 1, 60][rng.below(4)] {
      again: List<Part> = [Part { grams: 1, mix: recipes[recipes.size - 1].1 }]
      recipes.push((again, Frozen.of(mix.cook(again, yield))))
    }
  }

  recipes
}

data SavedRow is Bytes { key: (Text, Int), row: LabelVersion }

// The size of this label's row, with the longest name, the largest serving and the finest rounding.
fn largest_row(made: Mix) -> Int {
  size = ServingSize { description: "d".repeat(200), grams: 999_999_999.999_999 }
  tables = per_nutrient(_ => RoundingTable { bands: [Band { from: 0, step: 0.000001 }] })
  (id, version) = ("i".repeat(36), Int.max_value())
  row = LabelVersion {
    label: label.print("n".repeat(200), made, size, tables),
    cause: :ingredient(Versioned { id, version }),
    at: Moment.from_seconds(4_000_000_000),
  }

  bytes.encode(SavedRow { key: (id, version), row }).size
}

test "however a recipe is built, it's charged for the largest revision of it" (seed: u64) {
  set_time_limit(120s)
  accepted = draw_recipes(seed, extreme(is_largest: false))
  for at, (parts, made) in draw_recipes(seed, extreme(is_largest: true)) {
    charged = of_recipe(accepted[at].0, accepted[at].1)
    expect of_recipe(parts, made) == charged
    expect largest_row(made) * per_saved_byte + word_products(parts, made) <= charged
  }
}
