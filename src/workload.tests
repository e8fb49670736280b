import ./food { Amount, Declaration, Millionths, per_nutrient }

fn raw(name: Str) -> Frozen<Mix> {
  declared = Declaration { per_100g: per_nutrient<Amount>(_ => 1), allergens: [] }
  Frozen.of(mix.of_ingredient(name, declared))
}

// Each level's low yield makes the numerators longer, and leaves the denominator alone.
fn reduced(levels: Int) -> Frozen<Mix> {
  var made = raw("Stock")
  for _ in 0..levels {
    made = Frozen.of(mix.cook([Part { grams: 1, mix: made }], 0.000001))
  }

  made
}

// Each level's odd weights make the denominator longer too.
fn blended(levels: Int) -> Frozen<Mix> {
  var made = raw("Oil")
  for _ in 0..levels {
    parts = [Part { grams: 999_999_999.999_999, mix: made }, Part { grams: 2, mix: raw("Oil") }]
    made = Frozen.of(mix.cook(parts, 1))
  }

  made
}

// The products of two words that it takes to bring each part's numbers over the common denominator.
fn word_products(parts: [Part], made: Mix) -> Int {
  parts.sum(part => {
    factor = made.denominator.div_rem(part.mix.denominator)?.quotient else panic("it isn't zero")
    words = food.Nutrient.all.sum(it => part.mix.nutrients.get(it).limbs.size)
      + part.mix.ingredients.values().sum(weight => weight.limbs.size)
    words * factor.limbs.size
  })
}

test "a recipe is charged for multiplying long numerators by a long denominator" {
  parts =
    [Part { grams: 1, mix: blended(300) }] + List.filled(99, Part { grams: 1, mix: reduced(500) })
  made = mix.cook(parts, 1)
  expect of_recipe(parts, made) >= word_products(parts, made)
}
