import ./food { Amount }

fn fatty(name: Str, fat: Amount, allergens: List<Allergen> = []) -> Mix {
  per_100g = per_nutrient<Amount>(nutrient => if nutrient is :fat { fat } else { 0 })
  of_ingredient(entry.named(name), Declaration { per_100g, allergens })
}

fn part(grams: Grams, take mix: Mix) -> Part { Part { grams, mix: Frozen.of(mix) } }

// Whether 100 g has exactly this fraction of a gram of fat.
fn has_fat(mix: Mix, numerator: Int, denominator: Int) -> Bool {
  fat = mix.in_serving(:fat, 100)
  fat.numerator.mul(nat(denominator)) == fat.denominator.mul(nat(numerator * 1_000_000))
}

test "cooking leaves the same nutrients in less weight" {
  parts = [part(100, fatty("Oil", 100)), part(200, fatty("Water", 0))]
  expect has_fat(cook(parts, 1), 100, 3)
  expect has_fat(cook(parts, 0.7), 1000, 21)
}

test "a nested recipe counts as what went into it" {
  sauce = cook([part(10, fatty("Cream", 30, [:milk])), part(20, fatty("Water", 0))], 0.5)
  dish = cook([part(75, sauce), part(25, fatty("Water", 0, [:celery]))], 1)
  expect has_fat(dish, 15, 1)
  expect dish.allergens == [:celery, :milk]

  // 100 g of it took 50 g of cream, and 100 g + 25 g of water.
  expect dish.ingredients.get(entry.named("Cream"))?.mul(nat(2)) == some(dish.denominator)
  expect dish.ingredients.get(entry.named("Water"))?.mul(nat(4))
    == some(dish.denominator.mul(nat(5)))
}

test "a third that's taken through 300 shared levels is still a third" {
  var mix = cook([part(1, fatty("Oil", 1, [:soy])), part(2, fatty("Water", 0))], 1)
  for _ in 0..300 {
    (left, right) = (cook([part(7, mix), part(6, mix)], 1), cook([part(8, mix), part(3, mix)], 1))
    mix = cook([part(5, left), part(12, right)], 1)
  }

  expect has_fat(mix, 1, 3) and mix.allergens == [:soy]
  expect mix.denominator.bit_length() < 300 * 12
}
