import ./food { Amount, Declaration }
import ./mix { Part }
import ./rounding { Band }

// Each ingredient has 10 of every nutrient in 100 g.
fn label_of(lines: [(Str, Grams)]) -> Label {
  declared = Declaration { per_100g: per_nutrient<Amount>(_ => 10), allergens: [:soy] }
  parts =
    lines.map(((name, grams)) => Part { grams, mix: Frozen.of(mix.of_ingredient(name, declared)) })
  tables = per_nutrient(nutrient => {
    RoundingTable { bands: [Band { from: 0, step: if nutrient is :sodium { 5 } else { 0.1 } }] }
  })

  print("Bar", mix.cook(parts, 0.9), ServingSize { description: "1 bar", grams: 32.5 }, tables)
}

test "each nutrient is printed for one serving, by its own table and in its own unit" {
  label = label_of([("Oats", 1)])
  expect label.name == "Bar" and label.serving == "1 bar (32.5 g)" and label.allergens == [:soy]
  expect label.nutrients.energy == "3.6 kcal"
  expect label.nutrients.fat == "3.6 g"
  expect label.nutrients.sodium == "5 mg"
}

test "the heaviest ingredient comes first, and ties go by name" {
  label = label_of([("Salt", 1), ("Oats", 5), ("Yeast", 5.000001), ("nuts", 5)])
  expect label.ingredients == ["Yeast", "nuts", "Oats", "Salt"]
}

test "an ingredient that's split is listed once, by its whole weight" {
  expect label_of([("sugar", 2), ("Oats", 5), ("Sugar", 2), ("sugar", 2)]).ingredients
    == ["Sugar", "Oats"]
}

test "a space or a mark that nobody can see doesn't move an ingredient down the list" {
  // These come from a word processor, a slip of the thumb and the first cell of a CSV file.
  pasted = each("Cane\u{a0}sugar", "Cane  sugar", "\u{feff}Cane sugar")
  listed = label_of([("Cane sugar", 3), ("Oats", 4), (pasted, 3)]).ingredients
  expect listed.size == 2 and listed[1] == "Oats"
}
