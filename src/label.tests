import ./samples { label_of }

test "each nutrient is printed for one serving, by its own table and in its own unit" {
  label = label_of([("Oats", 1)])
  expect label.name == "Bar" and label.serving == "1 bar (32.5 g)" and label.allergens == [:soy]
  expect label.nutrients.energy == "3.6 kcal"
  expect label.nutrients.fat == "3.6 g"
  expect label.nutrients.sodium == "5 mg"
}

test "the heaviest ingredient comes first, and ties go by name" {
  label = label_of([("Salt", 1), ("Oats", 5), ("Yeast", 5.000001), ("nuts", 5)])
  expect label.ingredients == ["Yeast", "nuts", "Oats", "Salt"]
}

test "an ingredient that's split is listed once, by its whole weight" {
  expect label_of([("sugar", 2), ("Oats", 5), ("Sugar", 2), ("sugar", 2)]).ingredients
    == ["Sugar", "Oats"]
}
