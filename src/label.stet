// What's printed on a label.
import big { Nat }
import json { Json }
import unicode
import ./food { Allergen, per_nutrient, PerNutrient }
import ./mix { Grams, Mix }
import ./name { Name }
import ./rounding { RoundingTable }

pub data ServingSize is Json { description: Name, grams: Grams }

// All that's printed, and nothing else. Two labels read the same exactly when these are equal.
pub data Label is Json {
  name: Text,
  serving: Text,
  nutrients: PerNutrient<Text>,
  ingredients: List<Text>,
  allergens: List<Allergen>,
}

pub fn print(name: Str, made: Mix, size: ServingSize, tables: PerNutrient<RoundingTable>) -> Label {
  claim result.allergens == made.allergens

  Label {
    name,
    serving: "{size.description} ({size.grams.text().without_trailing_zeros()} g)",
    nutrients: per_nutrient(nutrient => {
      rounding.round(made.in_serving(nutrient, size.grams), tables.get(nutrient))
        .text(nutrient.unit)
    }),
    ingredients: ingredient_list(made),
    allergens: made.allergens,
  }
}

data Entry { name: Text, weight: Nat }

// Heaviest first, and ties by name. Names that differ only in case, such as two suppliers' sugar,
// make one entry, or else splitting an ingredient would move it down the list.
fn ingredient_list(made: Mix) -> List<Text> {
  var entries = Map<Text, Entry>()
  for name, weight in made.ingredients {
    edit entry = entries.get_or_insert(unicode.name_key(name), Entry { name, weight: Nat.zero() })
    entry.weight = entry.weight.add(weight)
    if name < entry.name { entry.name = name }
  }

  var listed = entries.entry_list()
  listed.sort_with((a, b) => {
    order = a.value.weight.compare(b.value.weight)
    order > 0 or (order == 0 and a.key < b.key)
  })

  listed.map(entry => entry.value.name)
}
