// How two labels differ.
import json { Json }
import ./food { Allergen, Nutrient }
import ./label { Label }

pub data Change<T> { from: T, to: T }
pub Change<T: Json> is Json

pub data NutrientChange { nutrient: Nutrient, from: Text, to: Text }

// What reads the same in both is left out.
pub data Difference is Json {
  name: Change<Text>?,
  serving: Change<Text>?,
  nutrients: List<NutrientChange>,
  ingredients: Change<List<Text>>?,
  allergens_added: List<Allergen>,
  allergens_removed: List<Allergen>,
}

fn change<T: Equal + Copy + Owned>(from: T, to: T) -> Change<T>? {
  if from == to { none } else { Change { from, to } }
}

pub fn between(from: Label, to: Label) -> Difference {
  // A reviewer who reads only the difference is told of every new allergen.
  claim every allergen in to.allergens {
    from.allergens.has(allergen) or result.allergens_added.has(allergen)
  }

  nutrients = Nutrient.all.map(nutrient => {
    NutrientChange { nutrient, from: from.nutrients.get(nutrient), to: to.nutrients.get(nutrient) }
  })

  Difference {
    name: change(from.name, to.name),
    serving: change(from.serving, to.serving),
    nutrients: nutrients.filter(it => it.from != it.to),
    ingredients: change(from.ingredients, to.ingredients),
    allergens_added: to.allergens.filter(allergen => not from.allergens.has(allergen)),
    allergens_removed: from.allergens.filter(allergen => not to.allergens.has(allergen)),
  }
}
