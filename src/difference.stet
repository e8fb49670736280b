// How two labels differ.
import json { Json }
import ./food { Allergen, Nutrient }
import ./label { Label }
import ./typing { all_print_same, prints_same }

pub data Change<T> { from: T, to: T }
pub Change<T: Json> is Json

pub data NutrientChange { nutrient: Nutrient, from: Text, to: Text }

// What prints the same in both is left out.
pub data Difference is Json {
  name: Change<Text>?,
  serving: Change<Text>?,
  nutrients: List<NutrientChange>,
  ingredients: Change<List<Text>>?,
  allergens_added: List<Allergen>,
  allergens_removed: List<Allergen>,
}

fn change<T: Copy + Owned>(from: T, to: T, is_same: fn(T, T) -> Bool) -> Change<T>? {
  if is_same(from, to) { none } else { Change { from, to } }
}

pub fn between(from: Label, to: Label) -> Difference {
  // A reviewer who reads only the difference is told of every new allergen.
  claim every allergen in to.allergens {
    from.allergens.has(allergen) or result.allergens_added.has(allergen)
  }

  nutrients = Nutrient.all.map(nutrient => {
    NutrientChange { nutrient, from: from.nutrients.get(nutrient), to: to.nutrients.get(nutrient) }
  })

  Difference {
    name: change(from.name, to.name, (a, b) => prints_same(a, b)),
    serving: change(from.serving, to.serving, (a, b) => prints_same(a, b)),
    nutrients: nutrients.filter(it => it.from != it.to),
    ingredients: change(from.ingredients, to.ingredients, (a, b) => all_print_same(a, b)),
    allergens_added: to.allergens.filter(allergen => not from.allergens.has(allergen)),
    allergens_removed: from.allergens.filter(allergen => not to.allergens.has(allergen)),
  }
}
