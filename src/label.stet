// What's printed on a label.
import big { Nat }
import json { Json }
import ./entry { Entry }
import ./food { Allergen, Nutrient, per_nutrient, PerNutrient }
import ./mix { Grams, Mix }
import ./name { join_groups, Name, name_key, sort_key }
import ./rounding { RoundingTable }
import ./water { rank_in }

pub data ServingSize is Json { description: Name, grams: Grams }

// All that's printed, and nothing else. Two labels read the same exactly when these are equal.
pub data Label is Json {
  name: Text,
  serving: Text,
  nutrients: PerNutrient<Text>,
  ingredients: List<Text>,
  allergens: List<Allergen>,
}

pub fn print(name: Str, made: Mix, size: ServingSize, tables: PerNutrient<RoundingTable>) -> Label {
  claim result.name == name and result.allergens == made.allergens
  claim lists_ingredients(result.ingredients, made) and result.ingredients == ingredient_list(made)

  // Each nutrient is the exact amount in one serving, rounded by its own table, in its own unit.
  claim every it: Nutrient {
    result.nutrients.get(it)
      == rounding.round(made.in_serving(it, size.grams), tables.get(it)).text(it.unit)
  }

  Label {
    name,
    serving: "{size.description} ({size.grams.text().without_trailing_zeros()} g)",
    nutrients: per_nutrient(nutrient => {
      rounding.round(made.in_serving(nutrient, size.grams), tables.get(nutrient))
        .text(nutrient.unit)
    }),
    ingredients: ingredient_list(made),
    allergens: made.allergens,
  }
}

// A recipe as one entry, which has its own ingredient list in brackets.
pub fn in_brackets(id: Str, name: Str, made: Mix) -> Mix {
  claim result.denominator == made.denominator and result.nutrients == made.nutrients
  claim result.allergens == made.allergens
  claim any it, _ in result.ingredients { entry.reads(it.text, name, ingredient_list(made)) }

  made.listed_as(entry.of_recipe(id, name, ingredient_list(made), made.ingredients.keys()))
}

// The weight of all the entries that have this key, with added water counted by what's left of it.
spec fn combined_weight(made: Mix, weights: [MapEntry<Entry, Nat>], key: Str) -> Int {
  weights.sum(it => if name_key(it.key.text) == key { rank_in(made, it.key, it.value) } else { 0 })
}

pub spec fn names(listed: [Text], name: Str) -> Bool {
  opaque
  any shown in listed { name_key(shown) == name_key(name) }
}

spec fn has_text(weights: Map<Entry, Nat>, text: Str) -> Bool {
  any it, _ in weights { it.text == text }
}

pub spec fn lists_ingredients(listed: [Text], made: Mix) -> Bool {
  // None is left out, and none is made up.
  (every it, _ in made.ingredients { names(listed, it.text) })
    and (every shown in listed { has_text(made.ingredients, shown) })
    // None comes twice, and none comes before a heavier one.
    and every later in 0..listed.size {
      every earlier in 0..later { comes_before(listed[earlier], listed[later], made) }
    }
}

spec fn comes_before(a: Str, b: Str, made: Mix) -> Bool {
  weights = made.ingredients.entry_list()
  of_a = combined_weight(made, weights, name_key(a))
  of_b = combined_weight(made, weights, name_key(b))
  name_key(a) != name_key(b) and (of_a > of_b or (of_a == of_b and sort_key(a) < sort_key(b)))
}

data Combined { name: Text, sort_key: Text, weight: Nat }

// Heaviest first, and ties by name.
pub fn ingredient_list(made: Mix) -> List<Text> {
  claim lists_ingredients(result, made)

  var listed = combine(made).entry_list()
  listed.sort_with((a, b) => {
    order = a.value.weight.compare(b.value.weight)
    order > 0 or (order == 0 and a.value.sort_key < b.value.sort_key)
  })

  listed.map(group => group.value.name)
}

// Names that read the same, such as two suppliers' sugar, make one entry, or else splitting an
// ingredient would move it down the list.
fn combine(made: Mix) -> Map<Text, Combined> {
  claim every it, _ in made.ingredients { result.has(name_key(it.text)) }
  claim every key, group in result {
    has_text(made.ingredients, group.name)
      and name_key(group.name) == key
      and sort_key(group.name) == group.sort_key
      and group.weight.value() == combined_weight(made, made.ingredients.entry_list(), key)
  }

  weights = made.ingredients
  added_water = water.of(made)
  var entries = Map<Text, Combined>()
  spec var done = 0
  for listed, weight in weights {
    invariant done + _rest.size() == weights.size

    // Each entry so far has a group, even if it weighs nothing.
    invariant every i in 0..done { entries.has(name_key(weights.entry_list()[i].key.text)) }
    invariant every key, group in entries {
      has_text(weights, group.name)
        and name_key(group.name) == key
        and sort_key(group.name) == group.sort_key
    }

    invariant every key: Text {
      combined_weight(made, weights.entry_list()[..done], key)
        == if entries.get(key) is some(group) { group.weight.value() } else { 0 }
    }

    alone = Combined { name: listed.text, sort_key: sort_key(listed.text), weight: Nat.zero() }
    edit group = entries.get_or_insert(join_groups(alone.sort_key), alone)
    if alone.name < group.name { group = Combined { ..alone, weight: group.weight } }
    group.weight = group.weight.add(added_water.rank(listed, weight))
    spec done += 1
  }

  entries
}
