// What's printed on a label.
import big { Nat }
import json { Json }
import ./entry { Entry }
import ./food { Allergen, Nutrient, per_nutrient, PerNutrient }
import ./matching { folded, Keys, match_key }
import ./mix { Grams, Mix }
import ./name { Name }
import ./rounding { RoundingTable }
import ./typing { all_print_same, prints_same }
import ./water { rank_in }

pub data ServingSize is Json { description: Name, grams: Grams }

// All that's printed, and nothing else. Compare two by `prints_like`, and not by `==`.
pub data Label is Json {
  name: Text,
  serving: Text,
  nutrients: PerNutrient<Text>,
  ingredients: List<Text>,
  allergens: List<Allergen>,
}

pub fn Label.prints_like(self, other: Label) -> Bool {
  // An approval never outlasts a change to an allergen, an amount or the number of entries.
  claim if result {
    @allergens == other.allergens
      and @nutrients == other.nutrients
      and @ingredients.size == other.ingredients.size
  }

  Label { name, serving, nutrients, ingredients, allergens } = other
  @allergens == allergens
    and @nutrients == nutrients
    and prints_same(@name, name)
    and prints_same(@serving, serving)
    and all_print_same(@ingredients, ingredients)
}

pub fn print(name: Str, made: Mix, size: ServingSize, tables: PerNutrient<RoundingTable>) -> Label {
  claim result.name == name and result.allergens == made.allergens
  claim lists_ingredients(result.ingredients, made)
  claim ingredient_list(made) returns _ and result.ingredients == ingredient_list(made)

  // Each nutrient is the exact amount in one serving, rounded by its own table, in its own unit.
  claim every it: Nutrient {
    result.nutrients.get(it)
      == rounding.round(made.in_serving(it, size.grams), tables.get(it)).text(it.unit)
  }

  Label {
    name,
    serving: "{size.description} ({size.grams.text().without_trailing_zeros()} g)",
    nutrients: per_nutrient(nutrient => {
      rounding.round(made.in_serving(nutrient, size.grams), tables.get(nutrient))
        .text(nutrient.unit)
    }),
    ingredients: ingredient_list(made),
    allergens: made.allergens,
  }
}

// A recipe as one entry, which has its own ingredient list in brackets. `listed` has to be
// `ingredient_list(made)`. It's passed in because it's slow to work out, and the recipe's own label
// usually has it already. The mix is still needed for its numbers, and for how long its entries
// could become once those that match are split.
pub fn in_brackets(id: Str, name: Str, made: Mix, listed: [Text]) -> Mix {
  claim result.denominator == made.denominator and result.nutrients == made.nutrients
  claim result.allergens == made.allergens
  claim any it, _ in result.ingredients { entry.reads(it.text, name, listed) }

  made.listed_as(entry.of_recipe(id, name, listed, made.ingredients.keys()))
}

// The weight of all the entries that have this key, with added water counted by what's left of it.
spec fn combined_weight(made: Mix, weights: [MapEntry<Entry, Nat>], key: Str) -> Int {
  weights.sum(it => if match_key(it.key.text) == key { rank_in(made, it.key, it.value) } else { 0 })
}

// Whether an entry of the list matches this name.
pub spec fn names(listed: [Text], name: Str) -> Bool {
  opaque
  any shown in listed { match_key(shown) == match_key(name) }
}

spec fn has_text(weights: Map<Entry, Nat>, text: Str) -> Bool {
  any it, _ in weights { it.text == text }
}

pub spec fn lists_ingredients(listed: [Text], made: Mix) -> Bool {
  // None is left out, and none is made up.
  (every it, _ in made.ingredients { names(listed, it.text) })
    and (every shown in listed { has_text(made.ingredients, shown) })
    // None comes twice, and none comes before a heavier one.
    and every later in 0..listed.size {
      every earlier in 0..later { comes_before(listed[earlier], listed[later], made) }
    }
}

spec fn comes_before(a: Str, b: Str, made: Mix) -> Bool {
  weights = made.ingredients.entry_list()
  of_a = combined_weight(made, weights, match_key(a))
  of_b = combined_weight(made, weights, match_key(b))
  match_key(a) != match_key(b) and (of_a > of_b or (of_a == of_b and folded(a) <= folded(b)))
}

data Combined { name: Text, tie_key: Text, weight: Nat }

// Heaviest first, and ties by name.
pub fn ingredient_list(made: Mix) -> List<Text> {
  claim lists_ingredients(result, made)

  var listed = combine(made).entry_list()
  listed.sort_with((a, b) => {
    order = a.value.weight.compare(b.value.weight)
    order > 0 or (order == 0 and a.value.tie_key < b.value.tie_key)
  })

  listed.map(group => group.value.name)
}

// Which of two spellings to print. If that went by their bytes, retyping one could change it.
fn is_preferred(spelling: Str, other: Str) -> Bool {
  if spelling == other { return false }
  order = typing.compare(spelling, other)
  order < 0 or (order == 0 and spelling < other)
}

// Entries that match, such as two suppliers' sugar, are listed as one, or else splitting an
// ingredient would move it down the list.
fn combine(made: Mix) -> Map<Text, Combined> {
  claim every it, _ in made.ingredients { result.has(match_key(it.text)) }
  claim every key, group in result {
    has_text(made.ingredients, group.name)
      and match_key(group.name) == key
      and folded(group.name) == group.tie_key
      and group.weight.value() == combined_weight(made, made.ingredients.entry_list(), key)
  }

  weights = made.ingredients
  added_water = water.of(made)
  var entries = Map<Text, Combined>()
  spec var done = 0
  for listed, weight in weights {
    invariant done + _rest.size() == weights.size

    // Each entry so far has a group, even if it weighs nothing.
    invariant every i in 0..done { entries.has(match_key(weights.entry_list()[i].key.text)) }
    invariant every key, group in entries {
      has_text(weights, group.name)
        and match_key(group.name) == key
        and folded(group.name) == group.tie_key
    }

    invariant every key: Text {
      combined_weight(made, weights.entry_list()[..done], key)
        == if entries.get(key) is some(group) { group.weight.value() } else { 0 }
    }

    Keys { for_matching, for_ties } = matching.keys_of(listed.text)
    alone = Combined { name: listed.text, tie_key: for_ties, weight: Nat.zero() }
    rank = added_water.rank(listed, weight)
    prove rank.value() == rank_in(made, listed, weight)

    // This entry adds to its own group's weight, and to no other.
    prove every key: Text {
      combined_weight(made, weights.entry_list()[..done + 1], key)
        == combined_weight(made, weights.entry_list()[..done], key)
          + if key == for_matching { rank.value() } else { 0 }
    }

    edit group = entries.get_or_insert(for_matching, alone)
    if is_preferred(alone.name, group.name) { group = Combined { ..alone, weight: group.weight } }
    group.weight = group.weight.add(rank)
    spec done += 1
  }

  entries
}
