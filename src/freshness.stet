// What it means for a label to be up to date. Nothing here runs: it's the slow, plain definition
// that recompute.stet is proved to agree with, and that `State.rules` holds every route to.
import server/store
import ./food { Declaration, PerNutrient }
import ./label { Label, ServingSize }
import ./mix { Mix, Part, Yield }
import ./recipe { Line, Recipe }
import ./rounding { RoundingTable }
import ./state {
  History, Ingredient, IngredientIndexes, IngredientVersion, LabelVersion, Recipes, State,
}

// All that labels are computed from.
pub spec data Sources {
  ingredients: store.Table<Text, Ingredient, store.InMemory, IngredientIndexes>,
  ingredient_versions: History<IngredientVersion>,
  recipes: Recipes,
  serving_sizes: store.Table<Text, ServingSize>,
  rounding_tables: store.Table<Int, PerNutrient<RoundingTable>>,
}

pub spec fn sources(state: State) -> Sources {
  State { ingredients, ingredient_versions, recipes, serving_sizes, rounding_tables, .. } = state
  Sources { ingredients, ingredient_versions, recipes, serving_sizes, rounding_tables }
}

// To a proof, these three are none if the call doesn't return.
pub fn declared_mix(name: Str, declared: Declaration) -> Frozen<Mix>? {
  Frozen.of(mix.of_ingredient(name, declared))
}

pub fn cooked_mix(parts: [Part], yield: Yield) -> Frozen<Mix>? {
  if parts.is_empty() { return none }
  Frozen.of(mix.cook(parts, yield))
}

pub fn printed(
  name: Str,
  made: Mix,
  size: ServingSize,
  tables: PerNutrient<RoundingTable>,
) -> Label? {
  label.print(name, made, size, tables)
}

// An ingredient, as its supplier last declared it.
pub spec fn Sources.raw_mix(self, id: Str) -> Frozen<Mix>? {
  ingredient = try @ingredients.row(id)
  current = try @ingredient_versions.row((id, @ingredient_versions.count_under(id)))
  declared_mix(ingredient.name, current.declared)
}

// A recipe, cooked from scratch. It's none if something is missing, or is nested over `depth` deep.
pub spec fn Sources.recipe_mix(self, id: Str, depth: Int) -> Frozen<Mix>? {
  decreases (depth, 0)

  if depth <= 0 { return none }
  recipe = try @recipes.row(id)
  cooked_mix(try @parts(recipe.lines, depth - 1), recipe.yield)
}

pub spec fn Sources.parts(self, lines: [Line], depth: Int) -> [Part]? {
  decreases (depth, 2 + lines.size)
  claim (result is not none) == every line in lines { @line_mix(line, depth) is not none }
  claim if result is some(parts) {
    parts.size == lines.size and every i, line in lines {
      parts[i].grams == line.grams and identical(some(parts[i].mix), @line_mix(line, depth))
    }
  }

  last = lines.last() else return []
  earlier = try @parts(lines[..lines.size - 1], depth)
  earlier + [Part { grams: last.grams, mix: try @line_mix(last, depth) }]
}

pub spec fn Sources.line_mix(self, line: Line, depth: Int) -> Frozen<Mix>? {
  decreases (depth, 1)

  match line.kind {
    :ingredient => @raw_mix(line.id)
    :recipe => @recipe_mix(line.id, depth)
  }
}

pub spec fn Sources.label(self, id: Str, depth: Int) -> Label? {
  recipe = try @recipes.row(id)
  made = try @recipe_mix(id, depth)
  size = try @serving_sizes.row(recipe.serving_size)
  tables = try @rounding_tables.row(@rounding_tables.size())
  printed(recipe.name, made, size, tables)
}

pub spec fn Sources.gives(self, id: Str, shown: Label) -> Bool {
  any depth: Int { @label(id, depth) == some(shown) }
}

pub proof fn deeper_is_same(from: Sources, id: Str, depth: Int, deeper: Int) {
  require depth <= deeper, from.recipe_mix(id, depth) is not none
  claim identical(from.recipe_mix(id, deeper), from.recipe_mix(id, depth))
  decreases depth

  if from.recipes.row(id) is some(recipe) {
    prove every line in recipe.lines {
      identical(from.line_mix(line, deeper - 1), from.line_mix(line, depth - 1))
    } by {
      if line.kind is :recipe { deeper_is_same(from, line.id, depth - 1, deeper - 1) }
    }
  }
}
