// Which recipes are inside which. Nothing here recurses, so depth is no problem.
import graph
import ./recipe { Recipe }
import ./state { Basis, Cause, History, Recipes, State, Versioned }

pub fn stored_recipe(state: State, id: Str) -> Recipe {
  state.recipes.get(id) else panic("a recipe that's referred to is never removed")
}

// From a recipe to the ones that are inside it, or to the ones that it's inside.
pub type Way = inward | outward

pub spec fn is_next(recipes: Recipes, way: Way, from: Str, to: Str) -> Bool {
  match way {
    :inward => recipes.row(from) is some(recipe) and recipe.has_line(:recipe, to)
    :outward => recipes.row(to) is some(recipe) and recipe.has_line(:recipe, from)
  }
}

fn next_recipes(state: State, way: Way, from: Str) -> List<Text> {
  claim every to: Text { result.has(to) == is_next(state.recipes, way, from, to) }

  match way {
    :inward => stored_recipe(state, from).ids_of(:recipe)
    :outward => state.recipes.all_with_key(it => it.subrecipe, from).keys()
  }
}

// Whether going this way from any of these recipes only leads to another of them.
pub spec fn is_closed(recipes: Recipes, way: Way, ids: [Text]) -> Bool {
  every from in ids {
    every to: Text {
      if is_next(recipes, way, from, to) { ids.has(to) }
    }
  }
}

// These recipes and all that they lead to, nearest first. This isn't `graph.reachable`, whose
// claims can't be used with a step that reads the store.
fn walk(state: State, way: Way, starts: [Text]) -> List<Text> {
  claim every id in starts { result.has(id) }
  claim is_closed(state.recipes, way, result)

  var seen = Set.of(starts)
  var found = seen.keys(), done = 0
  while done < found.size {
    invariant every id: Text { seen.has(id) == found.has(id) }

    // Whatever is next to a recipe that's done has been seen.
    invariant every i in 0..done {
      every to: Text {
        if is_next(state.recipes, way, found[i], to) { seen.has(to) }
      }
    }

    for id in next_recipes(state, way, found[done]) {
      if seen.add(id) { found.push(id) }
    }

    done += 1
  }

  found
}

spec fn has_current<Row: Copy + Owned>(
  versions: [Versioned],
  history: History<Row>,
  id: Str,
) -> Bool {
  opaque
  any it in versions { it.id == id and it.version == history.count_in(:under(id)) }
}

// Whether it has the current version of the recipe, of the rounding tables, and of whatever is
// named by a line of any recipe that it has.
pub spec fn is_basis_of(found: Basis, state: State, recipe_id: Str) -> Bool {
  found.rounding_tables == state.rounding_tables.size()
    and has_current(found.recipes, state.recipe_versions, recipe_id)
    and every outer in found.recipes {
      if state.recipes.row(outer.id) is some(recipe) {
        every line in recipe.lines {
          match line.kind {
            :ingredient => has_current(found.ingredients, state.ingredient_versions, line.id)
            :recipe => has_current(found.recipes, state.recipe_versions, line.id)
          }
        }
      }
    }
}

pub spec fn has_current_names(found: Basis, state: State) -> Bool {
  every it in found.ingredients {
    found.renames_of(it.id) == state.renames.count_in(:under(it.id))
  }
}

// The current version of everything that this recipe's label is computed from.
pub fn basis(state: State, recipe_id: Str) -> Basis {
  claim is_basis_of(result, state, recipe_id)
  claim has_current_names(result, state)

  recipes = walk(state, :inward, [Text(recipe_id)])
  var ingredients = Set<Text>()
  for done, id in recipes {
    // It has the ingredients of every recipe so far.
    invariant every i in 0..done {
      every it: Text {
        if state.recipes.row(recipes[i]) is some(recipe) and recipe.has_line(:ingredient, it) {
          ingredients.has(it)
        }
      }
    }

    ingredients.extend(stored_recipe(state, id).ids_of(:ingredient))
  }

  found = Basis {
    ingredients: current_versions(state.ingredient_versions, ingredients.keys()),
    recipes: current_versions(state.recipe_versions, recipes),
    rounding_tables: state.rounding_tables.size(),
    renames: rename_counts(state, ingredients.keys()),
  }

  prove every id in recipes {
    if state.recipes.row(id) is some(recipe) {
      every line in recipe.lines {
        match line.kind {
          :ingredient => ingredients.has(line.id)
          :recipe => is_next(state.recipes, :inward, id, line.id) and recipes.has(line.id)
        }
      }
    }
  }

  prove every id: Text {
    if ingredients.has(id) {
      has_current(found.ingredients, state.ingredient_versions, id)
    }
  }

  found
}

fn current_versions<Row: Copy + Owned>(history: History<Row>, ids: [Text]) -> List<Versioned> {
  claim every id in ids { has_current(result, history, id) }
  claim every it in result { ids.has(it.id) }

  ids.map(id => Versioned { id, version: history.count_under(id) })
}

fn rename_counts(state: State, ids: [Text]) -> Map<Text, Int> {
  claim every id in ids {
    (result.get(id) else 0) == state.renames.count_in(:under(id))
  }

  var counts = Map<Text, Int>()
  for id in ids {
    count = state.renames.count_under(id)
    if count > 0 { counts[id] = count }
  }

  counts
}

// These recipes and all that they contain, with each after the ones that it's made from. If there's
// a cycle instead, each of its recipes contains the next, and the last contains the first.
pub fn cooking_order(state: State, ids: [Text]) -> graph.SortResult<Text> {
  var edges = List<(Text, Text)>()
  reached = walk(state, :inward, ids)
  for id in reached {
    for inner in stored_recipe(state, id).ids_of(:recipe) { edges.push((id, inner)) }
  }

  graph.dependency_order(reached, edges)
}

// The cycle that there would be if this recipe were revised so.
pub fn cycle_made_by(state: State, id: Str, revised: Recipe) -> List<Text>? {
  var draft = copy state

  // allow(lost-edit): this is a dry run
  draft.recipes.put(id, revised)
  if cooking_order(draft, [Text(id)]) is :cycle(cycle) { cycle } else { none }
}

spec fn has_every_use(recipes: Recipes, ingredient: Str, reached: [Text]) -> Bool {
  is_closed(recipes, :outward, reached) and every id: Text {
    if recipes.row(id) is some(recipe) and recipe.has_line(:ingredient, ingredient) {
      reached.has(id)
    }
  }
}

// Whether `reached` has every recipe whose label may depend on what was revised.
pub spec fn misses_none(recipes: Recipes, cause: Cause, reached: [Text]) -> Bool {
  match cause {
    :ingredient(Versioned { id, .. }) | :renamed(id) => has_every_use(recipes, id, reached)
    :recipe(revised) => is_closed(recipes, :outward, reached) and reached.has(revised.id)
    :serving_size(size) => every id: Text {
      if recipes.row(id) is some(recipe) and recipe.serving_size == size { reached.has(id) }
    }
    :rounding_tables(_) | :release => every id: Text {
      if recipes.row(id) is not none { reached.has(id) }
    }
  }
}

// The recipes whose labels depend on what was revised.
pub fn reached_by(state: State, cause: Cause) -> List<Text> {
  claim misses_none(state.recipes, cause, result)

  match cause {
    :ingredient(Versioned { id, .. }) | :renamed(id) => {
      walk(state, :outward, state.recipes.all_with_key(it => it.ingredient, id).keys())
    }
    :recipe(revised) => walk(state, :outward, [revised.id])

    // A recipe's serving size has no bearing on the recipes that contain it.
    :serving_size(id) => state.recipes.all_with_key(it => it.serving_size, id).keys()
    :rounding_tables(_) | :release => state.recipes.all().keys()
  }
}
