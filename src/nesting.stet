// Which recipes are inside which. Nothing here recurses, so depth is no problem.
import graph
import ./recipe { Recipe }
import ./state { Basis, Cause, State, Versioned }

pub fn stored_recipe(state: State, id: Str) -> Recipe {
  state.recipes.get(id) else panic("a recipe that's referred to is never removed")
}

// These recipes, and all that they contain.
fn with_contents(state: State, ids: [Text]) -> List<Text> {
  graph.reachable(ids, id => stored_recipe(state, id).ids_of(:recipe)).keys()
}

// The current version of everything that this recipe's label is computed from.
pub fn basis(state: State, recipe_id: Str) -> Basis {
  recipes = with_contents(state, [Text(recipe_id)])
  var ingredients = Set<Text>()
  for id in recipes {
    ingredients.extend(stored_recipe(state, id).ids_of(:ingredient))
  }

  Basis {
    ingredients: ingredients.map(id => Versioned {
      id,
      version: state.ingredient_versions.count_under(id),
    }),
    recipes: recipes.map(id => Versioned { id, version: state.recipe_versions.count_under(id) }),
    rounding_tables: state.rounding_tables.size(),
  }
}

// These recipes and all that they contain, with each after the ones that it's made from. If there's
// a cycle instead, each of its recipes contains the next, and the last contains the first.
pub fn cooking_order(state: State, ids: [Text]) -> graph.SortResult<Text> {
  var edges = List<(Text, Text)>()
  reached = with_contents(state, ids)
  for id in reached {
    for inner in stored_recipe(state, id).ids_of(:recipe) { edges.push((id, inner)) }
  }

  graph.dependency_order(reached, edges)
}

// The cycle that there would be if this recipe were revised so.
pub fn cycle_made_by(state: State, id: Str, revised: Recipe) -> List<Text>? {
  var draft = copy state

  // allow(lost-edit): this is a dry run
  draft.recipes.put(id, revised)
  if cooking_order(draft, [Text(id)]) is :cycle(cycle) { cycle } else { none }
}

// The recipes whose labels depend on what was revised.
pub fn reached_by(state: State, cause: Cause) -> List<Text> {
  match cause {
    :ingredient(revised) => {
      with_users(state, state.recipes.all_with_key(it => it.ingredient, revised.id).keys())
    }
    :recipe(revised) => with_users(state, [revised.id])

    // A recipe's serving size has no bearing on the recipes that contain it.
    :serving_size(id) => state.recipes.all_with_key(it => it.serving_size, id).keys()
    :rounding_tables(_) => state.recipes.all().keys()
  }
}

// These recipes, and all that contain one of them.
fn with_users(state: State, ids: [Text]) -> List<Text> {
  graph.reachable(ids, id => state.recipes.all_with_key(it => it.subrecipe, id).keys()).keys()
}
