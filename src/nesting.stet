// Which recipes are inside which. Nothing here recurses, so depth is no problem.
import graph
import ./recipe { Recipe }
import ./state { State }

pub fn stored_recipe(state: State, id: Str) -> Recipe {
  state.recipes.get(id) else panic("a recipe that's referred to is never removed")
}

// These recipes and all that they contain, with each after the ones that it's made from. If there's
// a cycle instead, each of its recipes contains the next, and the last contains the first.
pub fn cooking_order(state: State, ids: [Text]) -> graph.SortResult<Text> {
  var edges = List<(Text, Text)>()
  reached = graph.reachable(ids, id => stored_recipe(state, id).ids_of(:recipe)).keys()
  for id in reached {
    for inner in stored_recipe(state, id).ids_of(:recipe) { edges.push((id, inner)) }
  }

  graph.dependency_order(reached, edges)
}
