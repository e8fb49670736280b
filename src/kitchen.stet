// Cooks a list of recipes in order, and keeps each mix for the later ones that are made from it. So
// a recipe that several share is cooked once.
import ./entry
import ./freshness { Sources, sources }
import ./label
import ./mix { Mix, Part }
import ./nesting
import ./recipe { Line, Lines, Recipe }
import ./state { latest, State }

// A line's mark changes its mix, so each way of using an ingredient or a recipe has its own.
data IngredientUse { id: Text, water: Bool }
data RecipeUse { id: Text, brackets: Bool }

// A cooked mix is dropped after its last use, since those of deeply nested recipes are large.
pub type Kitchen {
  raw: Map<IngredientUse, Frozen<Mix>> = Map(),
  cooked: Map<RecipeUse, Frozen<Mix>> = Map(),
  uses_left: Map<RecipeUse, Int>,
}

// Whether each mix is the one that cooking from scratch would give. `depth` is how many recipes
// have been cooked, which none of them is nested deeper than.
pub spec fn Kitchen.agrees_with(self, from: Sources, depth: Int) -> Bool {
  (every use, made in @raw { identical(from.raw_mix(use.id, use.water), some(made)) })
    and every use, made in @cooked {
      identical(from.inner_mix(use.id, use.brackets, depth), some(made))
    }
}

// A kitchen for these recipes. Call `cook` and then `keep` for each, in this order.
pub fn Kitchen.new(state: State, order: [Text]) -> Kitchen {
  claim result.agrees_with(sources(state), 0)

  var uses_left = Map<RecipeUse, Int>()
  for id in order {
    for line in nesting.stored_recipe(state, id).lines {
      if line.kind is :recipe {
        uses_left.increment(RecipeUse { id: line.id, brackets: line.brackets })
      }
    }
  }

  Kitchen { uses_left }
}

// Returns what went into the recipe, and what that made.
pub fn Kitchen.cook(
  edit self,
  state: State,
  id: Str,
  recipe: Recipe,
  depth: ProofOnly<Int>,
) -> (List<Part>, Frozen<Mix>) {
  proved require depth >= 0 and @agrees_with(sources(state), depth)
  proved require identical(state.recipes.row(id), some(recipe))
  claim @agrees_with(sources(state), depth + 1)
  claim identical(sources(state).recipe_mix(id, depth + 1), some(result.1))

  parts = @parts_for(state, recipe.lines, depth)
  made = Frozen.of(mix.cook(parts, recipe.yield))
  prove every use, cooked in @cooked {
    identical(sources(state).inner_mix(use.id, use.brackets, depth + 1), some(cooked))
  } by {
    freshness.deeper_is_same(sources(state), use.id, depth, depth + 1)
  }

  (parts, made)
}

// Keeps what a recipe made, in each form that a later one needs. `listed` is its ingredient list,
// if the caller has already worked that out.
pub fn Kitchen.keep(
  edit self,
  state: State,
  id: Str,
  recipe: Recipe,
  made: Frozen<Mix>,
  listed: [Text]?,
  depth: ProofOnly<Int>,
) {
  proved require @agrees_with(sources(state), depth)
  proved require identical(state.recipes.row(id), some(recipe))
  proved require identical(sources(state).recipe_mix(id, depth), some(made))
  proved require if listed is some(known) {
    label.ingredient_list(made) returns _ and identical(label.ingredient_list(made), known)
  }

  claim @agrees_with(sources(state), depth)

  bracketed = RecipeUse { id, brackets: true }
  if @uses_left.has(bracketed) {
    whole = match listed {
      some(known) => label.in_brackets(id, recipe.name, made, known)
      none => label.in_brackets(id, recipe.name, made, label.ingredient_list(made))
    }

    @cooked[bracketed] = Frozen.of(whole)
  }

  flattened = RecipeUse { id, brackets: false }
  if @uses_left.has(flattened) { @cooked[flattened] = made }
}

fn Kitchen.parts_for(edit self, state: State, lines: Lines, depth: ProofOnly<Int>) -> List<Part> {
  proved require @agrees_with(sources(state), depth)
  claim @agrees_with(sources(state), depth)
  claim sources(state).parts(lines, depth) is some(parts) and identical(parts, result)

  var parts = List<Part>()
  for at, line in lines {
    invariant sources(state).parts(lines[..at], depth) is some(earlier)
      and identical(earlier, parts)

    parts.push(Part { grams: line.grams, mix: @mix_for(state, line, depth) })
  }

  parts
}

fn Kitchen.mix_for(edit self, state: State, line: Line, depth: ProofOnly<Int>) -> Frozen<Mix> {
  proved require @agrees_with(sources(state), depth)
  claim @agrees_with(sources(state), depth)
  claim identical(sources(state).line_mix(line, depth), some(result))

  match line.kind {
    :recipe => {
      use = RecipeUse { id: line.id, brackets: line.brackets }
      edit left = @uses_left.get(use) else panic("every use was counted")
      left -= 1
      found = if left == 0 { @cooked.swap_remove(use) } else { @cooked.get(use) }
      found else panic("a recipe is cooked after those inside it")
    }
    :ingredient => {
      use = IngredientUse { id: line.id, water: line.water }
      @raw.get_or_insert_by(use, () => raw_mix(state, line.id, line.water))
    }
  }
}

fn raw_mix(state: State, id: Str, water: Bool) -> Frozen<Mix> {
  claim identical(sources(state).raw_mix(id, water), some(result))

  (_, current) = latest(state.ingredient_versions, id)
  listed = entry.of_ingredient(id, state.current_name(id), current.declared.parts, water)
  Frozen.of(mix.of_ingredient(listed, current.declared))
}
