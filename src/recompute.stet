// Works out labels from what's stored. Every label is computed afresh from the suppliers' values,
// so there's no cached number to go stale.
import ./label { Label }
import ./mix { Mix, Part }
import ./nesting
import ./recipe { Line }
import ./state { append, Cause, LabelVersion, latest, State }

// The label that each of these recipes should have now. A recipe that several share is cooked once.
pub fn labels_of(state: State, ids: [Text]) -> Map<Text, Label> {
  var labels = Map<Text, Label>()
  if ids.is_empty() { return labels }

  tables = state.rounding_tables.get(state.rounding_tables.size())
    else panic("the rounding tables are set before the first recipe")
  :sorted(order) = nesting.cooking_order(state, ids) else panic("no recipe contains itself")
  wanted = Set.of(ids)
  var kitchen = Kitchen {}
  for id in order {
    recipe = nesting.stored_recipe(state, id)
    parts = recipe.lines.map(line => Part { grams: line.grams, mix: kitchen.mix_for(state, line) })
    made = mix.cook(parts, recipe.yield)
    if wanted.has(id) {
      size = state.serving_sizes.get(recipe.serving_size) else panic("a size is never removed")
      labels[id] = label.print(recipe.name, made, size, tables)
    }

    kitchen.cooked[id] = Frozen.of(made)
  }

  labels
}

// The mixes that have been made so far, by id.
type Kitchen { raw: Map<Text, Frozen<Mix>> = Map(), cooked: Map<Text, Frozen<Mix>> = Map() }

fn Kitchen.mix_for(edit self, state: State, line: Line) -> Frozen<Mix> {
  match line.kind {
    :recipe => @cooked.get(line.id) else panic("a recipe is cooked after those inside it")
    :ingredient => @raw.get_or_insert_by(line.id, () => Frozen.of(raw_mix(state, line.id)))
  }
}

fn raw_mix(state: State, id: Str) -> Mix {
  ingredient = state.ingredients.get(id) else panic("an ingredient is never removed")
  (_, current) = latest(state.ingredient_versions, id)
  mix.of_ingredient(ingredient.name, current.declared)
}

// Gives each label that `cause` has changed a new version, and leaves the others as they are. Call
// it in the change that saves the revision.
pub fn reprint(edit state: State, cause: Cause, now: Moment) {
  for id, printed in labels_of(state, nesting.reached_by(state, cause)) {
    if state.labels.get((id, state.labels.count_under(id)))?.label != some(printed) {
      _ = append(edit state.labels, id, LabelVersion { label: printed, cause, at: now })
    }
  }
}
