// Works out labels from what's stored. Every label is computed afresh from the suppliers' values,
// so there's no cached number to go stale.
import error { Sentence }
import ./approval
import ./entry
import ./freshness { current_label, is_up_to_date, Sources, sources, stands_for }
import ./label { Label }
import ./mix { Mix, Part }
import ./nesting
import ./recipe { Line, Lines }
import ./state { append, Cause, is_shown, LabelVersion, latest, State }
import ./workload

pub data Computed { label: Label, workload: Int }
pub data Budget { most: Int, refusal: Sentence }

// The label that each of these recipes should have now. A recipe that several share is cooked once.
// It fails as soon as their workloads pass `budget`, if there is one.
pub fn labels_of(state: State, ids: [Text], budget: Budget? = none) -> Map<Text, Computed> {
  claim if succeeds {
    every id in ids { result.has(id) }
  }

  claim if succeeds {
    every id, computed in result { sources(state).gives(id, computed.label) }
  }

  claim if budget is none { succeeds }

  var labels = Map<Text, Computed>()
  if ids.is_empty() { return labels }

  tables = state.rounding_tables.get(state.rounding_tables.size())
    else panic("the rounding tables are set before the first recipe")
  :sorted(order) = nesting.cooking_order(state, ids) else panic("no recipe contains itself")
  wanted = Set.of(ids)
  var kitchen = Kitchen {}, spent = 0
  for id in order {
    for line in nesting.stored_recipe(state, id).lines {
      if line.kind is :recipe { kitchen.uses_left.increment((line.id, line.brackets)) }
    }
  }

  for depth, id in order {
    invariant kitchen.agrees_with(sources(state), depth)
    invariant every done, computed in labels { sources(state).gives(done, computed.label) }

    recipe = nesting.stored_recipe(state, id)
    parts = kitchen.parts_for(state, recipe.lines, proof_only(depth))
    made = Frozen.of(mix.cook(parts, recipe.yield))
    prove identical(sources(state).recipe_mix(id, depth + 1), some(made))
    if wanted.has(id) {
      cost = workload.of_recipe(parts, made)
      spent += cost
      if budget is some(it) and spent > it.most { fail error.conflict(it.refusal) }

      size = state.serving_sizes.get(recipe.serving_size) else panic("a size is never removed")
      printed = label.print(recipe.name, made, size, tables)
      prove sources(state).label(id, depth + 1) == some(printed)
      labels[id] = Computed { label: printed, workload: cost }
    }

    prove every key, cooked in kitchen.cooked {
      identical(sources(state).inner_mix(key.0, key.1, depth + 1), some(cooked))
    } by {
      freshness.deeper_is_same(sources(state), key.0, depth, depth + 1)
    }

    if kitchen.uses_left.has((id, true)) {
      listed = if wanted.has(id) {
        labels[id].label.ingredients
      } else {
        label.ingredient_list(made)
      }

      prove label.ingredient_list(made) returns _ and identical(label.ingredient_list(made), listed)
      kitchen.cooked[(id, true)] = Frozen.of(label.in_brackets(id, recipe.name, made, listed))
    }

    if kitchen.uses_left.has((id, false)) { kitchen.cooked[(id, false)] = made }
  }

  if not ids.all(id => labels.has(id)) { panic("the cooking order has every recipe") }
  labels
}

// The mixes that have been made so far, by a line's id and its mark. A cooked one is dropped after
// its last use, since those of deeply nested recipes are large.
type Kitchen {
  raw: Map<(Text, Bool), Frozen<Mix>> = Map(),
  cooked: Map<(Text, Bool), Frozen<Mix>> = Map(),
  uses_left: Map<(Text, Bool), Int> = Map(),
}

// Whether each mix is the one that cooking from scratch would give.
spec fn Kitchen.agrees_with(self, from: Sources, depth: Int) -> Bool {
  (every key, made in @raw { identical(from.raw_mix(key.0, key.1), some(made)) })
    and every key, made in @cooked { identical(from.inner_mix(key.0, key.1, depth), some(made)) }
}

fn Kitchen.parts_for(edit self, state: State, lines: Lines, depth: ProofOnly<Int>) -> List<Part> {
  proved require @agrees_with(sources(state), depth)
  claim @agrees_with(sources(state), depth)
  claim sources(state).parts(lines, depth) is some(parts) and identical(parts, result)

  var parts = List<Part>()
  for at, line in lines {
    invariant sources(state).parts(lines[..at], depth) is some(earlier)
      and identical(earlier, parts)

    parts.push(Part { grams: line.grams, mix: @mix_for(state, line, depth) })
  }

  parts
}

fn Kitchen.mix_for(edit self, state: State, line: Line, depth: ProofOnly<Int>) -> Frozen<Mix> {
  proved require @agrees_with(sources(state), depth)
  claim @agrees_with(sources(state), depth)
  claim identical(sources(state).line_mix(line, depth), some(result))

  match line.kind {
    :recipe => {
      key = (line.id, line.brackets)
      edit left = @uses_left.get(key) else panic("every use was counted")
      left -= 1
      found = if left == 0 { @cooked.swap_remove(key) } else { @cooked.get(key) }
      found else panic("a recipe is cooked after those inside it")
    }
    :ingredient =>
      @raw.get_or_insert_by((line.id, line.water), () => raw_mix(state, line.id, line.water))
  }
}

fn raw_mix(state: State, id: Str, water: Bool) -> Frozen<Mix> {
  claim identical(sources(state).raw_mix(id, water), some(result))

  (_, current) = latest(state.ingredient_versions, id)
  listed = entry.of_ingredient(id, state.current_name(id), current.declared.parts, water)
  Frozen.of(mix.of_ingredient(listed, current.declared))
}

// Gives each label that `cause` has changed a new version, and leaves the others as they are. Call
// it in the change that saves the revision, with the sources as they were `before` that.
pub fn reprint(edit state: State, before: ProofOnly<Sources>, cause: Cause, now: Moment) {
  proved require sources(state).differs_only_by(before, cause)
  claim if succeeds and (cause is :release or is_up_to_date(old state.labels, before)) {
    is_up_to_date(state.labels, sources(state))
  }

  // Only a recipe or a rename is ever refused.
  claim succeeds or cause is :recipe(_) | :renamed(_)

  reached = nesting.reached_by(state, cause)
  proof freshness.unreached_labels_stand(state.labels, before, sources(state), cause, reached)

  // Each level of brackets can multiply a label's length, so a change that `State.rules` would
  // refuse has to be stopped sooner, before its labels fill the memory.
  most = max(workload.limit, state.total_workload)
  budget = match cause {
    :recipe(_) => some(Budget { most, refusal: workload.refusal })
    :renamed(_) => some(Budget { most, refusal: workload.rename_refusal })
    else => none
  }

  recomputed = labels_of(state, reached, budget)
  for id, computed in recomputed {
    invariant identical(sources(state), sources(old state))
    invariant every it: Text {
      if recomputed.get(it) is some(done) and not _rest.has(it) {
        stands_for(current_label(state.labels, it), done.label)
      } else {
        current_label(state.labels, it) == current_label(old state.labels, it)
      }
    }

    record_workload(edit state, id, computed.workload)
    save_label(edit state, id, LabelVersion { label: computed.label, cause, at: now })
  }
}

// Brings every label up to date, whatever was saved for it.
pub fn reprint_all(edit state: State, now: Moment) {
  claim succeeds and is_up_to_date(state.labels, sources(state))

  saved = freshness.snapshot(state)
  reprint(edit state, saved, :release, now)
}

fn save_label(edit state: State, id: Str, take row: LabelVersion) {
  claim stands_for(current_label(state.labels, id), (old row).label)

  // An approved label stays approved exactly when it prints the same.
  claim if approval.status(old state, id) is :approved {
    (approval.status(state, id) is :approved)
      == stands_for(current_label(old state.labels, id), (old row).label)
  }

  // No other label is touched.
  claim every key: (Text, Int) {
    if key.0 != id { state.labels.row(key) == (old state).labels.row(key) }
  }

  claim every other: Text {
    other == id or current_label(state.labels, other) == current_label(old state.labels, other)
  }

  if not is_shown(state.labels, id, row.label) { _ = append(edit state.labels, id, row) }
}

fn record_workload(edit state: State, id: Str, amount: Int) {
  recorded = state.workloads.get(id) else 0  // A new recipe has none.
  if amount == recorded { return }
  state.workloads.put(id, amount)
  state.total_workload += amount - recorded
}
