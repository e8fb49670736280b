// Works out labels from what's stored. Every label is computed afresh from the suppliers' values,
// so there's no cached number to go stale.
import error { Sentence }
import ./approval
import ./freshness { current_label, is_up_to_date, Sources, sources, stands_for }
import ./kitchen { Kitchen }
import ./label { Label }
import ./nesting
import ./state { append, Cause, is_shown, LabelVersion, State }
import ./workload

pub data Computed { label: Label, workload: Int }

// How much more workload a change may take on before it's refused.
pub data Budget { left: Int, refusal: Sentence }

// Each level of brackets can multiply a label's length, so a change that `State.rules` would refuse
// has to be stopped sooner, before its labels fill the memory.
fn budget_for(state: State, cause: Cause) -> Budget? {
  left = max(workload.limit, state.total_workload)
  match cause {
    :recipe(_) => Budget { left, refusal: workload.refusal }
    :renamed(_) => Budget { left, refusal: workload.rename_refusal }
    else => none
  }
}

fn Budget.spend(edit self, cost: Int) {
  if cost > @left { fail error.conflict(@refusal) }
  @left -= cost
}

// The label that each of these recipes should have now. It fails as soon as their workloads pass
// `budget`, if there is one.
pub fn labels_of(state: State, ids: [Text], take budget: Budget? = none) -> Map<Text, Computed> {
  claim if succeeds {
    every id in ids { result.has(id) }
  }

  claim if succeeds {
    every id, computed in result { sources(state).gives(id, computed.label) }
  }

  claim if (old budget) is none { succeeds }

  var labels = Map<Text, Computed>()
  if ids.is_empty() { return labels }

  tables = state.rounding_tables.get(state.rounding_tables.size())
    else panic("the rounding tables are set before the first recipe")
  :sorted(order) = nesting.cooking_order(state, ids) else panic("no recipe contains itself")
  wanted = Set.of(ids)
  var kitchen = Kitchen(state, order)
  for depth, id in order {
    invariant kitchen.agrees_with(sources(state), depth)
    invariant every done, computed in labels { sources(state).gives(done, computed.label) }

    recipe = nesting.stored_recipe(state, id)
    (parts, made) = kitchen.cook(state, id, recipe, proof_only(depth))
    if wanted.has(id) {
      cost = workload.of_recipe(parts, made)
      if edit budget is some(it) { it.spend(cost) }
      size = state.serving_sizes.get(recipe.serving_size) else panic("a size is never removed")
      printed = label.print(recipe.name, made, size, tables)
      prove sources(state).label(id, depth + 1) == some(printed)
      kitchen.keep(state, id, recipe, made, printed.ingredients, proof_only(depth + 1))
      labels[id] = Computed { label: printed, workload: cost }
    } else {
      kitchen.keep(state, id, recipe, made, none, proof_only(depth + 1))
    }
  }

  if not ids.all(id => labels.has(id)) { panic("the cooking order has every recipe") }
  labels
}

// Gives each label that `cause` has changed a new version, and leaves the others as they are. Call
// it in the change that saves the revision, with the sources as they were `before` that.
pub fn reprint(edit state: State, before: ProofOnly<Sources>, cause: Cause, now: Moment) {
  proved require sources(state).differs_only_by(before, cause)
  claim if succeeds and (cause is :release or is_up_to_date(old state.labels, before)) {
    is_up_to_date(state.labels, sources(state))
  }

  // Only a recipe or a rename is ever refused.
  claim succeeds or cause is :recipe(_) | :renamed(_)

  reached = nesting.reached_by(state, cause)
  proof freshness.unreached_labels_stand(state.labels, before, sources(state), cause, reached)

  recomputed = labels_of(state, reached, budget_for(state, cause))
  for id, computed in recomputed {
    invariant identical(sources(state), sources(old state))
    invariant every it: Text {
      if recomputed.get(it) is some(done) and not _rest.has(it) {
        stands_for(current_label(state.labels, it), done.label)
      } else {
        current_label(state.labels, it) == current_label(old state.labels, it)
      }
    }

    record_workload(edit state, id, computed.workload)
    save_label(edit state, id, LabelVersion { label: computed.label, cause, at: now })
  }
}

// Brings every label up to date, whatever was saved for it.
pub fn reprint_all(edit state: State, now: Moment) {
  claim succeeds and is_up_to_date(state.labels, sources(state))

  saved = freshness.snapshot(state)
  reprint(edit state, saved, :release, now)
}

fn save_label(edit state: State, id: Str, take row: LabelVersion) {
  claim stands_for(current_label(state.labels, id), (old row).label)

  // An approved label stays approved exactly when it prints the same.
  claim if approval.status(old state, id) is :approved {
    (approval.status(state, id) is :approved)
      == stands_for(current_label(old state.labels, id), (old row).label)
  }

  // No other label is touched.
  claim every key: (Text, Int) {
    if key.0 != id { state.labels.row(key) == (old state).labels.row(key) }
  }

  claim every other: Text {
    other == id or current_label(state.labels, other) == current_label(old state.labels, other)
  }

  if not is_shown(state.labels, id, row.label) { _ = append(edit state.labels, id, row) }
}

fn record_workload(edit state: State, id: Str, amount: Int) {
  recorded = state.workloads.get(id) else 0  // A new recipe has none.
  if amount == recorded { return }
  state.workloads.put(id, amount)
  state.total_workload += amount - recorded
}
