// The rules that every change to the stored data has to follow.
part of state

pub State is saved_state.Stored {
  // A token can be revoked while a request that used it is waiting for its turn.
  fn check_caller(self, user: saved_state.AppUser, _now: Moment) {
    hash = user.key_hash else return
    if @users.get(user.id)?.token_hash != some(hash) { fail error.new(401, code: "token_revoked") }
  }

  // A rule that's "checked" is tested at each change, which saves nothing if it fails. One that's
  // "proved" can't be broken by any route. Its `proved require` has to stay in this function, since
  // one in a helper isn't passed on to the routes.
  fn rules(before: State, after: State, edit tx: Tx) {
    // History: proved and checked.
    kept_history = tx.keeps_rule("history is never changed or lost", keeps_history(before, after))
    proved require kept_history
    kept_rows = tx.keeps_rule("no user or serving size is removed", removes_none(before, after))
    proved require kept_rows
    kept_is_recorded =
      tx.keeps_rule("a recipe is the last of its versions", records_recipes(before, after))
    proved require kept_is_recorded
    kept_on_current_version = tx.keeps_rule(
      "a decision is about the label's current version",
      decides_on_current(before, after),
    )
    proved require kept_on_current_version

    // Roles: only checked, since a proof doesn't link `tx.role` to a caller.
    check_roles(before, after, edit tx)

    // Labels are never out of date: only proved, since checking it would mean computing them twice.
    // Every start makes it so, and package.stet lets no route skip the proof.
    if not tx.skips_proof {
      proved require if is_up_to_date(before.labels, sources(before)) {
        is_up_to_date(after.labels, sources(after))
      }
    }

    // Labels' new versions: only checked.
    check_label_versions(before, after, edit tx)

    // The total workload: proved and checked.
    kept_adds_up = tx.keeps_rule("the workloads add up", workloads_add_up(before, after))
    proved require kept_adds_up

    // The workload limit: only checked, since a formulator can ask for too much.
    check_workload_limit(before, after, edit tx)

    // Nutrient values: only proved.
    values_agree = adds_no_contradiction(before, after)
    proved require values_agree
  }
}

fn keeps_history(before: State, after: State) -> Bool {
  // A new table won't compile until it's listed here. If it isn't a history, give it another rule.
  State {
    users: _,
    ingredients,
    ingredient_versions,
    renames,
    serving_sizes: _,
    rounding_tables,
    recipes: _,
    recipe_versions,
    labels,
    decisions,
    workloads: _,
    total_workload: _,
  } = after

  ingredients.all_old_rows(before.ingredients, _ => false)
    and ingredient_versions.all_old_rows(before.ingredient_versions, _ => false)
    and renames.all_old_rows(before.renames, _ => false)
    and rounding_tables.all_old_rows(before.rounding_tables, _ => false)
    and recipe_versions.all_old_rows(before.recipe_versions, _ => false)
    and labels.all_old_rows(before.labels, _ => false)
    and decisions.all_old_rows(before.decisions, _ => false)
}

// A past decision can't be read without its reviewer.
fn removes_none(before: State, after: State) -> Bool {
  after.users.all_changes(before.users, (_, _, saved) => saved is not none)
    and after.serving_sizes.all_changes(before.serving_sizes, (_, _, saved) => saved is not none)
}

fn records_recipes(before: State, after: State) -> Bool {
  after.recipes.all_changes(before.recipes, (id, _, saved) => {
    saved is not none
      and saved == after.recipe_versions.get((id, after.recipe_versions.count_under(id)))?.recipe
  })
}

fn decides_on_current(before: State, after: State) -> Bool {
  after.decisions.all_changes(before.decisions, ((id, _), _, added) => {
    added?.label_version == some(after.labels.count_under(id))
  })
}

fn check_roles(before: State, after: State, edit tx: Tx) {
  is_admin = tx.role == Role.admin.rank
  by_admin = after.users.all_changes(before.users, (_, _, _) => is_admin)
    and after.serving_sizes.all_changes(before.serving_sizes, (_, _, _) => is_admin)
    and after.rounding_tables.all_changes(before.rounding_tables, (_, _, _) => is_admin)
  tx.guard_rule("only an admin changes users and standards", by_admin)

  is_supplier = tx.role == Role.supplier.rank
  is_own = after.ingredients.all_changes(before.ingredients, (_, _, added) => {
    is_supplier and added?.supplier == some(tx.user_id)
  })

  tx.guard_rule("only a supplier adds an ingredient, in their own name", is_own)

  by_its_supplier = after.ingredient_versions.all_changes(
    before.ingredient_versions,
    ((id, _), _, _) => is_supplier and after.ingredients.get(id)?.supplier == some(tx.user_id),
  )
  tx.guard_rule("only its supplier revises an ingredient", by_its_supplier)

  is_formulator = tx.role == Role.formulator.rank
  by_formulator = after.recipes.all_changes(before.recipes, (_, _, _) => is_formulator)
    and after.recipe_versions.all_changes(before.recipe_versions, (_, _, _) => is_formulator)
  tx.guard_rule("only a formulator writes recipes", by_formulator)

  renamed_by_formulator = after.renames.all_changes(before.renames, (_, _, _) => is_formulator)
  tx.guard_rule("only a formulator renames an ingredient", renamed_by_formulator)

  by_reviewer = after.decisions.all_changes(before.decisions, (_, _, added) => {
    tx.role == Role.reviewer.rank and added?.reviewer == some(tx.user_id)
  })

  tx.guard_rule("only a reviewer decides, in their own name", by_reviewer)
}

fn check_label_versions(before: State, after: State, edit tx: Tx) {
  prints_differently = after.labels.all_changes(before.labels, ((id, version), _, added) => {
    row = added else return false
    version == before.labels.count_under(id) + 1 and not is_shown(before.labels, id, row.label)
  })

  tx.guard_rule("a label gets a new version only if it prints differently", prints_differently)

  only_names_differ = after.labels.all_changes(before.labels, ((id, version), _, added) => {
    row = added else return true
    if row.cause is not :renamed(_) { return true }
    before.labels.get((id, version - 1)) is some(earlier)
      and row.label.prints_like(Label { ..earlier.label, ingredients: row.label.ingredients })
  })

  tx.guard_rule("a rename changes only a label's ingredient list", only_names_differ)
}

fn workloads_add_up(before: State, after: State) -> Bool {
  after.workloads.total_change(before.workloads, amount => amount)
    == i128(after.total_workload) - i128(before.total_workload)
}

// A recipe or a rename that breaks its rule gets 409 with the message. Nothing else is refused for
// the limit, since a release may find that the saved recipes are over it.
fn check_workload_limit(before: State, after: State, edit tx: Tx) {
  has_room = after.total_workload <= workload.limit or after.total_workload <= before.total_workload
  fits = after.recipes.all_changes(before.recipes, (_, _, _) => has_room)
  tx.guard_rule("one change can recompute every label", fits, message: workload.refusal)
  name_fits = after.renames.all_changes(before.renames, (_, _, _) => has_room)
  tx.guard_rule("a new name leaves room for that", name_fits, message: workload.rename_refusal)
}

// No change gives an ingredient values that contradict each other, unless it already had them.
fn adds_no_contradiction(before: State, after: State) -> Bool {
  after.ingredient_versions.all_changes(before.ingredient_versions, ((id, _), _, added) => {
    values = added?.declared.per_100g else return true
    earlier = before.ingredient_versions.get((id, before.ingredient_versions.count_under(id)))
    contradiction(values) is none or earlier?.declared.per_100g == some(values)
  })
}
