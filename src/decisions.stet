// The routes by which reviewers approve and reject labels, and their past decisions are read.
import error
import json { Json }
import server/http { Request, Response }
import server/saved_state { Tx }
import server/verbs { Verbs }
import ./access { Employee, Reviewer }
import ./approval
import ./ingredients { IngredientView }
import ./label { Label }
import ./nesting
import ./paging { Page, Wanted }
import ./state { append, Comment, database, Decision, State, Verdict, Versioned }

pub fn add_routes(edit router: http.Router<Text>) {
  router.read("GET /labels/:id/decisions", list)
  router.read("GET /labels/:id/decisions/:number", show)
  router.write("POST /labels/:id/decisions", decide)
}

data Summary is Json {
  number: Int,
  label_version: Int,
  verdict: Verdict,
  comment: Text,
  reviewer: Text,
  reviewer_name: Text,
  at: Moment,
  is_in_force: Bool,
}

fn summary(state: State, id: Str, number: Int, decision: Decision) -> Summary {
  Decision { label_version, verdict, comment, reviewer, at, .. } = decision
  reviewer_name = state.users.get(reviewer)?.name else panic("a user is never removed")
  is_in_force = approval.standing_decision(state, id) is some((standing, _)) and standing == number
  Summary { number, label_version, verdict, comment, reviewer, reviewer_name, at, is_in_force }
}

// A decision, with the label that it was about and all that the label came from.
data Record is Json {
  decision: Summary,
  label: Label,
  ingredients: List<IngredientView>,
  recipes: List<Versioned>,
  rounding_tables_version: Int,
}

fn record(state: State, id: Str, number: Int) -> Record {
  decision = error.found(state.decisions.get((id, number)))
  seen = state.labels.get((id, decision.label_version)) else panic("a decision is about a version")
  Record {
    decision: summary(state, id, number, decision),
    label: seen.label,
    ingredients: decision.basis.ingredients.map(it => {
      ingredients.view(state, it.id, it.version, decision.basis.renames_of(it.id))
    }),
    recipes: decision.basis.recipes,
    rounding_tables_version: decision.basis.rounding_tables,
  }
}

fn list(_: Employee, request: Request, id: Str, wanted: Wanted) -> Page<Summary> {
  database.read(request, state => {
    if not state.recipes.has(id) { fail error.not_found() }
    rows = state.decisions.all().under(id).reversed()
    paging.of(
      rows.page(wanted.from, wanted.limit, ((_, number), it) => summary(state, id, number, it))
    )
  })
}

fn show(_: Employee, request: Request, id: Str, number: Int) -> Record {
  database.read(request, state => record(state, id, number))
}

// `label_version` is the one that the reviewer saw. To overturn the decision in force they give its
// number as `replaces`, so that nobody approves over a rejection that they haven't seen.
data NewDecision is Json {
  label_version: Int,
  verdict: Verdict,
  comment: Comment = "",
  replaces: Int? = none,
}

fn decide(caller: Reviewer, request: Request, id: Str, new: NewDecision) -> Response {
  database.write(request, caller.by, (state, tx) => {
    if not state.recipes.has(id) { fail error.not_found() }
    decision = admit_decision(state, tx, id, new)
    number = append(edit state.decisions, id, decision)
    http.json_of(201, summary(state, id, number, decision))
  })
}

fn admit_decision(state: State, tx: Tx, id: Str, new: NewDecision) -> Decision {
  // What's recorded is the reviewer's verdict on the version that they saw, and that's current.
  claim if succeeds {
    result.verdict == new.verdict
      and result.label_version == new.label_version
      and result.label_version == state.labels.count_under(id)
  }

  claim if succeeds { nesting.is_basis_of(result.basis, state, id) }
  claim if succeeds { nesting.has_current_names(result.basis, state) }

  if new.label_version != state.labels.count_under(id) {
    fail error.conflict("that isn't the label's current version", code: "stale_version")
  }

  if new.replaces != approval.standing_decision(state, id).map(((number, _)) => number) {
    fail error.conflict(
      "`replaces` has to name the decision in force, if there is one",
      code: "stale_decision",
    )
  }

  Decision {
    label_version: new.label_version,
    verdict: new.verdict,
    comment: new.comment,
    reviewer: tx.user_id,
    at: tx.now,
    basis: nesting.basis(state, id),
  }
}
