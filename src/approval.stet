// Where a label stands. No status is stored: it follows from the label's versions and the decisions
// on them, so an approval can't be left behind on content that has changed.
import ./state { Decision, State, Verdict }

pub type Status = pending | approved | rejected

// The decision in force, and its number. That's the last one, if it's about the current version.
pub fn standing_decision(state: State, id: Str) -> (Int, Decision)? {
  number = state.decisions.count_under(id)
  last = try state.decisions.get((id, number))
  if last.label_version == state.labels.count_under(id) { (number, last) } else { none }
}

pub fn status(state: State, id: Str) -> Status {
  // A label is approved exactly when the last decision on it approved the version that it has now.
  claim (result is :approved)
    == (state.decisions.row((id, state.decisions.count_under(id))) is some(last)
      and last.verdict is :approved
      and last.label_version == state.labels.count_under(id))

  (_, decision) = standing_decision(state, id) else return :pending
  match decision.verdict {
    :approved => :approved
    :rejected => :rejected
  }
}

// Whether this decision approved that version, and no later one rejected it.
spec fn is_lasting_approval(state: State, id: Str, number: Int, version: Int) -> Bool {
  has_verdict(state, id, number, version, :approved)
    and every later in number + 1..=state.decisions.count_under(id) {
      not has_verdict(state, id, later, version, :rejected)
    }
}

spec fn has_verdict(state: State, id: Str, number: Int, version: Int, verdict: Verdict) -> Bool {
  state.decisions.row((id, number)) is some(it)
    and it.label_version == version
    and it.verdict == verdict
}

// The version that a reviewer will want to compare a reopened label with.
pub fn last_approved_version(state: State, id: Str) -> Int? {
  // A comparison with it can't hide content that a reviewer has rejected.
  claim if result is some(version) {
    any number: Int { is_lasting_approval(state, id, number, version) }
  }

  var rejected = Set<Int>()
  for number in reverse 1..state.decisions.count_under(id) + 1 {
    invariant every later in number..=state.decisions.count_under(id) {
      if state.decisions.row((id, later)) is some(it) and it.verdict is :rejected {
        rejected.has(it.label_version)
      }
    }

    decision = state.decisions.get((id, number)) else panic("decisions are numbered from 1")
    match decision.verdict {
      :approved => if not rejected.has(decision.label_version) { return decision.label_version }
      :rejected => _ = rejected.add(decision.label_version)
    }
  }

  none
}
