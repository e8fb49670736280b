// The limits on revising one ingredient. A warning is exempt, so it's never checked against them.
import error { Sentence }
import settings
import ./state { History, IngredientVersion }

const max_versions = 10_000

// How many revisions an ingredient may have in any 24 hours.
pub data DailyLimit { revisions: Int } where revisions >= 1

pub fn DailyLimit.from_settings() -> DailyLimit {
  // `settings.int` would take an empty value for an unset one.
  if Env.get("REVISIONS_PER_DAY") == "" {
    fail settings.invalid("REVISIONS_PER_DAY", "it's empty, and must be from 1 to 10000")
  }

  DailyLimit { revisions: settings.int("REVISIONS_PER_DAY", 1, 10_000) else 10 }
}

// Fails unless the ingredient may have another revision now.
pub fn check(versions: History<IngredientVersion>, id: Str, now: Moment, limit: DailyLimit) {
  version = versions.count_under(id)
  if version >= max_versions {
    fail error.conflict("it has too many versions, but {exemption()}", code: "quota")
  }

  if version <= limit.revisions { return }  // It has too few revisions for their times to matter.
  if limit.next_turn(revision_times(versions, id), now) is some(turn) {
    refusal = error.new(
      429,
      "it was revised too often in the last 24 hours, but {exemption()}",
      code: "too_often",
    )
    fail error.with_retry_after(refusal, turn - now)
  }
}

fn exemption() -> Sentence {
  "a revision that adds allergens and removes none would be taken"
}

// The first version is the ingredient's creation, and isn't a revision.
fn revision_times(versions: History<IngredientVersion>, id: Str) -> List<Moment> {
  versions.all().under(id).after((id, 1)).map(row => row.value().at)
}

// When there will be room for another revision, or none if there is now. The times are out of order
// if the clock was ever set back.
fn DailyLimit.next_turn(self, revised_at: [Moment], now: Moment) -> Moment? {
  recent = revised_at.filter(at => now - at < 24h)
  if recent.size < @revisions { return none }
  recent.sorted()[recent.size - @revisions] + 24h
}
