// The limits on revising one ingredient. A warning is exempt, so it's never checked against them.
import error { Sentence }
import settings
import ./state { History, IngredientVersion }

const max_versions = 10_000

// How many revisions an ingredient may have in any 24 hours.
pub data DailyLimit { revisions: Int } where revisions >= 1

pub fn DailyLimit.from_settings() -> DailyLimit {
  // `settings.int` would take an empty value for an unset one.
  if Env.get("REVISIONS_PER_DAY") == "" {
    fail settings.invalid("REVISIONS_PER_DAY", "it's empty, and must be from 1 to 10000")
  }

  DailyLimit { revisions: settings.int("REVISIONS_PER_DAY", 1, 10_000) else 10 }
}

// The limits as they stand for one request. The store counts idempotency keys itself, so if it has
// refused this request's, `key_wait` is how long it said to wait.
pub data Limits { daily: DailyLimit, key_wait: Duration? = none }

// Fails unless the ingredient may have another revision now.
pub fn Limits.check(self, versions: History<IngredientVersion>, id: Str, now: Moment) {
  if versions.count_under(id) >= max_versions {
    fail error.conflict("it has too many versions, but {exemption()}", code: "quota")
  }

  if @daily.wait(versions, id, now) is some(wait) {
    refusal = error.new(
      429,
      "it was revised too often in the last 24 hours, but {exemption()}",
      code: "too_often",
    )
    fail error.with_retry_after(refusal, wait)
  }

  if @key_wait is some(wait) {
    refusal = error.new(
      429,
      "too many idempotency keys were used in the last 24 hours, but {exemption()}",
      code: "too_many",
    )
    fail error.with_retry_after(refusal, wait)
  }
}

fn exemption() -> Sentence {
  "a revision that adds allergens and removes none would be taken"
}

// How long it is until there's room for another revision, or none if there's room now.
fn DailyLimit.wait(self, versions: History<IngredientVersion>, id: Str, now: Moment) -> Duration? {
  // It may have too few revisions for their times to matter.
  if versions.count_under(id) <= @revisions { return none }
  at = try @deciding_time(revision_times(versions, id))
  if now - at < 24h { at + 24h - now } else { none }
}

// The first version is the ingredient's creation, and isn't a revision.
fn revision_times(versions: History<IngredientVersion>, id: Str) -> List<Moment> {
  versions.all().under(id).after((id, 1)).map(row => row.value().at)
}

spec fn DailyLimit.has_room(self, revised_at: [Moment], time: Moment) -> Bool {
  revised_at.count(at => time - at < 24h) < @revisions
}

// The time of the revision that has to be 24 hours old before there's room for another, or none if
// there are too few. The times are out of order if the clock was ever set back.
fn DailyLimit.deciding_time(self, revised_at: [Moment]) -> Moment? {
  claim every time: Moment {
    @has_room(revised_at, time) == if result is some(at) { time - at >= 24h } else { true }
  }

  if revised_at.size < @revisions { return none }
  in_order = revised_at.sorted()
  position = in_order.size - @revisions
  prove every time: Moment {
    @has_room(revised_at, time) == (time - in_order[position] >= 24h)
  } by {
    recent_ones_are_last(in_order, position, time)
  }

  in_order[position]
}

proof fn recent_ones_are_last(times: [Moment], position: Int, time: Moment) {
  require 0 <= position < times.size
  require every i in 0..position { times[i] <= times[position] }
  require every i in position..times.size { times[position] <= times[i] }
  claim (times.count(at => time - at < 24h) < times.size - position)
    == (time - times[position] >= 24h)
}
