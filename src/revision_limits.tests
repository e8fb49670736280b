import random
import tasks
import server/scenarios { checkpoint, kill, move_clock, Reply, start }
import ./main
import ./scene {
  add_ingredient, Company, declaration_of, grams_of, new_company, with_daily_limit, with_server,
}

with scenarios

fn with_sodium(sodium: Int, allergens: [Str] = []) -> Text {
  declaration_of([(:sodium, "{sodium}")], allergens)
}

fn send(company: Company, id: Str, sodium: Int, allergens: [Str] = []) -> Reply {
  company.supplier.put("/ingredients/{id}", with_sodium(sodium, allergens))
}

fn is_too_often(reply: Reply) -> Bool {
  reply.status() == 429
    and reply.text_at("error") == "too_often"
    and reply.text_at("message").contains("adds allergens and removes none would be taken")
}

test "after ten revisions in a day, only a warning is taken" {
  with_server(() => {
    company = new_company()
    salt = add_ingredient(company.supplier, "Salt", "0")
    for sodium in 1..=10 {
      expect send(company, salt, sodium).int_at("version") == sodium + 1
    }

    brine = company.add_recipe("Brine", [grams_of(salt, 1)])
    company.approve(brine)

    expect is_too_often(send(company, salt, 11))
    kill()
    start([])
    expect is_too_often(send(company, salt, 11))
    expect send(company, salt, 10).int_at("version") == 11
    expect company.reviewer.post("/ingredients/{salt}/preview", with_sodium(11)).status() == 200
    expect send(company, add_ingredient(company.supplier, "Rye", "0"), 1).status() == 200
    expect company.status(brine) == "approved"
    expect company.label(brine).text_at("label.nutrients.sodium") == "10 mg"

    expect send(company, salt, 12, ["soy"]).int_at("version") == 12
    expect company.status(brine) == "pending"
    expect company.label(brine).json_at("label.allergens") == `["soy"]`
    expect company.label(brine).text_at("label.nutrients.sodium") == "12 mg"
    expect is_too_often(send(company, salt, 12))
    expect is_too_often(send(company, salt, 12, ["sesame"]))
    expect send(company, salt, 12, ["soy", "sesame"]).int_at("version") == 13
  })
}

test "values that contradict each other get 400 even at the limit" {
  with_daily_limit(1, () => {
    company = new_company()
    salt = add_ingredient(company.supplier, "Salt", "0")
    expect send(company, salt, 1).status() == 200
    expect is_too_often(send(company, salt, 2))
    slip = declaration_of([(:fat, "1"), (:saturated_fat, "90")])
    expect company.supplier.put("/ingredients/{salt}", slip).status() == 400
  })
}

// A request takes up to a millisecond to arrive. This clock only ticks each half second, so that a
// test can say exactly when the server sees one.
type CoarseClock {}

CoarseClock is Clock {
  fn now(self) -> Moment { Clock.now().round_down(500ms) }
  forward monotonic, monotonic_micros
}

fn main_on_coarse_clock() -> u8 {
  with Clock = CoarseClock {} { main.main() }
}

fn with_coarse_clock(per_day: Int, play: fn()) {
  scenarios.run(
    main_on_coarse_clock,
    settings: [scene.admin_setting, "REVISIONS_PER_DAY={per_day}"],
    play,
  )
}

fn server_time() -> Moment { Moment.from_ms(checkpoint().at) }

fn send_at(now: Moment, company: Company, id: Str, sodium: Int, allergens: [Str] = []) -> Reply {
  move_clock(now - server_time())
  send(company, id, sodium, allergens)
}

test "Retry-After is the seconds until a revision would be taken" {
  has_warning = each(false, true)
  with_coarse_clock(10, () => {
    company = new_company()
    salt = add_ingredient(company.supplier, "Salt", "0")
    nine = server_time().round_up(24h) + 9h
    expect send_at(nine, company, salt, 1).status() == 200
    for sodium in 2..=10 {
      expect send_at(nine + 1h, company, salt, sodium).status() == 200
    }

    if has_warning {
      expect send_at(nine + 90m, company, salt, 10, ["soy"]).status() == 200
      expect send_at(nine + 2h, company, salt, 11, ["soy"]).header("retry-after") == "82800"
    } else {
      expect send_at(nine + 2h, company, salt, 11).header("retry-after") == "79200"
      expect send_at(nine + 24h - 500ms, company, salt, 11).header("retry-after") == "1"
      expect send_at(nine + 24h, company, salt, 11).status() == 200
      expect send_at(nine + 24h, company, salt, 12).header("retry-after") == "3600"
    }
  })
}

test "a refused revision is taken later, even with the same idempotency key" {
  with_daily_limit(1, () => {
    company = new_company()
    salt = add_ingredient(company.supplier, "Salt", "0")
    expect send(company, salt, 1).status() == 200
    feed = company.supplier.with_header("idempotency-key", "the-second-revision")
    expect is_too_often(feed.put("/ingredients/{salt}", with_sodium(2)))
    move_clock(24h)
    expect feed.put("/ingredients/{salt}", with_sodium(2)).int_at("version") == 3
  })
}

// What the model expects of an ingredient.
data Expected {
  id: Text,
  sodium: Int = 0,
  allergens: List<Text> = [],
  revised_at: List<Moment> = [],
}

// Tries each moment at which the count could drop, and returns the first with room for a revision.
fn Expected.next_turn(self, now: Moment, per_day: Int) -> Moment {
  moments = (@revised_at.map(at => at + 24h) + [now]).filter(it => it >= now)
  moments.filter(it => @revised_at.count(at => it - at < 24h) < per_day).min()
    else panic("every revision gets old")
}

fn Expected.revise(edit self, company: Company, edit rng: random.Rng, now: Moment, per_day: Int) {
  sodium = rng.below(3)
  allergens = ["eggs", "milk", "soy"].filter(_ => rng.below(3) == 0)
  adds = allergens.any(it => not @allergens.has(it))
  removes = @allergens.any(it => not allergens.has(it))
  is_same = sodium == @sodium and not adds and not removes
  turn = @next_turn(now, per_day)

  reply = send_at(now, company, @id, sodium, allergens)
  if is_same or (adds and not removes) or turn == now {
    expect reply.status() == 200
    if not is_same { @revised_at.push(now) }
    @sodium = sodium
    @allergens = allergens.map(it => Text(it))
  } else {
    expect is_too_often(reply)
    expect reply.header("retry-after") == "{min(turn - now, 24h).ms().ceil_div(1_000)}"
  }

  expect company.supplier.get("/ingredients/{@id}").int_at("version") == @revised_at.size + 1
}

// Round steps often make a revision exactly a day old, and the negative ones set the clock back.
const clock_steps: List<Duration> = [
  0s,
  0s,
  500ms,
  -500ms,
  1h,
  6h,
  12h,
  24h - 500ms,
  24h,
  -6h,
  -24h,
]

test "just the revisions that the model allows are taken" (seed: u64) {
  set_time_limit(120s)
  var rng = random.new(seed)
  per_day = 1 + rng.below(4)
  with_coarse_clock(per_day, () => {
    company = new_company()
    var now = server_time().round_up(1s)
    var ingredients =
      List.filled_by(2, _ => Expected { id: add_ingredient(company.supplier, "Salt", "0") })
    for _ in 0..50 {
      step = clock_steps[rng.below(clock_steps.size)]
      now += step

      // An open store's time stands still while the clock is up to a minute behind its last change.
      // So the clock only goes back while the server is down, and the two always agree.
      if rng.below(20) == 0 or step < 0s {
        kill()
        move_clock(now - server_time())
        start([])
      }

      at = rng.below(ingredients.size)
      ingredients[at].revise(company, edit rng, now, per_day)
    }
  })
}

test "revisions that arrive together don't get past the limit" {
  with_daily_limit(2, () => {
    company = new_company()
    salt = add_ingredient(company.supplier, "Salt", "0")
    statuses =
      simulate(only: [], () => tasks.map_index(4, i => send(company, salt, i + 1).status()))
    expect statuses.sorted() == [200, 200, 429, 429]
    expect company.supplier.get("/ingredients/{salt}").int_at("version") == 3
  })
}
