// The company's rounding tables. This is the only place where a number loses precision.
import big { Nat }
import json { Json }
import ./food { Amount, Millionths }

pub type Step = Millionths where 0 < it <= 100_000

// Values from `from` up to the next band's are rounded to a multiple of `step`.
pub data Band { from: Amount, step: Step }

pub type Bands = List<Band>
  where 1 <= it.size <= 20
      and it[0].from == 0
      and every i in 1..it.size { it[i - 1].from < it[i].from },
    "must be 1 to 20 bands that start from 0, in rising order"

// A value under `zero_below` is printed as 0. Any other under `less_than` is printed as "less than"
// that amount. The rest are rounded by their band.
pub data RoundingTable is Json { zero_below: Amount = 0, less_than: Amount = 0, bands: Bands }

// A number of millionths, as a fraction.
pub data Exact { numerator: Nat, denominator: Nat } where not denominator.is_zero()

spec fn Exact.is_under(self, limit: Amount) -> Bool {
  @numerator.value() < limit.units * @denominator.value()
}

fn Exact.is_below(self, limit: Amount) -> Bool {
  claim result == @is_under(limit)

  @numerator.compare(@denominator.mul(Nat.from_u64(u64(limit.units)))) < 0
}

// Whether `printed` is the multiple of `step` that's nearest to this value, with a tie going up.
spec fn Exact.rounds_to(self, printed: Int, step: Step) -> Bool {
  printed % step.units == 0
    and (2 * printed - step.units) * @denominator.value() <= 2 * @numerator.value()
    and 2 * @numerator.value() < (2 * printed + step.units) * @denominator.value()
}

fn Exact.nearest_multiple(self, step: Step) -> Nat {
  claim @rounds_to(result.value(), step)

  size = Nat.from_u64(u64(step.units))
  scaled = size.mul(@denominator)
  steps = @numerator.add(@numerator).add(scaled).div_rem(scaled.add(scaled))
    else panic("a step and a denominator are above zero")
  steps.quotient.mul(size)
}

spec fn Exact.is_in_band(self, bands: [Band], at: Int) -> Bool {
  0 <= at < bands.size
    and not @is_under(bands[at].from)
    and every later in at + 1..bands.size { @is_under(bands[later].from) }
}

fn Exact.band(self, bands: Bands) -> Int {
  claim @is_in_band(bands, result)

  bands.find_last_where(band => not @is_below(band.from)) else panic("the first band starts from 0")
}

// `about` holds millionths. It's a Nat because low yields can multiply a value without limit.
pub type Rounded = about(Nat) | less_than(Amount)

pub fn round(value: Exact, rules: RoundingTable) -> Rounded {
  claim if value.is_under(rules.zero_below) {
    result is :about(printed) and printed.value() == 0
  } else if value.is_under(rules.less_than) {
    result == :less_than(rules.less_than)
  } else {
    result is :about(printed) and any at in 0..rules.bands.size {
      value.is_in_band(rules.bands, at) and value.rounds_to(printed.value(), rules.bands[at].step)
    }
  }

  // A label never says "less than" falsely.
  claim if result is :less_than(limit) { value.is_under(limit) }

  if value.is_below(rules.zero_below) { return :about(Nat.from_u64(0)) }
  if value.is_below(rules.less_than) { return :less_than(rules.less_than) }
  :about(value.nearest_multiple(rules.bands[value.band(rules.bands)].step))
}

// Equal amounts have the same text, whichever band they came from.
pub fn Rounded.text(self, unit: Str) -> Text {
  match self {
    :about(millionths) => {
      digits = millionths.decimal().pad_start(7, '0')
      point = digits.size - 6
      number = "{digits[..point]}.{digits[point..]}"
      "{number.without_trailing_zeros()} {unit}"
    }
    :less_than(limit) => "less than {limit.text().without_trailing_zeros()} {unit}"
  }
}
