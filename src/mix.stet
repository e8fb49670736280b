// What a food is made of, as exact fractions. Nothing here rounds.
import big { Nat }
import ./entry { Entry }
import ./food { Allergen, Declaration, Millionths, Nutrient, per_nutrient, PerNutrient }
import ./rounding { Exact }

pub type Grams = Millionths where 0 < it <= 1_000_000_000

// The share of a recipe's weight that's left after cooking.
pub type Yield = Millionths where 0 < it <= 1

// Every number is a numerator over the one `denominator`, so fractions are added without being
// reduced one by one, and weights are compared as they are.
pub type Mix {
  pub readonly denominator: Nat,
  pub readonly nutrients: PerNutrient<Nat>,  // millionths in each 100 g
  pub readonly ingredients: Map<Entry, Nat>,  // the grams that went into each gram
  pub readonly raw_weight: Nat,  // the same for all of them together, even those in brackets
  pub readonly allergens: List<Allergen>,
}
  claim not @denominator.is_zero()

  // Whatever suppliers declare, the raw weight limits how large a nutrient can be.
  claim every it: Nutrient {
    @nutrients.get(it).value() <= 100_000_000_000 * @raw_weight.value()
  }

// One of a mix's numbers.
pub type Measure = nutrient(Nutrient) | ingredient(Entry)

pub spec fn Mix.numerator(self, measure: Measure) -> Int {
  match measure {
    :nutrient(nutrient) => @nutrients.get(nutrient).value()
    :ingredient(listed) => weight_of(@ingredients, listed)
  }
}

spec fn weight_of(weights: Map<Entry, Nat>, listed: Entry) -> Int {
  if weights.get(listed) is some(grams) { grams.value() } else { 0 }
}

fn nat(n: Int) -> Nat {
  require n >= 0
  claim result.value() == n

  Nat.from_u64(u64(n))
}

pub fn of_ingredient(listed: Entry, declared: Declaration) -> Mix {
  claim result.denominator.value() == 1 and result.numerator(:ingredient(listed)) == 1
  claim every it: Nutrient {
    result.numerator(:nutrient(it)) == declared.per_100g.get(it).units
  }

  claim result.allergens == declared.allergens
  claim every it: Entry { result.ingredients.has(it) == (it == listed) }

  Mix {
    denominator: nat(1),
    nutrients: per_nutrient(nutrient => nat(declared.per_100g.get(nutrient).units)),
    ingredients: Map.of_pairs([(listed, nat(1))]),
    raw_weight: nat(1),
    allergens: declared.allergens,
  }
}

// The same food, as if it were bought: each gram of it is a gram of this one entry.
pub fn Mix.listed_as(self, listed: Entry) -> Mix {
  claim result.denominator == @denominator and result.nutrients == @nutrients
  claim result.allergens == @allergens
  claim result.numerator(:ingredient(listed)) == result.denominator.value()
  claim every it: Entry { result.ingredients.has(it) == (it == listed) }

  Mix {
    denominator: @denominator,
    nutrients: @nutrients,
    ingredients: Map.of_pairs([(listed, @denominator)]),
    raw_weight: @raw_weight,
    allergens: @allergens,
  }
}

// Returns the smallest x and y for which a * x == b * y. Multiplying denominators together instead
// would double their length at each level where two recipes share a third.
fn cofactors(a: Nat, b: Nat) -> (Nat, Nat) {
  claim a.value() * result.0.value() == b.value() * result.1.value()
  claim if a.value() > 0 and b.value() > 0 { result.0.value() > 0 and result.1.value() > 0 }

  divisor = a.gcd(b)
  (exact_quotient(b, divisor), exact_quotient(a, divisor))
}

fn exact_quotient(n: Nat, divisor: Nat) -> Nat {
  claim result.value() * divisor.value() == n.value()

  division = n.div_rem(divisor) else panic("a denominator's divisor is above zero")
  if not division.remainder.is_zero() { panic("a common divisor leaves no remainder") }
  division.quotient
}

// Multiplies every number by `up / down`.
fn Mix.scale(edit self, up: Nat, down: Nat) {
  proved require down.value() > 0
  claim @denominator.value() == (old self).denominator.value() * down.value()
  claim every it: Measure { @numerator(it) == (old self).numerator(it) * up.value() }
  claim @allergens == old @allergens
  claim every it: Entry { @ingredients.has(it) == (old @ingredients).has(it) }

  @denominator = @denominator.mul(down)
  if up.to_u64() == some(1) { return }
  @nutrients = per_nutrient(nutrient => @nutrients.get(nutrient).mul(up))
  @raw_weight = @raw_weight.mul(up)
  for _, edit grams in @ingredients { grams = grams.mul(up) }
}

// Adds `weight` times each of `other`'s numbers.
fn Mix.add(edit self, weight: Nat, other: Mix) {
  claim every it: Measure {
    @numerator(it) * (old self).denominator.value() * other.denominator.value()
      == (
        (old self).numerator(it) * other.denominator.value()
          + weight.value() * other.numerator(it) * (old self).denominator.value()
      ) * @denominator.value()
  }

  claim every it: Allergen {
    @allergens.has(it) == ((old @allergens).has(it) or other.allergens.has(it))
  }

  claim every it: Entry {
    @ingredients.has(it) == ((old @ingredients).has(it) or other.ingredients.has(it))
  }

  spec before = self
  (own_factor, other_factor) = cofactors(@denominator, other.denominator)
  @scale(own_factor, own_factor)
  @add_numerators(other_factor.mul(weight), other)
  @allergens = Allergen.all.filter(it => @allergens.has(it) or other.allergens.has(it))
  prove every it: Measure {
    @numerator(it) * before.denominator.value() * other.denominator.value()
      == (
        before.numerator(it) * other.denominator.value()
          + weight.value() * other.numerator(it) * before.denominator.value()
      ) * @denominator.value()
  } by {
    common_denominator(
      before.numerator(it),
      before.denominator.value(),
      own_factor.value(),
      weight.value(),
      other.numerator(it),
      other.denominator.value(),
      other_factor.value(),
    )
  }
}

// With d * x == e * y as the denominator, a/d + w * b/e has the numerator a * x + w * b * y.
proof fn common_denominator(a: Int, d: Int, x: Int, w: Int, b: Int, e: Int, y: Int) {
  require d * x == e * y
  claim (a * x + b * (y * w)) * d * e == (a * e + w * b * d) * (d * x)
}

fn Mix.add_numerators(edit self, factor: Nat, other: Mix) {
  claim every it: Measure {
    @numerator(it) == (old self).numerator(it) + other.numerator(it) * factor.value()
  }

  claim @denominator == old @denominator and @allergens == old @allergens
  claim every it: Entry {
    @ingredients.has(it) == ((old @ingredients).has(it) or other.ingredients.has(it))
  }

  prove every it: Nutrient {
    other.nutrients.get(it).value() * factor.value()
      <= 100_000_000_000 * other.raw_weight.value() * factor.value()
  }

  @nutrients = per_nutrient(it => @nutrients.get(it).add(other.nutrients.get(it).mul(factor)))
  @raw_weight = @raw_weight.add(other.raw_weight.mul(factor))
  add_weights(edit @ingredients, factor, other.ingredients)
}

fn add_weights(edit totals: Map<Entry, Nat>, factor: Nat, added: Map<Entry, Nat>) {
  claim every it: Entry {
    weight_of(totals, it) == weight_of(old totals, it) + weight_of(added, it) * factor.value()
  }

  claim every it: Entry { totals.has(it) == ((old totals).has(it) or added.has(it)) }

  for listed, grams in added {
    invariant every it: Entry {
      totals.has(it) == ((old totals).has(it) or (added.has(it) and not _rest.has(it)))
    }

    invariant every it: Entry {
      weight_of(totals, it)
        == weight_of(old totals, it)
          + if _rest.has(it) { 0 } else { weight_of(added, it) * factor.value() }
    }

    edit total = totals.get_or_insert(listed, Nat.zero())
    total = total.add(grams.mul(factor))
  }
}

pub data Part { grams: Grams, mix: Frozen<Mix> }

// The sum over the parts of grams times measure is `sum_numerator / sum_denominator`. Fractions are
// added here as at school.
spec fn sum_numerator(parts: [Part], measure: Measure) -> Int {
  last = parts.last() else return 0
  earlier = parts[..parts.size - 1]
  sum_numerator(earlier, measure) * last.mix.denominator.value()
    + last.grams.units * last.mix.numerator(measure) * sum_denominator(earlier)
}

spec fn sum_denominator(parts: [Part]) -> Int {
  last = parts.last() else return 1
  sum_denominator(parts[..parts.size - 1]) * last.mix.denominator.value()
}

// Mixes the parts and cooks them. Only water is lost, so all that went in is left in less weight.
pub fn cook(parts: [Part], yield: Yield) -> Mix {
  require not parts.is_empty()

  // Each number is exactly that sum, divided by the weight that's left: all the grams times the
  // yield.
  claim every it: Measure {
    result.numerator(it) * sum_denominator(parts) * parts.sum(part => part.grams.units)
        * yield.units
      == sum_numerator(parts, it) * 1_000_000 * result.denominator.value()
  }

  // No allergen is lost, and none is made up.
  claim every it: Allergen {
    result.allergens.has(it) == parts.any(part => part.mix.allergens.has(it))
  }

  // Nor is any ingredient, however little there is of it.
  claim every it: Entry {
    result.ingredients.has(it) == parts.any(part => part.mix.ingredients.has(it))
  }

  // Weights are counted in the largest unit that they share, which keeps the fractions short.
  var unit = 0
  for at, part in parts {
    invariant unit >= 0 and (unit > 0) == (at > 0)
    invariant every i in 0..at { parts[i].grams.units % unit == 0 }

    unit = unit.gcd(part.grams.units)
  }

  var total = 0
  var bowl = Mix {
    denominator: nat(1),
    nutrients: per_nutrient(_ => Nat.zero()),
    ingredients: Map(),
    raw_weight: Nat.zero(),
    allergens: [],
  }

  for at, part in parts {
    invariant total * unit == parts[..at].sum(it => it.grams.units)
    invariant every it: Measure {
      bowl.numerator(it) * unit * sum_denominator(parts[..at])
        == sum_numerator(parts[..at], it) * bowl.denominator.value()
    }

    weight = part.grams.units / unit
    spec before = bowl
    bowl.add(nat(weight), part.mix)
    prove every it: Measure {
      bowl.numerator(it) * unit * sum_denominator(parts[..at + 1])
        == sum_numerator(parts[..at + 1], it) * bowl.denominator.value()
    } by {
      one_more_part(
        before.numerator(it),
        before.denominator.value(),
        bowl.numerator(it),
        bowl.denominator.value(),
        sum_numerator(parts[..at], it),
        sum_denominator(parts[..at]),
        part.mix.numerator(it),
        part.mix.denominator.value(),
        weight,
        unit,
      )
    }

    total += weight
  }

  (up, down) = cofactors(nat(total).mul(nat(yield.units)), nat(1_000_000))
  bowl.scale(up, down)
  bowl
}

// The bowl goes from a/d to n/m by adding w * b/e, and counts in units of u. If it equaled the sum
// s/t before, it equals the next sum.
proof fn one_more_part(
  a: Int,
  d: Int,
  n: Int,
  m: Int,
  s: Int,
  t: Int,
  b: Int,
  e: Int,
  w: Int,
  u: Int,
) {
  require d > 0, a * u * t == s * d, n * d * e == (a * e + w * b * d) * m
  claim n * u * (t * e) == (s * e + w * u * b * t) * m
}

// How much of a nutrient there is in a serving of this weight.
pub fn Mix.in_serving(self, nutrient: Nutrient, serving: Grams) -> Exact {
  claim result.numerator.value() == @numerator(:nutrient(nutrient)) * serving.units
  claim result.denominator.value() == @denominator.value() * 100 * 1_000_000

  Exact {
    numerator: @nutrients.get(nutrient).mul(nat(serving.units)),
    denominator: @denominator.mul(nat(100_000_000)),  // 100 g, in millionths
  }
}
