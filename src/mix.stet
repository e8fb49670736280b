// What a food is made of, as exact fractions. Nothing here rounds.
import big { Nat }
import ./food { Allergen, Declaration, Millionths, Nutrient, per_nutrient, PerNutrient }
import ./rounding { Exact }

pub type Grams = Millionths where 0 < it <= 1_000_000_000

// The share of a recipe's weight that's left after cooking.
pub type Yield = Millionths where 0 < it <= 1

// Every number is a numerator over the one `denominator`, so fractions are added without being
// reduced one by one, and weights are compared as they are.
pub type Mix {
  pub readonly denominator: Nat,
  pub readonly nutrients: PerNutrient<Nat>,  // millionths in each 100 g
  pub readonly ingredients: Map<Text, Nat>,  // by name, the grams that went into each gram
  pub readonly allergens: List<Allergen>,
}
  claim not @denominator.is_zero()

fn nat(n: Int) -> Nat {
  require n >= 0

  Nat.from_u64(u64(n))
}

pub fn of_ingredient(name: Str, declared: Declaration) -> Mix {
  Mix {
    denominator: nat(1),
    nutrients: per_nutrient(nutrient => nat(declared.per_100g.get(nutrient).units)),
    ingredients: Map.of_pairs([(Text(name), nat(1))]),
    allergens: declared.allergens,
  }
}

// Returns the smallest x and y for which a * x == b * y. Multiplying denominators together instead
// would double their length at each level where two recipes share a third.
fn cofactors(a: Nat, b: Nat) -> (Nat, Nat) {
  divisor = a.gcd(b)
  (exact_quotient(b, divisor), exact_quotient(a, divisor))
}

fn exact_quotient(n: Nat, divisor: Nat) -> Nat {
  division = n.div_rem(divisor) else panic("a denominator's divisor is above zero")
  if not division.remainder.is_zero() { panic("a common divisor leaves no remainder") }
  division.quotient
}

// Multiplies every number by `up / down`.
fn Mix.scale(edit self, up: Nat, down: Nat) {
  @denominator = @denominator.mul(down)
  if up.to_u64() == some(1) { return }
  @nutrients = per_nutrient(nutrient => @nutrients.get(nutrient).mul(up))
  for _, edit grams in @ingredients { grams = grams.mul(up) }
}

// Adds `weight` times each of `other`'s numbers.
fn Mix.add(edit self, weight: Nat, other: Mix) {
  (own_factor, other_factor) = cofactors(@denominator, other.denominator)
  @scale(own_factor, own_factor)
  factor = other_factor.mul(weight)
  @nutrients = per_nutrient(it => @nutrients.get(it).add(other.nutrients.get(it).mul(factor)))
  for name, grams in other.ingredients {
    edit total = @ingredients.get_or_insert(name, Nat.zero())
    total = total.add(grams.mul(factor))
  }

  @allergens = Allergen.all.filter(it => @allergens.has(it) or other.allergens.has(it))
}

pub data Part { grams: Grams, mix: Frozen<Mix> }

// Mixes the parts and cooks them. Only water is lost, so all that went in is left in less weight.
pub fn cook(parts: [Part], yield: Yield) -> Mix {
  require not parts.is_empty()

  // Weights are counted in the largest unit that they share, which keeps the fractions short.
  var unit = 0
  for part in parts { unit = unit.gcd(part.grams.units) }

  var total = 0
  var bowl = Mix {
    denominator: nat(1),
    nutrients: per_nutrient(_ => Nat.zero()),
    ingredients: Map(),
    allergens: [],
  }

  for part in parts {
    weight = part.grams.units / unit
    bowl.add(nat(weight), part.mix)
    total += weight
  }

  (up, down) = cofactors(nat(total).mul(nat(yield.units)), nat(1_000_000))
  bowl.scale(up, down)
  bowl
}

// How much of a nutrient there is in a serving of this weight.
pub fn Mix.in_serving(self, nutrient: Nutrient, serving: Grams) -> Exact {
  Exact {
    numerator: @nutrients.get(nutrient).mul(nat(serving.units)),
    denominator: @denominator.mul(nat(100_000_000)),  // 100 g, in millionths
  }
}
