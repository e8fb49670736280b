// Added water, which is ranked by what's left of it after cooking.
import big { Nat }
import ./entry { Entry }
import ./mix { Mix }

// How much of it went into a mix, and how much is left, over that mix's denominator.
pub data Water { added: Nat, left: Nat }

spec fn total(weights: [MapEntry<Entry, Nat>], is_added_water: Bool) -> Int {
  weights.sum(it => if it.key.is_added_water == is_added_water { it.value.value() } else { 0 })
}

spec fn added_to(made: Mix) -> Int { total(made.ingredients.entry_list(), true) }

// The finished weight, less the weight before cooking of everything else, and never below 0.
spec fn left_in(made: Mix) -> Int {
  max(made.denominator.value() - total(made.ingredients.entry_list(), false), 0)
}

// What an entry is ranked by, if this weight of it went in. Added waters share what's left, so each
// has `weight * left / added`. To keep that whole, every entry's is multiplied by `added`.
pub spec fn rank_in(made: Mix, listed: Entry, weight: Nat) -> Int {
  opaque
  if added_to(made) == 0 { return weight.value() }
  weight.value() * if listed.is_added_water { left_in(made) } else { added_to(made) }
}

pub spec fn Water.is_of(self, made: Mix) -> Bool {
  @added.value() == added_to(made) and (added_to(made) == 0 or @left.value() == left_in(made))
}

pub fn of(made: Mix) -> Water {
  claim result.is_of(made)

  added = add_up(made.ingredients, is_added_water: true)
  if added.is_zero() { return Water { added, left: Nat.zero() } }
  others = add_up(made.ingredients, is_added_water: false)
  Water { added, left: made.denominator.checked_sub(others) else Nat.zero() }
}

fn add_up(weights: Map<Entry, Nat>, is_added_water: Bool) -> Nat {
  claim result.value() == total(weights.entry_list(), is_added_water)

  var sum = Nat.zero()
  for listed, weight in weights {
    if listed.is_added_water == is_added_water { sum = sum.add(weight) }
  }

  sum
}

pub fn Water.rank(self, listed: Entry, weight: Nat) -> Nat {
  if @added.is_zero() { return weight }
  weight.mul(if listed.is_added_water { @left } else { @added })
}
