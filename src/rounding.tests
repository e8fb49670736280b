const grams = RoundingTable {
  zero_below: 0.5,
  less_than: 1,
  bands: [Band { from: 0, step: 0.5 }, Band { from: 5, step: 1 }, Band { from: 140, step: 10 }],
}

// Prints a fraction of a gram.
fn printed(numerator: u64, denominator: u64, rules: RoundingTable = grams) -> Text {
  value = Exact {
    numerator: Nat.from_u64(numerator).mul(Nat.from_u64(1_000_000)),
    denominator: Nat.from_u64(denominator),
  }

  round(value, rules).text("g")
}

test "each limit belongs to the range above it" {
  expect printed(0, 1) == "0 g"
  expect printed(499_999_999, 1_000_000_000) == "0 g"
  expect printed(1, 2) == "less than 1 g"
  expect printed(999_999_999, 1_000_000_000) == "less than 1 g"
  expect printed(1, 1) == "1 g"
  expect printed(139, 1) == "139 g"
  expect printed(144, 1) == "140 g"
}

test "a tie goes up, and anything short of one goes down" {
  expect printed(9, 4) == "2.5 g"
  expect printed(2_249_999_999_999, 1_000_000_000_000) == "2 g"
  expect printed(13, 2) == "7 g"
  expect printed(145, 1) == "150 g"
}

test "two bands print the same amount alike" {
  expect printed(49, 10) == "5 g" and printed(51, 10) == "5 g"
}

test "the finest step and the largest values are printed in full" {
  finest = RoundingTable { bands: [Band { from: 0, step: 0.000001 }] }
  expect printed(2, 3_000, finest) == "0.000667 g"
  expect printed(10_000_000_000_000_000_000, 1, finest) == "10000000000000000000 g"
}

test "a printed number reads back as the amount that it stands for" (amount: Amount) {
  about = Rounded.about(Nat.from_u64(u64(amount.units))).text("mg")
  expect json.try_decode<Amount>(about.trim_suffix(" mg")) == some(amount)
  expect Rounded.less_than(amount).text("mg") == "less than {about}"
}

test "a table with a gap, an overlap or a zero step can't be read" {
  bands = each(
    `[]`,
    `[{"from":1,"step":1}]`,
    `[{"from":0,"step":0}]`,
    `[{"from":0,"step":1},{"from":0,"step":2}]`,
    `[{"from":0,"step":1},{"from":9,"step":2},{"from":5,"step":2}]`,
  )
  expect json.try_decode<RoundingTable>("\{\"bands\":{bands}}") is none
}
