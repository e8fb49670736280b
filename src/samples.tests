// Helpers for the tests that need no server.
import unicode
import ./entry
import ./food { Amount, Declaration, per_nutrient }
import ./label { Label, ServingSize }
import ./mix { Grams, Part }
import ./rounding { Band, RoundingTable }

// Each ingredient has 10 of every nutrient in 100 g.
pub fn label_of(lines: [(Str, Grams)]) -> Label {
  declared = Declaration { per_100g: per_nutrient<Amount>(_ => 10), allergens: [:soy] }
  parts = lines.map(((name, grams)) => Part {
    grams,
    mix: Frozen.of(mix.of_ingredient(entry.named(name), declared)),
  })

  tables = per_nutrient(nutrient => {
    RoundingTable { bands: [Band { from: 0, step: if nutrient is :sodium { 5 } else { 0.1 } }] }
  })

  label.print(
    "Bar",
    mix.cook(parts, 0.9),
    ServingSize { description: "1 bar", grams: 32.5 },
    tables,
  )
}

// The characters that have this property, by Unicode's lists.
pub fn chars_with(property: Str) -> List<Char> {
  ranges = unicode.property_ranges(property) else panic("Unicode has this property")
  var found = List<Char>()
  for range in ranges.chunks(2) {
    for code in range[0]..=range[1] { found.push(Char.of(u32(code)) else continue) }
  }

  found
}
