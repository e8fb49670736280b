// The limit on all recipes together. A revision recomputes every label that it reaches in one
// change, which has limits on its time and its memory. So a recipe or a rename is refused if it
// would take the total past what one change can do. Otherwise it would be a supplier's revision
// that failed, later, and labels would stay approved without a new allergen.
//
// A recipe's workload doesn't depend on suppliers' values or parts, or on the company's standards,
// so only writing a recipe or renaming an ingredient can raise it, or a release that counts it
// differently. The unit is about one product of two 64-bit words.
import ./mix { Mix, Part }

// Some seconds of computing, or nearly 64 MiB of labels.
pub const limit = 5_000_000_000

pub const refusal = "There would be too many recipes, or too deeply nested, to recompute together."
pub const rename_refusal = "With that name, the labels would be too long to recompute together."

const per_saved_byte = 80

// What handling any number costs, as a number of words.
const overhead = 8

pub fn of_recipe(parts: [Part], made: Mix) -> Int {
  // The ingredients, the nutrients, and finding the common denominator.
  numbers = made.ingredients.size + 30
  length = longest_number(made)

  // Each part's numbers are multiplied by the factor that brings them over the result's
  // denominator, and are then added to numbers of up to the result's length.
  mixing = parts.sum(part => {
    factor = made.denominator.limbs.size - part.mix.denominator.limbs.size
    numbers * (longest_number(part.mix) * factor + overhead * (length + overhead))
  })

  // Each part's entries are looked up by their text, and only one with brackets can be long.
  var looking_up = 0
  for part in parts {
    for listed, _ in part.mix.ingredients {
      if listed.source is not none { looking_up += listed.max_size }
    }
  }

  // With added water, each weight is multiplied by another number of that length to rank it.
  has_water = made.ingredients.any((listed, _) => listed.is_added_water)
  ranking = if has_water { made.ingredients.size * (length + overhead).pow(2) } else { 0 }

  // A label's row is under 1,500 bytes, besides its ingredients. But low yields make the printed
  // amounts long, by up to 20 digits a word for each of ten nutrients.
  printed_words = length - made.denominator.limbs.size
  var label_bytes = 1_500 + 200 * printed_words
  for listed, _ in made.ingredients { label_bytes += listed.max_size + 2 }

  mixing + looking_up + ranking + label_bytes * per_saved_byte
}

// The nutrients depend on suppliers, so the raw weight stands for them. It's a sum of weights, and
// is let off the one word that adding can carry. So it only counts if brackets hide those weights.
fn longest_number(made: Mix) -> Int {
  var words = max(made.denominator.limbs.size, made.raw_weight.limbs.size - 1)
  for _, weight in made.ingredients { words = max(words, weight.limbs.size) }
  words
}
