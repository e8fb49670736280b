// What a supplier declares about an ingredient.
import error { Sentence }
import json { Json }
import ./name { check_visible, is_visible, Name }

// A nutrient's value, in that nutrient's unit.
pub type Millionths = Decimal(6)
pub type Amount = Millionths where 0 <= it <= 100_000

// In the order in which they're printed. `most` is the most that 100 g of anything can hold.
pub table Nutrient | unit: Str | most: Int {
  energy           | "kcal"    | 1_000
  fat              | "g"       | 100
  saturated_fat    | "g"       | 100
  trans_fat        | "g"       | 100
  cholesterol      | "mg"      | 100_000
  sodium           | "mg"      | 100_000
  carbohydrate     | "g"       | 100
  fiber            | "g"       | 100
  sugars           | "g"       | 100
  protein          | "g"       | 100
}

// A value for every nutrient. None has a default, so one that's left out isn't taken for zero.
pub data PerNutrient<T> {
  energy: T,
  fat: T,
  saturated_fat: T,
  trans_fat: T,
  cholesterol: T,
  sodium: T,
  carbohydrate: T,
  fiber: T,
  sugars: T,
  protein: T,
}

pub PerNutrient<T: Json> is Json

pub fn per_nutrient<T: Owned>(value: fn(Nutrient) -> T) -> PerNutrient<T> {
  PerNutrient {
    energy: value(:energy),
    fat: value(:fat),
    saturated_fat: value(:saturated_fat),
    trans_fat: value(:trans_fat),
    cholesterol: value(:cholesterol),
    sodium: value(:sodium),
    carbohydrate: value(:carbohydrate),
    fiber: value(:fiber),
    sugars: value(:sugars),
    protein: value(:protein),
  }
}

pub fn PerNutrient.get(self, nutrient: Nutrient) -> read T {
  match nutrient {
    :energy => @energy
    :fat => @fat
    :saturated_fat => @saturated_fat
    :trans_fat => @trans_fat
    :cholesterol => @cholesterol
    :sodium => @sodium
    :carbohydrate => @carbohydrate
    :fiber => @fiber
    :sugars => @sugars
    :protein => @protein
  }
}

// In the order in which they're printed.
pub type Allergen =
  | celery
  | crustaceans
  | eggs
  | fish
  | gluten
  | lupin
  | milk
  | molluscs
  | mustard
  | peanuts
  | sesame
  | soy
  | sulphites
  | tree_nuts
  | wheat

pub type Per100g = PerNutrient<Amount>
  where is_possible(it), "100 g can't hold more than 100 g of a nutrient, or 1,000 kcal"

fn is_possible(values: PerNutrient<Amount>) -> Bool {
  Nutrient.all.all(nutrient => values.get(nutrient) <= Millionths(nutrient.most))
}

// Says how these values contradict each other, if they do. The margins allow for lab results, and
// fiber is left out, since suppliers differ on whether it's a carbohydrate. This can't be a rule of
// Per100g, because versions that were saved without it have to stay readable.
pub fn contradiction(values: Per100g) -> Sentence? {
  PerNutrient { fat, saturated_fat, trans_fat, carbohydrate, sugars, protein, .. } = values
  if saturated_fat + trans_fat > fat + 1 {
    "saturated_fat and trans_fat together pass fat by more than 1 g"
  } else if sugars > carbohydrate + 1 {
    "sugars pass carbohydrate by more than 1 g"
  } else if fat + carbohydrate + protein > 105 {
    "fat, carbohydrate and protein together pass 105 g"
  } else {
    none
  }
}

// Refuses values that contradict each other. An ingredient's `current` ones aren't checked again,
// so that an old slip never holds up an allergen.
pub fn check_values(sent: Per100g, current: Per100g?) {
  if current != sent and contradiction(sent) is some(why) { fail error.bad_request(why) }
}

pub const max_parts = 30
pub const max_part_bytes = 500  // for all of them together

// What a bought ingredient is made of, in the order in which it's printed.
pub type PartNames = List<Name>
  where 1 <= it.size <= max_parts and it.sum(part => part.size) <= max_part_bytes,
    "must be 1 to 30 names, of at most 500 bytes together"

pub spec fn are_visible(parts: PartNames) -> Bool {
  opaque
  every part in parts { is_visible(part) }
}

// As with values, an ingredient's `current` parts aren't checked again.
pub fn check_parts(sent: PartNames?, current: PartNames?) {
  claim succeeds == (sent == current or if sent is some(parts) { are_visible(parts) } else { true })

  if sent == current { return }
  parts = sent else return
  for part in parts { check_visible("parts", part) }
}

pub data Declaration is Json {
  per_100g: Per100g,
  allergens: List<Allergen>,
  parts: PartNames? = none,
}

// Puts the allergens in order, each once, so that declarations which say the same are equal.
pub fn Declaration.tidied(self) -> Declaration {
  claim result.per_100g == @per_100g
  claim result.parts == @parts
  claim every allergen: Allergen { result.allergens.has(allergen) == @allergens.has(allergen) }
  claim every i in 1..result.allergens.size {
    Int(result.allergens[i - 1]) < Int(result.allergens[i])
  }

  Declaration { ..self, allergens: Allergen.all.filter(allergen => @allergens.has(allergen)) }
}

// The declaration that a revision would put in this one's place, unless it's refused.
pub fn Declaration.revised_by(self, sent: Declaration) -> Declaration {
  check_values(sent.per_100g, @per_100g)
  check_parts(sent.parts, @parts)
  if sent.parts is not none and @parts is none {
    fail error.bad_request("an ingredient that was created without parts can't be given any")
  }

  Declaration { ..sent, parts: sent.parts else @parts }.tidied()
}

// A warning is a revision that adds at least one allergen, and removes none.
pub fn Declaration.is_warning_after(self, current: Declaration) -> Bool {
  current.allergens.all(allergen => @allergens.has(allergen))
    and @allergens.any(allergen => not current.allergens.has(allergen))
}

test "each nutrient has a field of its own, with its name" {
  names = per_nutrient(nutrient => Text(nutrient.name))
  nutrient = each(Nutrient.all)
  expect names.get(nutrient) == nutrient.name
  expect json.encode(names).contains("\"{nutrient.name}\":\"{nutrient.name}\"")
}
