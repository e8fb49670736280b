import unicode
import ./food { Amount, Declaration }
import ./mix { Part }
import ./rounding { Band }

// Each ingredient has 10 of every nutrient in 100 g.
fn label_of(lines: [(Str, Grams)]) -> Label {
  declared = Declaration { per_100g: per_nutrient<Amount>(_ => 10), allergens: [:soy] }
  parts = lines.map(((name, grams)) => Part {
    grams,
    mix: Frozen.of(mix.of_ingredient(entry.named(name), declared)),
  })

  tables = per_nutrient(nutrient => {
    RoundingTable { bands: [Band { from: 0, step: if nutrient is :sodium { 5 } else { 0.1 } }] }
  })

  print("Bar", mix.cook(parts, 0.9), ServingSize { description: "1 bar", grams: 32.5 }, tables)
}

test "each nutrient is printed for one serving, by its own table and in its own unit" {
  label = label_of([("Oats", 1)])
  expect label.name == "Bar" and label.serving == "1 bar (32.5 g)" and label.allergens == [:soy]
  expect label.nutrients.energy == "3.6 kcal"
  expect label.nutrients.fat == "3.6 g"
  expect label.nutrients.sodium == "5 mg"
}

test "the heaviest ingredient comes first, and ties go by name" {
  label = label_of([("Salt", 1), ("Oats", 5), ("Yeast", 5.000001), ("nuts", 5)])
  expect label.ingredients == ["Yeast", "nuts", "Oats", "Salt"]
}

test "an ingredient that's split is listed once, by its whole weight" {
  expect label_of([("sugar", 2), ("Oats", 5), ("Sugar", 2), ("sugar", 2)]).ingredients
    == ["Sugar", "Oats"]
}

test "a space or a mark that nobody can see doesn't move an ingredient down the list" {
  // These come from a word processor, a slip of the thumb and the first cell of a CSV file.
  pasted = each("Cane\u{a0}sugar", "Cane  sugar", "\u{feff}Cane sugar")
  listed = label_of([("Cane sugar", 3), ("Oats", 4), (pasted, 3)]).ingredients
  expect listed.size == 2 and listed[1] == "Oats"
}

fn chars_with(property: Str) -> List<Char> {
  ranges = unicode.property_ranges(property) else panic("Unicode has this property")
  var found = List<Char>()
  for range in ranges.chunks(2) {
    for code in range[0]..=range[1] { found.push(Char.of(u32(code)) else continue) }
  }

  found
}

// Whether these two are listed as one, above something that outweighs each alone.
fn are_combined(one: Str, other: Str) -> Bool {
  listed = label_of([(one, 3), ("Oats", 4), (other, 3)]).ingredients
  listed.size == 2 and listed[1] == "Oats"
}

test "names that match are one ingredient" {
  for it in chars_with("White_Space") {
    for name in ["Cane{it}sugar", "cane {it}sugar"] { expect are_combined("Cane sugar", name) }
  }

  for it in chars_with("Default_Ignorable_Code_Point") {
    for name in ["{it} Crème brûlée", "Cre{it}\u{300}me {it} brûlée", "CRÈME BRÛLÉE{it}"] {
      expect are_combined("Crème brûlée", name)
    }
  }
}

test "names that don't match are never one ingredient" {
  (one, other) = each(("Pâte", "Pâté"), ("Pea nut", "Peanut"), ("E 1.1", "E 11"), ("米", "麦"))
  expect label_of([(one, 3), ("Oats", 4), (other, 2)]).ingredients == ["Oats", one, other]
}

const groups: List<Text> = ["iIıİ", "'\u{2018}\u{2019}\u{2bc}", "-\u{2010}\u{2011}"]

test "a name combines with its own capitals, in any script" {
  for it in chars_with("Cased") {
    name = "x{it}x"
    turkish = unicode.upper(unicode.nfd(name).replace("i", "İ"))
    for other in [unicode.upper(name), unicode.lower(name), turkish] {
      expect are_combined(name, other)
    }
  }
}

test "each group counts as one character, whatever accents it has and however they're typed" {
  for group in groups {
    for accents in ["", "\u{301}", "\u{307}", "\u{323}", "\u{328}\u{301}", "\u{200b}\u{302}"] {
      names = group.char_list().map(it => "P{it}{accents}n")
      for name in names + names.map(it => unicode.nfc(it)) + names.map(it => unicode.nfd(it)) {
        expect are_combined(names[0], name)
      }
    }
  }
}

test "no other letter, accent or punctuation mark joins a group" {
  others = chars_with("Latin")
    + chars_with("Greek")
    + chars_with("Cyrillic")
    + chars_with("P")
    + chars_with("Sk")
  for group in groups {
    for it in others {
      expect are_combined("x{group[..1]}x", "x{it}x") == group.char_list().has(it)
    }
  }

  for accent in chars_with("Mn").filter(it => not unicode.is_default_ignorable(it)) {
    expect are_combined("ı", "i{accent}") == (accent == '\u{307}')
    expect not are_combined("iz", "iz{accent}")
  }
}

// An order that went by the groups would reopen approved labels in which nothing combines.
test "the groups don't change the order of equal weights" {
  (first, second) =
    each(("Bakers", "Baker’s"), ("Jam", "ıspanak"), ("Irmik", "İncir"), ("Ez", "Éa"))
  expect label_of([(second, 1), (first, 1)]).ingredients == [first, second]
}

test "how a name was typed doesn't decide which spelling of it is printed" {
  (plain, other) =
    each(("Éclair", "éclair"), ("éclair", "Éclair"), ("Crème A", "Crème a"), ("Crème a", "Crème A"))
  retyped = each(unicode.nfd(plain), "\u{feff}{plain}")
  listed = label_of([(retyped, 1), (other, 1)]).ingredients
  expect listed.map(it => unicode.nfc(it.trim_prefix("\u{feff}")))
    == label_of([(plain, 1), (other, 1)]).ingredients
}
