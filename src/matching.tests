// Which entries match, as a label's ingredient list shows it.
import ./samples { chars_with, label_of }

test "a space or a mark that nobody can see doesn't move an ingredient down the list" {
  // These come from a word processor, a slip of the thumb and the first cell of a CSV file.
  pasted = each("Cane\u{a0}sugar", "Cane  sugar", "\u{feff}Cane sugar")
  listed = label_of([("Cane sugar", 3), ("Oats", 4), (pasted, 3)]).ingredients
  expect listed.size == 2 and listed[1] == "Oats"
}

// Whether these two are listed as one, above something that outweighs each alone.
fn are_combined(one: Str, other: Str) -> Bool {
  listed = label_of([(one, 3), ("Oats", 4), (other, 3)]).ingredients
  listed.size == 2 and listed[1] == "Oats"
}

test "names that match are one ingredient" {
  for it in chars_with("White_Space") {
    for name in ["Cane{it}sugar", "cane {it}sugar"] { expect are_combined("Cane sugar", name) }
  }

  for it in chars_with("Default_Ignorable_Code_Point") {
    for name in ["{it} Crème brûlée", "Cre{it}\u{300}me {it} brûlée", "CRÈME BRÛLÉE{it}"] {
      expect are_combined("Crème brûlée", name)
    }
  }
}

test "names that don't match are never one ingredient" {
  (one, other) = each(("Pâte", "Pâté"), ("Pea nut", "Peanut"), ("E 1.1", "E 11"), ("米", "麦"))
  expect label_of([(one, 3), ("Oats", 4), (other, 2)]).ingredients == ["Oats", one, other]
}

const groups: List<Text> = ["iIıİ", "'\u{2018}\u{2019}\u{2bc}", "-\u{2010}\u{2011}"]

test "a name combines with its own capitals, in any script" {
  for it in chars_with("Cased") {
    name = "x{it}x"
    turkish = unicode.upper(unicode.nfd(name).replace("i", "İ"))
    for other in [unicode.upper(name), unicode.lower(name), turkish] {
      expect are_combined(name, other)
    }
  }
}

test "each group counts as one character, whatever accents it has and however they're typed" {
  for group in groups {
    for accents in ["", "\u{301}", "\u{307}", "\u{323}", "\u{328}\u{301}", "\u{200b}\u{302}"] {
      names = group.char_list().map(it => "P{it}{accents}n")
      for name in names + names.map(it => unicode.nfc(it)) + names.map(it => unicode.nfd(it)) {
        expect are_combined(names[0], name)
      }
    }
  }
}

test "no other letter, accent or punctuation mark joins a group" {
  others = chars_with("Latin")
    + chars_with("Greek")
    + chars_with("Cyrillic")
    + chars_with("P")
    + chars_with("Sk")
  for group in groups {
    for it in others {
      expect are_combined("x{group[..1]}x", "x{it}x") == group.char_list().has(it)
    }
  }

  for accent in chars_with("Mn").filter(it => not unicode.is_default_ignorable(it)) {
    expect are_combined("ı", "i{accent}") == (accent == '\u{307}')
    expect not are_combined("iz", "iz{accent}")
  }
}

// An order that went by the groups would reopen approved labels in which nothing combines.
test "the groups don't change the order of equal weights" {
  (first, second) =
    each(("Bakers", "Baker’s"), ("Jam", "ıspanak"), ("Irmik", "İncir"), ("Ez", "Éa"))
  expect label_of([(second, 1), (first, 1)]).ingredients == [first, second]
}

test "how a name was typed doesn't decide which spelling of it is printed" {
  (plain, other) =
    each(("Éclair", "éclair"), ("éclair", "Éclair"), ("Crème A", "Crème a"), ("Crème a", "Crème A"))
  retyped = each(unicode.nfd(plain), "\u{feff}{plain}")
  listed = label_of([(retyped, 1), (other, 1)]).ingredients
  expect listed.map(it => unicode.nfc(it.trim_prefix("\u{feff}")))
    == label_of([(plain, 1), (other, 1)]).ingredients
}
