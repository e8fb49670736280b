// The names that people give to things.
import error
import unicode

// Names are printed on labels, so they can't hold line breaks or other control characters.
pub type Name = Text
  where is_name(it), "must be 1 to 200 bytes of printable text, with no space at either end"

fn is_name(text: Str) -> Bool {
  1 <= text.size <= 200
    and unicode.trim(text) == text
    and not text.char_list().any(char => char.is_unsafe_to_print())
}

// Entries combine if they have the same key.
pub spec fn name_key(name: Str) -> Text {
  opaque
  join_groups(sort_key(name))
}

// The name without regard to case, to how its spaces and accents were typed, or to characters that
// print as nothing. Equal weights are listed in its order.
pub fn sort_key(name: Str) -> Text {
  var seen = ""
  for char in name.chars {
    if char.is_space() {
      if not seen.ends_with(" ") { seen.push(' ') }
    } else if not unicode.is_default_ignorable(char) {
      seen.push_char(char)
    }
  }

  unicode.name_key(seen)
}

// Counts each of three groups as one character: Turkish's four i's, since a name's language is
// unknown, the apostrophes and the hyphens. In a sort key, İ has become an i and a dot above.
pub fn join_groups(sort_key: Str) -> Text {
  if not has_grouped(sort_key) { return sort_key }

  var joined = "", letter: Char = ' '
  for char in sort_key.chars {
    if char == dot_above and unicode.nfd("{letter}").starts_with("i") { continue }
    if unicode.category(char) is not :nonspacing_mark { letter = counts_as(char) }
    joined.push_char(counts_as(char))
  }

  unicode.nfc(joined)
}

const dot_above: Char = '\u{307}'

table counts_as(char: Char) -> Char {
  'ı'                                   => 'i'
  '\u{2018}' or '\u{2019}' or '\u{2bc}' => '\''
  '\u{2010}' or '\u{2011}'              => '-'
  else                                  => char
}

fn has_grouped(sort_key: Str) -> Bool {
  for char in sort_key.chars {
    if char == dot_above or counts_as(char) != char { return true }
  }

  false
}

// Unicode has no list of the characters that print as a blank, so a name needs one that doesn't.
pub fn is_visible(name: Str) -> Bool {
  name.char_list().any(char => {
    is_number = unicode.category(char) is :decimal_number | :letter_number | :other_number
    (unicode.is_letter(char) or is_number) and not unicode.is_default_ignorable(char)
  })
}

// Call this on each name that's sent. It isn't part of `Name`, since a saved name that broke its
// type's rule would keep the server from starting.
pub fn check_visible(field: Str, name: Name) {
  claim succeeds == is_visible(name)

  visible = if is_visible(name) { some(name) } else { none }
  _ = error.check_field(field, visible, "needs at least one letter or number")
}

expect is_name("Crème fraîche (30% fat)")
expect not is_name(each("", " ", " salt", "salt\u{a0}", "sea\nsalt", "a".repeat(201)))
