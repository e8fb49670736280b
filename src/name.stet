// The names that people give to things.
import error
import unicode

// Names are printed on labels, so they can't hold line breaks or other control characters.
pub type Name = Text
  where is_name(it), "must be 1 to 200 bytes of printable text, with no space at either end"

fn is_name(text: Str) -> Bool {
  1 <= text.size <= 200
    and unicode.trim(text) == text
    and not text.char_list().any(char => char.is_unsafe_to_print())
}

// Two names have the same key if they differ only in case, in how their spaces and accents were
// typed, or in characters that print as nothing.
pub fn name_key(name: Str) -> Text {
  var seen = ""
  for char in name.chars {
    if char.is_space() {
      if not seen.ends_with(" ") { seen.push(' ') }
    } else if not unicode.is_default_ignorable(char) {
      seen.push_char(char)
    }
  }

  unicode.name_key(seen)
}

// Call this on each name that's sent. It isn't part of `Name`, since a saved name that broke its
// type's rule would keep the server from starting.
pub fn check_visible(field: Str, name: Name) {
  claim fails == name_key(name).is_empty()

  visible = if name_key(name).is_empty() { none } else { some(name) }
  _ = error.check_field(field, visible, "would print as nothing")
}

expect is_name("Crème fraîche (30% fat)")
expect not is_name(each("", " ", " salt", "salt\u{a0}", "sea\nsalt", "a".repeat(201)))
