// The names that people give to things.
import error
import unicode

// Names are printed on labels, so they can't hold line breaks or other control characters.
pub type Name = Text
  where is_name(it), "must be 1 to 200 bytes of printable text, with no space at either end"

fn is_name(text: Str) -> Bool {
  1 <= text.size <= 200
    and unicode.trim(text) == text
    and not text.char_list().any(char => char.is_unsafe_to_print())
}

// Unicode has no list of the characters that print as a blank, so a name needs one that doesn't.
pub fn is_visible(name: Str) -> Bool {
  name.char_list().any(char => {
    is_number = unicode.category(char) is :decimal_number | :letter_number | :other_number
    (unicode.is_letter(char) or is_number) and not unicode.is_default_ignorable(char)
  })
}

// Call this on each name that's sent. It isn't part of `Name`, since a saved name that broke its
// type's rule would keep the server from starting.
pub fn check_visible(field: Str, name: Name) {
  claim succeeds == is_visible(name)

  visible = if is_visible(name) { some(name) } else { none }
  _ = error.check_field(field, visible, "needs at least one letter or number")
}

expect is_name("Crème fraîche (30% fat)")
expect not is_name(each("", " ", " salt", "salt\u{a0}", "sea\nsalt", "a".repeat(201)))
