// The names that people give to things.
import unicode

// Names are printed on labels, so they can't hold line breaks or other control characters.
pub type Name = Text
  where is_name(it), "must be 1 to 200 bytes of printable text, with no space at either end"

fn is_name(text: Str) -> Bool {
  1 <= text.size <= 200
    and unicode.trim(text) == text
    and not text.char_list().any(char => char.is_unsafe_to_print())
}

expect is_name("Crème fraîche (30% fat)")
expect not is_name(each("", " ", " salt", "salt\u{a0}", "sea\nsalt", "a".repeat(201)))
