// Texts match if they differ only in case, spacing, how an accent was typed or invisible
// characters, or within one of three groups of characters. Entries that match are listed once.
// Whether a label keeps its approval is a stricter test, `typing.prints_same`.
import unicode

// Two texts match if they have the same key.
pub spec fn match_key(text: Str) -> Text {
  opaque
  join_groups(folded(text))
}

pub data Keys { for_matching: Text, for_ties: Text }

// A text's `match_key`, and the key that orders equal weights. They come together because both are
// made from the folded text, and folding is slow for an entry that's megabytes long. Ties don't go
// by the groups, since that would reorder approved labels in which nothing combines.
pub fn keys_of(text: Str) -> Keys {
  claim result.for_matching == match_key(text) and result.for_ties == folded(text)

  for_ties = folded(text)
  Keys { for_matching: join_groups(for_ties), for_ties }
}

// The text without regard to case, to how its spaces and accents were typed, or to characters that
// print as nothing.
pub fn folded(text: Str) -> Text {
  var seen = ""
  for char in text.chars {
    if char.is_space() {
      if not seen.ends_with(" ") { seen.push(' ') }
    } else if not unicode.is_default_ignorable(char) {
      seen.push_char(char)
    }
  }

  unicode.name_key(seen)
}

// Counts each of three groups as one character: Turkish's four i's, since a name's language is
// unknown, the apostrophes and the hyphens. In folded text, İ has become an i and a dot above.
fn join_groups(text: Str) -> Text {
  if not has_grouped(text) { return text }

  var joined = "", letter: Char = ' '
  for char in text.chars {
    if char == dot_above and unicode.nfd("{letter}").starts_with("i") { continue }
    if unicode.category(char) is not :nonspacing_mark { letter = counts_as(char) }
    joined.push_char(counts_as(char))
  }

  unicode.nfc(joined)
}

const dot_above: Char = '\u{307}'

table counts_as(char: Char) -> Char {
  'ı'                                   => 'i'
  '\u{2018}' or '\u{2019}' or '\u{2bc}' => '\''
  '\u{2010}' or '\u{2011}'              => '-'
  else                                  => char
}

fn has_grouped(text: Str) -> Bool {
  for char in text.chars {
    if char == dot_above or counts_as(char) != char { return true }
  }

  false
}
