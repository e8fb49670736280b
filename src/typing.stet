// Texts print the same if they differ only in how an accent was typed, or in the zero-width
// characters U+200B, U+2060 and U+FEFF. A label keeps its approval only if it prints the same.
// Whether two entries are listed as one is a looser test, in matching.stet.
import unicode

pub fn prints_same(a: Str, b: Str) -> Bool { a == b or compare(a, b) == 0 }

pub fn all_print_same(a: [Text], b: [Text]) -> Bool {
  a.size == b.size and every at in 0..a.size { prints_same(a[at], b[at]) }
}

// Orders texts by what they print. An entry can be megabytes long, so this goes from comma to
// comma, and only tidies the pieces that differ.
pub fn compare(a: Str, b: Str) -> Int {
  var theirs = b.split(',')
  for piece in a.split(',') {
    other = theirs.next() else return 1
    if piece == other { continue }
    (x, y) = (tidied(piece), tidied(other))
    if x != y {
      return if x < y { -1 } else { 1 }
    }
  }

  if theirs.next() is none { 0 } else { -1 }
}

fn tidied(text: Str) -> Text {
  var done = "", run = ""
  for char in text.chars {
    if is_swapped_by_nfc(char) {
      done.add("{unicode.nfc(run)}{char}")
      run.clear()
    } else if char is not '\u{200b}' | '\u{2060}' | '\u{feff}' {
      run.push_char(char)
    }
  }

  done + unicode.nfc(run)
}

// NFC doesn't only join accents. It also swaps each of these for another character, which may look
// different: some Greek signs, two spaces, the ohm, the kelvin, two brackets and old forms of
// kanji.
fn is_swapped_by_nfc(char: Char) -> Bool {
  char is '\u{374}' | '\u{37e}' | '\u{387}' | '\u{1fbe}' | '\u{1fef}' | '\u{1ffd}'
    or char is '\u{2000}' | '\u{2001}' | '\u{2126}' | '\u{212a}' | '\u{2329}' | '\u{232a}'
    or char is '\u{f900}'..='\u{faff}' | '\u{2f800}'..='\u{2fa1f}'
}
