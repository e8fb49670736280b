// The code points that have this property, by Unicode's lists.
fn codes_with(property: Str) -> List<Bool> {
  ranges = unicode.property_ranges(property) else panic("Unicode has this property")
  var has_it = List.filled(0x110000, false)
  for range in ranges.chunks(2) {
    for code in range[0]..=range[1] { has_it[code] = true }
  }

  has_it
}

fn is_taken(name: Name) -> Bool {
  check_visible("name", name) catch _ { return false }
  true
}

test "just a letter or a number makes a name, whatever is around it" {
  set_time_limit(120s)
  (letters, numbers) = (codes_with("Letter"), codes_with("Number"))
  invisible = codes_with("Default_Ignorable_Code_Point")
  for code in 0..0x110000 {
    char = Char.of(u32(code)) else continue
    if char.is_unsafe_to_print() { continue }  // No name can have one.
    expect is_taken("\u{200b}{char} \u{3164}")
      == ((letters[code] or numbers[code]) and not invisible[code])
  }
}
