import ./samples { chars_with }

fn is_taken(name: Name) -> Bool {
  check_visible("name", name) catch _ { return false }
  true
}

test "just a letter or a number makes a name, whatever is around it" {
  set_time_limit(120s)
  letters_and_numbers = Set.of(chars_with("Letter") + chars_with("Number"))
  invisible = Set.of(chars_with("Default_Ignorable_Code_Point"))
  for code in 0..0x110000 {
    char = Char.of(u32(code)) else continue
    if char.is_unsafe_to_print() { continue }  // No name can have one.
    expect is_taken("\u{200b}{char} \u{3164}")
      == (letters_and_numbers.has(char) and not invisible.has(char))
  }
}
