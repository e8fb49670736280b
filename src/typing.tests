test "a character prints the same as its pieces, and only three print the same as nothing" {
  set_time_limit(120s)
  for code in 0..0x110000 {
    char = Char.of(u32(code)) else continue
    expect prints_same("a{char}b", "ab") == (code is 0x200b | 0x2060 | 0xfeff)

    pieces = unicode.nfd("{char}")
    if pieces == "{char}" { continue }
    is_about_accents = pieces.char_count() > 1 or unicode.category(char) is :nonspacing_mark
    expect prints_same("a{char}b", "a{pieces}b") == is_about_accents
  }
}

test "accents may be typed in any order, and around zero-width characters" {
  typed = each("Vie\u{323}\u{302}t", "Vie\u{302}\u{323}t", "Viê\u{200b}\u{323}t", "\u{feff}Việt")
  expect prints_same("Phở (Việt, \u{2126})", "Phở ({typed}, \u{2126})")
}

test "any other difference counts" {
  other = each(
    "crème, fig",
    "Crème,  fig",
    "Crème,\u{a0}fig",
    "Crème, \u{fb01}g",
    "Créme, fig",
    "Cre\u{ad}\u{300}me, fig",
    "Crème, fıg",
    "Crème, fig,",
    "Crème fig",
    "Crème",
    "",
  )

  expect not prints_same("Crème, fig", other)
  expect compare("Crème, fig", other) == -compare(other, "Crème, fig")
}
