table Word | text: Str {
  big      | "Big"
  pitch    | "Pitch"
  aven     | "Aven"
}

// A reader sees each of these as one space.
table Gap   | text: Str {
  space     | " "
  doubled   | "  "
  tab       | "\t"
  no_break  | "\u{a0}"
  invisible | "\u{200b} \u{ad}"
}

data Spelling { words: [Word; 2], gap: Gap, is_loud: Bool, edge: Gap? }

fn Spelling.text(self) -> Text {
  edge = @edge?.text else ""
  name = "{edge}{@words[0].text}{@gap.text}{@words[1].text}{edge}"
  if @is_loud { name.upper_ascii() } else { name }
}

test "two names are the same exactly when they read as the same words" (a: Spelling, b: Spelling) {
  expect is_same_name(a.text(), b.text()) == (a.words == b.words)
  expect is_same_name(a.text(), Spelling { ..b, words: a.words }.text())
}

test "a name is plain unless it has one of seven line breaks or nine controls of direction" {
  line_breaks = [0xa, 0xb, 0xc, 0xd, 0x85, 0x2028, 0x2029]
  turning = [0x202a, 0x202b, 0x202c, 0x202d, 0x202e, 0x2066, 0x2067, 0x2068, 0x2069]
  for code in 0..=0x10ffff {
    c = Char.of(code) else continue
    is_allowed = not line_breaks.has(code) and not turning.has(code)
    for name in ["{c}Bo", "B{c}o", "Bo{c}"] { expect is_plain(name) == is_allowed }
  }
}
