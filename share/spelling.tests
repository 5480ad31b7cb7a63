table Word | text: Str {
  big      | "Big"
  pitch    | "Pitch"
  aven     | "Aven"
}

// A reader sees each of these as one space.
table Gap   | text: Str {
  space     | " "
  doubled   | "  "
  tab       | "\t"
  no_break  | "\u{a0}"
  invisible | "\u{200b} \u{ad}"
}

data Spelling { words: [Word; 2], gap: Gap, is_loud: Bool, edge: Gap? }

fn Spelling.text(self) -> Text {
  edge = @edge?.text else ""
  name = "{edge}{@words[0].text}{@gap.text}{@words[1].text}{edge}"
  if @is_loud { name.upper_ascii() } else { name }
}

test "two names are the same exactly when they read as the same words" (a: Spelling, b: Spelling) {
  expect is_same_name(a.text(), b.text()) == (a.words == b.words)
  expect is_same_name(a.text(), Spelling { ..b, words: a.words }.text())
}
