// A place's notes or a party's, on the lines that they were written on.
import unicode
import ../../share/spelling { is_line_break }

pub view Note(text: Str) { <span class="note">{lines_of(text).join("\n")}</span> }

// A run of empty lines becomes one, or a note could push the rest of a sheet off its page.
fn lines_of(text: Str) -> List<Text> {
  var lines = List<Text>()
  for line in unicode.split_where(unicode.trim(text).replace("\r\n", "\n"), is_line_break) {
    words = unicode.trim(line)
    if words != "" or lines.last() != "" { lines.push(words) }
  }

  lines
}
