// How names and notes read, for places, drops, parties and people.
import unicode

pub fn is_same_name(a: Str, b: Str) -> Bool { as_read(a) == as_read(b) }

// These are the characters that Unicode says always end a line.
pub fn is_line_break(c: Char) -> Bool { c is '\n'..='\r' | '\u{85}' | '\u{2028}' | '\u{2029}' }

// A page draws any gap as one space, and some characters as nothing at all.
fn as_read(name: Str) -> Text {
  drawn = unicode.split_where(name, unicode.is_default_ignorable).join("")
  unicode.name_key(unicode.words(drawn).join(" "))
}
