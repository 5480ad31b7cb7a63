// How names and notes read, for places, drops, parties and people.
import unicode

pub fn is_same_name(a: Str, b: Str) -> Bool { as_read(a) == as_read(b) }

// Whether a name stays on its line, and leaves the text after it running the same way.
pub fn is_plain(name: Str) -> Bool {
  not name.chars.any(
    c => is_line_break(c) or c is '\u{202a}'..='\u{202e}' | '\u{2066}'..='\u{2069}'
  )
}

// These are the characters that Unicode says always end a line.
pub fn is_line_break(c: Char) -> Bool { c is '\n'..='\r' | '\u{85}' | '\u{2028}' | '\u{2029}' }

// A page draws any gap as one space, and some characters as nothing at all.
fn as_read(name: Str) -> Text {
  drawn = unicode.split_where(name, unicode.is_default_ignorable).join("")
  unicode.name_key(unicode.words(drawn).join(" "))
}
