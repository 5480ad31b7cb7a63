// When two names count as the same, for places, drops, parties and people.
import unicode

pub fn is_same_name(a: Str, b: Str) -> Bool { as_read(a) == as_read(b) }

// A page draws any gap as one space, and some characters as nothing at all.
fn as_read(name: Str) -> Text {
  drawn = unicode.split_where(name, unicode.is_default_ignorable).join("")
  unicode.name_key(unicode.words(drawn).join(" "))
}
