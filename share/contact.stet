// How to reach a leader, and whom to call if they don't come back. Any of it may be blank.
pub type ShortText = Text where it.char_count() <= 100, "Keep this to 100 characters."

pub data Contact { phone: ShortText = "", next_of_kin: ShortText = "", kin_phone: ShortText = "" }
