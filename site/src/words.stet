// Wording that several screens share.
import locale
import ../../src/board { ListedParty }

pub fn day_and_time(at: Moment) -> Text {
  "{locale.moment_date(at, :month_and_day)}, {locale.moment_time(at)}"
}

// How long it is until the party is due out, or since it was.
pub fn time_from_due(party: ListedParty) -> Text {
  minutes = party.minutes_left.abs()
  match minutes {
    0 => "under a minute"
    1..=59 => "{minutes} min"
    else => "{minutes / 60} h {minutes % 60} min"
  }
}

pub fn everyone_in(party: ListedParty) -> Text {
  locale.list(["{party.leader} (leader)"] + party.terms.plan.companions.map(name => Text(name)))
}
