// Wording that several screens share.
import locale
import ../../src/board { ListedParty, PartyRope }
import ./journey { Order }

pub fn day_and_time(at: Moment) -> Text {
  "{locale.moment_date(at, :month_and_day)}, {locale.moment_time(at)}"
}

// How long it is until the party is due out, or since it was.
pub fn time_from_due(party: ListedParty) -> Text {
  minutes = party.minutes_left.abs()
  match minutes {
    0 => "under a minute"
    1..=59 => "{minutes} min"
    else => "{minutes / 60} h {minutes % 60} min"
  }
}

pub fn everyone_in(party: ListedParty) -> Text {
  locale.list(["{party.leader} (leader)"] + party.terms.plan.companions.map(name => Text(name)))
}

// What a party is told to do about one rope, for the trip as a whole.
pub fn instruction(rope: PartyRope, is_climbed_again: Bool) -> Text {
  timing = if is_climbed_again { " Wait until your last climb of it." } else { "" }
  match (rope.rigging, rope.removal is :approved) {
    (:in_place, true) => "Bring out the rope on {rope.name}.{timing}"
    (:in_place, false) => "Leave the rope in on {rope.name}."
    (:carried, true) => "Rig {rope.name}, and bring the rope out again.{timing}"
    (:carried, false) => "Rig {rope.name}, and leave the rope in."
    (:missing, _) => "There's no rope on {rope.name}."
  }
}

// What it's told at one crossing of a drop.
pub fn order(order: Order, drop: Str) -> Text {
  match order {
    :rig => "Rig {drop}."
    :leave_for_later => "Leave the rope in on {drop}, since you'll need it again."
    :leave_in => "Leave the rope in on {drop}."
    :bring_out => "Bring out the rope on {drop}."
    :no_rope => "There's no rope on {drop}."
  }
}
