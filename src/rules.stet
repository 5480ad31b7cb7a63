// The longer rules about saved data, which state.stet names and enforces. Each compares the State
// before a change with the State after it. They share no code with the mutations' own checks, so
// that one slip can't get into both.
import ./state { State }

// ## The cave

pub fn routes_follow_on(before: State, after: State) -> Bool {
  after.places.all_changes(before.places, (id, old_place, new_place) => {
    place = new_place else return after.places.all().values().all(other => not other.route.has(id))
    if old_place is some(previous) { return place.route == previous.route }
    way_in = place.route[..max(0, place.route.size - 1)]
    place.route.last() == id
      and (way_in.last() is not some(parent) or after.places.get(parent)?.route == way_in)
  })
}

pub fn parties_follow_the_survey(before: State, after: State) -> Bool {
  after.parties.all_new_values(
    before.parties,
    party => (copy party.plan.destination, copy party.route),
    ((destination, route)) => after.places.get(destination)?.route == route,
  )
}

// No place on a party's route is removed, and none gains or loses its drop.
pub fn routes_in_use_are_fixed(before: State, after: State) -> Bool {
  after.places.all_changes(before.places, (id, old_place, new_place) => {
    previous = old_place else return true
    (new_place is some(place) and (place.details.drop is none) == (previous.details.drop is none))
      or after.parties.all().values().all(party => not party.route.has(id))
  })
}

// ## Parties

pub fn plans_are_by(before: State, after: State, user_id: Str) -> Bool {
  after.parties.all_changes(before.parties, (_, old_party, new_party) => {
    party = new_party else return true
    previous = old_party else return party.leader_id == user_id
    party.leader_id == previous.leader_id
      and (party.leader_id == user_id or party.plan == previous.plan)
  })
}
