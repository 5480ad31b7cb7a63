// The checks that run on each save, in the groups that state.stet names and enforces them in. Each
// compares the State before a change with the State after it. They share no code with the
// mutations' own checks, so that one slip can't get into both, apart from spelling.stet and the
// index of waiting plans.
import ../share/cave { Details, Place }
import ../share/entry { Event }
import ../share/party { Party }
import ../share/spelling { is_plain, is_same_name }
import ./safety { has_way_home, is_safe }
import ./state { State }

// ## For several groups of rules

// Whether the change adds such an entry to the logbook.
fn logs(before: State, after: State, event: Event, subject: Str) -> Bool {
  not after.logbook.all_changes(before.logbook, (_, _, new_entry) => {
    new_entry is not some(entry) or entry.event != event or entry.subject != subject
  })
}

pub fn may_remove(party: Party?, rope: Str) -> Bool { party is some(it) and it.approved.has(rope) }

// ## Ropes

pub fn no_approval_strands_anyone(before: State, after: State) -> Bool {
  all_new_approvals(
    before,
    after,
    (rope, other) => other.went_in is none or not other.route.has(rope),
  )
}

pub fn nobody_passes_an_approved_rope(before: State, after: State) -> Bool {
  all_sign_ins(before, after, (id, party) => {
    all_others(after, id, other => other.approved.all(rope => not party.route.has(rope)))
  })
}

pub fn one_approval_for_each_rope(before: State, after: State) -> Bool {
  all_new_approvals(before, after, (rope, other) => not other.approved.has(rope))
}

pub fn nobody_passes_a_bare_drop(before: State, after: State) -> Bool {
  all_sign_ins(before, after, (_, party) => {
    party.route.all(id => after.places.get(id)?.unroped_since is none or party.plan.to_rig.has(id))
  })
}

// By hand is one rope at a time, in a change that does nothing else to the party. The only other
// way is a sign-in, for bare drops that the party will rig.
pub fn only_own_ropes_come_with_a_sign_in(before: State, after: State) -> Bool {
  after.parties.all_changes(before.parties, (_, old_party, new_party) => {
    party = new_party else return true
    previous = old_party else return party.approved.is_empty()
    is_sign_in = previous.went_in is none and party.went_in is not none
    added = party.approved.filter(rope => not previous.approved.has(rope))
    is_by_hand =
      added.size == 1 and party.plan == previous.plan and party.went_in == previous.went_in
    is_by_hand or added.all(rope => {
      is_sign_in
        and party.plan.to_rig.has(rope)
        and before.places.get(rope)?.unroped_since is not none
    })
  })
}

// This is the harm that the board is there to prevent. It looks at the whole board, and not at how
// it came to be that way.
pub fn nobody_depends_on_a_leaving_rope(db: State) -> Bool {
  claim if result { is_safe(db) }

  ids = db.parties.all().keys()
  prove every id: Text {
    if db.parties.row(id) is not none { ids.has(id) }
  }

  for id in ids {
    if not can_get_home(db, id) { return false }
  }

  true
}

fn can_get_home(db: State, id: Str) -> Bool {
  claim if result { has_way_home(db, id) }

  below = db.parties.get(id) else return true
  below.went_in is none
    or all_others(db, id, other => other.approved.all(rope => not below.route.has(rope)))
}

// Tests each rope that has just been approved against every other party on the board.
fn all_new_approvals(
  before: State,
  after: State,
  is_fine: readonly fn(Str, Party) -> Bool,
) -> Bool {
  after.parties.all_changes(before.parties, (id, old_party, new_party) => {
    party = new_party else return true
    party.approved.all(rope => {
      may_remove(old_party, rope) or all_others(after, id, other => is_fine(rope, other))
    })
  })
}

fn all_sign_ins(before: State, after: State, is_fine: readonly fn(Str, Party) -> Bool) -> Bool {
  after.parties.all_changes(before.parties, (id, old_party, new_party) => {
    party = new_party else return true
    party.went_in is none or old_party?.went_in is not none or is_fine(id, party)
  })
}

fn all_others(db: State, id: Str, is_fine: readonly fn(Party) -> Bool) -> Bool {
  claim result == every other_id: Text {
    other_id == id or db.parties.row(other_id) is not some(other) or is_fine(other)
  }

  rows = db.parties.all().to_list()
  prove every row in rows { identical(db.parties.row(row.0), some(row.1)) }
  prove every other_id: Text {
    if db.parties.row(other_id) is not none { rows.any(row => row.0 == other_id) }
  }

  rows.all(((other_id, other)) => other_id == id or is_fine(other))
}

// ## News of ropes, and being cut off

// An alarm rests on a party's row and a place's, so this looks at each pair in which either
// changed.
pub fn alarms_follow_the_news(before: State, after: State) -> Bool {
  parties = after.parties.all()
    .to_list()
    .map(((id, party)) => (copy id, before.parties.get(id), copy party))
  at_changed_places = after.places.all_changes(before.places, (rope, old_place, new_place) => {
    // Nobody was beyond a new place, by `safety.ways_stay_on_the_survey`.
    if old_place is none { return true }
    has_news = brings_news(before, after, rope)
    parties.all(((id, old_party, party)) => {
      is_fair(
        footing(id, old_party, rope, old_place),
        footing(id, party, rope, new_place),
        has_news,
      )
    })
  })

  at_changed_places and after.parties.all_changes(before.parties, (id, old_party, new_party) => {
    party = new_party else return true
    ropes = party.route + (old_party?.route else [])
    ropes.all(rope => {
      was = footing(id, old_party, rope, before.places.get(rope))
      is_fair(
        was,
        footing(id, party, rope, after.places.get(rope)),
        brings_news(before, after, rope),
      )
    })
  })
}

// How a party stands with one drop. It's `elsewhere` unless it's underground beyond it.
pub type Footing = elsewhere | roped | rigging | cut_off

pub fn footing(party_id: Str, saved_party: Party?, rope: Str, saved_place: Place?) -> Footing {
  party = saved_party else return :elsewhere
  place = saved_place else return :elsewhere
  went_in = party.went_in else return :elsewhere
  if not party.route.has(rope) { return :elsewhere }
  bare_since = place.unroped_since else return :roped
  is_lost = if place.cut_off is some(ids) { ids.has(party_id) } else { went_in < bare_since }
  if is_lost or not party.plan.to_rig.has(rope) { :cut_off } else { :rigging }
}

// The first row that matches wins.
table is_fair(before: Footing, after: Footing, has_news: Bool) -> Bool {
  :cut_off           | :cut_off | _    => true
  :cut_off           | :roped   | true => true
  :cut_off           | _        | _    => false  // Nothing else ends an alarm.
  :roped or :rigging | :cut_off | true => true
  _                  | :cut_off | _    => false  // Nothing else raises one.
  :roped             | :rigging | _    => false  // A lost rope cuts off even those who carry one.
  _                  | _        | _    => true
}

// A drop that was wrongly listed as roped would let a party in with no rope for it. This leaves out
// new places, since the sample cave's come roped.
pub fn ropes_follow_the_news(before: State, after: State) -> Bool {
  after.places.all_changes(before.places, (rope, old_place, new_place) => {
    (some(previous), some(place)) = (old_place, new_place) else return true
    if place.details.drop is none { return true }
    was_roped = previous.details.drop is not none and previous.unroped_since is none
    (place.unroped_since is none) == was_roped or brings_news(before, after, rope)
  })
}

// Whether the change logs a report of that rope, or marks out a party that was beyond it.
fn brings_news(before: State, after: State, rope: Str) -> Bool {
  drop = after.places.get(rope)?.details.drop else return false
  logs(before, after, :reported, drop.name)
    or not after.parties.all_changes(before.parties, (_, old_party, new_party) => {
      party = old_party else return true
      new_party is not none or party.went_in is none or not party.route.has(rope)
    })
}

// ## Parties

pub fn plans_are_by(before: State, after: State, user_id: Str) -> Bool {
  after.parties.all_changes(before.parties, (_, old_party, new_party) => {
    party = new_party else return true
    previous = old_party else return party.leader_id == user_id
    party.leader_id == previous.leader_id
      and (party.leader_id == user_id or party.plan == previous.plan)
  })
}

// A leader may have had more from before there was a limit, so this only looks at added plans.
pub fn waiting_plans_are_limited(before: State, after: State) -> Bool {
  after.parties.all_changes(before.parties, (_, old_party, new_party) => {
    party = new_party else return true
    party.went_in is not none
      or old_party is not none
      or after.parties.count_by(it => it.waiting, party.leader_id) <= 10
  })
}

// This is all that someone who isn't a controller may do. A leader does drop approvals, by changing
// the plan.
pub fn nothing_is_decided(before: State, after: State) -> Bool {
  after.parties.all_changes(before.parties, (_, old_party, new_party) => {
    old_party?.went_in is none
      and new_party?.went_in is none
      and (new_party is not some(party) or party.approved.all(rope => may_remove(old_party, rope)))
  })
}

pub fn underground_plans_stand(before: State, after: State) -> Bool {
  after.parties.all_changes(before.parties, (_, old_party, new_party) => {
    (some(previous), some(party)) = (old_party, new_party) else return true
    previous.went_in is none
      or (party.went_in == previous.went_in
        and party.plan == previous.plan
        and previous.approved.all(rope => party.approved.has(rope)))
  })
}

pub fn leavers_are_marked_out(before: State, after: State) -> Bool {
  after.parties.all_changes(before.parties, (_, old_party, new_party) => {
    party = old_party else return true
    new_party is not none
      or party.went_in is none
      or logs(before, after, :marked_out, party.plan.name)
  })
}

pub fn parties_follow_the_survey(before: State, after: State) -> Bool {
  after.parties.all_new_values(
    before.parties,
    party => (copy party.plan.destinations, copy party.route),
    ((destinations, way)) => is_way_to(after, destinations, way),
  )
}

// The destinations share an entrance, and `way` has each place on their routes, in the order first
// reached.
pub fn is_way_to(db: State, destinations: [Text], way: [Text]) -> Bool {
  routes = destinations.map(id => db.places.get(id)?.route else List<Text>())
  destinations.all(id => db.places.has(id))
    and routes.all(route => route.first() == routes[0].first())
    and way == first_reached(routes)
}

// allow(may-not-terminate): each call has one route fewer, and a plan has at most six.
fn first_reached(routes: [List<Text>]) -> List<Text> {
  claim result == cave.merged(routes)

  last = routes.last() else return []
  earlier = first_reached(routes[..routes.size - 1])
  earlier + last.filter(step => not earlier.has(step))
}

// ## The cave

pub fn routes_follow_on(before: State, after: State) -> Bool {
  after.places.all_changes(before.places, (id, old_place, new_place) => {
    place = new_place else return after.places.all().values().all(other => not other.route.has(id))
    if old_place is some(previous) { return place.route == previous.route }
    parent_route = place.route[..max(0, place.route.size - 1)]
    place.route.last() == id
      and (parent_route.last() is not some(parent)
        or after.places.get(parent)?.route == parent_route)
  })
}

// No place on a party's way is removed, and none gains or loses its drop.
pub fn ways_in_use_are_fixed(before: State, after: State) -> Bool {
  after.places.all_changes(before.places, (id, old_place, new_place) => {
    previous = old_place else return true
    (new_place is some(place) and (place.details.drop is none) == (previous.details.drop is none))
      or after.parties.all().values().all(party => not party.route.has(id))
  })
}

// A party is told of its ropes by name, and can't be told of a new one.
pub fn names_in_use_are_fixed(before: State, after: State) -> Bool {
  after.places.all_changes(before.places, (id, old_place, new_place) => {
    (some(previous), some(place)) = (old_place, new_place) else return true
    keeps_its_names(previous.details, place.details)
      or after.parties.all().values().all(party => not party.route.has(id))
  })
}

pub fn renames_are_logged(before: State, after: State) -> Bool {
  after.places.all_changes(before.places, (_, old_place, new_place) => {
    (some(previous), some(place)) = (old_place, new_place) else return true
    keeps_its_names(previous.details, place.details)
      or logs(before, after, :renamed, place.details.name)
      or (place.details.drop is some(drop) and logs(before, after, :renamed, drop.name))
  })
}

// Gaining or losing a drop isn't a change of name.
fn keeps_its_names(before: Details, after: Details) -> Bool {
  after.name == before.name
    and (before.drop is none or after.drop is none or after.drop?.name == before.drop?.name)
}

// ## People and records

// Two accounts may have shared a name from before this rule, so each can keep or respell its own.
pub fn no_name_is_borrowed(before: State, after: State) -> Bool {
  after.names.all_changes(before.names, (id, old_name, new_name) => {
    name = new_name else return true
    (old_name is some(previous) and is_same_name(previous, name))
      or after.names.all()
        .to_list()
        .all(((other_id, other)) => { other_id == id or not is_same_name(other, name) })
  })
}

// A name from before this rule may stay where it is, so these only look at names that are new
// there.
pub fn new_account_names_are_plain(before: State, after: State) -> Bool {
  after.names.all_new_values(before.names, name => copy name, name => is_plain(name))
}

pub fn new_survey_names_are_plain(before: State, after: State) -> Bool {
  after.places.all_changes(before.places, (_, old_place, new_place) => {
    details = new_place?.details else return true
    (is_plain(details.name) or old_place?.details.name == details.name)
      and (details.drop is not some(drop)
        or is_plain(drop.name)
        or old_place?.details.drop?.name == drop.name)
  })
}

pub fn new_party_names_are_plain(before: State, after: State) -> Bool {
  after.parties.all_changes(before.parties, (_, old_party, new_party) => {
    plan = new_party?.plan else return true
    (is_plain(plan.name) or old_party?.plan.name == plan.name) and plan.companions.all(name => {
      is_plain(name)
        or (old_party is some(previous)
          and plan.companions.count(it => it == name)
            <= previous.plan.companions.count(it => it == name))
    })
  })
}
