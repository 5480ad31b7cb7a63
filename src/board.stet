// The surface board, as every member sees it.
import server/backend { Now, User }
import ../share/cave { Place }
import ../share/party { Party }
import ./access
import ./account
import ./clearance
import ./control { Terms }
import ./plans
import ./ropes { Standing, standings_on }
import ./roster
import ./safety
import ./state { State }

pub type Status = waiting | underground | overdue

// Whether a party may bring a rope out. Unless that's approved, it has to leave the rope in.
// `would_hold` names the waiting parties that an approval would keep on the surface.
pub type Removal =
  | not_asked
  | blocked(reasons: List<Text>)
  | approvable(would_hold: List<Text>)
  | approved

// What a party will climb a drop by. One that's underground with a rope missing is cut off.
pub type Rigging = in_place | carried | missing

pub data PartyRope { key id: Text, name: Text, meters: Int, removal: Removal, rigging: Rigging }

pub data ListedParty {
  key id: Text,
  terms: Terms,
  status: Status,
  minutes_left: Int,  // Until it's due out, by the server's clock, since a device's may be wrong.
  leader: Text,
  destination_names: Text,
  destination_routes: List<List<Text>>,  // In the order of visiting.
  route: List<Text>,  // Its way, which is those routes, merged.
  ropes: List<PartyRope>,  // The ropes that it depends on, in the order first reached.
  own_ropes: List<Text>,  // Those that its sign-in can approve, if it's waiting.
  standings: List<Standing>,  // What has been recorded on its way, for a marking out to send back.
  holdups: List<Text>,  // Why it can't be signed in yet, if it's waiting.
  may_revise: Bool,
  may_cancel: Bool,
}

// Lists the parties in the order that they're due out.
export query parties(user: User, db: State, now: Now) -> List<ListedParty> {
  claim succeeds and lists_each_party_once(db, result)
  claim succeeds and every listed in result { shows_party(db, listed, now) }
  claim succeeds and every i in 1..result.size {
    result[i - 1].terms.plan.due_out <= result[i].terms.plan.due_out
  }

  rows = db.parties.all().to_list().sorted_by(((_, party)) => party.plan.due_out)
  board = rows.map(((id, party)) => listed_party(db, user, id, party, now))
  prove every id: Text {
    if db.parties.row(id) is not none { rows.any(row => row.0 == id) }
  }

  board
}

fn listed_party(db: State, user: User, id: Str, party: Party, now: Moment) -> ListedParty {
  proved require identical(db.parties.row(id), some(party))
  claim result.id == id and result.terms.plan.due_out == party.plan.due_out
  claim shows_party(db, result, now)

  obstacles = if party.is_underground() {
    List<clearance.Obstacle>()
  } else {
    clearance.entry_obstacles(db, id, party, now)
  }

  listed_ropes = party.route.filter_map(step => party_rope(db, id, party, step))
  ListedParty {
    id,
    terms: Terms(id, party),
    status: status_of(party, now),
    minutes_left: (party.plan.due_out - now).ms() / 60_000,
    leader: account.name_of(db, party.leader_id),
    destination_names: plans.destination_names(db, party.plan),
    destination_routes: party.plan.destinations.map(it => {
      db.places.get(it)?.route else panic("a destination stays on the survey")
    }),
    route: party.route,
    ropes: listed_ropes,
    own_ropes: own_among(db, id, party, listed_ropes),
    standings: standings_on(db, party.route),
    holdups: clearance.explain(obstacles),
    may_revise: access.plan_refusal(user.id, user.role, party, :revise) is none,
    may_cancel: access.plan_refusal(user.id, user.role, party, :cancel) is none,
  }
}

// This goes by the listed ropes, since asking `clearance.own_ropes` would repeat the costly part.
fn own_among(db: State, id: Str, party: Party, ropes: [PartyRope]) -> List<Text> {
  proved require ropes.all(rope => shows_rope(db, id, party, rope))
  proved require every step in party.route {
    db.places.row(step)?.details.drop is none or ropes.any(rope => rope.id == step)
  }

  claim if party.went_in is none {
    result == clearance.offered(db, id, party)
  } else {
    result.is_empty()
  }

  if party.is_underground() { return [] }
  own = ropes.filter(rope => rope.rigging is :carried and rope.removal is :approvable(_))
  prove every step in party.route {
    own.any(rope => rope.id == step) == clearance.is_offered(db, id, party, step)
  }

  party.route.filter(step => own.any(rope => rope.id == step))
}

fn status_of(party: Party, now: Moment) -> Status {
  claim (result is :overdue) == (party.went_in is not none and party.plan.due_out < now)

  if not party.is_underground() { return :waiting }
  if now > party.plan.due_out { :overdue } else { :underground }
}

// This is none for a step that has no drop.
fn party_rope(db: State, party_id: Str, party: Party, step: Str) -> PartyRope? {
  proved require identical(db.parties.row(party_id), some(party)) and party.route.has(step)
  claim (result is none) == (db.places.row(step)?.details.drop is none)
  claim if result is some(rope) { rope.id == step and shows_rope(db, party_id, party, rope) }

  place = try db.places.get(step)
  drop = try place.details.drop
  PartyRope {
    id: step,
    name: drop.name,
    meters: drop.meters,
    removal: removal_of(db, party_id, party, step),
    rigging: rigging_of(party_id, party, step, place),
  }
}

fn removal_of(db: State, party_id: Str, party: Party, rope: Str) -> Removal {
  if party.approved.has(rope) { return :approved }
  if not party.plan.to_remove.has(rope) { return :not_asked }
  obstacles = clearance.removal_obstacles(db, party_id, rope)
  if not obstacles.is_empty() { return :blocked(clearance.explain(obstacles)) }
  held = roster.parties_where(db, other => other.route.has(rope), except: party_id)
  :approvable(held.map(other => copy other.name))
}

fn rigging_of(party_id: Str, party: Party, rope: Str, place: Place) -> Rigging {
  if place.unroped_since is none { return :in_place }

  // A rope that has gone since the party went in may be the very one that it rigged.
  is_newly_gone = place.was_lost_behind(party_id, party.went_in)
  if party.plan.to_rig.has(rope) and not is_newly_gone { :carried } else { :missing }
}

// A party that's overdue, cut off or both.
pub data Alarm { key id: Text, name: Text, is_overdue: Bool, is_cut_off: Bool }

// Every screen follows this, so it leaves out the costly rest of the board. It's in the same order.
export query alarms(_user: User, db: State, now: Now) -> List<Alarm> {
  claim succeeds and every alarm in result { shows_alarm(db, alarm, now) }
  claim succeeds and every id: Text {
    if is_overdue(db, id, now) or lacks_a_rope(db, id) { result.any(alarm => alarm.id == id) }
  }

  rows = db.parties.all().to_list().sorted_by(((_, party)) => party.plan.due_out)
  rows.filter_map(((id, party)) => alarm_for(db, id, party, now))
}

fn alarm_for(db: State, id: Str, party: Party, now: Moment) -> Alarm? {
  proved require identical(db.parties.row(id), some(party))
  claim (result is none) == not (is_overdue(db, id, now) or lacks_a_rope(db, id))
  claim if result is some(alarm) { alarm.id == id and shows_alarm(db, alarm, now) }

  if not party.is_underground() { return none }
  is_late = status_of(party, now) is :overdue
  is_cut_off = party.route.any(step => {
    db.places.get(step) is some(place) and rigging_of(id, party, step, place) is :missing
  })

  if not (is_late or is_cut_off) { return none }
  Alarm { id, name: party.plan.name, is_overdue: is_late, is_cut_off }
}

// ## What the board has to show

spec fn lists_each_party_once(db: State, board: [ListedParty]) -> Bool {
  board.size == db.parties.size() and every id: Text {
    if db.parties.row(id) is not none { board.any(listed => listed.id == id) }
  }
}

spec fn shows_party(db: State, listed: ListedParty, now: Moment) -> Bool {
  party = db.parties.row(listed.id) else return false
  is_waiting = party.went_in is none
  drops = party.route.filter(step => db.places.row(step)?.details.drop is not none)
  (listed.status is :waiting) == is_waiting
    and (listed.status is :overdue) == (not is_waiting and party.plan.due_out < now)
    and listed.holdups.is_empty()
      == (not is_waiting or clearance.may_go_in(db, listed.id, party, now))
    and listed.terms.id == listed.id
    and listed.terms.plan == party.plan
    and (if is_waiting {
      listed.own_ropes == clearance.offered(db, listed.id, party)
    } else {
      listed.own_ropes.is_empty()
    })
    and listed.ropes.map(rope => rope.id) == drops
    and listed.ropes.all(rope => shows_rope(db, listed.id, party, rope))
}

spec fn shows_rope(db: State, party_id: Str, party: Party, rope: PartyRope) -> Bool {
  place = db.places.row(rope.id) else return false
  is_approved = party.approved.has(rope.id)
  is_wanted = party.plan.to_remove.has(rope.id) and not is_approved
  place.details.drop?.name == rope.name
    and (rope.rigging is :in_place) == (place.unroped_since is none)
    and (rope.rigging is :missing and party.went_in is not none)
      == safety.is_cut_off(db, party_id, rope.id)
    and (rope.rigging is :carried and party.went_in is none)
      == (party.went_in is none
        and place.unroped_since is not none
        and party.plan.to_rig.has(rope.id))
    and (rope.removal is :approved) == is_approved
    and (rope.removal is :approvable(_))
      == (is_wanted and clearance.may_come_out(db, party_id, rope.id))
}

spec fn shows_alarm(db: State, alarm: Alarm, now: Moment) -> Bool {
  db.parties.row(alarm.id)?.plan.name == alarm.name
    and alarm.is_overdue == is_overdue(db, alarm.id, now)
    and alarm.is_cut_off == lacks_a_rope(db, alarm.id)
    and (alarm.is_overdue or alarm.is_cut_off)
}

spec fn is_overdue(db: State, id: Str, now: Moment) -> Bool {
  db.parties.row(id) is some(party) and party.went_in is not none and party.plan.due_out < now
}

spec fn lacks_a_rope(db: State, id: Str) -> Bool {
  any rope: Text { safety.is_cut_off(db, id, rope) }
}
