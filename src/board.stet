// The surface board, as every member sees it.
import server/backend { Now, User }
import ../share/cave { Place }
import ../share/party { Party }
import ./access
import ./account
import ./clearance
import ./control { Terms }
import ./plans
import ./state { State }

pub type Status = waiting | underground | overdue

// Whether a party may bring a rope out. Unless that's approved, it has to leave the rope in.
// `would_hold` names the waiting parties that an approval would keep on the surface.
pub type Removal =
  | not_asked
  | blocked(reasons: List<Text>)
  | approvable(would_hold: List<Text>)
  | approved

// What a party will climb a drop by. One that's underground with a rope missing is cut off.
pub type Rigging = in_place | carried | missing

pub data PartyRope { key id: Text, name: Text, meters: Int, removal: Removal, rigging: Rigging }

pub data ListedParty {
  key id: Text,
  terms: Terms,
  status: Status,
  minutes_left: Int,  // Until it's due out, by the server's clock, since a device's may be wrong.
  leader: Text,
  destination: Text,
  route: List<Text>,
  ropes: List<PartyRope>,  // The ropes that it depends on, from the top.
  holdups: List<Text>,     // Why it can't be signed in yet, if it's waiting.
  may_revise: Bool,
  may_cancel: Bool,
}

// Lists the parties in the order that they're due out.
export query parties(user: User, db: State, now: Now) -> List<ListedParty> {
  rows = db.parties.all().to_list().sorted_by(((_, party)) => party.plan.due_out)
  rows.map(((id, party)) => listed_party(db, user, id, party, now))
}

fn listed_party(db: State, user: User, id: Str, party: Party, now: Moment) -> ListedParty {
  obstacles = if party.is_underground() {
    List<clearance.Obstacle>()
  } else {
    clearance.entry_obstacles(db, id, party, now)
  }

  ListedParty {
    id,
    terms: Terms(id, party),
    status: status_of(party, now),
    minutes_left: (party.plan.due_out - now).ms() / 60_000,
    leader: account.name_of(db, party.leader_id),
    destination: plans.destination_name(db, party.plan),
    route: party.route,
    ropes: party.route.filter_map(step => party_rope(db, id, party, step)),
    holdups: clearance.explain(obstacles),
    may_revise: access.plan_refusal(user.id, user.role, party, :revise) is none,
    may_cancel: access.plan_refusal(user.id, user.role, party, :cancel) is none,
  }
}

fn status_of(party: Party, now: Moment) -> Status {
  claim (result is :overdue) == (party.went_in is not none and party.plan.due_out < now)

  if not party.is_underground() { return :waiting }
  if now > party.plan.due_out { :overdue } else { :underground }
}

// This is none for a step that has no drop.
fn party_rope(db: State, party_id: Str, party: Party, step: Str) -> PartyRope? {
  place = try db.places.get(step)
  drop = try place.details.drop
  PartyRope {
    id: step,
    name: drop.name,
    meters: drop.meters,
    removal: removal_of(db, party_id, party, step),
    rigging: rigging_of(party_id, party, step, place),
  }
}

fn removal_of(db: State, party_id: Str, party: Party, rope: Str) -> Removal {
  if party.approved.has(rope) { return :approved }
  if not party.plan.to_remove.has(rope) { return :not_asked }
  obstacles = clearance.removal_obstacles(db, party_id, rope)
  if not obstacles.is_empty() { return :blocked(clearance.explain(obstacles)) }
  :approvable(clearance.others(db, party_id, other => other.route.has(rope)))
}

fn rigging_of(party_id: Str, party: Party, rope: Str, place: Place) -> Rigging {
  since = place.unroped_since else return :in_place

  // A rope that has gone since the party went in may be the very one that it rigged.
  is_newly_gone = match place.cut_off {
    some(ids) => ids.has(party_id)
    none => party.went_in is some(went_in) and since > went_in
  }

  if party.plan.to_rig.has(rope) and not is_newly_gone { :carried } else { :missing }
}

// Whether the board shows that party as cut off at that drop.
pub spec fn is_cut_off(db: State, party_id: Str, rope: Str) -> Bool {
  db.parties.row(party_id) is some(party)
    and party.went_in is not none
    and party.route.has(rope)
    and db.places.row(rope) is some(place)
    and rigging_of(party_id, party, rope, place) is :missing
}
