// Works out whether a rope may come out and whether a party may go in. The controller's mutations
// and the board both ask here, so the board shows just what the server would decide.
import ../share/party { Party }
import ./roster { parties_where }
import ./state { State }
import ./survey { rope_name }

// A mistyped date would keep a party from ever being overdue.
const longest_trip = 168h

// Each case has the names to tell people, and not ids.
pub type Obstacle =
  | party_beyond(rope: Text, party: Text)
  | approved_for(rope: Text, party: Text)
  | no_rope(drop: Text)
  | leader_below(party: Text)
  | time_passed
  | time_too_far

pub fn explain(obstacles: [Obstacle]) -> List<Text> { obstacles.map(it => it.explained()) }

fn Obstacle.explained(self) -> Text {
  match self {
    :party_beyond(rope, party) =>
      "{party} is underground beyond {rope}, and needs its rope to get out."
    :approved_for(rope, party) => "{party} has approval to bring out the rope on {rope}."
    :no_rope(drop) => "There's no rope on {drop}, and the plan doesn't include rigging it."
    :leader_below(party) => "The leader is still underground with {party}."
    :time_passed => "The time out has already passed, so the leader needs to set a new one."
    :time_too_far => "The time out is over a week away."
  }
}

// Returns why a party may not be approved to bring a rope out. The store's rules would all hold if
// everything were refused, so this claims exactly when nothing is in the way.
pub fn removal_obstacles(db: State, party_id: Str, rope: Str) -> List<Obstacle> {
  claim result.is_empty() == may_come_out(db, party_id, rope)

  beyond =
    parties_where(db, other => other.is_underground() and other.route.has(rope), except: party_id)
  beyond.map(other => Obstacle.party_beyond(rope_name(db, rope), other.name))
    + rival_approvals(db, party_id, rope)
}

// Returns the ropes that a sign-in can approve, in the order first reached. They're the party's
// own: it will rig each on a bare drop, and has asked to bring it out. That leaves out one with
// another party beyond it, who may have rigged that drop since it was listed as bare.
pub fn own_ropes(db: State, party_id: Str, party: Party) -> List<Text> {
  claim result == offered(db, party_id, party)

  party.route.filter(rope => {
    party.plan.to_rig.has(rope)
      and party.plan.to_remove.has(rope)
      and not party.approved.has(rope)
      and db.places.get(rope) is some(place)
      and place.details.drop is not none
      and place.unroped_since is not none
      and removal_obstacles(db, party_id, rope).is_empty()
  })
}

// Returns why a party may not be signed in now.
pub fn entry_obstacles(db: State, party_id: Str, party: Party, now: Moment) -> List<Obstacle> {
  claim result.is_empty() == may_go_in(db, party_id, party, now)

  var obstacles = List<Obstacle>()
  for done, step in party.route {
    invariant obstacles.is_empty()
      == party.route[..done].all(it => is_passable(db, party_id, party.plan.to_rig, it))

    obstacles += step_obstacles(db, party_id, party.plan.to_rig, step)
  }

  led = parties_where(
    db,
    other => other.is_underground() and other.leader_id == party.leader_id,
    except: party_id,
  )
  if led.first() is some(other) { obstacles.push(:leader_below(other.name)) }
  if party.plan.due_out <= now { obstacles.push(:time_passed) }
  if party.plan.due_out > now + longest_trip { obstacles.push(:time_too_far) }
  obstacles
}

// Returns why a party may not pass one place on its way.
pub fn step_obstacles(db: State, party_id: Str, to_rig: [Text], step: Str) -> List<Obstacle> {
  claim result.is_empty() == is_passable(db, party_id, to_rig, step)

  var obstacles = rival_approvals(db, party_id, step)
  if db.places.get(step)?.unroped_since is not none and not to_rig.has(step) {
    obstacles.push(:no_rope(rope_name(db, step)))
  }

  obstacles
}

fn rival_approvals(db: State, party_id: Str, rope: Str) -> List<Obstacle> {
  claim result.is_empty() == is_open(db, party_id, rope)

  rivals = parties_where(db, other => other.approved.has(rope), except: party_id)
  rivals.map(rival => Obstacle.approved_for(rope_name(db, rope), rival.name))
}

// ## The words that the claims use

pub spec fn may_come_out(db: State, party_id: Str, rope: Str) -> Bool {
  is_unneeded(db, party_id, rope) and is_open(db, party_id, rope)
}

pub spec fn may_go_in(db: State, party_id: Str, party: Party, now: Moment) -> Bool {
  party.route.all(step => is_passable(db, party_id, party.plan.to_rig, step))
    and is_on_surface(db, party_id, party.leader_id)
    and now < party.plan.due_out <= now + 168h
}

// What "Approve their own ropes" stands for.
pub spec fn offered(db: State, party_id: Str, party: Party) -> [Text] {
  party.route.filter(rope => is_offered(db, party_id, party, rope))
}

pub spec fn is_offered(db: State, party_id: Str, party: Party, rope: Str) -> Bool {
  db.places.row(rope)?.details.drop is not none
    and db.places.row(rope)?.unroped_since is not none
    and party.plan.to_rig.has(rope)
    and party.plan.to_remove.has(rope)
    and not party.approved.has(rope)
    and may_come_out(db, party_id, rope)
}

// No other party is underground beyond this rope.
spec fn is_unneeded(db: State, party_id: Str, rope: Str) -> Bool {
  every id: Text {
    if id != party_id and db.parties.row(id) is some(other) {
      other.went_in is none or not other.route.has(rope)
    }
  }
}

// No other party may bring this rope out.
spec fn is_open(db: State, party_id: Str, rope: Str) -> Bool {
  every id: Text {
    if id != party_id and db.parties.row(id) is some(other) { not other.approved.has(rope) }
  }
}

spec fn is_passable(db: State, party_id: Str, to_rig: [Text], step: Str) -> Bool {
  is_open(db, party_id, step) and (db.places.row(step)?.unroped_since is none or to_rig.has(step))
}

spec fn is_on_surface(db: State, party_id: Str, leader_id: Str) -> Bool {
  every id: Text {
    if id != party_id and db.parties.row(id) is some(other) {
      other.went_in is none or other.leader_id != leader_id
    }
  }
}
