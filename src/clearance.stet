// Works out whether a rope may come out and whether a party may go in. The controller's mutations
// and the board both ask here, so the board shows just what the server would decide.
import ../share/party { Party }
import ./state { State }

// A mistyped date would keep a party from ever being overdue.
const longest_trip = 168h

// Each case has the names to tell people, and not ids.
pub type Obstacle =
  | party_beyond(rope: Text, party: Text)
  | approved_for(rope: Text, party: Text)
  | no_rope(drop: Text)
  | leader_below(party: Text)
  | time_passed
  | time_too_far

pub fn Obstacle.explained(self) -> Text {
  match self {
    :party_beyond(rope, party) =>
      "{party} is underground beyond {rope}, and needs its rope to get out."
    :approved_for(rope, party) => "{party} has approval to bring out the rope on {rope}."
    :no_rope(drop) => "There's no rope on {drop}, and the plan doesn't include rigging it."
    :leader_below(party) => "The leader is still underground with {party}."
    :time_passed => "The time out has already passed, so the leader needs to set a new one."
    :time_too_far => "The time out is over a week away."
  }
}

// Returns why a party may not be approved to bring a rope out.
pub fn removal_obstacles(db: State, party_id: Str, rope: Str) -> List<Obstacle> {
  claim result.is_empty() == every id: Text {
    if id != party_id and db.parties.row(id) is some(other) {
      not (other.went_in is not none and other.route.has(rope)) and not other.approved.has(rope)
    }
  }

  beyond = others(db, party_id).filter(other => other.is_underground() and other.route.has(rope))
  beyond.map(other => Obstacle.party_beyond(rope_name(db, rope), other.plan.name))
    + rival_approvals(db, party_id, rope)
}

// Returns why a party may not be signed in now.
pub fn entry_obstacles(db: State, party_id: Str, party: Party, now: Moment) -> List<Obstacle> {
  var obstacles = party.route.flat_map(step => step_obstacles(db, party_id, party, step))
  for other in others(db, party_id) {
    if other.is_underground() and other.leader_id == party.leader_id {
      obstacles.push(:leader_below(other.plan.name))
    }
  }

  if party.plan.due_out <= now { obstacles.push(:time_passed) }
  if party.plan.due_out > now + longest_trip { obstacles.push(:time_too_far) }
  obstacles
}

fn step_obstacles(db: State, party_id: Str, party: Party, step: Str) -> List<Obstacle> {
  var obstacles = rival_approvals(db, party_id, step)
  if db.places.get(step)?.unroped_since is not none and not party.plan.to_rig.has(step) {
    obstacles.push(:no_rope(rope_name(db, step)))
  }

  obstacles
}

fn rival_approvals(db: State, party_id: Str, rope: Str) -> List<Obstacle> {
  rivals = others(db, party_id).filter(other => other.approved.has(rope))
  rivals.map(other => Obstacle.approved_for(rope_name(db, rope), other.plan.name))
}

fn others(db: State, party_id: Str) -> List<Party> {
  db.parties.all().to_list().filter(((id, _)) => id != party_id).map(((_, party)) => copy party)
}

pub fn rope_name(db: State, rope: Str) -> Text {
  db.places.get(rope)?.details.drop?.name else "an unknown drop"
}
