// The surface board, as every member sees it.
import server/backend { Now, User }
import ../share/party { Party }
import ./access
import ./account
import ./clearance
import ./control { Terms }
import ./state { State }

pub type Status = waiting | underground | overdue

pub data ListedParty {
  key id: Text,
  terms: Terms,
  status: Status,
  leader: Text,
  destination: Text,
  route: List<Text>,
  holdups: List<Text>,  // Why it can't be signed in yet, if it's waiting.
  may_revise: Bool,
  may_cancel: Bool,
}

// The parties are in the order that they're due out.
pub data Board { parties: List<ListedParty> }

export query current(user: User, db: State, now: Now) -> Board {
  parties = db.parties.all().to_list().sorted_by(((_, party)) => party.plan.due_out)
  Board { parties: parties.map(((id, party)) => listed_party(db, user, id, party, now)) }
}

fn listed_party(db: State, user: User, id: Str, party: Party, now: Moment) -> ListedParty {
  obstacles = if party.is_underground() {
    List<clearance.Obstacle>()
  } else {
    clearance.entry_obstacles(db, id, party, now)
  }

  ListedParty {
    id,
    terms: Terms(id, party),
    status: status_of(party, now),
    leader: account.name_of(db, party.leader_id),
    destination: db.places.get(party.plan.destination)?.details.name else panic("a rule keeps it"),
    route: party.route,
    holdups: obstacles.map(obstacle => obstacle.explained()),
    may_revise: access.plan_refusal(user.id, user.role, party, :revise) is none,
    may_cancel: access.plan_refusal(user.id, user.role, party, :cancel) is none,
  }
}

fn status_of(party: Party, now: Moment) -> Status {
  claim (result is :overdue) == (party.went_in is not none and party.plan.due_out < now)

  if not party.is_underground() { return :waiting }
  if now > party.plan.due_out { :overdue } else { :underground }
}
