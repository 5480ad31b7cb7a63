// What a leader does before descending.
import calls { Edit, Seen }
import server/backend { Tx, User }
import ../share/cave
import ../share/party { Destinations, Party, Plan, one_entrance }
import ./access
import ./clearance
import ./logbook
import ./naming
import ./rules
import ./safety
import ./state { State }
import ./survey

// The board's work grows with the square of its plans, so one leader mustn't be able to fill it.
const max_waiting = 10

pub fn find(db: State, id: Str) -> Party {
  db.parties.get(id) else fail calls.not_found("That party is no longer on the board.")
}

// Returns a plan to the one person who may change it.
export query own(user: User, db: State, id: Text) -> Plan {
  party = find(db, id)
  access.check_plan(user.id, user.role, party, :revise)
  party.plan
}

// What would keep a party from being signed in, and its removals from being approved.
pub data Clashes { entry: List<Text>, removal: List<Text> }

// Checks a plan that's still being written. `party_id` is "" if it has never been saved.
export query clashes(
  _user: User,
  db: State,
  party_id: Text,
  destinations: Destinations,
  to_remove: List<Text>,
  to_rig: List<Text>,
) -> Clashes {
  way = way_to(db, destinations)
  wanted = way.filter(step => to_remove.has(step))
  Clashes {
    entry: clearance.explain(
      way.flat_map(step => clearance.step_obstacles(db, party_id, to_rig, step))
    ),
    removal: clearance.explain(
      wanted.flat_map(rope => clearance.removal_obstacles(db, party_id, rope))
    ),
  }
}

// Returns the new party's id.
export mutation add(edit db: State, edit tx: Tx, plan: Plan) -> Text {
  check_has_room(db, tx.user_id)
  naming.check_plain_for_party(plan)
  way = checked_way(db, plan, tx.now)
  id = tx.new_id()
  naming.check_free_for_party(db, id, plan.name)
  db.parties.insert(id, Party { leader_id: tx.user_id, plan, route: way })
  logbook.write(edit db, edit tx, :planned, plan.name, summary(db, plan))
  id
}

export mutation revise(edit db: State, edit tx: Tx, id: Text, change: Edit<Plan>) -> Plan {
  party = find(db, id)
  access.check_plan(tx.user_id, tx.role, party, :revise)
  plan = change.over(party.plan)
  naming.check_plain_for_party(plan, saved: party.plan)
  way = checked_way(db, plan, tx.now)
  naming.check_free_for_party(db, id, plan.name)
  var detail = summary(db, plan)
  if has_same_ropework(plan, party.plan) {
    db.parties.put(id, Party { ..party, plan, route: way })
  } else {
    db.parties.put(id, Party { ..party, plan, route: way, approved: [] })
    detail += logbook.sentence("No longer approved for", survey.rope_names(db, party.approved))
  }

  logbook.write(edit db, edit tx, :revised, plan.name, detail)
  plan
}

export mutation cancel(edit db: State, edit tx: Tx, id: Text, seen: Seen<Plan>) {
  party = find(db, id)
  access.check_plan(tx.user_id, tx.role, party, :cancel)
  seen.check_unchanged(party.plan)
  db.parties.remove(id)
  logbook.write(
    edit db,
    edit tx,
    :canceled,
    party.plan.name,
    "Was going to {destination_names(db, party.plan)}.",
  )
}

// Gives words such as "The Sump, then The Grotto".
pub fn destination_names(db: State, plan: Plan) -> Text {
  stops = plan.destinations.map(id => {
    db.places.get(id)?.details.name else panic("a destination stays on the survey")
  })

  stops.join(", then ")
}

fn summary(db: State, plan: Plan) -> Text {
  "To {destination_names(db, plan)}."
    + logbook.sentence("Will rig", survey.rope_names(db, plan.to_rig))
    + logbook.sentence("Asks to bring out", survey.rope_names(db, plan.to_remove))
}

fn check_has_room(db: State, leader_id: Str) {
  waiting = db.parties.count_by(it => it.waiting, leader_id)
  if waiting >= max_waiting {
    fail calls.invalid(
      "You have {waiting} plans waiting, and the limit is {max_waiting}. Cancel one first."
    )
  }
}

// These are the parts of a plan that a controller's approval rests on.
fn has_same_ropework(a: Plan, b: Plan) -> Bool {
  a.destinations.sorted() == b.destinations.sorted()
    and a.to_remove.sorted() == b.to_remove.sorted()
    and a.to_rig.sorted() == b.to_rig.sorted()
}

// Returns the way to the plan's destinations, or fails if the plan makes no sense. A clash with
// another party is no reason to fail, since it may be over by the time that this one sets off.
fn checked_way(db: State, plan: Plan, now: Moment) -> List<Text> {
  if plan.due_out <= now {
    fail calls.invalid("That time has already passed.", field: "due_out")
  }

  way = way_to(db, plan.destinations)
  drops = survey.drops_on(db, way)
  if not (is_choice_of(plan.to_remove, drops) and is_choice_of(plan.to_rig, drops)) {
    fail calls.invalid("Choose only from the ropes on the way to {destination_names(db, plan)}.")
  }

  way
}

fn way_to(db: State, destinations: Destinations) -> List<Text> {
  claim if succeeds { rules.is_way_to(db, destinations, result) }
  claim if succeeds { safety.covers_just(db, destinations, result) }

  routes = destinations.map(id => survey.find(db, id).route)
  if routes.any(route => route.first() != routes[0].first()) {
    fail calls.invalid(one_entrance, field: "destinations")
  }

  cave.merge_routes(routes)
}

fn is_choice_of(chosen: [Text], offered: [Text]) -> Bool {
  chosen.all(id => offered.has(id)) and Set.of(chosen).size == chosen.size
}
