// The map of the cave, which every member reads and the controllers keep.
import calls { Edit, Seen }
import server/backend { Tx, User }
import ../share/cave { Details, Place }
import ./access
import ./logbook
import ./naming
import ./sample_cave
import ./state { State }

// `depth` adds up the drops on its route, in meters.
pub data SurveyedPlace {
  key id: Text,
  parent_id: Text?,
  route: List<Text>,
  details: Details,
  depth: Int,
}

export query places(_user: User, db: State) -> List<SurveyedPlace> { in_order(db) }

// Lists each place straight before those that lie beyond it.
pub fn in_order(db: State) -> List<SurveyedPlace> {
  claim every id: Text {
    if db.places.row(id) is not none { result.any(listed => listed.id == id) }
  }

  claim every listed in result {
    db.places.row(listed.id) is some(place)
      and identical(listed.details, place.details)
      and listed.route == place.route
  }

  rows = db.places.all().to_list().sorted_by(((_, place)) => copy place.route)
  rows.map(((id, place)) => SurveyedPlace {
    id,
    parent_id: place.parent_id(),
    route: place.route,
    details: place.details,
    depth: place.route.sum(step => db.places.get(step)?.details.drop?.meters else 0),
  })
}

pub fn find(db: State, id: Str) -> Place {
  db.places.get(id) else fail calls.not_found("That place is no longer on the survey.")
}

pub fn drops_on(db: State, way: [Text]) -> List<Text> {
  way.filter(id => db.places.get(id)?.details.drop is not none)
}

pub fn rope_name(db: State, rope: Str) -> Text {
  db.places.get(rope)?.details.drop?.name else "an unknown drop"
}

pub fn rope_names(db: State, ropes: [Text]) -> List<Text> { ropes.map(rope => rope_name(db, rope)) }

// With no `parent_id`, this adds an entrance. It returns the new place's id.
export mutation add(edit db: State, edit tx: Tx, parent_id: Text?, details: Details) -> Text {
  access.check_controller(tx, "change the survey")
  naming.check_plain_for_place(details)
  id = tx.new_id()
  naming.check_free_for_place(db, id, details)
  var route = if parent_id is some(parent) { find(db, parent).route } else { List<Text>() }
  route.push(id)

  // Nobody should count on a rope until someone has said that it's there.
  unroped_since: Moment? = if details.drop is none { none } else { tx.now }
  db.places.insert(id, Place { details, route, unroped_since, cut_off: [] })
  id
}

export mutation correct(edit db: State, edit tx: Tx, id: Text, change: Edit<Details>) -> Details {
  access.check_controller(tx, "change the survey")
  var place = find(db, id)
  details = change.over(place.details)
  naming.check_plain_for_place(details, saved: place.details)
  renames = renames_between(place.details, details)
  if renames.first() is some(first) {
    check_not_in_use(db, id, first.was)
    detail = renames.map(it => "The {it.kind} {it.was} is now {it.now}.").join(" ")
    logbook.write(edit db, edit tx, :renamed, first.now, detail)
  }

  if (details.drop is none) != (place.details.drop is none) {
    check_not_in_use(db, id, place.details.name)
    place.unroped_since = if details.drop is none { none } else { tx.now }
    place.cut_off = []
  }

  // An older survey may have two names that match, which can't be mended while they're in use.
  if party_using(db, id) is none { naming.check_free_for_place(db, id, details) }
  place.details = details
  db.places.put(id, place)
  details
}

data Rename { kind: Text, was: Text, now: Text }

// Any change to a name counts, even of its case.
fn renames_between(before: Details, after: Details) -> List<Rename> {
  var renames = List<Rename>()
  if after.name != before.name {
    renames.push(Rename { kind: "place", was: before.name, now: after.name })
  }

  if before.drop is some(was) and after.drop is some(now) and now.name != was.name {
    renames.push(Rename { kind: "drop", was: was.name, now: now.name })
  }

  renames
}

export mutation remove(edit db: State, edit tx: Tx, id: Text, seen: Seen<Details>) {
  access.check_controller(tx, "change the survey")
  place = find(db, id)
  seen.check_unchanged(place.details)
  if db.places.all().to_list().any(((other_id, other)) => other_id != id and other.route.has(id)) {
    fail calls.invalid("Remove the places beyond {place.details.name} first.")
  }

  check_not_in_use(db, id, place.details.name)
  db.places.remove(id)
}

export mutation load_sample(edit db: State, edit tx: Tx) {
  access.check_controller(tx, "load the sample cave")
  if db.places.size() > 0 {
    fail calls.invalid("The sample cave only goes in an empty survey.")
  }

  sample_cave.add_to(edit db, edit tx)
}

// Returns the name of a party on the board whose way goes through that place.
fn party_using(db: State, id: Str) -> Text? {
  db.parties.all().values().first_where(party => party.route.has(id))?.plan.name
}

// `name` is the place's or its drop's.
fn check_not_in_use(db: State, id: Str, name: Str) {
  if party_using(db, id) is some(party) {
    fail calls.invalid(
      "{name} is on the route of {party}, so that has to wait until they're off the board."
    )
  }
}
