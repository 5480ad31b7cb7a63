// These tests break each rule on purpose. The mutations never do, so nothing else would notice if a
// rule were weakened or removed.
import ../share/cave { Details, Drop }
import ../share/entry { Event }
import ../share/party { Destinations, Plan }

// Two drops lead to the hall and then the sump. Ann plans to go to the hall, and Bo to the sump.
fn sample_state() -> State {
  var db = State {}
  db.places.insert("hall", below_drop(["hall"]))
  db.places.insert("sump", below_drop(["hall", "sump"]))
  db.parties.insert("a", party_of("ann", ["hall"]))
  db.parties.insert("b", party_of("bo", ["hall", "sump"]))
  db
}

fn below_drop(route: List<Text>) -> Place {
  Place { details: Details { name: "Somewhere", drop: Drop { name: "Pitch", meters: 9 } }, route }
}

// The party asks for every rope on its way.
fn party_of(leader_id: Str, way: List<Text>) -> Party {
  destination = way.last() else ""
  plan = Plan {
    name: "Cavers",
    destinations: [destination],
    due_out: Moment.epoch(),
    to_remove: way,
  }

  Party { leader_id, plan, route: way }
}

fn change(edit db: State, id: Str, make_edit: fn(edit Party)) {
  _ = db.parties.update(id, party => make_edit(edit party))
}

fn approve(edit db: State, id: Str, rope: Str) {
  party = db.parties.get(id) else panic("no such party")
  db.parties.put(id, Party { ..party, approved: [rope] })
}

fn sign_in(edit db: State, id: Str) {
  change(edit db, id, party => { party.went_in = Moment.epoch() })
}

fn log(edit db: State, event: Event, subject: Str) {
  entry = Entry { at: Moment.epoch(), author: "Con", event, subject, detail: "" }
  db.logbook.insert("{db.logbook.size()}", entry)
}

fn mark_out(edit db: State, id: Str) {
  db.parties.remove(id)
  log(edit db, :marked_out, "Cavers")
}

// Returns the name of the rule that stops this edit, or "" if none does. Con is the controller.
fn broken_rule(user_id: Str, before: State = sample_state(), make_edit: fn(edit State)) -> Text {
  role = if user_id == "con" { Role.controller } else { Role.member }
  var after = copy before, tx = saved_state.fake_tx(user_id, Moment.epoch(), role.rank())
  make_edit(edit after)
  saved_state.run_rules(before, after, edit tx)
  if tx.broken_rule is some(rule) { "{rule.text()}" } else { "" }
}

test "only a controller sets someone else's name" {
  expect broken_rule(each("ann", "con"), db => db.names.put("ann", "Ann")) == ""
  expect broken_rule("bo", db => db.names.put("ann", "Ann")).contains("someone else's name")
}

test "nobody is given a name that another account has" {
  var db = State {}
  for (id, name) in [("ann", "Ann"), ("sam", "Sam"), ("sam2", "Sam")] { db.names.put(id, name) }
  for id in ["ann", "new"] {
    expect broken_rule("con", db, after => after.names.put(id, " sam")).contains("another account")
    expect broken_rule("con", db, after => after.names.put(id, "Sammy")) == ""
  }

  expect broken_rule("con", db, after => after.names.put("sam2", "SAM")) == ""
  twins = broken_rule("con", db, after => {
    for id in ["ann", "new"] { after.names.put(id, "Cy") }
  })

  expect twins.contains("another account")
}

type Named = account | party | companion | place | drop

// The place is off every party's way, and its renaming is logged, as other rules ask.
fn give_name(edit db: State, named: Named, name: Str) {
  var dig = db.places.get("dig") else below_drop(["hall", "dig"])
  match named {
    :account => db.names.put("con", name)
    :party => change(edit db, "c", party => { party.plan.name = name })
    :companion => change(edit db, "c", party => { party.plan.companions = ["Eve", name] })
    :place => dig.details.name = name
    :drop => dig.details.drop = Drop { name, meters: 9 }
  }

  db.places.put("dig", dig)
  log(edit db, :renamed, dig.details.name)
}

test "no new name has a line break or turns text round, though a saved one may stay" {
  (named, name, rule) = (each(Named.all), each("\u{202e}oM", "Two\nlines"), "turns text round")
  var db = sample_state()
  db.parties.insert("c", party_of("con", ["hall"]))
  expect broken_rule("con", db, after => give_name(edit after, named, "Mo")) == ""
  expect broken_rule("con", db, after => give_name(edit after, named, name)).contains(rule)

  // Once it's saved, it can't be respelled, or copied to anything else.
  give_name(edit db, named, name)
  expect broken_rule("con", db, after => give_name(edit after, named, "{name} ")).contains(rule)
  for other in Named.all {
    broken = broken_rule("con", db, after => {
      give_name(edit after, other, name)
      change(edit after, "c", party => { party.plan.notes = "Changed." })
    })

    expect if other == named { broken == "" } else { broken.contains(rule) }
  }

  twinned = broken_rule("con", db, after => {
    change(edit after, "c", party => { party.plan.companions = [name, name] })
  })

  expect twinned.contains(rule)
}

test "only a controller changes the survey" {
  adit = Place { details: Details { name: "Adit" }, route: ["adit"] }
  expect broken_rule("con", db => db.places.put("adit", adit)) == ""
  expect broken_rule("ann", db => db.places.put("adit", adit)).contains("changes the survey")
}

test "a place's route follows on from its parent's" {
  rule = "follows on from its parent's"
  expect broken_rule("con", db => db.places.put("dig", below_drop(["hall", "sump", "dig"]))) == ""
  expect broken_rule("con", db => db.places.put("dig", below_drop(["sump", "dig"]))).contains(rule)
  expect broken_rule("con", db => db.places.put("dig", below_drop(["hall"]))).contains(rule)
  expect broken_rule("con", db => db.places.put("sump", below_drop(["sump"]))).contains(rule)
}

test "a place isn't removed from under another, even with nobody on the board" {
  var quiet = sample_state()
  for id in ["a", "b"] { quiet.parties.remove(id) }
  expect broken_rule("con", quiet, db => db.places.remove("sump")) == ""
  expect broken_rule("con", quiet, db => db.places.remove("hall")).contains("follows on")
}

test "the way to a party's destination doesn't change" {
  level = Place { details: Details { name: "Hall" }, route: ["hall"] }
  expect broken_rule("con", db => db.places.put("hall", level)).contains("doesn't change")
  expect broken_rule("con", db => db.places.remove("sump")).contains("doesn't change")
}

// Each differs from a sample place in one name, if only by its case.
const new_names: List<Details> = [
  Details { name: "SOMEWHERE", drop: Drop { name: "Pitch", meters: 9 } },
  Details { name: "Somewhere", drop: Drop { name: "PITCH", meters: 9 } },
]

fn correct(edit db: State, id: Str, details: Details) {
  _ = db.places.update(id, place => { place.details = details })
}

test "the places and drops on a party's way keep their names" {
  var db = sample_state()
  db.parties.remove("b")
  if each(true, false) { sign_in(edit db, "a") }
  (id, details) = (each("hall", "sump"), each(new_names))
  broken = broken_rule("con", db, after => {
    correct(edit after, id, details)
    log(edit after, :renamed, details.name)
  })

  expect if id == "hall" { broken.contains("keep their names") } else { broken == "" }
  deeper = Details { name: "Somewhere", drop: Drop { name: "Pitch", meters: 12 }, notes: "Wet." }
  expect broken_rule("con", db, after => correct(edit after, id, deeper)) == ""
}

test "a new name for a place or a drop is logged" {
  quiet = State { ..sample_state(), parties: store.Table() }
  details = each(new_names)
  expect broken_rule("con", quiet, db => correct(edit db, "hall", details)).contains("is logged")
}

test "a party's route is the way to its destination" {
  expect broken_rule("cy", db => db.parties.put("c", party_of("cy", ["hall", "sump"]))) == ""
  expect broken_rule("cy", db => db.parties.put("c", party_of("cy", ["sump"])))
    .contains("a party's route")
}

test "with several destinations, that's each place on the way to any, in the order first reached" {
  var db = sample_state()
  db.places.insert("dig", below_drop(["hall", "dig"]))
  db.places.insert("adit", below_drop(["adit"]))
  expect broken_by_way(db, ["sump", "dig"], ["hall", "sump", "dig"]) == ""
  expect broken_by_way(db, ["sump", "hall"], ["hall", "sump"]) == ""
  for broken in [
    broken_by_way(db, ["sump", "dig"], ["hall", "sump"]),
    broken_by_way(db, ["sump", "dig"], ["hall", "dig"]),
    broken_by_way(db, ["sump", "dig"], ["hall", "dig", "sump"]),
    broken_by_way(db, ["sump", "dig"], ["hall", "sump", "hall", "dig"]),
    broken_by_way(db, ["sump", "hall"], ["hall", "sump", "dig"]),
    broken_by_way(db, ["sump", "adit"], ["hall", "sump", "adit"]),
    broken_by_way(db, ["sump", "nowhere"], ["hall", "sump"]),
  ] {
    expect broken.contains("a party's route")
  }
}

fn broken_by_way(before: State, destinations: Destinations, way: List<Text>) -> Text {
  var party = party_of("cy", way)
  party.plan.destinations = destinations
  broken_rule("cy", before, db => db.parties.put("c", party))
}

test "only its leader writes a party's plan" {
  rule = "only its leader"
  deeper = party_of("ann", ["hall", "sump"])
  expect broken_rule("ann", db => db.parties.put("a", deeper)) == ""
  expect broken_rule(each("bo", "con"), db => db.parties.put(each("a", "c"), deeper)).contains(rule)
  expect broken_rule("bo", db => change(edit db, "a", party => { party.leader_id = "bo" }))
    .contains(rule)
}

test "no plan is added that gives its leader more than 10 waiting" {
  var db = sample_state()
  (leader, waiting) = (each("cy", "con"), each(9, 10, 12))
  for number in 0..=waiting { db.parties.insert("{number}", party_of(leader, ["hall"])) }
  sign_in(edit db, "0")
  broken = broken_rule(leader, db, after => after.parties.put("new", party_of(leader, ["hall"])))
  expect if waiting == 9 { broken == "" } else { broken.contains("more than 10 waiting") }
  deeper = party_of(leader, ["hall", "sump"])
  expect broken_rule(leader, db, after => after.parties.put("1", deeper)) == ""
}

test "only a controller approves a removal, signs a party in or marks it out" {
  var below = sample_state()
  sign_in(edit below, "a")
  user = each("ann", "bo", "con")
  for broken in [
    broken_rule(user, db => approve(edit db, "a", "hall")),
    broken_rule(user, db => sign_in(edit db, "a")),
    broken_rule(user, below, db => mark_out(edit db, "a")),
  ] {
    expect if user == "con" { broken == "" } else { broken.contains("only a controller approves") }
  }
}

test "a party's plan and approvals stand while it's underground" {
  var below = State { ..sample_state(), parties: store.Table() }
  below.parties.insert("c", party_of("con", ["hall"]))
  approve(edit below, "c", "hall")
  sign_in(edit below, "c")
  for broken in [
    broken_rule("con", below, db => change(edit db, "c", party => { party.approved = [] })),
    broken_rule("con", below, db => change(edit db, "c", party => { party.went_in = none })),
    broken_rule("con", below, db => change(edit db, "c", party => { party.plan.due_out += 1h })),
  ] {
    expect broken.contains("stand while it's underground")
  }
}

test "no removal is approved with another party beyond the rope" {
  var below = sample_state()
  sign_in(edit below, "a")
  expect broken_rule("con", below, db => approve(edit db, "b", "hall")).contains("no removal")
  expect broken_rule("con", below, db => approve(edit db, "b", "sump")) == ""
  expect broken_rule("con", below, db => approve(edit db, "a", "hall")) == ""
}

test "no party is signed in past a rope that another may remove, or approved for it too" {
  var approved = sample_state()
  approve(edit approved, "a", "hall")
  expect broken_rule("con", approved, db => sign_in(edit db, "b")).contains("no party is signed in")
  expect broken_rule("con", approved, db => sign_in(edit db, "a")) == ""
  expect broken_rule("con", approved, db => approve(edit db, "b", "hall"))
    .contains("one party at a")
}

test "no party is signed in past a bare drop that it won't rig" {
  var bare = sample_state()
  _ = bare.places.update("sump", place => { place.unroped_since = Moment.epoch() })
  expect broken_rule("con", bare, db => sign_in(edit db, "b")).contains("past a bare drop")
  expect broken_rule("con", bare, db => sign_in(edit db, "a")) == ""
  change(edit bare, "b", party => { party.plan.to_rig = ["sump"] })
  expect broken_rule("con", bare, db => sign_in(edit db, "b")) == ""
}

test "a rope is approved by hand, unless it's a party's own at its sign-in" {
  (is_bare, will_rig) = (each(true, false), each(true, false))
  var before = sample_state()
  if is_bare {
    _ = before.places.update("sump", place => {
      place.unroped_since = Moment.epoch()
      place.cut_off = []
    })
  }

  if will_rig {
    change(edit before, "b", party => { party.plan.to_rig = ["sump"] })
  }

  with_sign_in = broken_rule("con", before, db => {
    approve(edit db, "b", "sump")
    sign_in(edit db, "b")
  })

  expect with_sign_in.contains("approved by hand") == not is_bare
  expect (with_sign_in == "") == (is_bare and will_rig)
  expect broken_rule("con", before, db => approve(edit db, "b", "sump")) == ""

  both = Party { ..party_of("bo", ["hall", "sump"]), approved: ["hall", "sump"] }
  ready_made = Party { ..party_of("con", ["hall"]), approved: ["hall"] }
  expect broken_rule("con", db => db.parties.put("b", both)).contains("approved by hand")
  expect broken_rule("con", db => db.parties.put("c", ready_made)).contains("approved by hand")
}

test "nobody underground depends on a rope that another party may remove" {
  var unsafe = sample_state()
  approve(edit unsafe, "a", "hall")
  sign_in(edit unsafe, "b")
  expect broken_rule("ann", unsafe, db => db.names.put("ann", "Ann")).contains("nobody underground")
}

test "the logbook is never rewritten" {
  entry = Entry {
    at: Moment.epoch(),
    author: "Con",
    event: :signed_in,
    subject: "Cavers",
    detail: "",
  }

  var written = sample_state()
  written.logbook.insert("1", entry)
  expect broken_rule("con", db => db.logbook.put("1", entry)) == ""
  expect broken_rule("con", written, db => db.logbook.remove("1")).contains("never rewritten")
  altered = Entry { ..entry, author: "Ann" }
  expect broken_rule("con", written, db => db.logbook.put("1", altered)).contains("never rewritten")
}

test "only its owner changes an emergency contact" {
  anns = Private("ann", SavedContact { contact: Contact {} })
  expect broken_rule("ann", db => db.contacts.put("ann", anns)) == ""
  expect broken_rule(each("bo", "con"), db => db.contacts.put("ann", anns)).contains("its owner")
}

test "a party underground stays on the board until it's marked out" {
  var below = sample_state()
  sign_in(edit below, "a")
  log(edit below, :marked_out, "Cavers")  // An earlier trip's entry doesn't count.
  rule = "until it's marked out"
  expect broken_rule("con", below, db => mark_out(edit db, "a")) == ""
  expect broken_rule("con", below, db => db.parties.remove("b")) == ""
  expect broken_rule("con", below, db => db.parties.remove("a")).contains(rule)
  for (event, subject) in [(Event.canceled, "Cavers"), (:marked_out, "Others")] {
    broken = broken_rule("con", below, db => {
      db.parties.remove("a")
      log(edit db, event, subject)
    })

    expect broken.contains(rule)
  }
}

// ## News of ropes, and alarms

const alarm_rule = "follows the news of its rope"

// Both parties are underground, and Bo's carries a rope for each drop.
fn both_below() -> State {
  var db = sample_state()
  change(edit db, "b", party => { party.plan.to_rig = ["hall", "sump"] })
  for id in ["a", "b"] { sign_in(edit db, id) }
  db
}

fn lose(edit db: State, rope: Str, cut_off: List<Text>) {
  place = db.places.get(rope) else panic("no such place")
  db.places.put(rope, Place { ..place, unroped_since: Moment.epoch(), cut_off })
}

fn rig(edit db: State, rope: Str) {
  _ = db.places.update(rope, place => { place.unroped_since = none })
}

fn broken_by_report(before: State, drop_name: Str = "Pitch", make_edit: fn(edit State)) -> Text {
  broken_rule("con", before, db => {
    make_edit(edit db)
    log(edit db, :reported, drop_name)
  })
}

test "a rope only comes or goes by a report or a marking out, even with nobody below" {
  rule = "only comes or goes"
  expect broken_by_report(sample_state(), db => lose(edit db, "sump", [])) == ""
  expect broken_rule("con", db => lose(edit db, "sump", [])).contains(rule)

  var bare = sample_state()
  lose(edit bare, "sump", [])
  bare.places.insert("adit", Place { details: Details { name: "Somewhere" }, route: ["adit"] })
  expect broken_by_report(bare, db => rig(edit db, "sump")) == ""
  expect broken_rule("con", bare, db => rig(edit db, "sump")).contains(rule)
  expect broken_rule("con", bare, db => db.places.put("adit", below_drop(["adit"]))).contains(rule)
}

test "an alarm is raised only by news of its rope" {
  below = both_below()
  expect broken_by_report(below, db => lose(edit db, "sump", ["b"])) == ""
  expect broken_rule("con", below, db => lose(edit db, "sump", ["b"])).contains(alarm_rule)
  expect broken_by_report(below, "Other Pot", db => lose(edit db, "sump", ["b"]))
    .contains(alarm_rule)

  var bare = both_below()
  lose(edit bare, "sump", [])
  expect broken_by_report(bare, db => lose(edit db, "sump", ["b"])) == ""
  expect broken_rule("con", bare, db => lose(edit db, "sump", ["b"])).contains(alarm_rule)
}

test "a rope isn't lost without cutting off everyone beyond it" {
  expect broken_by_report(both_below(), db => lose(edit db, "hall", ["a", "b"])) == ""
  expect broken_by_report(both_below(), db => lose(edit db, "hall", ["a"])).contains(alarm_rule)
}

test "an alarm is ended only by news that its rope is in place" {
  var lost = both_below()
  lose(edit lost, "sump", ["b"])
  expect broken_by_report(lost, db => rig(edit db, "sump")) == ""
  expect broken_rule("con", lost, db => rig(edit db, "sump")).contains(alarm_rule)
  expect broken_by_report(lost, db => lose(edit db, "sump", [])).contains(alarm_rule)
}

test "a party that's marked out brings news only of the ropes on its way" {
  var lost = both_below()
  rope = each("hall", "sump")
  lose(edit lost, rope, ["a", "b"])
  broken = broken_rule("con", lost, db => {
    mark_out(edit db, "a")
    rig(edit db, rope)
  })

  expect if rope == "hall" { broken == "" } else { broken.contains(alarm_rule) }
}

test "a canceled plan brings no news" {
  var lost = sample_state()
  sign_in(edit lost, "b")
  lose(edit lost, "hall", ["b"])
  broken = broken_rule("con", lost, db => {
    db.parties.remove("a")
    rig(edit db, "hall")
  })

  expect broken.contains(alarm_rule)
}

test "a party isn't cut off by being signed in" {
  var bare = sample_state()
  change(edit bare, "b", party => { party.plan.to_rig = ["sump"] })
  lose(edit bare, "sump", ["b"])
  expect broken_rule("con", bare, db => sign_in(edit db, "b")).contains(alarm_rule)
  expect broken_by_report(bare, db => sign_in(edit db, "b")).contains(alarm_rule)
}
