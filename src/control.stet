// The controller's decisions. Mutations take effect one at a time, so of two that arrive together,
// the second is checked against the board as the first left it.
import calls { Seen }
import server/backend { Tx }
import ../share/party { Party, Plan }
import ./access
import ./account
import ./clearance { Obstacle }
import ./logbook
import ./old_drops
import ./plans
import ./roles { Role }
import ./ropes { Standing }
import ./safety
import ./state { State }
import ./survey

// A party as the controller saw it when they decided. Their screen may be out of date, so each
// decision is refused if any of this has changed since.
pub data Terms { id: Text, plan: Plan, approved: List<Text>, went_in: Moment? }

pub fn Terms.new(id: Str, party: Party) -> Terms {
  Terms { id, plan: party.plan, approved: party.approved, went_in: party.went_in }
}

export mutation approve(edit db: State, edit tx: Tx, seen: Seen<Terms>, rope: Text) {
  claim succeeds
    == (may_decide(old db, tx.role, seen.value)
      and (old db).parties.row(seen.value.id) is some(saved)
      and (saved.approved.has(rope)
        or (saved.plan.to_remove.has(rope)
          and saved.route.has(rope)
          and clearance.may_come_out(old db, seen.value.id, rope))))

  claim if succeeds { sets_approval(old db, db, seen.value.id, rope, true) }
  claim db.parties.differs_only_at(old db.parties, seen.value.id)

  access.check_controller(tx, "approve a removal")
  (id, party) = (seen.value.id, party_as_seen(db, seen))
  if party.approved.has(rope) { return }
  if not (party.plan.to_remove.has(rope) and party.route.has(rope)) {
    fail calls.invalid("{party.plan.name} hasn't asked to bring that rope out.")
  }

  check_clear("Not approved.", clearance.removal_obstacles(db, id, rope))
  db.parties.put(id, Party { ..party, approved: party.approved + [rope] })
  log_approval(edit db, edit tx, party, rope)
}

export mutation withdraw(edit db: State, edit tx: Tx, seen: Seen<Terms>, rope: Text) {
  claim succeeds
    == (may_decide(old db, tx.role, seen.value)
      and (seen.value.went_in is none or not seen.value.approved.has(rope)))

  claim if succeeds { sets_approval(old db, db, seen.value.id, rope, false) }

  access.check_controller(tx, "withdraw an approval")
  (id, party) = (seen.value.id, party_as_seen(db, seen))
  if not party.approved.has(rope) { return }
  if party.is_underground() {
    fail calls.invalid(
      "{party.plan.name} is underground and can't be told, so the approval stands."
    )
  }

  db.parties.put(id, Party { ..party, approved: party.approved.filter(other => other != rope) })
  detail = "Must leave in {survey.rope_name(db, rope)}."
  logbook.write(edit db, edit tx, :withdrawn, party.plan.name, detail)
}

// `own_ropes` are those that the briefing showed as approved by this press. It has none if the box
// was unticked or wasn't there.
export mutation sign_in(
  edit db: State,
  edit tx: Tx,
  seen: Seen<Terms>,
  // allow(unchecked-edit): a page from before the box sends none, and so approves nothing.
  own_ropes: Seen<List<Text>> = Seen.of([]),
) {
  claim succeeds
    == (may_decide(old db, tx.role, seen.value)
      and (old db).parties.row(seen.value.id) is some(saved)
      and saved.went_in is none
      and clearance.may_go_in(old db, seen.value.id, saved, tx.now)
      and (own_ropes.value.is_empty()
        or own_ropes.value == clearance.offered(old db, seen.value.id, saved)))

  claim if succeeds { db.parties.row(seen.value.id)?.went_in == tx.now }

  // It gives just the approvals that were shown, and none for a rope that's listed as in place.
  claim if succeeds {
    db.parties.row(seen.value.id)?.approved == seen.value.approved + own_ropes.value
  }

  claim if succeeds {
    every rope in own_ropes.value { (old db).places.row(rope)?.unroped_since is not none }
  }

  claim db.parties.differs_only_at(old db.parties, seen.value.id)
  claim safety.has_same_alarms(old db, db)

  access.check_controller(tx, "sign a party in")
  (id, party) = (seen.value.id, party_as_seen(db, seen))
  if party.is_underground() {
    fail calls.invalid("{party.plan.name} is already underground.")
  }

  check_clear("Not signed in.", clearance.entry_obstacles(db, id, party, tx.now))
  if not own_ropes.value.is_empty() {
    own_ropes.check_unchanged(clearance.own_ropes(db, id, party))
  }

  prove every other_id: Text {
    if other_id != id and db.parties.row(other_id) is some(other) {
      other.approved.all(rope => not party.route.has(rope))
    }
  }

  old_drops.spare_newcomer(edit db, id, party.route, tx.now)
  below = Party { ..party, approved: party.approved + own_ropes.value, went_in: tx.now }
  prove every rope in below.approved {
    party.approved.has(rope)
      or (party.plan.to_rig.has(rope) and (old db).places.row(rope)?.unroped_since is not none)
  }

  db.parties.put(id, below)
  for rope in own_ropes.value { log_approval(edit db, edit tx, party, rope) }
  log_departure(edit db, edit tx, below)
}

// `removed` and `rigged` are what the party says it did, which may not be what it planned. Even a
// removal that wasn't approved is recorded, so that the board can show who is cut off.
export mutation mark_out(
  edit db: State,
  edit tx: Tx,
  seen: Seen<Terms>,
  seen_ropes: Seen<List<Standing>>,
  removed: List<Text>,
  rigged: List<Text>,
) {
  // Any report that could be true is accepted, whoever it cuts off.
  claim succeeds
    == (may_decide(old db, tx.role, seen.value)
      and (old db).parties.row(seen.value.id) is some(saved)
      and saved.went_in is not none
      and seen_ropes.value == ropes.standings_on(old db, saved.route)
      and removed.all(rope => is_drop_on(old db, saved.route, rope))
      and rigged.all(
        rope => is_drop_on(old db, saved.route, rope)
          and saved.plan.to_rig.has(rope)
          and not removed.has(rope)
      ))

  claim if succeeds { db.parties.row(seen.value.id) is none }
  claim db.parties.differs_only_at(old db.parties, seen.value.id)
  claim if succeeds {
    every rope in removed { ropes.is_recorded(db, rope, false) }
  }

  claim if succeeds {
    every rope in rigged { ropes.is_recorded(db, rope, true) }
  }

  claim every rope: Text {
    removed.has(rope)
      or rigged.has(rope)
      or identical(db.places.row(rope), (old db).places.row(rope))
  }

  access.check_controller(tx, "mark a party out")
  (id, party) = (seen.value.id, party_as_seen(db, seen))
  if not party.is_underground() {
    fail calls.invalid("{party.plan.name} hasn't been signed in.")
  }

  seen_ropes.check_unchanged(ropes.standings_on(db, party.route))
  drops = survey.drops_on(db, party.route)
  check_could_be_true(drops, party.plan.to_rig, removed, rigged)
  record_ropework(edit db, drops, removed, rigged, tx.now)
  db.parties.remove(id)
  log_homecoming(edit db, edit tx, party, removed, rigged)
}

// `drops` are those on the party's way, and `carried` those that it took a rope for.
fn check_could_be_true(drops: [Text], carried: [Text], removed: [Text], rigged: [Text]) {
  if not removed.all(rope => drops.has(rope)) {
    fail calls.invalid("A party can only have removed ropes that were on its way.")
  }

  if not rigged.all(rope => drops.has(rope) and carried.has(rope) and not removed.has(rope)) {
    fail calls.invalid("A party can only have rigged ropes that it carried in and left behind.")
  }
}

// This goes through the drops, so that a rope that's named twice is only recorded once.
fn record_ropework(edit db: State, drops: [Text], removed: [Text], rigged: [Text], now: Moment) {
  for done, rope in drops {
    invariant identical(db, State { ..old db, places: db.places })
    invariant every step in drops[..done] {
      if removed.has(step) or rigged.has(step) { ropes.is_recorded(db, step, rigged.has(step)) }
    }

    invariant every step: Text {
      removed.has(step)
        or rigged.has(step)
        or identical(db.places.row(step), (old db).places.row(step))
    }

    invariant every step: Text {
      db.places.row(step)?.route == (old db).places.row(step)?.route
        and db.places.row(step)?.details == (old db).places.row(step)?.details
    }

    if removed.has(rope) or rigged.has(rope) { ropes.record(edit db, rope, rigged.has(rope), now) }
  }
}

fn party_as_seen(db: State, seen: Seen<Terms>) -> Party {
  party = plans.find(db, seen.value.id)
  seen.check_unchanged(Terms(seen.value.id, party))
  party
}

fn check_clear(verdict: Str, obstacles: [Obstacle]) {
  if obstacles.is_empty() { return }
  fail calls.invalid("{verdict} {clearance.explain(obstacles).join(" ")}")
}

// ## For the logbook

fn log_approval(edit db: State, edit tx: Tx, party: Party, rope: Str) {
  detail = "May bring out {survey.rope_name(db, rope)}."
  logbook.write(edit db, edit tx, :approved, party.plan.name, detail)
}

fn log_departure(edit db: State, edit tx: Tx, party: Party) {
  var people = account.name_of(db, party.leader_id)
  for name in party.plan.companions { people += ", {name}" }
  detail = "{people} went to {plans.destination_names(db, party.plan)}."
    + logbook.sentence("May bring out", survey.rope_names(db, party.approved))
  logbook.write(edit db, edit tx, :signed_in, party.plan.name, detail)
}

fn log_homecoming(edit db: State, edit tx: Tx, party: Party, removed: [Text], rigged: [Text]) {
  allowed = removed.filter(rope => party.approved.has(rope))
  unapproved = removed.filter(rope => not party.approved.has(rope))
  timing = if tx.now > party.plan.due_out { "Overdue." } else { "On time." }
  detail = timing
    + logbook.sentence("Brought out", survey.rope_names(db, allowed))
    + logbook.sentence("Without approval, brought out", survey.rope_names(db, unapproved))
    + logbook.sentence("Rigged", survey.rope_names(db, rigged))
  logbook.write(edit db, edit tx, :marked_out, party.plan.name, detail)
}

// ## The words that the claims use

// The caller is a controller, and the party is still as they saw it.
spec fn may_decide(db: State, rank: Int, seen: Terms) -> Bool {
  rank >= Role.controller.rank()
    and db.parties.row(seen.id) is some(party)
    and party.plan == seen.plan
    and party.approved == seen.approved
    and party.went_in == seen.went_in
}

// That party now has that answer for that rope, and every other approval is as it was.
spec fn sets_approval(before: State, after: State, party_id: Str, rope: Str, answer: Bool) -> Bool {
  is_approved(after, party_id, rope) == answer and every id: Text {
    every other: Text {
      (id == party_id and other == rope)
        or is_approved(after, id, other) == is_approved(before, id, other)
    }
  }
}

spec fn is_approved(db: State, party_id: Str, rope: Str) -> Bool {
  db.parties.row(party_id) is some(party) and party.approved.has(rope)
}

spec fn is_drop_on(db: State, way: [Text], rope: Str) -> Bool {
  way.has(rope) and db.places.row(rope)?.details.drop is not none
}
