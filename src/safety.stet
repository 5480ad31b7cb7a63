// What it means for the board to be safe and the cave to be mapped, and the lemmas about that. The
// claims use these words, and none of this runs. The checks that do run are in rules.stet.
import ./rules { footing, may_remove }
import ./state { State }

// ## Ropes

pub spec fn is_safe(db: State) -> Bool {
  every id: Text { has_way_home(db, id) }
}

pub spec fn has_way_home(db: State, id: Str) -> Bool {
  every other_id: Text {
    if other_id != id
        and db.parties.row(id) is some(below)
        and below.went_in is not none
        and db.parties.row(other_id) is some(other) {
      every rope in other.approved { not below.route.has(rope) }
    }
  }
}

pub proof fn a_new_board_is_safe() { claim is_safe(State {}) }

// This says the same by the survey and the plan, and not by the way that's saved with the party.
pub proof fn every_branch_is_held(db: State, party_id: Str, other_id: Str) {
  require is_mapped(db) and is_safe(db) and other_id != party_id

  claim if db.parties.row(party_id) is some(below) and below.went_in is not none {
    every id in below.plan.destinations {
      db.places.row(id) is some(destination)
        and every rope in destination.route { not may_remove(db.parties.row(other_id), rope) }
    }
  }
}

// ## News of ropes, and being cut off

// Whether the saved rows have that party as cut off at that drop. `board.parties` claims to show
// just this.
pub spec fn is_cut_off(db: State, party_id: Str, rope: Str) -> Bool {
  footing(party_id, db.parties.row(party_id), rope, db.places.row(rope)) is :cut_off
}

pub spec fn has_same_alarms(before: State, after: State) -> Bool {
  every party_id: Text {
    every rope: Text {
      is_cut_off(after, party_id, rope) == is_cut_off(before, party_id, rope)
    }
  }
}

// This is the harm: an alarm that stops while its party is still below and the drop is still bare.
pub spec fn nobody_is_forgotten(before: State, after: State) -> Bool {
  every party_id: Text {
    every rope: Text {
      if is_cut_off(before, party_id, rope) and not is_cut_off(after, party_id, rope) {
        after.parties.row(party_id) is none
          or (after.places.row(rope) is some(place) and place.unroped_since is none)
      }
    }
  }
}

// ## The cave

// Every place's route is its parent's with itself on the end, and every party's way has just the
// places on its destinations' routes.
pub spec fn is_mapped(db: State) -> Bool {
  (every id: Text { follows_on(db, id) }) and every id: Text {
    if db.parties.row(id) is some(party) { covers_just(db, party.plan.destinations, party.route) }
  }
}

pub spec fn covers_just(db: State, destinations: [Text], way: [Text]) -> Bool {
  (every id in destinations {
    db.places.row(id) is some(place) and every step in place.route { way.has(step) }
  })
    and every step in way {
      any id in destinations { db.places.row(id) is some(place) and place.route.has(step) }
    }
}

spec fn follows_on(db: State, id: Str) -> Bool {
  place = db.places.row(id) else return true
  last = place.route.size - 1
  last >= 0
    and place.route[last] == id
    and (last == 0 or db.places.row(place.route[last - 1])?.route == place.route[..last])
}

pub spec fn no_place_moves(before: State, after: State) -> Bool {
  every id: Text {
    if before.places.row(id) is some(previous) and after.places.row(id) is some(place) {
      place.route == previous.route
    }
  }
}

pub proof fn a_new_cave_is_mapped() { claim is_mapped(State {}) }

// This is what lets a route stand for "beyond a rope". Each step of it is on the survey, and is
// reached by just the steps before it, so no route can skip a rope or take in one that's elsewhere.
pub proof fn routes_have_no_short_cuts(db: State, id: Str) {
  require is_mapped(db)

  claim if db.places.row(id) is some(place) {
    every i in 0..place.route.size { db.places.row(place.route[i])?.route == place.route[..i + 1] }
  }

  decreases db.places.row(id)?.route.size else 0

  place = db.places.row(id) else return

  // This route is its parent's with one more step, so the rest follows from the parent's.
  prove follows_on(db, id)
  if place.route.size > 1 {
    routes_have_no_short_cuts(db, place.route[place.route.size - 2])
  }
}

pub proof fn ways_stay_on_the_survey(db: State, party_id: Str) {
  require is_mapped(db)

  claim if db.parties.row(party_id) is some(party) {
    every step in party.route { db.places.row(step) is not none }
  }

  party = db.parties.row(party_id) else return
  prove every id in party.plan.destinations {
    db.places.row(id) is some(place)
      and every step in place.route { db.places.row(step) is not none }
  } by {
    routes_have_no_short_cuts(db, id)
  }
}
