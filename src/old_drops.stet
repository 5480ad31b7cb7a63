// A special case, for drops that were saved as bare before the app kept a list of who is cut off.
// Such a drop goes by the clock until its next news, as `Place.was_lost_behind` says.
import ./ropes
import ./safety { has_same_alarms, is_cut_off }
import ./state { State }

// Keeps such a drop from cutting off a party that's about to go in, as it would if the clock had
// been set back since its rope was lost.
pub fn spare_newcomer(edit db: State, newcomer_id: Str, way: [Text], now: Moment) {
  proved require db.parties.row(newcomer_id)?.went_in is none
  claim every rope in way {
    db.places.row(rope)?.was_lost_behind(newcomer_id, now) != true
  }

  claim has_same_alarms(old db, db)
  claim keeps_ropes_and_survey(old db, db)

  for done, step in way {
    invariant every rope in way[..done] {
      db.places.row(rope)?.was_lost_behind(newcomer_id, now) != true
    }

    invariant has_same_alarms(old db, db)
    invariant keeps_ropes_and_survey(old db, db)

    spare_at(edit db, step, newcomer_id, now)
  }
}

// If the clock would cut the newcomer off, the drop gets a list of those that it has cut off so
// far.
fn spare_at(edit db: State, id: Str, newcomer_id: Str, now: Moment) {
  proved require db.parties.row(newcomer_id)?.went_in is none
  claim db.places.row(id)?.was_lost_behind(newcomer_id, now) != true
  claim every party_id: Text {
    is_cut_off(db, party_id, id) == is_cut_off(old db, party_id, id)
  }

  claim db.places.row(id)?.unroped_since == (old db).places.row(id)?.unroped_since
  claim ropes.changes_only_standing(old db, db, id)

  var place = db.places.get(id) else return
  if not place.was_lost_behind(newcomer_id, now) { return }
  beyond = ropes.parties_beyond(db, id).map(party => copy party.id)
  cut_off =
    beyond.filter(party_id => place.was_lost_behind(party_id, db.parties.get(party_id)?.went_in))
  place.cut_off = cut_off
  db.places.put(id, place)
}

// ## The words that the claims use

spec fn keeps_ropes_and_survey(before: State, after: State) -> Bool {
  identical(after, State { ..before, places: after.places }) and every rope: Text {
    after.places.row(rope)?.route == before.places.row(rope)?.route
      and after.places.row(rope)?.details == before.places.row(rope)?.details
      and after.places.row(rope)?.unroped_since == before.places.row(rope)?.unroped_since
  }
}
