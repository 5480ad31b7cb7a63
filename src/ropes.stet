// Which drops have a rope on them, and who depends on each.
import calls { Seen }
import fields
import server/backend { Tx, User }
import ../share/cave { Place }
import ./access
import ./logbook
import ./roles { Role }
import ./roster { PartyName, parties_where }
import ./safety { is_cut_off }
import ./state { State }
import ./survey

// What has been recorded of a rope. A report or a marking out is refused if this has changed since
// the controller saw it, or it could end an alarm that they knew nothing of.
pub data Standing { unroped_since: Moment?, times_recorded: Int }

fn Standing.new(place: Place) -> Standing {
  Standing { unroped_since: place.unroped_since, times_recorded: place.times_recorded }
}

pub fn standings_on(db: State, way: [Text]) -> List<Standing> {
  way.filter_map(step => Standing(try db.places.get(step)))
}

pub data Rope {
  key id: Text,
  name: Text,
  meters: Int,
  leads_to: Text,
  standing: Standing,
  needed_by: List<PartyName>,   // These are underground beyond it.
  awaited_by: List<PartyName>,  // These are on the surface, and plan to pass it.
  approved_for: PartyName?,
}

pub Standing is fields.Fields
pub Rope is fields.Fields

export query list(_user: User, db: State) -> List<Rope> {
  claim succeeds and every id: Text {
    if db.places.row(id)?.details.drop is not none { result.any(rope => rope.id == id) }
  }

  claim succeeds and every rope in result {
    db.places.row(rope.id) is some(place)
      and rope.standing.unroped_since == place.unroped_since
      and names_those_beyond(db, rope.id, rope.needed_by)
  }

  survey.in_order(db).filter_map(place => {
    (id, drop) = (place.id, try place.details.drop)
    Rope {
      id,
      name: drop.name,
      meters: drop.meters,
      leads_to: place.details.name,
      standing: Standing(survey.find(db, id)),
      needed_by: parties_beyond(db, id),
      awaited_by: parties_where(db, party => not party.is_underground() and party.route.has(id)),
      approved_for: parties_where(db, party => party.approved.has(id)).first(),
    }
  })
}

pub fn parties_beyond(db: State, rope: Str) -> List<PartyName> {
  claim names_those_beyond(db, rope, result)

  parties_where(db, party => party.is_underground() and party.route.has(rope))
}

// Records what someone has found at a drop. That's news and not permission, so it's accepted even
// if a party is beyond the rope.
export mutation report(
  edit db: State,
  edit tx: Tx,
  id: Text,
  seen: Seen<Standing>,
  is_in_place: Bool,
) {
  claim succeeds
    == (tx.role >= Role.controller.rank()
      and (old db).places.row(id) is some(saved)
      and saved.details.drop is not none
      and seen.value.unroped_since == saved.unroped_since
      and seen.value.times_recorded == saved.times_recorded)

  claim if succeeds { is_recorded(db, id, is_in_place) }
  claim db.places.differs_only_at(old db.places, id) and identical(db.parties, old db.parties)

  access.check_controller(tx, "record whether a rope is in place")
  place = survey.find(db, id)
  drop = place.details.drop else fail calls.invalid("There's no drop there.")
  seen.check_unchanged(Standing(place))
  record(edit db, id, is_in_place, tx.now)
  detail = if is_in_place { "The rope is in place." } else { "There's no rope." }
  logbook.write(edit db, edit tx, :reported, drop.name, detail)
}

pub fn record(edit db: State, id: Str, is_in_place: Bool, now: Moment) {
  claim if succeeds { is_recorded(db, id, is_in_place) }
  claim changes_only_standing(old db, db, id)

  // No screen that was drawn before this news is up to date after it.
  claim if succeeds {
    db.places.row(id)?.times_recorded == ((old db).places.row(id)?.times_recorded else 0) + 1
  }

  // News of one rope neither raises nor ends an alarm about another.
  claim every party_id: Text {
    every rope: Text {
      rope == id or is_cut_off(db, party_id, rope) == is_cut_off(old db, party_id, rope)
    }
  }

  var place = survey.find(db, id)
  place.unroped_since = if is_in_place { none } else { place.unroped_since else now }
  place.cut_off = if is_in_place { [] } else { parties_beyond(db, id).map(party => copy party.id) }
  place.times_recorded += 1
  db.places.put(id, place)
}

// ## The words that the claims use

// A rope that has gone cuts off everyone who is underground beyond it, whatever was known of it
// before, and one that's in place cuts off nobody.
pub spec fn is_recorded(db: State, rope: Str, is_in_place: Bool) -> Bool {
  db.places.row(rope) is some(place)
    and (place.unroped_since is none) == is_in_place
    and every party_id: Text {
      is_cut_off(db, party_id, rope) == (not is_in_place and is_beyond(db, party_id, rope))
    }
}

pub spec fn changes_only_standing(before: State, after: State, rope: Text) -> Bool {
  identical(after, State { ..before, places: after.places })
    and after.places.differs_only_at(before.places, rope)
    and after.places.row(rope)?.route == before.places.row(rope)?.route
    and after.places.row(rope)?.details == before.places.row(rope)?.details
}

spec fn is_beyond(db: State, party_id: Str, rope: Str) -> Bool {
  db.parties.row(party_id) is some(party) and party.went_in is not none and party.route.has(rope)
}

spec fn names_those_beyond(db: State, rope: Str, names: [PartyName]) -> Bool {
  (every named in names { is_beyond(db, named.id, rope) }) and every id: Text {
    if is_beyond(db, id, rope) { names.any(named => named.id == id) }
  }
}
