// Picks out some of the parties on the board.
import fields
import ../share/party { Party }
import ./state { State }

pub data PartyName { key id: Text, name: Text }

pub PartyName is fields.Fields

// Returns the parties that pass the test, oldest plan first. `except` is the id of one to leave
// out.
pub fn parties_where(
  db: State,
  is_wanted: readonly fn(Party) -> Bool,
  except: Str? = none,
) -> List<PartyName> {
  claim every named in result { is_picked(db, named.id, is_wanted, except) }
  claim every id: Text {
    if is_picked(db, id, is_wanted, except) { result.any(named => named.id == id) }
  }

  claim result.is_empty() == every id: Text { not is_picked(db, id, is_wanted, except) }

  var found = List<PartyName>()
  ids = db.parties.all().keys()
  prove every id: Text {
    if db.parties.row(id) is not none { ids.has(id) }
  }

  for done, id in ids {
    invariant every named in found { is_picked(db, named.id, is_wanted, except) }
    invariant every seen in ids[..done] {
      if is_picked(db, seen, is_wanted, except) { found.any(named => named.id == seen) }
    }

    // The board asks this several times for each rope, so it doesn't copy the rows.
    _ = db.parties.read(id, party => {
      if id != except and is_wanted(party) { found.push(PartyName { id, name: party.plan.name }) }
    })
  }

  found
}

// ## The words that the claims use

spec fn is_picked(db: State, id: Str, is_wanted: readonly fn(Party) -> Bool, except: Str?) -> Bool {
  id != except and db.parties.row(id) is some(party) and is_wanted(party)
}
