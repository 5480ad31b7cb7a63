// Which of the board's parties the page raises an alarm for.
import ../../src/board { ListedParty }

// Returns the ropes that a party underground needs, and that aren't there.
pub fn ropes_cutting_off(party: ListedParty) -> List<Text> {
  claim result.is_empty() == (party.status is :waiting or not lacks_a_rope(party))

  if party.status is :waiting { return [] }
  party.ropes.filter(rope => rope.rigging is :missing).map(rope => copy rope.name)
}

pub fn is_in_trouble(party: ListedParty) -> Bool {
  claim result == match party.status {
    :waiting => false
    :underground => lacks_a_rope(party)
    :overdue => true
  }

  party.status is :overdue or not ropes_cutting_off(party).is_empty()
}

spec fn lacks_a_rope(party: ListedParty) -> Bool {
  any rope in party.ropes { rope.rigging is :missing }
}
