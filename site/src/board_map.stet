// The drawing of the cave, with the board's ropes and parties on it.
import ../../src/board { ListedParty }
import ../../src/ropes { Rope }
import ../../src/survey { SurveyedPlace }
import ./cave_map { CaveMap, Pin, RopeLook }
import ./trouble { is_in_trouble }

pub view BoardMap(
  places: [SurveyedPlace],
  ropes: [Rope],
  parties: [ListedParty] = [],
  route: [Text] = [],
  on.pick: Text,
) {
  <CaveMap
    places={places}
    ropes={Map.of(ropes, rope => (copy rope.id, look_of(rope)))}
    pins={parties.map(pin_for)}
    route={route}
    on.pick={on.pick(value)}
  />
}

pub fn look_of(rope: Rope) -> RopeLook {
  if rope.standing.unroped_since is not none { return :missing }
  if rope.approved_for is not none { return :leaving }
  if rope.needed_by.is_empty() { :rigged } else { :needed }
}

fn pin_for(party: ListedParty) -> Pin {
  Pin {
    id: party.id,
    place_id: party.terms.plan.destination,
    label: party.terms.plan.name,
    look: if party.status is :waiting {
      :waiting
    } else if is_in_trouble(party) {
      :alarm
    } else {
      :underground
    },
  }
}
