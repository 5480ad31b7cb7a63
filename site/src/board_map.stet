// The drawing of the cave, with the board's ropes and parties on it.
import ../../src/board { ListedParty }
import ../../src/ropes { Rope }
import ../../src/survey { SurveyedPlace }
import ./cave_map { CaveMap, Pin, RopeLook }
import ./trouble { is_in_trouble }

pub view BoardMap(
  places: [SurveyedPlace],
  ropes: [Rope],
  parties: [ListedParty] = [],
  lit: [Text] = [],
  on.pick: Text,
) {
  <CaveMap
    places={places}
    ropes={Map.of(ropes, rope => (copy rope.id, look_of(rope)))}
    pins={parties.flat_map(pins_for)}
    lit={lit}
    on.pick={on.pick(value)}
  />
}

pub fn look_of(rope: Rope) -> RopeLook {
  if rope.standing.unroped_since is not none { return :missing }
  if rope.approved_for is not none { return :leaving }
  if rope.needed_by.is_empty() { :rigged } else { :needed }
}

// A party has a pin at each destination, and they're numbered if it has several.
fn pins_for(party: ListedParty) -> List<Pin> {
  (name, destinations) = (party.terms.plan.name, party.terms.plan.destinations)
  List.filled_by(destinations.size, i => Pin {
    id: party.id,
    place_id: destinations[i],
    label: if destinations.size == 1 { Text(name) } else { "{i + 1}. {name}" },
    look: if party.status is :waiting {
      :waiting
    } else if is_in_trouble(party) {
      :alarm
    } else {
      :underground
    },
  })
}
