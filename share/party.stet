// A party is on the board from when its leader saves a plan until it's marked out or canceled.
import server/store
import ./cave { Name, Notes }

pub type Companions = List<Name> where it.size <= 30, "List up to 30 companions."

pub const max_destinations = 6
pub const one_entrance = "All of a trip's destinations have to be reached from the same entrance."

// The ids of places, in the order of visiting.
pub type Destinations = List<Text>
  where 1 <= it.size <= max_destinations, "Choose from one to six destinations.",
    Set.of(it).size == it.size, "A place can only be listed once."

// What a leader writes down before descending.
pub data Plan {
  name: Name,
  companions: Companions = [],
  destinations: Destinations,
  due_out: Moment,
  to_remove: List<Text> = [],  // The ropes that they'd like to bring out.
  to_rig: List<Text> = [],     // The drops that they'll carry a rope for.
  notes: Notes = "",
}

pub Plan is store.Row {
  version = 2

  fn upgrade(take old: PlanV1) -> Plan {
    Plan {
      name: old.name,
      companions: old.companions,
      destinations: [old.destination],
      due_out: old.due_out,
      to_remove: old.to_remove,
      to_rig: old.to_rig,
      notes: old.notes,
    }
  }
}

// A Plan as it was saved when it had one destination.
data PlanV1 {
  name: Name,
  companions: Companions = [],
  destination: Text,
  due_out: Moment,
  to_remove: List<Text> = [],
  to_rig: List<Text> = [],
  notes: Notes = "",
}

pub PlanV1 is store.Row

pub data Party {
  leader_id: Text,
  plan: Plan,

  // This is the party's way, under the name that it was first saved by. It branches, so it says
  // which places the party passes, and can't be walked in order.
  route: List<Text>,
  approved: List<Text> = [],  // The ropes that they may bring out.
  went_in: Moment? = none,
} where approved.all(rope => plan.to_remove.has(rope) and route.has(rope))

pub fn Party.is_underground(self) -> Bool { @went_in is not none }
