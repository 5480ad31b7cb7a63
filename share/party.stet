// A party is on the board from when its leader saves a plan until it's marked out or canceled.
import ./cave { Name, Notes }

pub type Companions = List<Name> where it.size <= 30, "List up to 30 companions."

// What a leader writes down before descending.
pub data Plan {
  name: Name,
  companions: Companions = [],
  destination: Text,
  due_out: Moment,
  to_remove: List<Text> = [],  // The ropes that they'd like to bring out.
  to_rig: List<Text> = [],     // The drops that they'll carry a rope for.
  notes: Notes = "",
}

pub data Party {
  leader_id: Text,
  plan: Plan,
  route: List<Text>,          // This is the destination's.
  approved: List<Text> = [],  // The ropes that they may bring out.
  went_in: Moment? = none,
} where approved.all(rope => plan.to_remove.has(rope) and route.has(rope))

pub fn Party.is_underground(self) -> Bool { @went_in is not none }
