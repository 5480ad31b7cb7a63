// The cave is a tree of places. Each is reached from the one before it, on foot or down a drop.
// A drop and its rope go by the id of the place at their foot.
//
// A *route* is the one path from an entrance to a place. A *way* is several routes, merged.

// A form shows the message that follows each `where`.
pub type Name = Text
  where not it.is_blank() and it.char_count() <= 40, "Enter a name of up to 40 characters."

pub type Notes = Text where it.char_count() <= 500, "Keep the notes to 500 characters."
pub type Meters = Int where 1 <= it <= 999, "Enter a depth from 1 to 999 meters."

pub data Drop { name: Name, meters: Meters }

// What a surveyor writes down about a place. `drop` is none if it's reached on foot.
pub data Details { name: Name, drop: Drop? = none, notes: Notes = "" }

pub data Place {
  details: Details,

  // The ids of the places from an entrance up to and including this one. So a place is beyond a
  // rope exactly when its route has that rope's id.
  route: List<Text>,

  // This is none while the drop's rope is in place, and if there's no drop.
  unroped_since: Moment? = none,

  // While there's no rope, these are the ids of the parties that were underground beyond the drop
  // when it was last recorded as gone. Whatever makes a drop bare has to set this, since none
  // stands for a drop that has been bare since before the list was kept.
  cut_off: List<Text>? = none,

  // This goes up with each piece of news of the rope, even one that changes nothing else here.
  times_recorded: Int = 0,
}

// This is none for an entrance.
pub fn Place.parent_id(self) -> Text? {
  if @route.size < 2 { none } else { @route[@route.size - 2] }
}

// Whether the drop is bare, and was recorded so while that party was underground.
pub fn Place.was_lost_behind(self, party_id: Str, went_in: Moment?) -> Bool {
  (some(since), some(start)) = (@unroped_since, went_in) else return false
  match @cut_off {
    some(ids) => ids.has(party_id)
    none => since > start
  }
}

// Returns the way that has each place on any of the routes once, in the order first reached.
pub fn merge_routes(routes: [List<Text>]) -> List<Text> {
  claim result == merged(routes)

  var way = List<Text>()
  for route in routes { way += route.filter(step => not way.has(step)) }

  way
}

pub spec fn merged(routes: [List<Text>]) -> [Text] {
  claim every step: Text { result.has(step) == routes.any(route => route.has(step)) }

  last = routes.last() else return []
  earlier = merged(routes[..routes.size - 1])
  earlier + last.filter(step => not earlier.has(step))
}
