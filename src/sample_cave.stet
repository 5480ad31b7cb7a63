// A made-up cave, for a club that wants to try the board before it enters its own survey.
import server/backend { Tx }
import ../share/cave { Details, Drop, Meters, Name, Notes, Place }
import ./state { State }

// `after` names the place before this one, which is earlier in the list.
data Sample { after: Text, details: Details }

fn walk(after: Str, name: Name, notes: Notes = "") -> Sample {
  Sample { after, details: Details { name, notes } }
}

fn descend(after: Str, drop_name: Name, meters: Meters, name: Name, notes: Notes = "") -> Sample {
  Sample { after, details: Details { name, drop: Drop { name: drop_name, meters }, notes } }
}

const samples: List<Sample> = [
  walk("", "Rowan Sink", notes: "The gate key hangs in the hut."),
  descend("Rowan Sink", "Entrance Shaft", 18, "Crossroads"),
  walk("Crossroads", "Sandy Crawl", notes: "Flat out for 60 m."),
  walk("Sandy Crawl", "Straw Gallery", notes: "Keep between the tapes."),
  descend("Straw Gallery", "Crystal Pot", 12, "The Grotto"),
  descend("Crossroads", "Big Pitch", 42, "Great Hall", notes: "There's a rebelay 15 m down."),
  walk("Great Hall", "Streamway", notes: "Floods within an hour of heavy rain."),
  descend("Streamway", "Wet Pitch", 15, "The Sump"),
  descend("Great Hall", "Blind Pot", 25, "The Dig", notes: "Loose boulders at the pitch head."),
]

pub fn add_to(edit db: State, edit tx: Tx) {
  var routes = Map<Text, List<Text>>()
  for sample in samples {
    id = tx.new_id()
    var route: List<Text> = routes.get(sample.after) else []
    route.push(id)
    db.places.insert(id, Place { details: sample.details, route })
    routes[sample.details.name] = route
  }
}
