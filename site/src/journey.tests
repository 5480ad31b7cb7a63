// Compares the steps with a slow model, which walks a generated cave by asking the way at each
// place.

// Place 0 is the entrance, and each of the others hangs from an earlier one.
data Spot { parent: u8, has_drop: Bool, rigging: Rigging, is_approved: Bool }

// The surface is -1.
fn parent_of(cave: [Spot], place: Int) -> Int {
  if place == 0 { -1 } else { Int(cave[place].parent) % place }
}

fn route_of(cave: [Spot], place: Int) -> List<Text> {
  if place < 0 { [] } else { route_of(cave, parent_of(cave, place)) + ["{place}"] }
}

// Goes further in if that leads to the goal, and otherwise goes back.
fn next_place(cave: [Spot], here: Int, goal: Int) -> Int {
  var place = goal
  while place >= 0 {
    if parent_of(cave, place) == here { return place }
    place = parent_of(cave, place)
  }

  parent_of(cave, here)
}

fn rope_of(cave: [Spot], place: Int) -> PartyRope {
  PartyRope {
    id: "{place}",
    name: "Pitch",
    meters: 9,
    removal: if cave[place].is_approved { :approved } else { :approvable([]) },
    rigging: cave[place].rigging,
  }
}

// Each place arrived at, and its turn if it's the destination then.
fn walk(cave: [Spot], destinations: [Int]) -> List<(Int, Int?)> {
  var arrivals = List<(Int, Int?)>(), here = -1
  for i, goal in destinations + [-1] {
    while here != goal {
      here = next_place(cave, here, goal)
      turn: Int? = if here == goal and goal >= 0 { i + 1 } else { none }
      arrivals.push((here, turn))
    }
  }

  arrivals
}

fn expected_order(spot: Spot, is_down: Bool, descents_so_far: Int, descents: Int) -> Order? {
  if spot.rigging is :missing { return :no_rope }
  if is_down {
    return if descents_so_far == 1 and spot.rigging is :carried { :rig } else { none }
  }

  if descents_so_far < descents { return :leave_for_later }
  if spot.is_approved { :bring_out } else { :leave_in }
}

test "in any cave, the steps are those of a party that asks the way" (
  cave: [Spot; 10],
  first: u8,
  others: [u8?; 5],
) {
  var destinations: List<Int> = [Int(first) % 10]
  for pick in others {
    if pick is some(n) and not destinations.has(Int(n) % 10) { destinations.push(Int(n) % 10) }
  }

  var ropes = List<PartyRope>()
  for place, spot in cave {
    if spot.has_drop { ropes.push(rope_of(cave, place)) }
  }

  routes = destinations.map(place => route_of(cave, place))
  listed = steps(routes, ropes)
  arrivals = walk(cave, destinations)
  expect listed.size == arrivals.size

  // A place's number is higher than its parent's, so a pair that rises is a move inward.
  pairs =
    List.filled_by(arrivals.size, i => (if i == 0 { -1 } else { arrivals[i - 1].0 }, arrivals[i].0))
  for i, step in listed {
    (from, to) = pairs[i]
    inner = max(from, to)
    descent = (min(from, to), inner)
    expect (step.move.arrival else "-1") == "{to}" and step.move.turn == arrivals[i].1
    expect step.move.passage == "{inner}" and step.move.is_inward == (to > from)
    expect step.is_first_arrival == (to >= 0 and not arrivals[..i].any(it => it.0 == to))
    expect climbed_again(routes).has("{inner}")
      == (pairs.count(it => it == (descent.1, descent.0)) > 1)
    if step.crossing is some(crossing) {
      so_far = pairs[..i + 1].count(it => it == descent)
      expect cave[inner].has_drop and crossing.rope == rope_of(cave, inner)
      expect crossing.order
        == expected_order(cave[inner], to > from, so_far, pairs.count(it => it == descent))
    } else {
      expect not cave[inner].has_drop
    }
  }
}
