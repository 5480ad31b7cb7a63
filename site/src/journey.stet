// Works out a trip's steps, from the surface to each destination in turn and back, and what the
// party is to do at each rope.
import ../../src/board { PartyRope, Rigging }

// A move along the passage between a place and the one before it. A passage goes by the id of its
// inner end, as its rope does.
pub data Move {
  passage: Text,
  is_inward: Bool,
  arrival: Text?,  // This is none for the surface.
  turn: Int?,      // If it reaches a destination in its turn, this says which, from 1.
}

pub type Order = rig | leave_for_later | leave_in | bring_out | no_rope

pub data Crossing { rope: PartyRope, order: Order? }

// `crossing` is none if the passage has no drop.
pub data Step { move: Move, is_first_arrival: Bool, crossing: Crossing? }

// `routes` are the destinations', in the order of visiting.
pub fn steps(routes: [List<Text>], ropes: [PartyRope]) -> List<Step> {
  claim strands_nobody(result)
  claim takes_only_approved(result, ropes)

  moves = moves_along(routes)
  List.filled_by(moves.size, at => step_at(moves, at, ropes))
}

// Returns the passages that the journey comes back along more than once.
pub fn climbed_again(routes: [List<Text>]) -> Set<Text> {
  var climbed = Set<Text>(), again = Set<Text>()
  for move in moves_along(routes) {
    if move.is_inward { continue }
    if climbed.has(move.passage) { again.add(move.passage) } else { climbed.add(move.passage) }
  }

  again
}

fn moves_along(routes: [List<Text>]) -> List<Move> {
  var moves = List<Move>(), here = List<Text>()
  for i, route in routes {
    moves += moves_between(here, route, i + 1)
    here = route
  }

  moves + moves_between(here, [], none)
}

// The cave has no loops, so the shortest path is back to where the two routes part, and in again.
fn moves_between(from: [Text], to: [Text], turn: Int?) -> List<Move> {
  var shared = 0, moves = List<Move>()
  while shared < min(from.size, to.size) and from[shared] == to[shared] { shared += 1 }
  for i in reverse shared..from.size {
    moves.push(Move { passage: from[i], is_inward: false, arrival: from[..i].last(), turn: none })
  }

  for id in to[shared..] {
    moves.push(Move { passage: id, is_inward: true, arrival: id, turn: none })
  }

  if not moves.is_empty() { moves[moves.size - 1].turn = turn }
  moves
}

fn step_at(moves: [Move], at: Int, ropes: [PartyRope]) -> Step {
  move = moves[at]
  is_first = not moves[..at].any(other => other.passage == move.passage)
  is_last = not moves[at + 1..].any(other => other.passage == move.passage)
  found: read PartyRope? = ropes.first_where(rope => rope.id == move.passage)
  crossing = found.map(rope => Crossing {
    rope,
    order: order_for(rope.rigging, move.is_inward, is_first, is_last, rope.removal is :approved),
  })

  Step { move, is_first_arrival: is_first, crossing }
}

// The first row that matches wins.
table order_for(
  rigging: Rigging,
  is_down: Bool,
  is_first: Bool,
  is_last: Bool,
  is_approved: Bool,
) -> Order? {
  :missing | _     | _    | _     | _     => :no_rope
  :carried | true  | true | _     | _     => :rig
  _        | true  | _    | _     | _     => none
  _        | false | _    | false | _     => :leave_for_later
  _        | false | _    | true  | true  => :bring_out
  _        | false | _    | true  | false => :leave_in
}

// ## The words that the claims use

// No step goes over a drop whose rope an earlier one brought out. So none is brought out twice.
spec fn strands_nobody(steps: [Step]) -> Bool {
  every i in 0..steps.size {
    every later in i + 1..steps.size {
      not brings_out(steps[i]) or steps[later].move.passage != steps[i].move.passage
    }
  }
}

// The rope is the one that the party has just climbed, and that's approved.
spec fn takes_only_approved(steps: [Step], ropes: [PartyRope]) -> Bool {
  every step in steps {
    if brings_out(step) {
      not step.move.is_inward
        and step.crossing?.rope.id == step.move.passage
        and any rope in ropes { rope.id == step.move.passage and rope.removal is :approved }
    }
  }
}

spec fn brings_out(step: Step) -> Bool {
  step.crossing is some(crossing) and crossing.order == some(Order.bring_out)
}
