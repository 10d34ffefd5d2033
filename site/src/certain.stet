// Whether an order is certain, so that it no longer matters which moves are made.
import ./bench { Bench, Move, has_one_outcome, rearranged }
import ./bloom { Rings }
import ./order { is_first_right_in, moves_until_right, stays_on_time }
import ./route { has_every_move }
import ./solver { moves_on }

// What's in the stems would fill the order in just this many moves if they drank only air, and no
// choice of moves could make that sooner, later or never.
pub spec fn is_certain_in(moves: Int, bench: Bench, wanted: [Rings]) -> Bool {
  is_first_right_in(bench.stems, wanted, moves)
    and (moves <= 0 or every move: Move {
      every later: Bench {
        if later.is_one_move_on(bench, move) { is_certain_in(moves - 1, later, wanted) }
      }
    })
}

// Tries every run of moves, but only for as long as a sip could still reach a bloom by the finish.
// That's as many moves as the finish is beyond the shortest stem's length, so it's three at most.
pub fn is_certain(moves: Size, bench: Bench, wanted: [Rings]) -> Bool {
  require wanted.size >= bench.stems.size
  claim result == is_certain_in(moves, bench, wanted)

  if moves_until_right(bench.stems, wanted) != moves { return false }
  if no_sip_can_arrive(moves, bench) {
    proof is_out_of_reach(moves, bench, wanted)
    return true
  }

  choices = moves_on(bench)
  for index, move in choices {
    invariant every tried in choices[..index] { leaves_certain(tried, moves - 1, bench, wanted) }

    next = bench.after(move) else panic("moves_on gives only moves that can be made")
    if not is_certain(moves - 1, next, wanted) { return false }
    prove every later: Bench {
      if later.is_one_move_on(bench, move) { later == next }
    } by {
      has_one_outcome(bench, move, later, next)
    }
  }

  prove every move: Move { leaves_certain(move, moves - 1, bench, wanted) } by {
    was_tried(move, choices, moves - 1, bench, wanted)
  }

  true
}

fn no_sip_can_arrive(moves: Size, bench: Bench) -> Bool {
  bench.stems.all(stem => moves <= stem.segments.size) or bench.vases.all(vase => vase.level == 0)
}

proof fn is_out_of_reach(moves: Size, bench: Bench, wanted: [Rings]) {
  require is_first_right_in(bench.stems, wanted, moves) and no_sip_can_arrive(moves, bench)
  claim is_certain_in(moves, bench, wanted)

  if moves > 0 {
    prove every move: Move {
      every later: Bench {
        if later.is_one_move_on(bench, move) { is_certain_in(moves - 1, later, wanted) }
      }
    } by {
      stays_on_time(bench.stems, later.stems, wanted, moves - 1)
      is_out_of_reach(moves - 1, later, wanted)
    }
  }
}

spec fn leaves_certain(move: Move, moves: Int, bench: Bench, wanted: [Rings]) -> Bool {
  every later: Bench {
    if later.is_one_move_on(bench, move) { is_certain_in(moves, later, wanted) }
  }
}

// A swap is the same whichever vase is picked up.
proof fn was_tried(move: Move, choices: [Move], moves: Int, bench: Bench, wanted: [Rings]) {
  require has_every_move(choices, bench)
  require every tried in choices { leaves_certain(tried, moves, bench, wanted) }
  claim leaves_certain(move, moves, bench, wanted)

  if bench.allows(move) {
    tried = if move is :swap(from, to) and from > to { Move.swap(to, from) } else { move }
    prove rearranged(bench.vases, tried) == rearranged(bench.vases, move)
    prove choices.has(tried)
  }
}
