// The list of the moves that can be made on a bench, for whatever has to try them all.
import ./bench { Bench, Move }

// Every move that can be made, with each swap only once. A walk-in's order is made by choosing from
// this list, so listing them in another order would change the bouquets.
pub fn moves_on(bench: Bench) -> List<Move> {
  claim has_every_move(result, bench) and every move in result { bench.allows(move) }

  var swaps = List<Move>(), pours = List<Move>()
  for from in 0..bench.vases.size {
    for to in 0..bench.vases.size {
      invariant every move in swaps + pours { bench.allows(move) }
      invariant every earlier in 0..from {
        every other in 0..bench.vases.size { lists_both(swaps, pours, bench, earlier, other) }
      }

      if from < to { swaps.push(:swap(from, to)) }
      if bench.allows(:pour(from, to)) { pours.push(:pour(from, to)) }
    }
  }

  swaps + pours
}

spec fn lists_both(swaps: [Move], pours: [Move], bench: Bench, from: Size, to: Size) -> Bool {
  (from >= to or swaps.has(:swap(from, to)))
    and (not bench.allows(:pour(from, to)) or pours.has(:pour(from, to)))
}

pub spec fn has_every_move(moves: [Move], bench: Bench) -> Bool {
  every from in 0..bench.vases.size {
    every to in 0..bench.vases.size {
      (from >= to or moves.has(:swap(from, to)))
        and (not bench.allows(:pour(from, to)) or moves.has(:pour(from, to)))
    }
  }
}

// A swap is listed with its left vase first.
pub spec fn as_listed(move: Move) -> Move {
  if move is :swap(from, to) and from > to { :swap(to, from) } else { move }
}

// A swap is the same whichever vase is picked up, so the list misses no outcome.
pub proof fn is_listed(move: Move, moves: [Move], bench: Bench, later: Bench) {
  require has_every_move(moves, bench) and later.is_one_move_on(bench, move)
  claim moves.has(as_listed(move)) and later.is_one_move_on(bench, as_listed(move))
}
