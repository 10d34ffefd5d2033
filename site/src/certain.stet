// Whether an order is certain, so that it no longer matters which moves are made.
import ./bench { Bench, Move }
import ./bloom { Rings }
import ./order { is_first_right_in }

// What's in the stems would fill the order in just this many moves if they drank only air, and no
// choice of moves could make that sooner, later or never.
pub spec fn is_certain_in(moves: Int, bench: Bench, wanted: [Rings]) -> Bool {
  is_first_right_in(bench.stems, wanted, moves)
    and (moves <= 0 or every move: Move {
      every later: Bench {
        if later.is_one_move_on(bench, move) { is_certain_in(moves - 1, later, wanted) }
      }
    })
}
