// One attempt at a puzzle.
import ./bench { Bench, Move }
import ./catalog { Puzzle }
import ./order { is_filled, moves_until_right }

pub type Game {
  pub readonly puzzle: Puzzle,
  pub readonly bench: Bench,
  pub readonly moves: List<Move>,
}

pub fn Game.new(take puzzle: Puzzle) -> Game {
  Game { bench: puzzle.order.opening_bench(), puzzle, moves: [] }
}

pub fn Game.is_won(self) -> Bool { is_filled(@bench.stems, @puzzle.order.wanted()) }

// Returns false if the move can't be made, or if the order has already been filled.
pub fn Game.play(edit self, move: Move) -> Bool {
  // A move that's made counts once, and one that's refused costs nothing.
  claim if result { @moves == old @moves + [move] } else { identical(self, old self) }
  claim result == (not old @is_won() and old @bench.allows(move))

  if @is_won() or not @bench.play(move) { return false }
  @moves.push(move)
  true
}

// `certain` means that the order will be filled in that many moves, whichever they are.
pub type Outlook = won | certain(moves: Int) | dry | open

pub fn Game.outlook(self) -> Outlook {
  match moves_until_right(@bench.stems, @puzzle.order.wanted()) {
    some(0) => :won
    some(moves) => :certain(moves)
    none => if @bench.in_petals() == @bench.measures { :dry } else { :open }
  }
}
