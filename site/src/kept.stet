// A game as it's saved. Only its moves are, so the bench that comes back is one that they made.
import json { Json }
import ./bench { Move }
import ./catalog { Puzzle }
import ./game { Game, game_after }

const most_walk_ins = 20

// Of two walk-ins, the one with the higher turn was played later.
pub data KeptGame { moves: List<Move>, turn: Int = 0 }
KeptGame is Json { is_saved = true }

// Gives none if there's nothing to come back to.
pub fn to_keep(game: Game, turn: Int) -> KeptGame? {
  claim (result is none) == (game.moves.is_empty() or game.is_won())
  claim if result is some(kept) { kept.moves == game.moves and kept.turn == turn }

  if game.moves.is_empty() or game.is_won() { return none }
  KeptGame { moves: game.moves, turn }
}

// The game opens afresh unless every move that was kept can be played.
pub fn resumed(puzzle: Puzzle, kept: KeptGame?) -> Game {
  claim result.puzzle == puzzle
  claim result.moves.is_empty() or (result.moves == kept?.moves and not result.is_won())

  // An unfinished game comes back just as it was left, with every measure where it was.
  claim every left: Game {
    if left.puzzle == puzzle and left.moves == kept?.moves and not left.is_won() {
      result.moves == left.moves and result.bench == left.bench
    }
  }

  if kept is some(it) and game_after(puzzle, it.moves) is some(game) and not game.is_won() {
    return game
  }

  Game(puzzle)
}

// These take the turns of all the walk-ins that are kept.

// A turn that was damaged so that none can follow it is passed over.
pub fn next_turn(turns: [Int]) -> Int {
  claim every turn in turns { turn < result or turn == Int.max_value() }

  turns.filter_map(turn => turn.checked_add(1)).max() else 0
}

pub fn is_crowded_out(turn: Int, turns: [Int]) -> Bool {
  turns.count(other => other > turn) >= most_walk_ins
}
