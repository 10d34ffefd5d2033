// What Undo and Redo count as a step: one move, or all the moves of one "Let it climb".
import extra/undo { History }
import ./bench { Move }
import ./game { Game }

pub fn play_a_step_each(edit game: Game, edit history: History<Game>, moves: [Move]) {
  for move in moves {
    history.record(game)
    _ = game.play(move)
  }
}

// Returns false if the order isn't certain.
pub fn climb_in_one_step(edit game: Game, edit history: History<Game>) -> Bool {
  claim result == ((old game).outlook() is :certain(_))
  claim if result { game.is_won() } else { identical((game, history), (old game, old history)) }

  // Undo gives back just the game before the press, and Redo then gives the one after it.
  claim if result and history.max_steps > 0 {
    identical(undone(game, history), old game) and identical(undone_and_redone(game, history), game)
  }

  before = copy game
  if not game.let_it_climb() { return false }
  history.record(before)
  true
}

// These two are only for that claim.
fn undone(take game: Game, take history: History<Game>) -> Game {
  history.undo(edit game)
  game
}

fn undone_and_redone(take game: Game, take history: History<Game>) -> Game {
  history.undo(edit game)
  history.redo(edit game)
  game
}

// Goes back to just after a move, so that Redo can still replay the later ones.
pub fn rewind(edit game: Game, edit history: History<Game>, move: Int) {
  moves = copy game.moves
  while game.moves.size > move and history.undo(edit game) {}

  // That move was in the middle of a climb, which has to be split up to stop there.
  if game.moves.size < move {
    play_a_step_each(edit game, edit history, moves[game.moves.size..])
    for _ in move..moves.size { history.undo(edit game) }
  }
}
