// The unfinished games that the browser keeps. Each has a key of its own, so that tabs on different
// orders never write over each other, and a game that's damaged takes nothing else with it.
import json
import ./catalog { Customer, Puzzle }
import ./game { Game }
import ./kept { KeptGame, resumed, to_keep }

const prefix = "carnations.game."

table key_of(customer: Customer) -> Text {
  :booked(number)  => "{prefix}order.{number}"
  :walk_in(number) => "{prefix}walk-in.{number}"
}

fn read(key: Str) -> KeptGame? { json.try_decode<KeptGame>(try Storage.get(:local, key)) }

pub fn take_down(puzzle: Puzzle) -> Game { resumed(puzzle, read(key_of(puzzle.customer))) }

// If the browser won't save it, play goes on.
pub fn keep(game: Game) {
  text = to_keep(game, 0).map(kept => json.encode(kept))
  _ = Storage.set(:local, key_of(game.puzzle.customer), text)
}
