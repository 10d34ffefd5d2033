// The sentences that tell the player how things stand.
import ./game { Game }
import ./glass { describe }

pub fn status(game: Game, held: Size?) -> Text {
  if held is some(place) {
    vase = game.bench.vases[place]
    if vase.level == 0 { return "This vase is empty. Swap it with another." }
    return "Holding {describe(vase)}. Swap it with another vase, or pour it in."
  }

  match game.outlook() {
    :won if game.moves.size <= game.puzzle.par =>
      "Filled in {game.moves.size} moves. It can't be done in fewer."
    :won => "Filled in {game.moves.size} moves. It can be done in {game.puzzle.par}."
    :certain(1) => "It's all on its way up. Any move will finish the order."
    :certain(moves) => "It's all on its way up. Any {moves} moves will finish the order."
    :dry => "Every drop has been drunk. Undo some moves, or start over."
    :open => "Pick up a vase."
  }
}
