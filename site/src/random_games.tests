// Random games, played side by side on the real bench and the plain model's.
import random
import ./catalog { Customer, puzzle_for }
import ./game { Game }
import ./model { Model }
import ./moves { moves_on }

// Calls `check` at each position.
pub fn in_random_games(customer: Customer, games: Int, check: fn(Game, Model)) {
  puzzle = puzzle_for(customer) else panic("missing")
  var rng = random.new(1)
  for _ in 0..games {
    var game = Game(puzzle), model = Model(puzzle.order)
    check(game, model)
    while game.outlook() is not (:won | :dry) and game.moves.size < 14 {
      may_pour = rng.chance(0.3)
      moves = moves_on(game.bench).filter(it => may_pour or it is :swap(_, _))
      move = rng.choice(moves) else panic("there's always a swap")
      expect game.play(move)
      model = model.after(move) else panic("the model refuses a move")
      check(game, model)
    }
  }
}
