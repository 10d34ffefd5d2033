// Advice for a player who's stuck.
import ./bench { Bench, Move }
import ./game { Game }
import ./solver { shortest_route }

// These keep a hint quick. They're enough for the opening position of every order.
const effort = 2500
const longest_route = 10

// `make` is the first of the fewest moves that fill the order from here. `go_back` is how many
// moves to undo, to reach the latest position from which a route was found.
pub type Hint = make(move: Move, moves_left: Int) | go_back(moves: Int)

// Gives none if the order has been filled.
pub fn hint_for(game: Game) -> Hint? {
  wanted = game.puzzle.order.wanted()
  for moves_made, bench in reverse positions_of(game) {
    route = shortest_route(bench, wanted, longest_route, effort) else continue
    if moves_made < game.moves.size { return :go_back(game.moves.size - moves_made) }
    return :make(try route.first(), route.size)
  }

  panic("every order has a route from its opening position")
}

fn positions_of(game: Game) -> List<Bench> {
  var bench = game.puzzle.order.opening_bench()
  var positions: List<Bench> = [bench]
  for move in game.moves {
    _ = bench.play(move)
    positions.push(bench)
  }

  positions
}
