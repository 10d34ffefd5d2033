// Advice for a player who's stuck.
import ./bench { Move }
import ./game { Game }
import ./solver { fills, needs_more_than, shortest_route }

// It's enough for the opening position of every order.
pub const longest_route = 10

// `make` is the first of the fewest moves that fill the order from here. `go_back` is how many
// moves to undo, to reach the latest position that has a route.
pub type Hint = make(move: Move, moves_left: Int) | go_back(moves: Int)

// Gives none if the order has been filled.
pub fn hint_for(game: Game) -> Hint? {
  spec tickets = game.puzzle.order.wanted()
  claim (result is none) == game.is_won()

  // The move begins a way of up to ten moves, and there's none shorter.
  claim if result is some(:make(move, moves_left)) {
    moves_left <= 10
      and needs_more_than(moves_left - 1, game.bench, tickets)
      and any route: List<Move> {
        route.first() == move and route.size == moves_left and fills(route, game.bench, tickets)
      }
  }

  // The way back leads to a position that ten moves can fill, and passes over no other.
  claim if result is some(:go_back(moves)) {
    latest = game.moves.size - moves
    1 <= moves <= game.moves.size
      and not needs_more_than(10, game.positions[latest], tickets)
      and every later in latest + 1..=game.moves.size {
        needs_more_than(10, game.positions[later], tickets)
      }
  }

  // A player who is ten moves or fewer from filling the order is never sent back.
  claim every route: List<Move> {
    if route.size <= 10 and fills(route, game.bench, tickets) { result is not some(:go_back(_)) }
  }

  wanted = game.puzzle.order.wanted()
  for moves_made, bench in reverse game.replay() {
    route = shortest_route(bench, wanted, longest_route, Int.max_value()) else continue
    if moves_made < game.moves.size { return :go_back(game.moves.size - moves_made) }
    return :make(try route.first(), route.size)
  }

  panic("every order has a route from its opening position")
}
