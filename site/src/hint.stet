// Advice for a player who's stuck.
import ./bench { Move }
import ./game { Game }
import ./route { can_fill_in, fills, needs_more_than }
import ./solver { Search }

// It's enough for the opening position of every order.
pub const longest_route = 10

// `make` is the first of the fewest moves that fill the order from here. `go_back` is how many
// moves to undo, to reach the latest position that has a route.
pub type Hint = make(move: Move, moves_left: Int) | go_back(moves: Int)

// Works out the hint for one game, a little at a time.
pub type Florist { pub readonly game: Game, search: Search }
  claim @search.wanted == @game.puzzle.order.wanted() and @search.is_for(@game.bench)

pub fn Florist.new(take game: Game) -> Florist {
  claim result.game == game

  Florist { search: Search(game.bench, game.puzzle.order.wanted()), game }
}

// Gives none if the order has been filled. If it fails for lack of effort, the next call carries
// on.
pub fn Florist.advise(edit self, effort: Int) -> Hint? {
  spec game = old @game
  spec tickets = game.puzzle.order.wanted()
  claim @game == game
  claim if succeeds { (result is none) == game.is_won() }

  // The move begins a way of up to ten moves, and there's none shorter.
  claim if succeeds and result is some(:make(move, moves_left)) {
    moves_left <= 10
      and needs_more_than(moves_left - 1, game.bench, tickets)
      and any route: List<Move> {
        route.first() == move and route.size == moves_left and fills(route, game.bench, tickets)
      }
  }

  // The way back leads to a position that ten moves can fill, and passes over no other.
  claim if succeeds and result is some(:go_back(moves)) {
    latest = game.moves.size - moves
    1 <= moves <= game.moves.size
      and not needs_more_than(10, game.positions[latest], tickets)
      and every later in latest + 1..=game.moves.size {
        needs_more_than(10, game.positions[later], tickets)
      }
  }

  // A player who is ten moves or fewer from filling the order is never sent back.
  claim every route: List<Move> {
    if succeeds and route.size <= 10 and fills(route, game.bench, tickets) {
      result is not some(:go_back(_))
    }
  }

  @search.effort = effort
  for moves_made, bench in reverse @game.replay() {
    invariant @search.wanted == tickets and @search.is_for(game.bench)
    invariant every later in moves_made + 1..=game.moves.size {
      needs_more_than(10, game.positions[later], tickets)
    }

    route = @search.shortest_route(bench, longest_route) else continue
    if moves_made < @game.moves.size {
      prove can_fill_in(route.size, game.positions[moves_made], tickets)
      prove needs_more_than(10, game.bench, tickets)
      prove every way: List<Move> {
        if way.size <= 10 { not can_fill_in(way.size, game.bench, tickets) }
      }

      return :go_back(@game.moves.size - moves_made)
    }

    return :make(try route.first(), route.size)
  }

  panic("every order has a route from its opening position")
}
