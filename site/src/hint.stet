// Advice for a player who's stuck.
import ./bench { Bench, Move }
import ./catalog { Puzzle }
import ./game { Game, game_after }
import ./route { can_fill_in, fills, needs_more_than }
import ./solver { OutOfEffort, Search }

// It's enough for the opening position of every order.
pub const longest_route = 10

// `make` is the first of the fewest moves that fill the order from here. `go_back` is how many
// moves to undo, to reach the latest position that has a route.
pub type Hint = make(move: Move, moves_left: Int) | go_back(moves: Int)

// Works out the hint for one game, a little at a time. On the page it lives in Wasm.
pub unique type Florist {
  game: Game,
  search: Search,
  // The game's positions, without the latest ones that have been found to have no route.
  positions: List<Bench>,
}
  claim @search.wanted == @game.puzzle.order.wanted() and @search.is_for(@game.bench)
  claim @positions.size <= @game.positions.size and @positions == @game.positions[..@positions.size]
  claim every later in @positions.size..=@game.moves.size {
    needs_more_than(longest_route, @game.positions[later], @search.wanted)
  }

// A Game can't be passed to Wasm, so the florist plays its moves again.
export fn Florist.new(puzzle: Puzzle, moves: [Move]) -> Florist {
  claim result.game.puzzle == puzzle and result.game.moves == moves
  claim every asked: Game {
    if asked.puzzle == puzzle and asked.moves == moves { result.game.bench == asked.bench }
  }

  game = game_after(puzzle, moves) else panic("these moves have been played")
  Florist { search: Search(game.bench, puzzle.order.wanted()), positions: game.replay(), game }
}

// Gives none if the order has been filled. If it fails for lack of effort, the next call carries
// on.
export fn Florist.advise(edit self, effort: Int) -> Hint? fails OutOfEffort {
  spec game = old @game
  spec tickets = game.puzzle.order.wanted()
  claim @game == game
  claim if succeeds { (result is none) == game.is_won() }

  // The move begins a way of up to ten moves, and there's none shorter.
  claim if succeeds and result is some(:make(move, moves_left)) {
    moves_left <= 10
      and needs_more_than(moves_left - 1, game.bench, tickets)
      and any route: List<Move> {
        route.first() == move and route.size == moves_left and fills(route, game.bench, tickets)
      }
  }

  // The way back leads to a position that ten moves can fill, and passes over no other.
  claim if succeeds and result is some(:go_back(moves)) {
    latest = game.moves.size - moves
    1 <= moves <= game.moves.size
      and not needs_more_than(10, game.positions[latest], tickets)
      and every later in latest + 1..=game.moves.size {
        needs_more_than(10, game.positions[later], tickets)
      }
  }

  // A player who is ten moves or fewer from filling the order is never sent back.
  claim every route: List<Move> {
    if succeeds and route.size <= 10 and fills(route, game.bench, tickets) {
      result is not some(:go_back(_))
    }
  }

  prove game.is_won() == fills(List<Move>(), game.bench, tickets)
  prove if game.is_won() { can_fill_in(0, game.bench, tickets) }
  @search.effort = effort
  while @positions.last() is some(bench) {
    invariant @search.wanted == tickets and @search.is_for(game.bench)

    if @search.shortest_route(bench, longest_route) is some(route) {
      moves_back = @game.moves.size + 1 - @positions.size
      if moves_back == 0 { return :make(try route.first(), route.size) }
      prove can_fill_in(route.size, game.positions[game.moves.size - moves_back], tickets)
      prove needs_more_than(10, game.bench, tickets)
      prove every way: List<Move> {
        if way.size <= 10 { not can_fill_in(way.size, game.bench, tickets) }
      }

      return :go_back(moves_back)
    }

    _ = @positions.pop()
  }

  panic("every order has a route from its opening position")
}
