// Finds the shortest way to fill an order. It sets each order's par, and gives the hints.
import ./bench { Bench, Move }
import ./bloom { Rings }
import ./order { is_right_in }
import ./position { Position }

// Every move that can be made, with each swap only once.
pub fn moves_on(bench: Bench) -> List<Move> {
  var swaps = List<Move>(), pours = List<Move>()
  for from in 0..bench.vases.size {
    for to in 0..bench.vases.size {
      if from < to { swaps.push(:swap(from, to)) }
      if bench.allows(:pour(from, to)) { pours.push(:pour(from, to)) }
    }
  }

  swaps + pours
}

// Each of these moves can be made in turn, and every bloom is right after the last.
pub spec fn fills(route: [Move], bench: Bench, wanted: [Rings]) -> Bool {
  first = route.first() else return is_right_in(bench.stems, wanted, 0)
  bench.after(first) is some(next) and fills(route[1..], next, wanted)
}

// Some run of just this many moves fills the order.
pub spec fn can_fill_in(moves: Int, bench: Bench, wanted: [Rings]) -> Bool {
  any route: List<Move> { route.size == moves and fills(route, bench, wanted) }
}

// No run of this many moves or fewer fills the order.
pub spec fn needs_more_than(moves: Int, bench: Bench, wanted: [Rings]) -> Bool {
  every fewer in 0..=moves { not can_fill_in(fewer, bench, wanted) }
}

// The search has explored as many positions as it was allowed to.
pub data OutOfEffort {}

// A search of one order. It remembers its dead ends, so one that ran out of effort can be given
// more and asked again, and it'll soon be back where it stopped.
pub type Search {
  wanted: List<Rings>,
  // How many more positions may be explored.
  pub effort: Int = 0,
  dead_ends: Set<Int> = Set(),
}

pub fn Search.new(wanted: [Rings]) -> Search { Search { wanted } }

// Gives none if there's no route of up to `max_moves`, or if it has explored `effort` positions
// without finding one.
pub fn shortest_route(bench: Bench, wanted: [Rings], max_moves: Size, effort: Int) -> List<Move>? {
  claim if result is some(route) { fills(route, bench, wanted) and route.size <= max_moves }
  claim if is_right_in(bench.stems, wanted, 0) { result is some(route) and route.is_empty() }

  var search = Search(wanted)
  search.effort = effort
  search.shortest_route(bench, max_moves) catch OutOfEffort(_) { none }
}

// Gives none if there's no route of up to `max_moves`.
pub fn Search.shortest_route(edit self, bench: Bench, max_moves: Size) -> List<Move>? {
  for moves in 0..=max_moves {
    position = Position(bench, @wanted, moves)
    if not @is_worth_trying(position) { continue }
    if @route_of(bench, position) is some(route) { return route }
  }

  none
}

fn Search.is_worth_trying(self, position: Position) -> Bool {
  position.has_time() and not @dead_ends.has(position.key()) and position.has_stock()
}

// Looks for a route of exactly as many moves as the position has left. The bench follows only the
// moves that are worth trying, so a route is one that the game's own rules have played.
fn Search.route_of(edit self, bench: Bench, position: Position) -> List<Move>? {
  if position.moves == 0 { return List<Move>() }
  if @effort <= 0 { fail OutOfEffort {} }

  @effort -= 1
  for move in moves_on(bench) {
    next = position.after(move)
    if not @is_worth_trying(next) { continue }
    moved = bench.after(move) else panic("moves_on gives only moves that can be made")
    if @route_of(moved, next) is some(rest) { return [move] + rest }
  }

  _ = @dead_ends.add(position.key())
  none
}
