// Finds the shortest way to fill an order. It sets each order's par, and gives the hints.
//
// A walk-in's order is passed over if it takes too much effort, so a new short cut here, or trying
// the moves in another order, would change the bouquets. invent needs the search just as it is.
import ./bench { Bench, Move }
import ./bloom { Rings }
import ./moves { moves_on }
import ./order { is_filled }
import ./position { Position, ends_as_the_bench_does, follows_the_bench }
import ./route {
  fills, is_dead_end, is_dead_key, key_is_dead, leads_nowhere, move_to_dead_end, needs_more_than,
  no_move_is_left, shortage_is_dead_end,
}
import ./stock { has_stock }

// The search has explored as many positions as it was allowed to.
pub data OutOfEffort {}

// A search of one order. It remembers its dead ends, so one that ran out of effort can be given
// more and asked again, and it'll soon be back where it stopped.
pub type Search {
  // Any one of the order's benches.
  example: ProofOnly<Bench>,
  pub readonly wanted: List<Rings>,
  // How many more positions may be explored.
  pub effort: Int = 0,
  dead_ends: Set<Int> = Set(),
}
  claim every key in @dead_ends { is_dead_key(key, @example, @wanted) }

pub fn Search.new(bench: Bench, wanted: [Rings]) -> Search {
  claim result.is_for(bench) and result.wanted == wanted

  Search { example: proof_only(bench), wanted }
}

pub spec fn Search.is_for(self, bench: Bench) -> Bool { bench.is_set_out_like(@example) }

// Gives none if there's no route of up to `max_moves`, or if it has explored `effort` positions
// without finding one.
pub fn shortest_route(bench: Bench, wanted: [Rings], max_moves: Size, effort: Int) -> List<Move>? {
  claim if result is some(route) { fills(route, bench, wanted) and route.size <= max_moves }
  claim if result is some(route) { needs_more_than(route.size - 1, bench, wanted) }
  claim if is_filled(bench.stems, wanted) { result is some(route) and route.is_empty() }

  var search = Search(bench, wanted)
  search.effort = effort
  search.shortest_route(bench, max_moves) catch OutOfEffort(_) { none }
}

// Gives none if there's no route of up to `max_moves`.
pub fn Search.shortest_route(edit self, bench: Bench, max_moves: Size) -> List<Move>? {
  proved require @is_for(bench)
  claim @wanted == old @wanted and @example == old @example
  claim if succeeds and result is some(route) {
    fills(route, bench, @wanted)
      and route.size <= max_moves
      and needs_more_than(route.size - 1, bench, @wanted)
  }

  claim if succeeds and result is none { needs_more_than(max_moves, bench, @wanted) }
  claim if is_filled(bench.stems, @wanted) {
    succeeds and result is some(route) and route.is_empty()
  }

  prove if is_filled(bench.stems, @wanted) { fills(List<Move>(), bench, @wanted) }
  for moves in 0..=max_moves {
    // So the first route that's found is a shortest one.
    invariant needs_more_than(moves - 1, bench, @wanted)

    position = Position(bench, @wanted, moves)
    if not @is_worth_trying(position) { continue }
    if @route_of(bench, position) is some(route) { return route }
  }

  none
}

fn Search.is_worth_trying(self, position: Position) -> Bool {
  proved require position.is_set_out_like(@example, @wanted)
  claim if result { position.has_time() } else { is_dead_end(position, @wanted) }

  proof shortage_is_dead_end(position, @wanted)
  position.has_time()
    and not @dead_ends.has(position.key())
    and has_stock(position.vases, position.stems)
}

// Looks for a route of exactly as many moves as the position has left. The bench follows only the
// moves that are worth trying, so a route is one that the game's own rules have played.
fn Search.route_of(edit self, bench: Bench, position: Position) -> List<Move>? {
  proved require @is_for(bench) and position.describes(bench, @wanted) and position.has_time()
  claim @wanted == old @wanted and @example == old @example
  claim if succeeds and result is some(route) {
    fills(route, bench, @wanted) and route.size == position.moves
  }

  claim if succeeds and result is none { is_dead_end(position, @wanted) }
  claim if position.moves == 0 { succeeds }

  if position.moves == 0 {
    // It has time, so the bench is filled.
    proof ends_as_the_bench_does(position, bench, @wanted)
    return List<Move>()
  }

  if @effort <= 0 { fail OutOfEffort {} }

  @effort -= 1
  moves = moves_on(bench)
  for index, move in moves {
    // Each move so far has led to a dead end.
    invariant every tried in moves[..index] { leads_nowhere(position, tried, @wanted) }

    next = position.after(move)
    if @is_worth_trying(next) {
      moved = bench.after(move) else panic("moves_on gives only moves that can be made")
      proof follows_the_bench(position, next, bench, moved, move, @wanted)
      if @route_of(moved, next) is some(rest) { return [move] + rest }
    }

    proof move_to_dead_end(position, move, next, @wanted)
  }

  proof no_move_is_left(position, bench, moves, @wanted)
  proof key_is_dead(position, @example, @wanted)
  _ = @dead_ends.add(position.key())
  none
}
