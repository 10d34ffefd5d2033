// What it means to fill an order, and why the solver's short cuts lose no route. It's all for
// proofs.
import ./bench { Bench, Move }
import ./bloom { Rings }
import ./moves { has_every_move, is_listed }
import ./order { is_filled }
import ./position { Position, ends_as_the_bench_does, follows_the_bench, key_tells_all }
import ./stock { is_stocked }

// Each of these moves can be made in turn, and every bloom is right after the last.
pub spec fn fills(route: [Move], bench: Bench, wanted: [Rings]) -> Bool {
  first = route.first() else return is_filled(bench.stems, wanted)
  bench.after(first) is some(next) and fills(route[1..], next, wanted)
}

// Some run of just this many moves fills the order.
pub spec fn can_fill_in(moves: Int, bench: Bench, wanted: [Rings]) -> Bool {
  any route: List<Move> { route.size == moves and fills(route, bench, wanted) }
}

// No run of this many moves or fewer fills the order.
pub spec fn needs_more_than(moves: Int, bench: Bench, wanted: [Rings]) -> Bool {
  every fewer in 0..=moves { not can_fill_in(fewer, bench, wanted) }
}

pub spec fn is_dead_end(position: Position, wanted: [Rings]) -> Bool {
  every bench: Bench {
    if position.describes(bench, wanted) { not can_fill_in(position.moves, bench, wanted) }
  }
}

// No route from this position begins with this move.
pub spec fn leads_nowhere(position: Position, move: Move, wanted: [Rings]) -> Bool {
  every bench: Bench {
    every later: Bench {
      if position.describes(bench, wanted) and later.is_one_move_on(bench, move) {
        not can_fill_in(position.moves - 1, later, wanted)
      }
    }
  }
}

// No move makes up for a lack of time or of dye, and a filled order lacks neither.
pub proof fn shortage_is_dead_end(position: Position, wanted: [Rings]) {
  claim (position.has_time() and is_stocked(position.vases, position.stems))
    or is_dead_end(position, wanted)

  prove every bench: Bench {
    every route: List<Move> {
      if position.describes(bench, wanted)
          and route.size == position.moves
          and fills(route, bench, wanted) {
        position.has_time() and is_stocked(position.vases, position.stems)
      }
    }
  } by {
    route_rules_out_shortage(route, position, bench, wanted)
  }
}

proof fn route_rules_out_shortage(
  route: [Move],
  position: Position,
  bench: Bench,
  wanted: [Rings],
) {
  require position.describes(bench, wanted)
    and route.size == position.moves
    and fills(route, bench, wanted)
  claim position.has_time() and is_stocked(position.vases, position.stems)

  if route.first() is some(move) and bench.after(move) is some(later) {
    next = position.after(move)
    follows_the_bench(position, next, bench, later, move, wanted)
    route_rules_out_shortage(route[1..], next, later, wanted)
  }
}

pub proof fn move_to_dead_end(position: Position, move: Move, next: Position, wanted: [Rings]) {
  require next.is_one_move_on(position, move) and is_dead_end(next, wanted)
  claim leads_nowhere(position, move, wanted)

  prove every bench: Bench {
    every later: Bench {
      if position.describes(bench, wanted) and later.is_one_move_on(bench, move) {
        next.describes(later, wanted)
      }
    }
  } by {
    follows_the_bench(position, next, bench, later, move, wanted)
  }
}

pub proof fn no_move_is_left(position: Position, tried_on: Bench, moves: [Move], wanted: [Rings]) {
  require position.moves > 0
    and position.describes(tried_on, wanted)
    and has_every_move(moves, tried_on)
  require every move in moves { leads_nowhere(position, move, wanted) }
  claim is_dead_end(position, wanted)

  prove every bench: Bench {
    every route: List<Move> {
      if position.describes(bench, wanted) and route.size == position.moves {
        not fills(route, bench, wanted)
      }
    }
  } by {
    first_move_was_tried(route, position, bench, tried_on, moves, wanted)
  }
}

proof fn first_move_was_tried(
  route: List<Move>,
  position: Position,
  bench: Bench,
  tried_on: Bench,
  moves: [Move],
  wanted: [Rings],
) {
  require position.moves > 0
    and position.describes(tried_on, wanted)
    and has_every_move(moves, tried_on)
  require every move in moves { leads_nowhere(position, move, wanted) }
  require position.describes(bench, wanted) and route.size == position.moves
  claim not fills(route, bench, wanted)

  if bench.after(route[0]) is some(later) {
    is_listed(route[0], moves, bench, later)
    prove not can_fill_in(position.moves - 1, later, wanted)
  }
}

// Every position of the order that has this key is a dead end.
pub spec fn is_dead_key(key: Int, example: Bench, wanted: [Rings]) -> Bool {
  every position: Position {
    if position.digits() == key and position.is_set_out_like(example, wanted) {
      is_dead_end(position, wanted)
    }
  }
}

pub proof fn key_is_dead(dead_end: Position, example: Bench, wanted: [Rings]) {
  require is_dead_end(dead_end, wanted) and dead_end.is_set_out_like(example, wanted)
  claim is_dead_key(dead_end.digits(), example, wanted)

  prove every position: Position {
    if position.digits() == dead_end.digits() and position.is_set_out_like(example, wanted) {
      is_dead_end(position, wanted)
    }
  } by {
    key_tells_all(dead_end, position, example, wanted)
  }
}
