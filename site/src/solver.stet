// Finds the shortest way to fill an order. It sets each order's par, and gives the hints.
import ./bench { Bench, Move }
import ./bloom { Rings, ring_count, rings_after, rings_begun }
import ./dye { Dye }
import ./order { is_filled, is_right_in }

// Every move that can be made, with each swap only once.
pub fn moves_on(bench: Bench) -> List<Move> {
  var swaps = List<Move>(), pours = List<Move>()
  for from in 0..bench.vases.size {
    for to in 0..bench.vases.size {
      if from < to { swaps.push(:swap(from, to)) }
      if bench.allows(:pour(from, to)) { pours.push(:pour(from, to)) }
    }
  }

  swaps + pours
}

// Each of these moves can be made in turn, and every bloom is right after the last.
pub spec fn fills(route: [Move], bench: Bench, wanted: [Rings]) -> Bool {
  first = route.first() else return is_right_in(bench.stems, wanted, 0)
  bench.after(first) is some(next) and fills(route[1..], next, wanted)
}

// Some run of just this many moves fills the order.
pub spec fn can_fill_in(moves: Int, bench: Bench, wanted: [Rings]) -> Bool {
  any route: List<Move> { route.size == moves and fills(route, bench, wanted) }
}

// No run of this many moves or fewer fills the order.
pub spec fn needs_more_than(moves: Int, bench: Bench, wanted: [Rings]) -> Bool {
  every fewer in 0..=moves { not can_fill_in(fewer, bench, wanted) }
}

type Search {
  wanted: List<Rings>,
  // How many more positions may be explored.
  effort: Int,
  explored: Set<Text> = Set(),
}

// Gives none if there's no route of up to `max_moves`, or if it has explored `effort` positions
// without finding one.
pub fn shortest_route(bench: Bench, wanted: [Rings], max_moves: Size, effort: Int) -> List<Move>? {
  claim if result is some(route) { fills(route, bench, wanted) and route.size <= max_moves }
  claim if is_right_in(bench.stems, wanted, 0) { result is some(route) and route.is_empty() }

  var search = Search { wanted, effort }
  for moves in 0..=max_moves {
    if search.route_of(bench, moves) is some(route) { return route }
  }

  none
}

// Looks for a route of exactly this many moves.
fn Search.route_of(edit self, bench: Bench, moves: Size) -> List<Move>? {
  claim @wanted == old @wanted
  claim if result is some(route) { fills(route, bench, @wanted) and route.size == moves }
  claim if moves == 0 and is_right_in(bench.stems, @wanted, 0) { result is not none }

  if moves == 0 {
    return if is_filled(bench.stems, @wanted) { List<Move>() } else { none }
  }

  if @effort <= 0 or not could_fill(bench, @wanted, moves) { return none }
  if not @explored.add(position_key(bench, @wanted, moves)) { return none }

  @effort -= 1
  for move in moves_on(bench) {
    next = bench.after(move) else continue
    if @route_of(next, moves - 1) is some(rest) { return [move] + rest }
  }

  none
}

// False if some stem has too little time left, or if the vases hold too little of what's needed.
fn could_fill(bench: Bench, wanted: [Rings], moves: Size) -> Bool {
  var needed = List<Dye>()
  for index, stem in bench.stems {
    useful_sips = moves - stem.segments.size
    if useful_sips <= 0 {
      if rings_after(stem, moves) != wanted[index] { return false }
      continue
    }

    begun = rings_begun(stem, wanted[index])
    if ring_count - begun > useful_sips { return false }
    needed.extend(wanted[index][begun..])
  }

  needed.size <= bench.in_vases()
    and needed.all(dye => needed.count(other => other == dye) <= most_makeable(bench, dye))
}

// How many measures of a dye there'd be, if everything that could go into it were poured together.
fn most_makeable(bench: Bench, dye: Dye) -> Int {
  var mixture = Dye.clear, measures = 0
  for vase in bench.vases {
    if vase.level == 0 or not vase.dye.can_become(dye) { continue }
    mixture = mixture.mixed_with(vase.dye)
    measures += vase.level
  }

  if mixture == dye { measures } else { 0 }
}

// Two positions that `could_fill` has passed have the same routes if they have the same key.
fn position_key(bench: Bench, wanted: [Rings], moves: Size) -> Text {
  var key = "{moves}:"
  for vase in bench.vases {
    key.add(if vase.level == 0 { "-" } else { "{vase.dye.letter}{vase.level}" })
  }

  for index, stem in bench.stems {
    if moves > stem.segments.size { key.add(" {rings_begun(stem, wanted[index])}") }
  }

  key
}
