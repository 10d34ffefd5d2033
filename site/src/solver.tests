import ./bloom { rings_of, white }
import ./catalog { order_book }
import ./dye { Dye }
import ./order { Flower, Order, Part, blooms_match }
import ./shorthand { vases_of, whole }
import ./vase { Level }

fn route_for(order: Order, effort: Int = 10_000) -> List<Move>? {
  shortest_route(order.opening_bench(), order.wanted(), 10, effort)
}

test "a solid bloom takes three sips, and then the climb" {
  order = Order { vases: vases_of("C4 R4 C4"), flowers: [whole(2, 0, "RRR")] }
  expect route_for(order)?.size == 5
  expect route_for(order, effort: 1) is none
}

test "there's no route to a color that can't be mixed" {
  expect route_for(Order { vases: vases_of("R4 G4"), flowers: [whole(1, 0, "OOO")] }) is none
}

test "a search that's given a little effort at a time finds the same route in the end" {
  order = order_book[each(0..order_book.size)].order
  var search = Search(order.opening_bench(), order.wanted())
  loop {
    search.effort = 20
    route = search.shortest_route(order.opening_bench(), 10) catch OutOfEffort(_) { continue }
    expect route is not none and route == route_for(order)
    break
  }
}

// Tries every run of moves, with nothing pruned and nothing remembered.
fn can_fill_plainly(bench: Bench, wanted: [Rings], moves: Int) -> Bool {
  if blooms_match(bench.stems, wanted) { return true }
  if moves == 0 { return false }
  for from in 0..bench.vases.size {
    for to in 0..bench.vases.size {
      for move in [Move.swap(from, to), Move.pour(from, to)] {
        var next = copy bench
        if next.play(move) and can_fill_plainly(next, wanted, moves - 1) { return true }
      }
    }
  }

  false
}

type Place = Size where it < 3
type ShortLength = Size where 1 <= it <= 2

// The order is whatever some moves happen to produce, so it always has a route.
test "the route fills the order, and trying every run of moves finds none shorter" (
  vases: [(Dye, Level); 3],
  stems: [(Place, ShortLength); 2],
  choices: [u8; 5],
) {
  set_time_limit(120s)
  flowers =
    stems.map(((place, length)) => Flower { length, parts: [Part { place, wanted: white }] })
  opening = Order { vases, flowers }.opening_bench()
  var bench = copy opening
  for choice in choices {
    moves = moves_on(bench)
    _ = bench.play(moves[choice % moves.size])
  }

  wanted = bench.stems.map(stem => rings_of(stem.petals))
  route = shortest_route(opening, wanted, 5, 1_000_000) else panic("no route was found")
  bench = copy opening
  for move in route { expect bench.play(move) }

  expect blooms_match(bench.stems, wanted)
  expect route.is_empty() or not can_fill_plainly(opening, wanted, route.size - 1)
}
