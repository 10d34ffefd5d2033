// Invents orders. Each is the bouquet that some random moves produced, so it can always be filled.
import random
import ./bench { Bench }
import ./bloom { rings_of, white }
import ./dye { Dye }
import ./moves { moves_on }
import ./order { Flower, Order, Part }
import ./route { can_fill_in, needs_more_than }
import ./solver { shortest_route }
import ./vase { Level }

// An order that takes the solver more effort than this is passed over, so hints stay quick.
const solver_effort = 1500
const least_par = 5

// Gives an order and the fewest moves that fill it. The same seed always gives the same order.
pub fn invent_order(seed: Int) -> (Order, Size) {
  // Stet promises the same numbers in every release for only some of Rng's methods
  // (`stet doc random`).
  claim random.Rng.chance never called and random.Rng.between never called
  claim any bench: Bench {
    (order, par) = result
    order.opens_with(bench)
      and can_fill_in(par, bench, order.wanted())
      and needs_more_than(par - 1, bench, order.wanted())
  }

  var rng = random.new(seed)
  loop {
    var order = blank_order(edit rng)
    moves = least_par + rng.below(3)
    ask_for_blooms_of(edit order, play_at_random(order.opening_bench(), moves, edit rng))
    if not is_pretty(order) { continue }

    route =
      shortest_route(order.opening_bench(), order.wanted(), moves, solver_effort) else continue
    if route.size >= least_par { return (order, route.size) }
  }
}

// The stems stand from left to right, so that none crosses another.
fn blank_order(edit rng: random.Rng) -> Order {
  var flowers = List<Flower>(), place = rng.below(2)
  for _ in 0..2 + rng.below(2) {
    if place > 3 { break }
    var parts: List<Part> = [Part { place, wanted: white }]
    if rng.float() < 0.55 {
      place += 1
      parts.push(Part { place, wanted: white })
    }

    flowers.push(Flower { length: 1 + rng.below(3), parts })
    if rng.float() < 0.6 { place += 1 }
  }

  Order { vases: stock_vases(max(4, min(place + 1, 5)), edit rng), flowers }
}

fn stock_vases(count: Size, edit rng: random.Rng) -> List<(Dye, Level)> {
  var dyes: List<Dye> = [:red, :yellow, :blue]
  dyes.append(rng.sample([Dye.clear, Dye.red, Dye.yellow, Dye.blue], count - 3))
  rng.shuffle(edit dyes)

  var vases = List<(Dye, Level)>()
  for dye in dyes { vases.push((dye, Level(3 + rng.below(5)))) }

  vases
}

fn play_at_random(take bench: Bench, count: Int, edit rng: random.Rng) -> Bench {
  for _ in 0..count {
    // There are twice as many pours as swaps, and choosing evenly would turn everything to mud.
    may_pour = rng.float() < 0.4
    moves = moves_on(bench).filter(move => may_pour or move is :swap(_, _))
    _ = bench.play(moves[rng.below(moves.size)])
  }

  bench
}

fn ask_for_blooms_of(edit order: Order, bench: Bench) {
  var index = 0
  for edit flower in order.flowers {
    for edit part in flower.parts {
      part.wanted = rings_of(bench.stems[index].petals)
      index += 1
    }
  }
}

// A bouquet worth ordering has a blend, no mud, little white, and no split bloom with equal halves.
fn is_pretty(order: Order) -> Bool {
  wanted = order.wanted()
  dyes = Set.of(wanted.flat_map(rings => rings))
  has_blend = dyes.has(:orange) or dyes.has(:green) or dyes.has(:violet)

  wanted.size >= 3
    and dyes.size >= 3
    and has_blend
    and not dyes.has(:mud)
    and wanted.all(rings => rings.count(dye => dye == :clear) <= 1)
    and order.flowers.all(it => it.parts.size == 1 or it.parts[0].wanted != it.parts[1].wanted)
}

test "an invented order can be filled in its par, and in no fewer" {
  (order, par) = invent_order(each(1..=30))
  expect shortest_route(order.opening_bench(), order.wanted(), 10, 100_000)?.size == par
}

test "a seed always gives the same order, and the next seed another" {
  expect invent_order(7) == invent_order(7) and invent_order(7) != invent_order(8)
}
