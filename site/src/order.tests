import ./shorthand { split, vases_of, whole }

const two_flowers = Order {
  vases: vases_of("R5 -- B2"),
  flowers: [split(2, 0, "RRR", "BBB"), whole(1, 2, "CCY")],
}

test "an order opens with white flowers, and a stem for each half" {
  bench = two_flowers.opening_bench()
  expect bench.vases.map(vase => Int(vase.level)) == [5, 0, 2]
  expect bench.stems == [Stem(0, 2), Stem(1, 2), Stem(2, 1)]
  expect two_flowers.stem_span(0) == (0, 2) and two_flowers.stem_span(1) == (2, 3)
  expect two_flowers.wanted()[1] == [:blue, :blue, :blue]
}

test "stems run from left to right if they share a vase, but not if they cross" {
  red = whole(1, 1, "RRR")
  expect Order { ..two_flowers, flowers: [split(2, 0, "RRR", "BBB"), red] }.runs_left_to_right()
  expect not Order { ..two_flowers, flowers: [split(2, 1, "RRR", "BBB"), red] }.runs_left_to_right()
}

test "an order is filled only once every bloom is right" {
  red_heart: Rings = [:clear, :clear, :red]
  done = Stem { place: 0, segments: [none, none], petals: [:red] }
  late = Stem { place: 0, segments: [none, some(:red)] }
  expect blooms_match([done, done], [red_heart, red_heart])
  expect not blooms_match([done, late], [red_heart, red_heart])
}
