import ./shorthand { split, vases_of, whole }

const two_flowers = Order {
  vases: vases_of("R5 -- B2"),
  flowers: [split(2, 0, "RRR", "BBB"), whole(1, 2, "CCY")],
}

test "an order opens with white flowers, and a stem for each half" {
  bench = two_flowers.opening_bench()
  expect bench.vases.map(vase => Int(vase.level)) == [5, 0, 2]
  expect bench.stems == [Stem(0, 2), Stem(1, 2), Stem(2, 1)]
  expect two_flowers.stem_span(0) == (0, 2) and two_flowers.stem_span(1) == (2, 3)
  expect two_flowers.wanted()[1] == [:blue, :blue, :blue]
}

test "stems run from left to right if they share a vase, but not if they cross" {
  red = whole(1, 1, "RRR")
  expect Order { ..two_flowers, flowers: [split(2, 0, "RRR", "BBB"), red] }.runs_left_to_right()
  expect not Order { ..two_flowers, flowers: [split(2, 1, "RRR", "BBB"), red] }.runs_left_to_right()
}

const red_hearts: List<Rings> = [[:clear, :clear, :red], [:clear, :clear, :red]]

test "blooms that come right on different moves don't fill an order" {
  early = Stem { place: 0, segments: [some(:red), some(:blue)] }
  late = Stem { place: 0, segments: [none, some(:red)] }
  expect moves_until_right([early], red_hearts) == 1
  expect moves_until_right([late], red_hearts) == 2
  expect moves_until_right([early, late], red_hearts) is none
}

test "a bloom that has run dry waits for the others" {
  done = Stem { place: 0, segments: [none, none], petals: [:red] }
  late = Stem { place: 0, segments: [none, some(:red)] }
  expect is_filled([done, done], red_hearts) and not is_filled([done, late], red_hearts)
  expect moves_until_right([done, late], red_hearts) == 2
}

test "on air, a short stem waits for a longer one to deliver" {
  done = Stem { place: 0, segments: [none], petals: [:red] }
  late = Stem { place: 0, segments: [none, some(:red)] }
  expect moves_until_right([done, late], red_hearts) == 2
}
