const red_hearts: List<Rings> = [[:clear, :clear, :red], [:clear, :clear, :red]]

test "blooms that come right on different moves don't fill an order" {
  early = Stem { place: 0, segments: [some(:red), some(:blue)] }
  late = Stem { place: 0, segments: [none, some(:red)] }
  expect countdown_on_air([early], red_hearts) == 1
  expect countdown_on_air([late], red_hearts) == 2
  expect countdown_on_air([early, late], red_hearts) is none
}

test "a bloom that has run dry waits for the others" {
  done = Stem { place: 0, segments: [none, none], petals: [:red] }
  late = Stem { place: 0, segments: [none, some(:red)] }
  expect countdown_on_air([done, late], red_hearts) == 2
}

test "on air, a short stem waits for a longer one to deliver" {
  done = Stem { place: 0, segments: [none], petals: [:red] }
  late = Stem { place: 0, segments: [none, some(:red)] }
  expect countdown_on_air([done, late], red_hearts) == 2
}
