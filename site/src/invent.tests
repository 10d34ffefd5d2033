// People share a walk-in's address, so its bouquet must never change. It depends on the generator,
// on Stet's random numbers, and on the solver, which decides what's passed over. If one of these
// tests fails, the addresses that are out there now lead somewhere else, so don't just update it.
import codec
import sha256

// The vases, then each flower's length with the rings and the place of each part, and then the par.
fn spelled(order: Order, par: Size) -> Text {
  vases = order.vases.map(((dye, level)) => "{dye.letter}{level}")
  flowers = order.flowers.map(flower => {
    parts = flower.parts.map(it => "{it.wanted.map(dye => dye.letter).join("")}@{it.place}")
    "{flower.length}:{parts.join("+")}"
  })

  "{vases.join(" ")} / {flowers.join(" ")} / par {par}"
}

fn walk_in(number: Int) -> Text {
  (order, par) = invent_order(number)
  spelled(order, par)
}

test walk_in {
  1                         => "Y7 R7 R5 B4 / 2:RRY@0+BVR@1 1:YYR@2 / par 7"
  2                         => "R3 Y6 R6 B4 / 3:CRR@0+CYY@1 2:CYY@1+RYY@2 3:VVV@3 / par 6"
  37                        => "R3 B6 Y7 B6 / 1:OBB@1 1:OBB@1 2:OOB@1+COB@2 / par 6"
  99_999                    => "R7 Y3 B5 Y7 / 1:YGG@1 3:CBB@2 3:CBB@2 / par 5"
  0                         => "B7 Y7 R6 B6 / 3:RVV@0 2:YYY@1+BBR@2 1:BRV@2 / par 7"
  -1                        => "R7 B3 R7 Y6 / 3:RRR@1 1:BBY@2+ROO@3 2:RRO@3 / par 6"
  9_223_372_036_854_775_807 => "R3 B5 Y4 Y5 / 1:YYY@0+BBY@1 3:YYG@2 / par 6"
}

// Two of these take the solver nearly all the effort that it's allowed, and two have an order
// passed over that needs only a little more. So they notice if it counts its effort differently.
test "the walk-ins that are nearest to the solver's limit keep their bouquets" {
  expect walk_in(61_676) == "R4 B5 Y7 R6 Y3 / 1:YYY@1+YVV@2 2:RYR@3+YRY@4 / par 7"
  expect walk_in(56_390) == "B7 R5 Y3 R6 / 1:VVV@0 1:BBR@1+YYR@2 / par 5"
  expect walk_in(24_058) == "B5 Y6 Y6 B4 R5 / 1:GGG@1+YGR@2 1:BGG@3+RBB@4 / par 7"
  expect walk_in(68_438) == "R7 R6 B6 Y4 / 1:YVV@0+RRR@1 2:RRR@1 3:RRR@2+YVY@3 / par 7"
}

test "the first 2,000 walk-ins are the ones that they've always been" {
  set_time_limit(120s)
  lines = List.filled_by(2000, index => walk_in(index + 1))
  expect codec.hex(sha256.sha256(lines.join("\n")))
    == "bc5b7d8f6d70aecc20f0a3f90545480a70e880949fd8643c97cb404819beaca2"
}
