import random
import ./catalog { Customer, order_book, puzzle_for }
import ./model { Model, ready_in }
import ./order { Order, vases_of, whole }

test "an order becomes certain, is won, and then takes no more moves" {
  var game = Game(order_book[0])
  expect game.play(:swap(0, 1)) and game.play(:swap(0, 2))
  expect game.outlook() == :open
  expect game.play(:swap(0, 2))
  expect game.outlook() == :certain(1) and not game.is_won()
  expect game.play(:pour(0, 1))
  expect game.outlook() == :won and game.is_won()
  expect not game.play(:swap(0, 1)) and game.moves.size == 4
}

test "the bench is dry only once the last measure has reached the petals" {
  order = Order { vases: vases_of("R1 --"), flowers: [whole(1, 1, "RRR")] }
  var game = Game(Puzzle { ..order_book[0], order })
  expect game.play(:swap(0, 1)) and game.outlook() == :open
  expect game.play(:swap(0, 1)) and game.outlook() == :dry
}

fn expect_same(game: Game, model: Model) {
  bench = game.bench
  expect game.moves.size == model.moves and game.is_won() == model.is_filled()
  expect (bench.in_vases(), bench.in_stems(), bench.in_petals()) == model.tally()
  for place, jar in model.jars {
    vase = bench.vases[place]
    expect vase.level == jar.level and (jar.level == 0 or vase.dye.letter == jar.color)
  }

  for index, straw in model.straws {
    stem = bench.stems[index]
    expect stem.segments.map(sip => Text(sip?.letter else ".")).join("") == straw.segments()
    expect stem.petals.map(dye => dye.letter).join("") == straw.petals()
  }

  (in_vases, in_stems, _) = model.tally()
  expect game.outlook() == match ready_in(model.straws) {
    some(0) => :won
    some(moves) => :certain(moves)
    none => if in_vases + in_stems == 0 { :dry } else { :open }
  }
}

type Booked = Int where 1 <= it <= 15

test "a long game agrees with the plain model after every move" (booked: Booked, seed: Int) {
  set_time_limit(120s)
  for customer in [Customer.booked(booked), Customer.walk_in(seed)] {
    puzzle = puzzle_for(customer) else panic("missing")
    var game = Game(puzzle), model = Model(puzzle.order), rng = random.new(seed)
    for _ in 0..80 {
      move = rng.choice(model.candidates()) else panic("there's always a move")
      next = model.after(move)
      expect game.play(move) == (next is not none)
      if next is some(it) { model = it }
      expect_same(game, model)
    }
  }
}
