import random
import ./catalog { Customer, order_book, puzzle_for }
import ./model { Model }
import ./order { Order }
import ./shorthand { vases_of, whole }
import ./solver { shortest_route }

test "an order becomes certain, is won, and then takes no more moves" {
  var game = Game(order_book[0])
  expect game.play(:swap(0, 1)) and game.play(:swap(0, 2))
  expect game.outlook() == :open
  expect game.play(:swap(0, 2))
  expect game.outlook() == :certain(1) and not game.is_won()
  expect game.play(:pour(0, 1))
  expect game.outlook() == :won and game.is_won()
  expect not game.play(:swap(0, 1)) and game.moves.size == 4
}

test "the bench is dry only once the last measure has reached the petals" {
  order = Order { vases: vases_of("R1 --"), flowers: [whole(1, 1, "RRR")] }
  var game = Game(Puzzle { ..order_book[0], order })
  expect game.play(:swap(0, 1)) and game.outlook() == :open
  expect game.play(:swap(0, 1)) and game.outlook() == :dry
}

fn expect_same(game: Game, model: Model) {
  bench = game.bench
  expect game.moves.size == model.moves and game.is_won() == model.is_filled()
  expect (bench.in_vases(), bench.in_stems(), bench.in_petals()) == model.tally()
  for place, jar in model.jars {
    vase = bench.vases[place]
    expect vase.level == jar.level and (jar.level == 0 or vase.dye.letter == jar.color)
  }

  for index, straw in model.straws {
    stem = bench.stems[index]
    expect stem.segments.map(sip => Text(sip?.letter else ".")).join("") == straw.segments()
    expect stem.petals.map(dye => dye.letter).join("") == straw.petals()
  }

  (in_vases, in_stems, _) = model.tally()
  expect game.outlook() == match model.certain_in() {
    some(0) => :won
    some(moves) => :certain(moves)
    none => if in_vases + in_stems == 0 { :dry } else { :open }
  }
}

type Booked = Int where 1 <= it <= 15

test "a long game agrees with the plain model after every move" (booked: Booked, seed: Int) {
  set_time_limit(120s)
  for customer in [Customer.booked(booked), Customer.walk_in(seed)] {
    puzzle = puzzle_for(customer) else panic("missing")
    var game = Game(puzzle), model = Model(puzzle.order), rng = random.new(seed)
    for _ in 0..80 {
      move = rng.choice(model.candidates()) else panic("there's always a move")
      next = model.after(move)
      expect game.play(move) == (next is not none)
      if next is some(it) { model = it }
      expect_same(game, model)
    }
  }
}

// Wherever the model fills the order by hand, it does so on that move.
fn always_fills_on(model: Model, move: Int) -> Bool {
  if model.is_filled() or model.moves >= move { return model.is_filled() and model.moves == move }
  model.candidates().filter_map(it => model.after(it)).all(next => always_fills_on(next, move))
}

test "letting it climb fills a certain order as any moves by hand would, and leaves others alone" {
  set_time_limit(120s)
  number = each(1..=15)
  puzzle = puzzle_for(each(Customer.booked(number), Customer.walk_in(number))) else panic("missing")
  var game = Game(puzzle), model = Model(puzzle.order), presses = 0
  route = shortest_route(game.bench, puzzle.order.wanted(), 10, 1_000_000) else panic("no route")
  for move in route {
    expect game.play(move)
    model = model.after(move) else panic("the model refuses a move")
    var pressed = copy game
    if model.certain_in() is some(1..) {
      expect pressed.let_it_climb() and pressed.is_won()
      expect always_fills_on(model, pressed.moves.size)
      presses += 1
    } else {
      expect not pressed.let_it_climb()
        and (pressed.moves, pressed.bench) == (game.moves, game.bench)
    }
  }

  expect presses > 0
}

test "an order climbs even when every vase is empty" {
  order = Order { vases: vases_of("R1 --"), flowers: [whole(3, 1, "CCR")] }
  var game = Game(Puzzle { ..order_book[0], order })
  expect game.play(:swap(0, 1)) and game.bench.in_vases() == 0
  expect game.let_it_climb() and game.is_won() and game.moves.size == 4
}
