import random
import ./bloom { rings_after }
import ./catalog { Puzzle, order_book }
import ./dye { Dye }
import ./game { Game, Outlook, game_after }
import ./invent { invent_order }
import ./model { Model, ready_in }
import ./order { Flower, Order, Part }
import ./vase { Level }

// A bench with little dye and few colors, since that's where an order is certain early.
fn any_order(edit rng: random.Rng) -> Order {
  dyes = [Dye.red, Dye.red, Dye.red, Dye.clear, Dye.yellow]
  vases = List.filled_by(2 + rng.below(3), _ => (dyes[rng.below(5)], Level(rng.below(5))))
  places = List.filled_by(2 + rng.below(2), _ => rng.below(vases.size)).sorted()
  flowers = places.map(place => Flower {
    length: 1 + rng.below(4),
    parts: [Part { place, wanted: [:clear, :clear, :clear] }],
  })

  Order { vases, flowers }
}

// Random moves seldom lead toward a ticket, so the tickets are written afterward, to ask for what's
// on its way up. Gives none if they'd have been met on an earlier move.
fn nearly_filled_game(edit rng: random.Rng) -> Game? {
  var order = any_order(edit rng), bench = order.opening_bench(), moves = List<Move>()
  for _ in 0..2 + rng.below(5) {
    move = rng.choice(moves_on(bench)) else panic("there's always a swap")
    expect bench.play(move)
    moves.push(move)
  }

  ahead = 1 + rng.below(4)
  for index, stem in bench.stems {
    order.flowers[index].parts[0].wanted = rings_after(stem, min(ahead, stem.segments.size))
  }

  game_after(Puzzle { ..order_book[0], order }, moves)
}

test "every order has the three vases that `none_is_missed` takes" (seed: Int) {
  expect order_book.all(puzzle => puzzle.order.vases.size >= 3)
  expect invent_order(seed).0.vases.size >= 3
}

test "an order is certain just when the plain model can't change its finish, and then it climbs" {
  set_time_limit(120s)
  var rng = random.new(each(1..=4)), certain_early = 0, open = 0
  for _ in 0..500 {
    var game = nearly_filled_game(edit rng) else continue
    var model = Model(game.puzzle.order)
    for move in game.moves {
      model = model.after(move) else panic("the model refuses a move")
    }

    if model.certain_in() is some(moves) {
      expect game.outlook() == if moves == 0 { Outlook.won } else { :certain(moves) }
      expect game.let_it_climb() == (moves > 0)
      expect game.is_won() and game.moves.size == model.moves + moves
      if ready_in(model.straws) is none { certain_early += 1 }
    } else {
      expect game.outlook() == :open and not game.let_it_climb()
      open += 1
    }
  }

  expect certain_early >= 20 and open >= 20
}
