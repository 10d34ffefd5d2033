import ./catalog { order_book }
import ./order { Order, vases_of, whole }

test "an order becomes certain, is won, and then takes no more moves" {
  var game = Game(order_book[0])
  expect game.play(:swap(0, 1)) and game.play(:swap(0, 2))
  expect game.outlook() == :open
  expect game.play(:swap(0, 2))
  expect game.outlook() == :certain(1) and not game.is_won()
  expect game.play(:pour(0, 1))
  expect game.outlook() == :won and game.is_won()
  expect not game.play(:swap(0, 1)) and game.moves.size == 4
}

test "the bench is dry only once the last measure has reached the petals" {
  order = Order { vases: vases_of("R1 --"), flowers: [whole(1, 1, "RRR")] }
  var game = Game(Puzzle { ..order_book[0], order })
  expect game.play(:swap(0, 1)) and game.outlook() == :open
  expect game.play(:swap(0, 1)) and game.outlook() == :dry
}
