import ./model { Model }
import ./solver { shortest_route }

test "each order in the book can be filled in its par, and in no fewer" {
  puzzle = order_book[each(0..order_book.size)]
  order = puzzle.order
  expect shortest_route(order.opening_bench(), order.wanted(), 12, 100_000)?.size == puzzle.par
}

// The page says "It can't be done in fewer", so this checks par without the solver's short cuts.
fn fewest_moves_in_model(puzzle: Puzzle) -> Int? {
  model = Model(puzzle.order)
  for moves in 0..=puzzle.par {
    if model.can_be_filled_in(moves) { return moves }
  }

  none
}

test "the plain model fills each order in the book in its par, and in no fewer" {
  puzzle = order_book[each(0..order_book.size)]
  expect fewest_moves_in_model(puzzle) == puzzle.par
}

test "the plain model fills a walk-in's order in its par, and in no fewer" (number: Int) {
  set_time_limit(120s)
  puzzle = walk_in_puzzle(number)
  expect fewest_moves_in_model(puzzle) == puzzle.par
}

test "the book is numbered from 1, with no gaps" {
  for index, puzzle in order_book { expect puzzle_for(:booked(index + 1)) == puzzle }

  expect puzzle_for(:booked(0)) is none and puzzle_for(:booked(order_book.size + 1)) is none
}

// The page says that stems drink from left to right, and draws them in the bench's order.
test "stems are listed from left to right" {
  number = each(1..=15)
  puzzle = puzzle_for(each(Customer.booked(number), Customer.walk_in(number))) else panic("missing")
  places = puzzle.order.opening_bench().stems.map(stem => stem.place)
  expect places == places.sorted()
}
