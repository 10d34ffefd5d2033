import ./solver { shortest_route }

test "each order in the book can be filled in its par, and in no fewer" {
  puzzle = order_book[each(0..order_book.size)]
  order = puzzle.order
  expect shortest_route(order.opening_bench(), order.wanted(), 12, 100_000)?.size == puzzle.par
}

test "the book is numbered from 1, with no gaps" {
  for index, puzzle in order_book { expect puzzle_for(:booked(index + 1)) == puzzle }

  expect puzzle_for(:booked(0)) is none and puzzle_for(:booked(order_book.size + 1)) is none
}

// The page says that stems drink from left to right, and draws them in the bench's order.
test "stems are listed from left to right" {
  number = each(1..=15)
  puzzle = puzzle_for(each(Customer.booked(number), Customer.walk_in(number))) else panic("missing")
  places = puzzle.order.opening_bench().stems.map(stem => stem.place)
  expect places == places.sorted()
}
