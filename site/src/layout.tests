import ./catalog { Customer, puzzle_for }

test "every ticket fits in the picture, beside its neighbors and in their order" {
  number = each(1..=15)
  puzzle = puzzle_for(each(Customer.booked(number), Customer.walk_in(number))) else panic("missing")
  layout = Layout(puzzle.order)
  var edge = 0.0
  for bloom in layout.blooms {
    expect bloom.x - ticket_width / 2.0 >= edge
    edge = bloom.x + ticket_width / 2.0
  }

  expect edge <= layout.width
}
