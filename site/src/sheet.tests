import ./catalog { Customer, order_book }
import ./random_games { in_random_games }

fn written(row: Row, finish: Int) -> Text {
  var past = "", coming = ""
  for move in 1..=finish {
    match row.cell(move) {
      :drunk(sip) => past.add(sip?.letter else ".")
      :marked(:needed(dye)) => coming.add(dye.letter)
      :marked(:faint(dye)) => coming.add(dye.letter.lower_ascii())
      :marked(_) => coming.add(".")
      :blank => coming.add(if row.is_shaded(move, finish) { "#" } else { "-" })
    }
  }

  "{if row.marks is none { "Too late " } else { "" }}{past}|{coming}"
}

test "the finish and the rows are the plain model's, whatever finish has been chosen" {
  set_time_limit(120s)
  number = each(1..=15)
  in_random_games(each(Customer.booked(number), Customer.walk_in(number)), 4, (game, model) => {
    for choice in [1, game.puzzle.par, 11, 30] {
      sheet = Sheet(game, choice)
      expect sheet.finish == model.finish(choice)
      expect sheet.rows.map(row => written(row, sheet.finish))
        == model.straws.map(straw => straw.row(sheet.finish - model.moves))
      expect (sheet.verdict is none) == model.is_filled()
    }
  })
}

test "once an order is certain or filled, the finish is the move that fills it" {
  var game = Game(order_book[0])
  expect game.play(:swap(0, 1)) and game.play(:swap(0, 2))
  expect finish_range(game) == (3, 12)
  for _ in 0..2 {
    expect game.play(:swap(0, 2))
    expect finish_range(game) == (4, 4) and Sheet(game, 9).finish == 4
  }

  expect Sheet(game, 9).verdict is none
}
