import test_tabs { css, open_tab }
import ./catalog { Customer }
import ./player { moves_made, press_all, status }
import ./random_games { in_random_games }
import ./wording

test "every finish's verdict is the plain model's, and so is whether the order is spoiled" {
  set_time_limit(120s)
  number = each(1..=15)
  in_random_games(each(Customer.booked(number), Customer.walk_in(number)), 12, (game, model) => {
    if game.is_won() { return }
    for ahead in 1..=10 {
      verdict = verdict_on(game.bench, game.puzzle.order.wanted(), ahead)
      expect wording.ruling(verdict, model.moves + ahead) == model.verdict(ahead)
    }

    if game.outlook() == :open {
      expect wording.outlook(game) == (model.spoiled() else "Pick up a vase.")
    }
  })
}

expect wording.ruling(:too_late([0, 1, 3]), 5) == "Too late for move 5: stems 1, 2 and 4."

test "the status line says what a spoiled order is short of" with test_tabs {
  (order, keys, shortage) = each(
    (4, "1 p 3", "orange: 2 needed, 0 at most."),
    (11, "3 4 2 3", "dye: 12 needed, 10 at most."),
    (14, "4 p 1 1 p 5", "blue: 2 needed, 0 at most."),
  )
  tab = open_tab("/?order={order}")
  press_all(tab, keys)
  expect status(tab) == "This order is spoiled. Too little {shortage}"
}

test "an order isn't spoiled just because a hint finds no way, or the vases are clear"
    with test_tabs {
  (order, keys) = each((14, "1 p 3"), (5, "2 4 1 3 1 4 1 2"))
  tab = open_tab("/?order={order}")
  press_all(tab, keys)
  expect status(tab) == "Pick up a vase."
}

test "play goes on in a spoiled order, and a hint keeps its words" with test_tabs {
  tab = open_tab("/?order=4")
  press_all(tab, "1 p 3 1")
  expect status(tab) == "This vase is empty. Swap it with another."
  press_all(tab, "3")
  expect moves_made(tab) == "2 moves" and status(tab).starts_with("This order is spoiled.")
  press_all(tab, "u h")
  expect status(tab) == "There's no way to fill this order in the next 10 moves."
  tab.click("Go back 1 move")
  expect status(tab) == "Pick up a vase."
}
