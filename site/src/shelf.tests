import test_tabs { BrowserTab, css, open_tab }
import ./player { climbing, moves_made, press_all, read_book, status, turn_to, vases }

with test_tabs

const marmalade = "carnations.game.order.4"

test "a reload brings back the game, and Undo takes it back, but nothing is kept for Redo" {
  tab = open_tab("/?order=4")
  press_all(tab, "1 3 3 p 2 1")
  tab.reload()
  expect moves_made(tab) == "2 moves" and vases(tab) == "4 blue, 4 orange, empty"
  expect climbing(tab, 1) == "OY" and status(tab) == "Pick up a vase."
  expect tab.texts(css(".tally li")) == ["8 in vases", "2 in stems", "0 in petals"]
  tab.click("Undo")
  expect vases(tab) == "4 blue, 2 yellow, 3 red"
  tab.reload()
  expect moves_made(tab) == "1 move" and vases(tab) == "4 blue, 2 yellow, 3 red"
  expect tab.is_disabled("Redo")
  press_all(tab, "u")
  expect vases(tab) == "3 red, 3 yellow, 4 blue" and tab.is_disabled("Undo")
}

test "a game is still there after a look at another order, and after Back" {
  tab = open_tab("/?order=4")
  press_all(tab, "1 3 3 p 2")
  turn_to(tab, "1. First Blush")
  expect moves_made(tab) == "0 moves"
  press_all(tab, "1 2")
  tab.back()
  expect moves_made(tab) == "2 moves" and vases(tab) == "4 blue, 4 orange, empty"
  tab.forward()
  expect moves_made(tab) == "1 move" and vases(tab) == "5 clear, 4 red, 5 clear"
}

test "the book marks each unfinished order until it's filled, in one tab or in two" {
  set_time_limit(120s)
  has_two_tabs = each(false, true)
  tab = open_tab("/?order=4")
  press_all(tab, "1 3 3 p 2")
  other = if has_two_tabs { open_tab("/?order=4") } else { tab }
  turn_to(other, "1. First Blush")
  press_all(other, "1 2")
  book = read_book(tab)
  expect book[4] == "Par 5, 2 moves in" and book[1] == "Par 4, 1 move in" and book[2] == "Par 5"
  turn_to(tab, "4. Marmalade")
  press_all(tab, "1 3 1 2 1 2")
  expect moves_made(tab) == "5 moves" and tab.texts(css(".rating")) == ["★★★"]
  tab.reload()
  expect moves_made(tab) == "0 moves" and read_book(tab)[4] == "★★★ 5 moves"
  turn_to(tab, "1. First Blush")
  expect moves_made(tab) == "1 move"
}

test "a book that's open follows another tab's game" {
  (reader, player) = (open_tab("/?order=1"), open_tab("/?order=4"))
  reader.click("Order book")
  press_all(player, "1 3")
  expect reader.texts(css(".unfinished")) == ["1 move in"]
  press_all(player, "u")
  expect reader.count(css(".unfinished")) == 0
}

test "an order opens afresh just if it was left filled or with no moves" {
  (keys, left) = each(
    ("1 2", "0 moves"),
    ("s", "0 moves"),
    ("1 2 u r", "0 moves"),
    ("1 2 u", "4 moves"),
    ("s r r", "2 moves"),
  )
  tab = open_tab("/?order=4")
  press_all(tab, "1 3 3 p 2 1 3 1 2 {keys}")
  expect (tab.stored(:local, marmalade) is none) == (left == "0 moves")
  tab.reload()
  expect moves_made(tab) == left
}

test "a saved game that can't be read or played opens afresh, and the results are unharmed" {
  (swap, pour) = (`{"swap":[0,2]}`, `{"pour":[2,1]}`)
  moves = each(
    "nonsense",
    `{"swap":[0,8]}`,
    `{"swap":[-1,1]}`,
    "{swap},{pour},{pour}",
    "{swap},{pour},{swap},{swap},{swap}",
    "{swap},{pour},{swap},{swap},{swap},{swap}",
  )
  tab = open_tab("/?order=1")
  tab.store(:local, "carnations.scores", `{"best":[[1,4],[4,6]]}`)
  tab.store(:local, marmalade, "\{\"moves\":[{moves}]}")
  tab.visit("/?order=4")
  expect moves_made(tab) == "0 moves" and vases(tab) == "3 red, 3 yellow, 4 blue"
  expect read_book(tab)[4] == "★★☆ 6 moves"
  press_all(tab, "1 3 3 p 2")
  expect read_book(tab)[4] == "★★☆ 6 moves, 2 moves in"
  expect tab.stored(:local, marmalade) == "\{\"moves\":[{swap},{pour}],\"turn\":0}"
  expect tab.stored(:local, "carnations.scores") == `{"best":[[1,4],[4,6]]}`
}

test "play goes on when nothing can be saved, and the next save that works has every move" {
  tab = open_tab("/?order=4")
  tab.set_storage_full(true)
  press_all(tab, "1 3 3 p 2 u r")
  expect moves_made(tab) == "2 moves" and status(tab) == "Pick up a vase."
  expect tab.stored(:local, marmalade) is none
  tab.set_storage_full(false)
  press_all(tab, "1 3")
  tab.reload()
  expect moves_made(tab) == "3 moves"
}

test "two tabs on different orders both keep their games" {
  (one, other) = (open_tab("/?order=4"), open_tab("/?order=1"))
  press_all(one, "1 3")
  press_all(other, "1 2")
  press_all(one, "3 p 2")
  one.reload()
  other.reload()
  expect moves_made(one) == "2 moves" and moves_made(other) == "1 move"
}

test "two tabs on one order keep their own benches, and the latest change is saved" {
  (one, other) = (open_tab("/?order=4"), open_tab("/?order=4"))
  press_all(one, "1 3 3 p 2")

  // None of these changes the other tab's game.
  press_all(other, "u r s h escape 1 escape")
  expect moves_made(other) == "0 moves" and moves_made(open_tab("/?order=4")) == "2 moves"
  press_all(other, "1 2")
  expect vases(one) == "4 blue, 4 orange, empty"
  expect vases(open_tab("/?order=4")) == "3 yellow, 2 red, 4 blue"
  press_all(one, "u")
  expect vases(other) == "3 yellow, 2 red, 4 blue"
  expect vases(open_tab("/?order=4")) == "4 blue, 2 yellow, 3 red"
}

fn open_walk_in(tab: BrowserTab, number: Int) -> Text {
  tab.visit("/?walk-in={number}")
  moves_made(tab)
}

fn play_walk_ins(tab: BrowserTab, first: Int, last: Int) {
  for number in first..=last {
    _ = open_walk_in(tab, number)
    tab.press("1")
    tab.press("2")
  }
}

test "the 21st walk-in takes the place of the first, and of no order in the book" {
  set_time_limit(120s)
  tab = open_tab("/?order=1")
  press_all(tab, "1 2")
  play_walk_ins(tab, 1, 21)
  expect [1, 2, 21].map(number => open_walk_in(tab, number)) == ["0 moves", "1 move", "1 move"]
  tab.visit("/?order=1")
  expect moves_made(tab) == "1 move"
}

test "the walk-in that goes is the one that was played longest ago, of those that are unfinished" {
  set_time_limit(120s)
  tab = open_tab("/?order=1")
  tab.store(:local, "carnations.game.walk-in.99", "nonsense")
  play_walk_ins(tab, 1, 20)

  // The first is played again, the second is only looked at, and the fifth leaves its place.
  play_walk_ins(open_tab("/"), 1, 1)
  expect open_walk_in(tab, 2) == "1 move" and open_walk_in(tab, 5) == "1 move"
  press_all(tab, "s")
  play_walk_ins(tab, 21, 22)
  expect [1, 2, 3, 22].map(number => open_walk_in(tab, number))
    == ["2 moves", "0 moves", "1 move", "1 move"]
  expect tab.stored_keys(:local).size == 20
}

test "a damaged turn doesn't stop other walk-ins from being played and kept" {
  tab = open_tab("/")
  tab.store(:local, "carnations.game.walk-in.9", `{"moves":[],"turn":9223372036854775807}`)
  play_walk_ins(tab, 1, 1)
  expect open_walk_in(tab, 1) == "1 move"
}
