import test_tabs { BrowserTab, css, open_tab, wait }
import ./player {
  fill_first_order, follow_hints, moves_made, press_all, read_book, status, swap, turn_to, vases,
}

with test_tabs

fn title(tab: BrowserTab) -> Text { tab.texts(css(".brief h2")).join("") }

test "a filled order leads to the next, which starts afresh" {
  tab = open_tab("/")
  fill_first_order(tab)
  expect tab.texts(css(".rating")) == ["★★★"]
  tab.click("Next order")
  expect title(tab) == "Rhubarb and Custard" and vases(tab) == "4 red, 5 clear, 4 yellow"
  expect moves_made(tab) == "0 moves" and tab.is_disabled("Undo")
  tab.back()
  expect title(tab) == "First Blush"
}

test "the best result is kept, and a new visit begins at the first order that's unfilled" {
  set_time_limit(120s)
  tab = open_tab("/")
  expect read_book(tab).values()[..2] == ["Par 4", "Par 5"]
  fill_first_order(tab, wasted: 1)
  expect status(tab) == "Filled in 5 moves. It can be done in 4."
  tab.click("Start over")
  fill_first_order(tab, wasted: 3)
  expect tab.texts(css(".rating")) == ["★☆☆"]

  other = open_tab("/")
  expect title(other) == "Rhubarb and Custard"
  expect read_book(other).values()[..2] == ["★★☆ 5 moves", "Par 5"]
}

test "two tabs keep each other's results" {
  set_time_limit(120s)
  (one, other) = (open_tab("/?order=1"), open_tab("/?order=2"))
  swap(other, 1, 2)
  fill_first_order(one)
  for (from, to) in [(2, 3), (2, 3), (1, 3), (1, 3)] { swap(other, from, to) }

  expect read_book(one).values()[..2] == ["★★★ 4 moves", "★★★ 5 moves"]
}

test "the book opens any order, and choosing the one in hand doesn't restart it" {
  tab = open_tab("/")
  swap(tab, 1, 2)
  turn_to(tab, "1. First Blush")
  expect moves_made(tab) == "1 move"
  tab.click("Vase 3")
  turn_to(tab, "15. The Wedding")
  expect title(tab) == "The Wedding" and status(tab) == "Pick up a vase."
}

test "each order in the book is a button that's named by its title and its par" {
  tab = open_tab("/")
  tab.click("Order book")
  expect tab.name_of(css(".book li:nth-child(4) .entry")) == "4. Marmalade Par 5"
  expect tab.name_of(css(".book li:nth-child(11) .entry")) == "11. Good Neighbors Par 7"
}

test "a walk-in's address gives a friend the same bench" {
  tab = open_tab("/")
  tab.click("Order book")
  tab.click("Serve a walk-in")
  friend = open_tab(tab.address(), browser: "friend")
  expect title(friend) == "Off the Street" and vases(friend) == vases(tab)
}

fn is_result(entry: Text) -> Bool { not entry.starts_with("Par ") }

test "a result is saved for the order that was filled, and for no other" {
  set_time_limit(120s)
  tab = open_tab("/?order=14")
  follow_hints(tab, 7)
  expect tab.stored(:local, "carnations.scores") is none
  follow_hints(tab, 1)
  expect tab.stored(:local, "carnations.scores") == `{"best":[[14,8]]}`
  expect read_book(tab).values().filter(is_result) == ["★★★ 8 moves"]
  expect read_book(tab)[14] == "★★★ 8 moves"
}

test "a result far over par is saved as it is, and each order has stars by its own par" {
  tab = open_tab("/?order=1")
  tab.store(:local, "carnations.scores", `{"best":[[7,7],[13,10],[15,11]]}`)
  press_all(tab, "2 3 ".repeat(20) + "1 2 1 3 1 3 1 3")
  expect status(tab) == "Filled in 24 moves. It can be done in 4."
  expect read_book(tab).values().filter(is_result)
    == ["★☆☆ 24 moves", "★★★ 7 moves", "★★☆ 10 moves", "★☆☆ 11 moves"]
}

test "each order leads to the next, until the book ends" {
  for number in 1..15 {
    expect next_in_book(:booked(number)) == some(:booked(number + 1))
  }

  expect next_in_book(:booked(15)) is none and next_in_book(:walk_in(1)) is none
}

test "a walk-in's result isn't saved as the order with the same number" {
  set_time_limit(120s)
  tab = open_tab("/?walk-in=3")
  follow_hints(tab, 5)
  expect tab.texts(css(".rating")) == ["★★★"] and tab.is_visible("Next walk-in")
  expect read_book(tab).values().filter(is_result) == []
}

test "a visit begins at the first gap in the results, or at the start once there's none" {
  (filled, address) = each((3, "/?order=4"), (14, "/?order=15"), (15, "/?order=1"))
  results = List.filled_by(filled, index => "[{index + 1},9]")
  tab = open_tab("/?order=9")
  tab.store(:local, "carnations.scores", "\{\"best\":[{results.join(",")}]}")
  expect open_tab("/").address() == address
}

test "results that can't be read don't stop an order from being filled and saved" {
  tab = open_tab("/?order=1")
  tab.store(:local, "carnations.scores", each("", "[", `{"best":[["one",4]]}`))
  tab.reload()
  press_all(tab, "1 2 1 3 1 3 1 3")
  expect read_book(tab).values().filter(is_result) == ["★★★ 4 moves"]
}

// The page runs as JavaScript, where invent.tests runs as native code.
test "a walk-in's address leads to the bouquet that it always has" {
  (number, bench, wanted, par) = each(
    ("1", "7 yellow, 7 red, 5 red, 4 blue", "RRYBVRYYR", "Par 7"),
    ("37", "3 red, 6 blue, 7 yellow, 6 blue", "OBBOBBOOBCOB", "Par 6"),
    ("99999", "7 red, 3 yellow, 5 blue, 7 yellow", "YGGCBBCBB", "Par 5"),
    ("-1", "7 red, 3 blue, 7 red, 6 yellow", "RRRBBYROORRO", "Par 6"),
    ("9223372036854775807", "3 red, 5 blue, 4 yellow, 5 yellow", "YYYBBYYYG", "Par 6"),
  )
  tab = open_tab("/?walk-in={number}")
  expect tab.texts(css(".kicker")) == ["Walk-in {number}"] and tab.texts(css(".par")) == [par]
  expect vases(tab) == bench and tab.texts(css(".wanted")).join("") == wanted
}

test "a walk-in's number in the address comes before an order's, if it is a number" {
  tab = open_tab("/?order=3&walk-in=37")
  expect tab.texts(css(".kicker")) == ["Walk-in 37"]
  expect vases(tab) == "3 red, 6 blue, 7 yellow, 6 blue"
  tab.visit("/?order=3&walk-in=rose")
  expect tab.texts(css(".kicker")) == ["Order 3"]
}

test "an address that names no order opens the first" {
  tab = open_tab(each("/?order=0", "/?order=16", "/?order=rose", "/?walk-in="))
  expect title(tab) == "First Blush" and tab.address() == "/?order=1"
}
