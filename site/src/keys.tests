import test_tabs { BrowserTab, css, open_tab, role, wait }
import ./bench { Move }
import ./catalog { order_book }
import ./model { Model }
import ./player { moves_made, press_all, status, vases }

with test_tabs

test "an order can be filled from the keyboard, and Enter then opens the next" {
  tab = open_tab("/?order=4")
  press_all(tab, "1 3 3 p 2")
  expect vases(tab) == "4 blue, 4 orange, empty"
  press_all(tab, "1 3 1 3 1 3")
  expect status(tab) == "Filled in 5 moves. It can't be done in fewer."
  press_all(tab, "1 2 h")
  expect moves_made(tab) == "5 moves"
  press_all(tab, "enter")
  expect tab.address() == "/?order=5"
}

test "P pours, however long the player then takes to choose a vase" {
  tab = open_tab("/?order=4")
  press_all(tab, "1 p")
  wait(1m)
  press_all(tab, "3")
  expect vases(tab) == "empty, 2 yellow, 7 violet"
}

test "after P, a number that can't take the pour leaves the player to choose another" {
  tab = open_tab("/?order=15")
  press_all(tab, "2 p 5 2 9")
  expect status(tab) == "Pouring 6 red. Press the number of a vase that has room."
  press_all(tab, "4")
  expect vases(tab) == "6 clear, 1 red, 5 red, 7 violet, 7 yellow"
}

test "P is forgotten once the vase is put down or moved, or if there's none to pour" {
  tab = open_tab("/?order=4")
  press_all(tab, "p")
  expect status(tab) == "There's no vase in hand to pour."
  press_all(tab, "2 1 p escape 1 2")
  expect vases(tab) == "3 yellow, 2 red, 4 blue"
  press_all(tab, "3 p 1 1 3")
  expect vases(tab) == "empty, empty, 7 green"
  press_all(tab, "1 p")
  expect status(tab) == "This vase is empty. Press Escape to put it down."
}

test "P pours when it's typed as the capital that the help shows" {
  tab = open_tab("/?order=4")
  press_all(tab, "1 shift+p 3")
  expect vases(tab) == "empty, 2 yellow, 7 violet"
}

test "a number that's held down too long doesn't turn the next key into a swap" {
  tab = open_tab("/?order=4")
  tab.press("1")
  tab.key_down("3")
  tab.key_repeat("3")
  tab.key_up("3")
  press_all(tab, "2")
  expect moves_made(tab) == "1 move" and status(tab).starts_with("Holding 2 yellow.")
}

type Place = Size where it < 4
type Repeats = Int where 0 <= it <= 3

// How one key is typed: the pause before it, and how often it repeats before it's let go.
data Touch { pause_ms: u16, repeats: Repeats }

fn type_key(tab: BrowserTab, key: Str, touch: Touch) {
  wait(Duration.from_ms(touch.pause_ms))
  tab.key_down(key)
  for _ in 0..touch.repeats { tab.key_repeat(key) }

  tab.key_up(key)
}

data TypedMove { from: Place, to: Place, is_pour: Bool, is_capital: Bool, touches: [Touch; 3] }

test "the keys make the moves that they name, however they're typed" (typed: [TypedMove; 3]) {
  set_time_limit(120s)
  tab = open_tab("/?order=3")

  // The sheet's scrolling would take every run to Chromium, which is far slower.
  tab.press("w")
  var model = Model(order_book[2].order)
  for it in typed {
    move = if it.is_pour { Move.pour(it.from, it.to) } else { Move.swap(it.from, it.to) }
    model = model.after(move) else continue
    type_key(tab, "{it.from + 1}", it.touches[0])
    if it.is_pour {
      if it.is_capital { tab.key_down("shift") }
      type_key(tab, "p", it.touches[1])
      if it.is_capital { tab.key_up("shift") }
    }

    type_key(tab, "{it.to + 1}", it.touches[2])
  }

  wait(3s)
  expect vases(tab) == model.labels() and moves_made(tab) == model.moves.with_noun("move", "moves")
  expect tab.count(css(".vase.held")) == 0
}

test "each key in the help does what it says" {
  tab = open_tab("/")
  press_all(tab, "1 2 1 3 u")
  expect moves_made(tab) == "1 move"
  press_all(tab, "r")
  expect moves_made(tab) == "2 moves"
  press_all(tab, "s h")
  expect status(tab) == "Swap vases 1 and 2. The order is 4 moves away."
  press_all(tab, "escape")
  expect status(tab) == "Pick up a vase."
}

test "Undo, Redo, Start over and Hint work with Shift" {
  tab = open_tab("/")
  press_all(tab, "1 2 1 3 shift+u")
  expect moves_made(tab) == "1 move"
  press_all(tab, "shift+r")
  expect moves_made(tab) == "2 moves"
  press_all(tab, "shift+s")
  expect moves_made(tab) == "0 moves"
  press_all(tab, "shift+h")
  expect status(tab) == "Swap vases 1 and 2. The order is 4 moves away."
}

test "keys that name no move do nothing" {
  tab = open_tab("/")
  press_all(tab, "4 p 2 1 p 1 escape u r")
  expect vases(tab) == "5 red, 5 clear, 5 clear" and moves_made(tab) == "0 moves"
}

test "keys don't reach the bench through the help" {
  tab = open_tab("/")
  tab.click("How to play")
  press_all(tab, "1 2")
  tab.click("Back to the bench")
  expect moves_made(tab) == "0 moves"
}

test "the keyboard can find out what the chart's letters stand for" {
  tab = open_tab("/")
  tab.focus(css("#sheet"))
  press_all(tab, "tab")
  expect tab.texts(role(:tooltip)) == ["red + yellow = orange"]
}

test "Tab reaches every tooltip on the page" {
  tab = open_tab("/")
  tab.focus("Order book")
  var tips = Set<Text>()
  for _ in 0..30 {
    press_all(tab, "tab")
    for tip in tab.texts(role(:tooltip)) { _ = tips.add(tip) }
  }

  expect tips.size == tab.count(css("[data-tip]")) and tips.size > 0
}
