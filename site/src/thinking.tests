// Hints on the page that take a while. The page's clock moves only in the florist's pauses.
import test_tabs { BrowserTab, becomes_true, css, open_tab, wait }
import ./player { follow_hints, moves_made, press_all, press_on_vase, status, turn_to, vases }

with test_tabs

const thinking = "The florist is thinking…"
const no_way = "There's no way to fill this order in the next 10 moves."

fn has_hint(tab: BrowserTab) -> Bool {
  status(tab).ends_with("moves away.") or status(tab) == no_way
}

fn hint(tab: BrowserTab) -> Text {
  tab.click("Hint")
  expect becomes_true(5s, () => has_hint(tab))
  status(tab)
}

// The order is ten moves away from here, and it takes some 40,000 positions to find that out.
fn start_slow_hint(tab: BrowserTab) {
  press_all(tab, "3 p 2")
  tab.press("h")
  wait(110ms)
  expect status(tab) == thinking
}

test "the hints fill order 14 in ten moves in all, after a pour that they used to give up on" {
  set_time_limit(120s)
  tab = open_tab("/?order=14")
  press_all(tab, "4 p 1")
  expect hint(tab).ends_with("The order is 9 moves away.")
  follow_hints(tab, 9)
  expect status(tab) == "Filled in 10 moves. It can be done in 8."
}

test "with no way in ten moves, a hint offers the latest position that has one" {
  set_time_limit(120s)
  (keys, left) = each(("4 p 1 1 p 5", "1 move"), ("1 p 3", "0 moves"))
  tab = open_tab("/?order=14")
  press_all(tab, keys)
  expect hint(tab) == no_way
  tab.click("Go back 1 move")
  expect moves_made(tab) == left
}

test "a quick hint comes with no word of thinking" {
  tab = open_tab("/?order=14")
  always(
    () => status(tab) != thinking,
    () => { expect hint(tab).ends_with("The order is 8 moves away.") },
  )
}

test "a slow hint comes in the end, while the help is read and however often it's asked for" {
  set_time_limit(120s)
  tab = open_tab("/?order=14")
  start_slow_hint(tab)
  tab.click("How to play")
  tab.click("Back to the bench")
  tab.press("p")
  tab.press("h")
  expect status(tab) == thinking
  expect becomes_true(5s, () => has_hint(tab))
  expect status(tab).ends_with("The order is 10 moves away.") and tab.count(css(".hinted")) == 1
}

test "Undo at once drops a hint, and the next one is for the position that it leads to" {
  tab = open_tab("/?order=14")
  press_all(tab, "3 p 2")
  tab.click("Hint")
  tab.click("Undo")
  always(
    () => status(tab) == "Pick up a vase." and tab.count(css(".vase.held")) == 0,
    () => wait(1m),
  )
  expect vases(tab) == "4 yellow, 6 red, 4 red, 7 yellow, 7 blue"
  expect hint(tab).ends_with("The order is 8 moves away.")
}

test "whatever changes the game or the hand drops a slow hint for good" {
  set_time_limit(120s)
  (keys, moves, held) = each(
    ("5", "1 move", 1),
    ("1 2", "2 moves", 0),
    ("u", "0 moves", 0),
    ("r", "2 moves", 0),
    ("s", "0 moves", 0),
    ("escape", "1 move", 0),
    ("u r", "1 move", 0),
  )
  tab = open_tab("/?order=14")
  press_all(tab, "3 p 2 1 2 u")
  tab.press("h")
  wait(110ms)
  expect status(tab) == thinking
  for key in keys.words() { tab.press(key) }

  always(() => not has_hint(tab) and status(tab) != thinking, () => wait(1m))
  expect moves_made(tab) == moves and tab.count(css(".vase.held")) == held
}

test "another order drops a slow hint" {
  set_time_limit(120s)
  tab = open_tab("/?order=14")
  start_slow_hint(tab)
  turn_to(tab, "1. First Blush")
  always(() => status(tab) == "Pick up a vase.", () => wait(1m))
}

test "a hint doesn't come in the middle of a click, and turn it into a swap" {
  set_time_limit(120s)
  tab = open_tab("/?order=14")
  start_slow_hint(tab)
  press_on_vase(tab, 5)
  wait(5s)
  tab.pointer_up()
  expect moves_made(tab) == "1 move" and status(tab).starts_with("Holding 6 blue.")
}
