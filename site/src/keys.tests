import test_tabs { open_tab, wait }
import ./player { moves_made, press_all, status, vases }

with test_tabs

test "an order can be filled from the keyboard, and Enter then opens the next" {
  tab = open_tab("/?order=4")
  press_all(tab, "1 3 3 p 2")
  expect vases(tab) == "4 blue, 4 orange, empty"
  press_all(tab, "1 3 1 3 1 3")
  expect status(tab) == "Filled in 5 moves. It can't be done in fewer."
  press_all(tab, "1 2 h")
  expect moves_made(tab) == "5 moves"
  press_all(tab, "enter")
  expect tab.address() == "/?order=5"
}

test "P pours, however long the player then takes to choose a vase" {
  tab = open_tab("/?order=4")
  press_all(tab, "1 p")
  wait(1m)
  press_all(tab, "3")
  expect vases(tab) == "empty, 2 yellow, 7 violet"
}

test "P pours when it's typed as the capital that the help shows" {
  tab = open_tab("/?order=4")
  press_all(tab, "1 shift+p 3")
  expect vases(tab) == "empty, 2 yellow, 7 violet"
}

test "a number that's held down too long doesn't turn the next key into a swap" {
  tab = open_tab("/?order=4")
  tab.press("1")
  tab.key_down("3")
  tab.key_repeat("3")
  tab.key_up("3")
  press_all(tab, "2")
  expect moves_made(tab) == "1 move" and status(tab).starts_with("Holding 2 yellow.")
}

test "each key in the help does what it says" {
  tab = open_tab("/")
  press_all(tab, "1 2 1 3 u")
  expect moves_made(tab) == "1 move"
  press_all(tab, "r")
  expect moves_made(tab) == "2 moves"
  press_all(tab, "s h")
  expect status(tab) == "Swap vases 1 and 2. The order is 4 moves away."
  press_all(tab, "escape")
  expect status(tab) == "Pick up a vase."
}

test "keys that name no move do nothing" {
  tab = open_tab("/")
  press_all(tab, "4 p 2 1 p 1 escape u r")
  expect vases(tab) == "5 red, 5 clear, 5 clear" and moves_made(tab) == "0 moves"
}

test "keys don't reach the bench through the help" {
  tab = open_tab("/")
  tab.click("How to play")
  press_all(tab, "1 2")
  tab.click("Back to the bench")
  expect moves_made(tab) == "0 moves"
}
