// Doing what a hint says, on the page.
import test_tabs { BrowserTab, css, open_blank_tab, open_tab, wait }
import ./player { moves_made, press_all, status, vases }

with test_tabs

fn in_hand(tab: BrowserTab) -> List<Text> { tab.texts(css(".grip[aria-pressed=true] + .number")) }

test "a hinted swap is made by its numbers in either order, or by one press on the lit button" {
  tab = open_tab("/?order=3")
  tab.click("Hint")
  expect status(tab).starts_with("Swap vases 2 and 3.") and in_hand(tab).is_empty()
  expect tab.texts(css(".move")) == ["Swap"] and tab.name_of(css(".hinted")) == "Swap with vase 3"
  if each(some("2 3"), some("3 2"), none) is some(keys) {
    press_all(tab, keys)
  } else {
    tab.click(css(".hinted"))
    wait(3s)
  }

  expect moves_made(tab) == "1 move" and vases(tab) == "4 clear, 4 red, 4 blue, 4 clear"
  expect in_hand(tab).is_empty() and tab.count(css(".move")) == 0
}

test "when a hint says that any move will finish the order, one does" {
  tab = open_tab("/?order=5")
  press_all(tab, "2 4 1 3 1 4 1 2 1 2 h")
  expect status(tab) == "Any move will finish the order."
  press_all(tab, "1 2")
  expect status(tab) == "Filled in 6 moves. It can't be done in fewer."
}

const first_hint = "Pour vase 2 into vase 1. The order is 8 moves away."
const poured = "7 blue, 2 blue, 4 yellow, empty, 3 red"

test "a tap on the vase that a hint names first keeps the hint, and one on another drops it" {
  tab = open_blank_tab()
  tab.add_touch_screen()
  tab.visit("/?order=12")
  tab.tap("Hint")
  expect status(tab) == first_hint
  tab.tap("Vase 1")
  expect moves_made(tab) == "0 moves" and in_hand(tab) == ["1"]
  expect status(tab).starts_with("Holding 5 clear.") and tab.count(css(".hinted")) == 0

  tab.tap("Hint")
  tab.tap("Vase 2")
  expect in_hand(tab) == ["2"] and status(tab) == first_hint
  expect tab.name_of(css(".hinted")) == "Pour into vase 1" and tab.count(css(".move")) == 8
  tab.tap(css(".hinted"))
  wait(3s)
  expect vases(tab) == poured
}

test "a hinted pour is made by its keys" {
  tab = open_tab("/?order=12")
  press_all(tab, "h 2 p 1")
  expect moves_made(tab) == "1 move" and vases(tab) == poured
}
