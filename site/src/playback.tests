import test_tabs { css, open_tab, wait }
import ./player { climbing, moves_made, press_all, turn_to, vases }

with test_tabs

test "a pour is shown being poured, and only then do the stems drink" {
  tab = open_tab("/?order=4")
  tab.click("Vase 1")
  tab.click("Pour into vase 2")
  expect vases(tab) == "3 red, 3 yellow, 4 blue" and moves_made(tab) == "1 move"
  wait(500ms)
  expect vases(tab) == "empty, 6 orange, 4 blue" and climbing(tab, 1) == ".."
  expect tab.attribute(css(".stream"), "data-dye") == "red"
  wait(2s)
  expect vases(tab) == "empty, 5 orange, 4 blue" and climbing(tab, 1) == "O."
  expect tab.count(css(".stream")) == 0
}

test "the measure that slides into each bloom is the one from the top of its own stem" {
  tab = open_tab("/?order=3")
  press_all(tab, "2 3 2 3")
  tab.press("1")
  tab.press("4")
  wait(500ms)
  expect tab.texts(css(".measure[data-step=\"3\"] text")) == ["R", "B"]
  wait(1s)
  expect tab.count(css(".measure[data-step=\"3\"] text")) == 0
}

test "moves that are made without waiting all count" {
  tab = open_tab("/?order=4")
  for label in ["Vase 1", "Pour into vase 2", "Vase 2", "Vase 3", "Vase 1", "Vase 2"] {
    tab.click(label)
  }

  wait(3s)
  expect vases(tab) == "3 blue, empty, 5 orange" and moves_made(tab) == "3 moves"
  expect climbing(tab, 1) == ".B"
}

test "Undo in the middle of a pour leaves no trace of it" {
  tab = open_tab("/?order=4")
  tab.click("Vase 1")
  tab.click("Pour into vase 2")
  wait(500ms)
  tab.click("Undo")
  for _ in 0..8 {
    expect vases(tab) == "3 red, 3 yellow, 4 blue" and tab.count(css(".stream")) == 0
    wait(250ms)
  }
}

test "leaving in the middle of a pour opens the other order cleanly" {
  tab = open_tab("/?order=1")
  turn_to(tab, "15. The Wedding")
  tab.click("Vase 5")
  tab.click("Pour into vase 4")
  tab.back()
  expect vases(tab) == "5 red, 5 clear, 5 clear"
}
