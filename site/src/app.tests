import test_tabs { css, open_tab, wait }
import ./player { climbing, moves_made, pour, press_all, rings, status, swap, vases }

with test_tabs

test "the first order can be filled as its tip says" {
  tab = open_tab("/")
  expect vases(tab) == "5 red, 5 clear, 5 clear" and rings(tab, "#bloom-1", "left") == "CCC"
  swap(tab, 1, 2)
  expect vases(tab) == "5 clear, 4 red, 5 clear" and climbing(tab, 1) == "R"
  expect rings(tab, "#bloom-1", "left") == "CCC" and moves_made(tab) == "1 move"
  swap(tab, 1, 3)
  expect rings(tab, "#bloom-1", "left") == "CCR"
  swap(tab, 1, 3)
  expect status(tab) == "It's all on its way up. Any move will finish the order."
  swap(tab, 1, 3)
  expect rings(tab, "#bloom-1", "left") == "RRR" and rings(tab, "#bloom-1", "right") == "RRR"
  expect status(tab) == "Filled in 4 moves. It can't be done in fewer."
  expect tab.is_disabled("Vase 1")
}

test "order 4 plays just as the README shows it" {
  tab = open_tab("/?order=4")
  expect tab.texts(css(".brief h2")) == ["Marmalade"] and vases(tab) == "3 red, 3 yellow, 4 blue"
  expect rings(tab, "#ticket-1", "left") == "YOO" and rings(tab, "#bloom-1", "left") == "CCC"
  press_all(tab, "1")
  expect status(tab) == "Holding 3 red. Swap it with another vase, or pour it in."
  press_all(tab, "3")
  expect climbing(tab, 1) == "Y." and vases(tab) == "4 blue, 2 yellow, 3 red"
  press_all(tab, "3 p 2")
  expect climbing(tab, 1) == "OY" and vases(tab) == "4 blue, 4 orange, empty"
  press_all(tab, "1 3")
  expect climbing(tab, 1) == "OO" and rings(tab, "#bloom-1", "left") == "CCY"
  expect tab.texts(css(".caption")) == ["Ready in 2"] and tab.is_visible("Let it climb")
  expect status(tab) == "It's all on its way up. Any 2 moves will finish the order."
  press_all(tab, "l")
  expect rings(tab, "#bloom-1", "left") == "YOO" and tab.texts(css(".rating")) == ["★★★"]
  expect status(tab) == "Filled in 5 moves. It can't be done in fewer."
  press_all(tab, "enter")
  expect tab.address() == "/?order=5"
}

test "a second click puts a vase down, and a click on another vase swaps them" {
  tab = open_tab("/")
  tab.click("Vase 1")
  expect status(tab) == "Holding 5 red. Swap it with another vase, or pour it in."
  tab.click("Vase 1")
  expect status(tab) == "Pick up a vase." and moves_made(tab) == "0 moves"
  tab.click("Vase 1")
  tab.click("Vase 3")
  wait(2s)
  expect vases(tab) == "5 clear, 4 clear, 5 red"
}

test "a pour stops at the brim, and a full vase takes no more" {
  tab = open_tab("/")
  pour(tab, 1, 3)
  expect vases(tab) == "2 red, 4 clear, 8 red"
  tab.click("Vase 1")
  expect tab.is_disabled("Pour into vase 3") and not tab.is_disabled("Pour into vase 2")
}

test "Undo puts everything back, and Redo replays what Start over took back" {
  tab = open_tab("/")
  expect tab.is_disabled("Undo") and tab.is_disabled("Redo") and tab.is_disabled("Start over")
  swap(tab, 1, 2)
  pour(tab, 1, 2)
  tab.click("Vase 3")
  tab.click("Undo")
  expect vases(tab) == "5 clear, 4 red, 5 clear" and rings(tab, "#bloom-1", "left") == "CCC"
  expect status(tab) == "Pick up a vase." and moves_made(tab) == "1 move"
  tab.click("Start over")
  expect vases(tab) == "5 red, 5 clear, 5 clear" and climbing(tab, 1) == "."
  tab.click("Redo")
  tab.click("Redo")
  expect vases(tab) == "1 clear, 7 red, 5 clear" and moves_made(tab) == "2 moves"
}

test "the ticket ticks off each color as it's drunk, and counts down to the bloom" {
  tab = open_tab("/")
  expect rings(tab, "#ticket-1", "left") == "RRR" and tab.count(css(".ticked")) == 0
  swap(tab, 1, 2)
  swap(tab, 1, 3)
  expect tab.count(css(".ticked")) == 2 and tab.texts(css(".caption")) == ["Wanted"]
  swap(tab, 1, 2)
  expect tab.count(css(".ticked")) == 0
  tab.click("Undo")
  swap(tab, 1, 3)
  expect tab.count(css(".ticked")) == 3 and tab.texts(css(".caption")) == ["Ready in 1"]
  swap(tab, 1, 2)
  expect tab.count(css(".ticked")) == 3 and tab.texts(css(".caption")) == ["Ready"]
}

test "when the page says that any two moves will do, the second of them fills the order" {
  tab = open_tab("/?order=2")
  press_all(tab, "1 2 2 3 2 3")
  expect status(tab) == "It's all on its way up. Any 2 moves will finish the order."
  expect tab.texts(css(".caption")) == ["Ready in 2"]
  press_all(tab, each("1 2", "3 p 2"))
  expect status(tab) == "It's all on its way up. Any move will finish the order."
  press_all(tab, each("2 3", "2 p 1"))
  expect status(tab) == "Filled in 5 moves. It can't be done in fewer."
}

test "every measure is counted, and one that's pushed past the outer ring shows as a fleck" {
  tab = open_tab("/")
  swap(tab, 1, 2)
  for _ in 0..4 { swap(tab, 1, 2) }

  expect tab.texts(css(".tally h3")) == ["Where the 15 measures are"]
  expect tab.texts(css(".tally li")) == ["10 in vases", "1 in stems", "4 in petals"]
  expect rings(tab, "#bloom-1", "left") == "CRC"
  expect tab.count(css(".fleck")) == 1 and tab.attribute(css(".fleck"), "data-dye") == "red"
}

test "the chart of mixtures is right" {
  expect open_tab("/").texts(css(".mixtures li")).map(text => text.replace(" ", ""))
    == ["R+Y=O", "Y+B=G", "R+B=V", "O+B=M"]
}

test "pointing at a move says what it would do, and the move then does it" {
  tab = open_tab("/?order=6")
  expect tab.texts(css(".turn")) == ["1st", "2nd"]
  swap(tab, 1, 3)
  tab.click("Vase 1")
  tab.hover("Vase 2")
  expect status(tab) == "Swap, and the stems will drink clear and clear."
  tab.click("Vase 1")
  tab.click("Vase 3")
  tab.hover("Swap with vase 1")
  expect status(tab) == "Swap, and the stems will drink yellow and air."
  expect tab.texts(css(".next-sip")) == ["Y", "air"]
  tab.click("Swap with vase 1")
  wait(2s)
  expect climbing(tab, 1) == "YY" and climbing(tab, 2) == ".Y" and tab.count(css(".next-sip")) == 0
}

test "the preview of a pour has the mixture and what's left over" {
  tab = open_tab("/?order=2")
  tab.click("Vase 1")
  tab.focus("Pour into vase 3")
  expect status(tab) == "Pour to make 8 orange. The stem will drink clear."
  tab.focus("Pour into vase 2")
  expect status(tab) == "Pour to make 8 red, with 1 red left over. The stem will drink red."
}

test "a screen reader is told about each stem" {
  tab = open_tab("/?order=3")
  swap(tab, 2, 3)
  swap(tab, 3, 1)
  expect tab.texts(css(".narration li")) == [
    "Flower 1, left half, in vase 2. Wanted from edge to heart: red, red, red. "
      + "Showing: clear, clear, clear. Arriving next: red, red.",
    "Flower 1, right half, in vase 3. Wanted from edge to heart: blue, blue, blue. "
      + "Showing: clear, clear, clear. Arriving next: blue, clear.",
  ]
}

test "the water is drawn at its level and in its color" {
  tab = open_tab("/?order=4")
  pour(tab, 1, 2)
  water = css(".vase[data-place=\"1\"] .water")
  expect tab.attribute(water, "data-dye") == "orange"

  // Five measures of 12 units each lie on a base that's 7 thick.
  expect (tab.attribute(water, "style") else "").contains("-67px")
  expect tab.count(css(".vase[data-place=\"0\"] .water.gone")) == 1 and tab.count(css(".gone")) == 1
}

test "the page says when every drop has been drunk" {
  set_time_limit(120s)
  tab = open_tab("/?order=4")
  pour(tab, 1, 2)
  swap(tab, 1, 3)
  pour(tab, 1, 2)

  // Three of the ten measures have been drunk, and the last has two segments to climb.
  for _ in 0..8 { swap(tab, 1, 3) }

  expect status(tab) == "This order is spoiled. Too little yellow: 1 needed, 0 at most."
  swap(tab, 1, 3)
  expect status(tab) == "Every drop has been drunk. Undo some moves, or start over."
  expect tab.texts(css(".tally li")) == ["0 in vases", "0 in stems", "10 in petals"]
}

test "clicking and typing at random never breaks the page" {
  set_time_limit(120s)
  open_tab(each("/", "/?order=15")).run_random_steps(60)
}
