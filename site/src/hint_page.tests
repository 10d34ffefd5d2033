// Hints, on the page. hint.tests has which hint is the right one.
import random
import test_tabs { BrowserTab, becomes_true, css, open_blank_tab, open_tab, wait }
import ./bench { Move }
import ./catalog { order_book }
import ./model { Model }
import ./player {
  carry_to, follow_hints, lift, moves_made, pour, press_all, press_on_vase, rings, status, swap,
  turn_to, vases,
}

with test_tabs

const first_hint = "Pour vase 2 into vase 1. The order is 8 moves away."
const poured = "7 blue, 2 blue, 4 yellow, empty, 3 red"
const thinking = "The florist is thinking…"
const no_way = "There's no way to fill this order in the next 10 moves."

fn has_hint(tab: BrowserTab) -> Bool {
  status(tab).ends_with("moves away.") or status(tab) == no_way
}

fn hint(tab: BrowserTab) -> Text {
  tab.click("Hint")
  expect becomes_true(5s, () => has_hint(tab))
  status(tab)
}

fn in_hand(tab: BrowserTab) -> List<Text> { tab.texts(css(".grip[aria-pressed=true] + .number")) }

// What a hint says.

test "a hint lights up its move, and following the hints fills the last order in par" {
  set_time_limit(120s)
  tab = open_tab("/?order=15")
  tab.click("Hint")
  expect status(tab) == "Swap vases 1 and 2. The order is 8 moves away."
  expect tab.name_of(css(".hinted")) == "Swap with vase 2"
  follow_hints(tab, 8)
  expect status(tab) == "Filled in 8 moves. It can't be done in fewer." and tab.is_disabled("Hint")
  bouquet = ["#bloom-1", "#bloom-2", "#bloom-3"].map(
    it => "{rings(tab, it, "left")} {rings(tab, it, "right")}"
  )
  tickets = ["#ticket-1", "#ticket-2", "#ticket-3"].map(
    it => "{rings(tab, it, "left")} {rings(tab, it, "right")}"
  )
  expect bouquet == ["CRR CVV", "YYO YYO", "VVC RRC"] and tickets == bouquet
  expect tab.texts(css("#ticket-3 .wanted")).join("") == "VVCRRC"
  expect tab.is_visible("Next walk-in")
}

test "a hint to pour names the vase that gives, and then the one that takes" {
  tab = open_tab("/?order=4")
  press_all(tab, "1 3 h")
  expect status(tab) == "Pour vase 3 into vase 2. The order is 4 moves away."
  expect tab.count(css(".vase.held")) == 0
  expect tab.name_of(css(".hinted")) == "Pour into vase 2"
}

test "after a wasteful pour, the hints still fill order 14, in ten moves in all" {
  set_time_limit(120s)
  tab = open_tab("/?order=14")
  press_all(tab, "4 p 1")
  expect hint(tab).ends_with("The order is 9 moves away.")
  follow_hints(tab, 9)
  expect status(tab) == "Filled in 10 moves. It can be done in 8."
}

test "when a hint says that any move will finish the order, one does" {
  tab = open_tab("/?order=5")
  press_all(tab, "2 4 1 3 1 4 1 2 1 2 h")
  expect status(tab) == "Any move will finish the order."
  press_all(tab, "1 2")
  expect status(tab) == "Filled in 6 moves. It can't be done in fewer."
}

test "when the order is spoiled, a hint offers to go back to before that" {
  tab = open_tab("/?order=4")
  swap(tab, 2, 3)
  pour(tab, 3, 2)
  swap(tab, 1, 3)
  tab.click("Hint")
  expect status(tab) == "There's no way to fill this order in the next 10 moves."
  tab.click("Go back 2 moves")
  expect vases(tab) == "3 red, 3 blue, 3 yellow" and status(tab) == "Pick up a vase."
}

test "going back undoes as many moves as its button says" {
  tab = open_tab("/?order=4")
  press_all(tab, "2 3 3 p 2 1 3 1 3 1 3 1 3 h")
  tab.click("Go back 5 moves")
  expect vases(tab) == "3 red, 3 blue, 3 yellow" and moves_made(tab) == "1 move"
}

test "with no way in ten moves, a hint offers the latest position that has one" {
  set_time_limit(120s)
  (keys, left) = each(("4 p 1 1 p 5", "1 move"), ("1 p 3", "0 moves"))
  tab = open_tab("/?order=14")
  press_all(tab, keys)
  expect hint(tab) == no_way
  tab.click("Go back 1 move")
  expect moves_made(tab) == left
}

// Doing what it says.

test "a hinted swap is made by its numbers in either order, or by one press on the lit button" {
  tab = open_tab("/?order=3")
  tab.click("Hint")
  expect status(tab).starts_with("Swap vases 2 and 3.") and in_hand(tab).is_empty()
  expect tab.texts(css(".move")) == ["Swap"] and tab.name_of(css(".hinted")) == "Swap with vase 3"
  if each(some("2 3"), some("3 2"), none) is some(keys) {
    press_all(tab, keys)
  } else {
    tab.click(css(".hinted"))
    wait(3s)
  }

  expect moves_made(tab) == "1 move" and vases(tab) == "4 clear, 4 red, 4 blue, 4 clear"
  expect in_hand(tab).is_empty() and tab.count(css(".move")) == 0
}

test "a hinted pour is made by its keys" {
  tab = open_tab("/?order=12")
  press_all(tab, "h 2 p 1")
  expect moves_made(tab) == "1 move" and vases(tab) == poured
}

type Means = keys | clicks | taps | drag | lit_button

// The move comes from the hint's words, as it does for a player.
fn named_by(advice: Str) -> Move {
  match advice.replace(".", "").words().list() {
    ["Swap", "vases", from, "and", to, ..] => :swap(place_of(from), place_of(to))
    ["Pour", "vase", from, "into", "vase", into, ..] => :pour(place_of(from), place_of(into))
    else => panic("the hint names no move")
  }
}

fn place_of(number: Str) -> Size { (number.to_int() else panic("a vase has a number")) - 1 }

// With the first vase in hand, the hint's words and its button have to be there still.
fn do_as_it_says(tab: BrowserTab, means: Means) {
  (advice, lit) = (status(tab), tab.name_of(css(".hinted")))
  move = named_by(advice)
  (:swap(from, to) | :pour(from, to)) = move
  is_pour = move is :pour(_, _)
  (first, second) =
    ("Vase {from + 1}", "{if is_pour { "Pour into vase" } else { "Vase" }} {to + 1}")
  match means {
    :keys => {
      tab.press("{from + 1}")
      expect_hint(tab, advice, lit)
      press_all(tab, "{if is_pour { "p" } else { "" }} {to + 1}")
    }
    :clicks => {
      tab.click(first)
      expect_hint(tab, advice, lit)
      tab.click(second)
    }
    :taps => {
      tab.tap(first)
      expect_hint(tab, advice, lit)
      tab.tap(second)
    }
    :drag => {
      lift(tab, from + 1)
      expect_hint(tab, advice, lit)
      carry_to(tab, to + 1, is_above: is_pour)
      tab.pointer_up()
    }
    :lit_button => tab.click(lit)
  }
}

fn expect_hint(tab: BrowserTab, advice: Str, lit: Str) {
  expect status(tab) == advice and tab.name_of(css(".hinted")) == lit
}

// Both of these orders take swaps and pours.
test "by any means, doing just what each hint says makes the move that it names" {
  set_time_limit(120s)
  (number, means) = (each(7, 12), Means.all[each(0..Means.all.size)])
  puzzle = order_book[number - 1]
  tab = open_tab("/?order={number}")
  tab.set_reduced_motion(true)
  var model = Model(puzzle.order)
  while model.moves + 1 < puzzle.par {
    tab.click("Hint")
    model = model.after(named_by(status(tab))) else panic("the model refuses a move")
    do_as_it_says(tab, means)
    expect vases(tab) == model.labels() and in_hand(tab).is_empty()
    expect moves_made(tab) == model.moves.with_noun("move", "moves")
  }
}

test "doing just what the hints' words say fills an order in par" {
  set_time_limit(120s)
  (address, par) = each(("/?order=7", 7), ("/?order=14", 8), ("/?walk-in=37", 6))
  tab = open_tab(address)
  var pours = 0
  for moves_left in reverse 2..=par {
    press_all(tab, "h")
    advice = status(tab)
    expect advice.ends_with(". The order is {moves_left} moves away.")
    move = named_by(advice)
    (:swap(from, to) | :pour(from, to)) = move
    is_pour = move is :pour(_, _)
    press_all(tab, "{from + 1} {if is_pour { "p" } else { "" }} {to + 1}")
    if is_pour { pours += 1 }
  }

  press_all(tab, "h")
  expect status(tab) == "Any move will finish the order." and pours > 0
  press_all(tab, "1 2")
  expect status(tab) == "Filled in {par} moves. It can't be done in fewer."
}

test "a drag that ends on the lit button does no more than it would with no button there" {
  tab = open_tab("/?order=12")
  tab.click("Hint")
  press_on_vase(tab, 2)
  for y in [28.0, 30.0] { tab.point_at(css(".hinted"), 30.0, y) }

  tab.pointer_up()
  expect moves_made(tab) == "0 moves" and in_hand(tab).is_empty()
}

type Place = Size where it < 3
type Input = number(Place) | p | click(Place) | tap(Place) | drag(Place, Place, is_above: Bool)

fn after_each(tab: BrowserTab, inputs: [Input]) -> List<(Text, Text, List<Text>)> {
  inputs.map(input => {
    match input {
      :number(place) => tab.press("{place + 1}")
      :p => tab.press("p")
      :click(place) => tab.click("Vase {place + 1}")
      :tap(place) => tab.tap("Vase {place + 1}")
      :drag(from, to, is_above) => {
        lift(tab, from + 1)
        carry_to(tab, to + 1, is_above: is_above)
        tab.pointer_up()
      }
    }

    (moves_made(tab), vases(tab), in_hand(tab))
  })
}

// Order 4's first hint is a swap, and after that swap it's a pour.
test "keys, clicks, taps and drags do just the same after a hint as they do without one" {
  set_time_limit(120s)
  opening = each("", "1 3")
  tab = open_tab("/?order=4")
  tab.set_reduced_motion(true)
  var rng = random.new(opening.size)
  for _ in 0..12 {
    inputs = List.filled_by(3, _ => any_input(edit rng))
    press_all(tab, "s {opening}")
    unaided = after_each(tab, inputs)
    press_all(tab, "s {opening} h")
    expect tab.count(css(".hinted")) == 1
    expect after_each(tab, inputs) == unaided
  }
}

fn any_input(edit rng: random.Rng) -> Input {
  (place, other) = (Place(rng.below(3)), Place(rng.below(3)))
  match rng.below(6) {
    0 => :p
    1 => :click(place)
    2 => :tap(place)
    3 => :drag(place, other, rng.chance(0.5))
    else => :number(place)
  }
}

// What keeps a hint that's shown, and what drops it.

test "a tap on the vase that a hint names first keeps the hint, and one on another drops it" {
  tab = open_blank_tab()
  tab.add_touch_screen()
  tab.visit("/?order=12")
  tab.tap("Hint")
  expect status(tab) == first_hint
  tab.tap("Vase 1")
  expect moves_made(tab) == "0 moves" and in_hand(tab) == ["1"]
  expect status(tab).starts_with("Holding 5 clear.") and tab.count(css(".hinted")) == 0

  tab.tap("Hint")
  tab.tap("Vase 2")
  expect in_hand(tab) == ["2"] and status(tab) == first_hint
  expect tab.name_of(css(".hinted")) == "Pour into vase 1" and tab.count(css(".move")) == 8
  tab.tap(css(".hinted"))
  wait(3s)
  expect vases(tab) == poured
}

test "putting a hint's vase down drops the hint, and getting ready to pour it doesn't" {
  tab = open_tab("/?order=12")
  tab.click("Hint")
  press_all(tab, "2 2")
  expect moves_made(tab) == "0 moves" and status(tab) == "Pick up a vase."
  expect in_hand(tab).is_empty() and tab.count(css(".hinted")) == 0
  tab.click("Hint")
  press_all(tab, "2 p")
  expect status(tab) == "Pouring 5 blue. Press the number of a vase that has room."
  expect tab.name_of(css(".hinted")) == "Pour into vase 1"
  press_all(tab, "escape")
  expect in_hand(tab).is_empty() and tab.count(css(".hinted")) == 0
}

test "P with nothing in hand keeps a hint, and the number after it drops the hint and does no more" {
  tab = open_tab("/?order=3")
  tab.click("Hint")
  press_all(tab, "p")
  expect status(tab) == "There's no vase in hand to pour."
  expect tab.name_of(css(".hinted")) == "Swap with vase 3"
  press_all(tab, "2")
  expect status(tab) == "Pick up a vase."
  expect in_hand(tab).is_empty() and tab.count(css(".hinted")) == 0
  press_all(tab, "2")
  expect status(tab) == "Holding 5 blue. Swap it with another vase, or pour it in."
}

test "picking up any vase drops a hint's way back" {
  tab = open_tab("/?order=4")
  press_all(tab, "1 p 2 3")
  tab.hover("Pour into vase 2")
  expect status(tab) == "Pour to make 8 mud, with 1 blue left over. The stem will drink mud."
  tab.click("Pour into vase 2")
  wait(3s)
  expect vases(tab) == "empty, 7 mud, 1 blue"
  expect tab.texts(css(".tally li")) == ["8 in vases", "2 in stems", "0 in petals"]
  tab.click("Hint")
  expect tab.is_visible("Go back 2 moves")
  press_all(tab, "1")
  expect not tab.is_visible("Go back 2 moves")
  expect status(tab) == "This vase is empty. Swap it with another."
  press_all(tab, "1")
  expect status(tab) == "This order is spoiled. Too little yellow: 1 needed, 0 at most."
}

// Hints that take a while. The page's clock moves only in the florist's pauses.

// The order is ten moves away from here, and it takes some 40,000 positions to find that out.
fn start_slow_hint(tab: BrowserTab) {
  press_all(tab, "3 p 2")
  tab.press("h")
  wait(110ms)
  expect status(tab) == thinking
}

test "a quick hint comes with no word of thinking" {
  tab = open_tab("/?order=14")
  always(
    () => status(tab) != thinking,
    () => { expect hint(tab).ends_with("The order is 8 moves away.") },
  )
}

test "a slow hint comes in the end, while the help is read and however often it's asked for" {
  set_time_limit(120s)
  tab = open_tab("/?order=14")
  start_slow_hint(tab)
  tab.click("How to play")
  tab.click("Back to the bench")
  tab.press("p")
  tab.press("h")
  expect status(tab) == thinking
  expect becomes_true(5s, () => has_hint(tab))
  expect status(tab).ends_with("The order is 10 moves away.") and tab.count(css(".hinted")) == 1
}

test "Undo at once drops a hint, and the next one is for the position that it leads to" {
  tab = open_tab("/?order=14")
  press_all(tab, "3 p 2")
  tab.click("Hint")
  tab.click("Undo")
  always(
    () => status(tab) == "Pick up a vase." and tab.count(css(".vase.held")) == 0,
    () => wait(1m),
  )
  expect vases(tab) == "4 yellow, 6 red, 4 red, 7 yellow, 7 blue"
  expect hint(tab).ends_with("The order is 8 moves away.")
}

test "whatever changes the game or the hand drops a slow hint for good" {
  set_time_limit(120s)
  (keys, moves, held) = each(
    ("5", "1 move", 1),
    ("1 2", "2 moves", 0),
    ("u", "0 moves", 0),
    ("r", "2 moves", 0),
    ("s", "0 moves", 0),
    ("escape", "1 move", 0),
    ("u r", "1 move", 0),
  )
  tab = open_tab("/?order=14")
  press_all(tab, "3 p 2 1 2 u")
  tab.press("h")
  wait(110ms)
  expect status(tab) == thinking
  for key in keys.words() { tab.press(key) }

  always(() => not has_hint(tab) and status(tab) != thinking, () => wait(1m))
  expect moves_made(tab) == moves and tab.count(css(".vase.held")) == held
}

test "another order drops a slow hint" {
  set_time_limit(120s)
  tab = open_tab("/?order=14")
  start_slow_hint(tab)
  turn_to(tab, "1. First Blush")
  always(() => status(tab) == "Pick up a vase.", () => wait(1m))
}

test "a hint doesn't come in the middle of a click, and turn it into a swap" {
  set_time_limit(120s)
  tab = open_tab("/?order=14")
  start_slow_hint(tab)
  press_on_vase(tab, 5)
  wait(5s)
  tab.pointer_up()
  expect moves_made(tab) == "1 move" and status(tab).starts_with("Holding 6 blue.")
}
