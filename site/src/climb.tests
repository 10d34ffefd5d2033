// "Let it climb", on the page.
import test_tabs { BrowserTab, css, open_tab, wait }
import ./player {
  climbing, finish, follow_hints, moves_made, open_long_game, press_all, read_book, rings,
  sheet_rows, status, vases, verdict,
}

with test_tabs

const button = "Let it climb"

fn stars(tab: BrowserTab) -> Text { tab.texts(css(".rating")).join("") }

fn expect_no_climbing(tab: BrowserTab) {
  before = tab.screen()
  press_all(tab, "l")
  expect not tab.is_visible(button) and tab.screen() == before
}

test "the button comes once the order is certain, and fills it with the result of doing so by hand" {
  tab = open_tab("/?order=1")
  press_all(tab, "1 2 1 3")
  expect_no_climbing(tab)
  press_all(tab, "1 3")
  expect status(tab) == "It's all on its way up. Any move will finish the order."
  tab.click(button)
  wait(3s)
  expect status(tab) == "Filled in 4 moves. It can't be done in fewer." and stars(tab) == "★★★"
  expect tab.is_visible("Next order") and read_book(tab)[1] == "★★★ 4 moves"
  expect_no_climbing(tab)

  tab.click("Start over")
  press_all(tab, "2 3 2 3 2 3 1 2 1 3 1 3 l")
  expect status(tab) == "Filled in 7 moves. It can be done in 4." and stars(tab) == "★☆☆"
  expect read_book(tab)[1] == "★★★ 4 moves"
}

test "L fills the order, Undo brings the button back, and Redo fills it again" {
  tab = open_tab("/?order=1")
  press_all(tab, "2 3 1 2 1 3 1 3 {each("l", "shift+l")}")
  expect status(tab) == "Filled in 5 moves. It can be done in 4." and stars(tab) == "★★☆"
  tab.click("Undo")
  expect moves_made(tab) == "4 moves" and vases(tab) == "4 clear, 2 red, 5 clear"
  expect tab.is_visible(button)
  tab.click("Redo")
  expect status(tab) == "Filled in 5 moves. It can be done in 4." and stars(tab) == "★★☆"
}

test "it waits for every flower, works after a reload, and puts down the vase in hand" {
  set_time_limit(120s)
  tab = open_tab("/?order=7")
  press_all(tab, "2 3 1 p 3 1 3 1 3 1 3")
  expect_no_climbing(tab)
  press_all(tab, "2 3")
  tab.reload()
  press_all(tab, each("4", "4 p", "h 1"))
  expect tab.is_visible(button) and tab.count(css(".vase.held")) == 1
  press_all(tab, "l")
  expect status(tab) == "Filled in 7 moves. It can't be done in fewer."
  expect tab.count(css(".vase.held, .hinted")) == 0
}

test "in an order that's spoiled or open, L leaves even the hand and the hint alone" {
  tab = open_tab("/?order=4")
  press_all(tab, each("1 p 3", "1 p 3 h", "1", "1 p", "h"))
  expect_no_climbing(tab)
}

test "a walk-in climbs too" {
  tab = open_tab("/?walk-in=37")
  follow_hints(tab, 5, then_wait: 0s)
  press_all(tab, "l")
  expect status(tab) == "Filled in 6 moves. It can't be done in fewer."
  expect tab.is_visible("Next walk-in")
  expect read_book(tab).values().all(entry => entry.starts_with("Par "))
}

test "with every vase empty, an order is certain though its short stem has more moves to wait" {
  set_time_limit(120s)
  tab = open_tab("/?order=7")
  press_all(tab, "1 2 1 2 2 p 1 3 4 2 4 1 3 1 2")
  expect_no_climbing(tab)
  press_all(tab, "1 2")
  expect tab.is_visible(button)
  expect status(tab) == "It's all on its way up. Any 2 moves will finish the order."
  expect finish(tab) == 10 and tab.is_disabled("Earlier") and tab.is_disabled("Later")
  expect verdict(tab) == "Move 10 isn't ruled out."
  press_all(tab, "l")
  expect status(tab) == "Filled in 10 moves. It can be done in 7."
  press_all(tab, "u")
  expect moves_made(tab) == "8 moves" and tab.is_visible(button)
}

test "a finish that's too late gives way to the certain one, and every measure then climbs" {
  set_time_limit(120s)
  tab = open_tab("/?order=9")
  press_all(tab, "1 2 1 4 1 4 1 p 4 2 3 2 4")
  expect not tab.is_visible(button) and verdict(tab) == "Too late for move 7: stems 2 and 3."
  press_all(tab, "2 4")
  expect vases(tab) == "empty, empty, empty, empty"
  expect tab.texts(css(".caption")) == ["Ready in 2", "Ready in 1"]
  expect tab.is_visible(button) and finish(tab) == 9
  press_all(tab, "l")
  expect status(tab) == "Filled in 9 moves. It can be done in 6."
  expect tab.texts(css(".tally li")) == ["0 in vases", "0 in stems", "17 in petals"]
}

// Order 5 has only red left, which its short stem wants. Walk-in 41 has one measure of orange,
// which would spoil stem 3, but stem 2 shares that vase and drinks first.
test "an order is certain with dye left, if none of it can spoil a bloom" {
  set_time_limit(120s)
  (address, keys, moves, ending) = each(
    ("/?order=5", "2 4 1 3 1 p 3 3 p 4", 2, "6 moves. It can't be done in fewer."),
    ("/?order=5", "1 3 2 4 1 p 3 3 p 4", 3, "7 moves. It can be done in 6."),
    ("/?walk-in=41", "2 3 1 3 1 4 2 4 4 p 1 2 3 1 3 1 3", 2, "10 moves. It can be done in 7."),
  )
  tab = open_tab(address)
  press_all(tab, keys)
  expect tab.is_visible(button)
  expect status(tab) == "It's all on its way up. Any {moves} moves will finish the order."
  press_all(tab, "l")
  expect status(tab) == "Filled in {ending}"
}

test "an order isn't certain while a move could spoil it, or it still needs a color from a vase" {
  (order, keys) = each((5, "2 4 1 3 1 4 1 2"), (1, "1 p 3 3 p 2 3 p 2"))
  tab = open_tab("/?order={order}")
  press_all(tab, keys)
  expect_no_climbing(tab)
}

// Order 2, when any two moves will fill it.
fn two_moves_away() -> BrowserTab {
  tab = open_tab("/?order=2")
  press_all(tab, "1 2 2 3 2 3")
  tab
}

fn position(tab: BrowserTab) -> (List<Text>, Text?) {
  (
    [moves_made(tab), vases(tab), climbing(tab, 1), rings(tab, "#bloom-1", "left"), status(tab)]
      + sheet_rows(tab),
    tab.stored(:local, "carnations.game.order.2"),
  )
}

test "one Undo takes back all the moves of a press, even as they're shown, and one Redo makes them" {
  tab = two_moves_away()
  before = position(tab)
  tab.press("l")
  wait(each(0s, 1s, 3s))
  tab.press("u")
  always(() => position(tab) == before, () => wait(3s))
  press_all(tab, "r")
  expect status(tab) == "Filled in 5 moves. It can't be done in fewer." and tab.is_disabled("Redo")
  press_all(tab, "s")
  expect moves_made(tab) == "0 moves"
  press_all(tab, "r r r")
  expect position(tab) == before
  press_all(tab, "r")
  expect moves_made(tab) == "5 moves"
}

test "the colors are shown climbing a segment at a time, and then come the stars" {
  tab = two_moves_away()
  tab.press("l")
  expect moves_made(tab) == "5 moves" and not tab.is_visible(button)
  wait(400ms)
  expect vases(tab) == "2 red, 4 clear, 3 yellow" and climbing(tab, 1) == "CR"
  expect rings(tab, "#bloom-1", "left") == "CRY" and stars(tab) == ""
  wait(800ms)
  expect vases(tab) == "4 clear, 1 red, 3 yellow" and climbing(tab, 1) == "RC"
  expect rings(tab, "#bloom-1", "left") == "RYR" and stars(tab) == ""
  wait(800ms)
  expect stars(tab) == "★★★"
}

test "each column of the sheet leads to just after its own move, even in the middle of a press" {
  set_time_limit(120s)
  (move, after_undo, after_redo) = each((2, 1, 3), (3, 2, 5), (4, 3, 5), (5, 3, 5))
  tab = two_moves_away()
  press_all(tab, "l")
  expect sheet_rows(tab) == ["RYRCR|"]
  tab.click("Go back to just after move {move}")
  expect moves_made(tab) == "{move} moves" and tab.is_visible(button) == (move is 3 | 4)
  press_all(tab, "u")
  expect moves_made(tab) == after_undo.with_noun("move", "moves")
  press_all(tab, "r")
  expect moves_made(tab) == "{move} moves"
  press_all(tab, "r")
  expect moves_made(tab) == "{after_redo} moves"
}

test "once a column in the middle of a press has been chosen, its moves are a step each" {
  set_time_limit(120s)
  tab = open_tab("/?order=5")
  press_all(tab, "1 3 2 4 1 p 3 3 p 4 l")
  expect moves_made(tab) == "7 moves"
  tab.click("Go back to just after move 5")
  expect moves_made(tab) == "5 moves" and vases(tab) == "empty, empty, 1 red, 8 red"
  expect status(tab) == "It's all on its way up. Any 2 moves will finish the order."
  tab.click("Redo")
  expect moves_made(tab) == "6 moves"
  tab.click("Redo")
  expect status(tab) == "Filled in 7 moves. It can be done in 6."
  for moves in [6, 5, 4] {
    tab.click("Undo")
    expect moves_made(tab) == "{moves} moves" and tab.is_visible(button)
  }
}

test "a very long game climbs, and Undo and Start over go back from there" {
  set_time_limit(120s)
  tab = open_long_game(2, 3, 12_000)
  press_all(tab, "1 2 2 3 2 3 l")
  expect status(tab) == "Filled in 12005 moves. It can be done in 5."
  press_all(tab, "u")
  expect moves_made(tab) == "12,003 moves" and tab.is_visible(button)
  press_all(tab, "l s")
  expect moves_made(tab) == "0 moves"
}

// Without motion, "Next order" comes at once. It's Stet's runtime that keeps a double click or a
// held Enter from pressing it (`stet doc PAGES.unasked`).
fn certain_tenth_order() -> BrowserTab {
  tab = open_tab("/?order=10")
  tab.set_reduced_motion(each(false, true))
  press_all(tab, "w 4 p 1 4 p 2 1 3 3 p 2 1 3")
  tab
}

fn expect_filled_and_still_open(tab: BrowserTab) {
  wait(3s)
  expect status(tab) == "Filled in 6 moves. It can't be done in fewer."
  expect tab.address() == "/?order=10"
}

test "a double click fills the order and stays there, and it opens afresh after a reload" {
  set_time_limit(120s)
  tab = certain_tenth_order()
  tab.double_click(button)
  expect_filled_and_still_open(tab)
  tab.reload()
  expect tab.address() == "/?order=10" and moves_made(tab) == "0 moves"
}

test "a key that's held down stops at the filled order, and Enter then goes on" {
  set_time_limit(120s)
  key = each("l", "enter", "space")
  tab = certain_tenth_order()
  tab.focus(button)
  tab.key_down(key)
  for _ in 0..6 {
    wait(500ms)
    tab.key_repeat(key)
  }

  tab.key_up(key)
  expect_filled_and_still_open(tab)
  tab.press("enter")
  expect tab.address() == "/?order=11"
}

test "an L that's still down doesn't fill the next order, which was left certain" {
  tab = two_moves_away()
  tab.visit("/?order=1")
  press_all(tab, "1 2 1 3 1 3")
  tab.key_down("l")
  wait(3s)
  tab.click("Next order")
  tab.key_repeat("l")
  tab.key_up("l")
  expect tab.address() == "/?order=2" and moves_made(tab) == "3 moves" and tab.is_visible(button)
}

test "the help mentions it, and lists its key" {
  tab = open_tab("/")
  tab.click("How to play")
  expect tab.texts(css(".help li")).any(rule => rule.contains("Press “Let it climb” or L to have"))
  tab.click("Keys")
  expect tab.has_text(css("details"), "Let it climb")
}
