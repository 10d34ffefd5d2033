import test_tabs { BrowserTab, css, open_tab, wait }
import ./player {
  carry_to, lift, moves_made, open_in_window, press_all, press_on_vase, status, swap, turn_to,
  vases,
}

with test_tabs

fn release(tab: BrowserTab) {
  tab.pointer_up()
  wait(3s)
}

test "a vase that's dropped on another swaps with it" {
  tab = open_tab("/?order=4")
  lift(tab, 1)
  carry_to(tab, 3)
  expect status(tab) == "Swap, and the stem will drink yellow."
  release(tab)
  expect vases(tab) == "4 blue, 2 yellow, 3 red" and status(tab) == "Pick up a vase."
}

test "a vase that's let go above another pours into it" {
  tab = open_tab("/?order=4")
  lift(tab, 1)
  carry_to(tab, 2, is_above: true)
  release(tab)
  expect vases(tab) == "empty, 5 orange, 4 blue" and moves_made(tab) == "1 move"
}

test "a vase that's brought back, or let go far from the others, costs no move" {
  tab = open_tab("/?order=4")
  (to, y) = each((1, 70.0), (2, -320.0), (2, 230.0))
  lift(tab, 1)
  carry_to(tab, 2)
  tab.point_at("Vase {to}", 50.0, y)
  expect status(tab) == "Let go on a vase to swap, or just above it to pour."
  release(tab)
  expect moves_made(tab) == "0 moves" and status(tab) == "Pick up a vase."
}

test "Escape gives up a drag" {
  tab = open_tab("/?order=4")
  lift(tab, 1)
  carry_to(tab, 2)
  tab.press("escape")
  release(tab)
  expect moves_made(tab) == "0 moves" and status(tab) == "Pick up a vase."
}

test "going back to a smaller bench in the middle of a drag leaves it ready to play" {
  tab = open_tab("/?order=1")
  turn_to(tab, "15. The Wedding")
  press_on_vase(tab, 5)
  if each(false, true) { carry_to(tab, 4) }
  tab.back()
  carry_to(tab, 2)
  carry_to(tab, 1)
  expect status(tab) == "Pick up a vase."
  release(tab)
  expect moves_made(tab) == "0 moves" and status(tab) == "Pick up a vase."
  swap(tab, 1, 2)
  expect vases(tab) == "5 clear, 4 red, 5 clear"
}

test "a key that moves or undoes in the middle of a drag ends it, and letting go adds no move" {
  tab = open_tab("/?order=4")
  swap(tab, 1, 3)
  (key, made) = each(("3", "2 moves"), ("u", "0 moves"))
  lift(tab, 1)
  carry_to(tab, 2)
  tab.press(key)
  tab.point_at("Vase 2", 60.0, 70.0)
  release(tab)
  expect moves_made(tab) == made and tab.count(css(".vase.held")) == 0
}

test "a hint in the middle of a drag ends it, and letting go doesn't move the hint's vase" {
  tab = open_tab("/?order=4")
  lift(tab, 2)
  carry_to(tab, 3)
  tab.press("h")
  carry_to(tab, 2)
  release(tab)
  expect moves_made(tab) == "0 moves"
  tab.hover("Hint")
  expect status(tab) == "Swap vases 1 and 3. The order is 5 moves away."
}

// Each of these changes what's in hand, so it's the end of the drag, whatever comes after it.
const hand_keys = ["1", "2", "3", "u", "r", "s", "h", "escape"]

test "once keys have taken over from a drag, the pointer does no more" {
  set_time_limit(120s)
  first = each(0..hand_keys.size)
  tab = open_tab("/?order=4")
  tab.set_reduced_motion(true)
  for second in hand_keys {
    tab.press("s")
    lift(tab, 2)
    carry_to(tab, 1)
    tab.press(hand_keys[first])
    tab.press(second)
    left_by_keys = (vases(tab), moves_made(tab), tab.count(css(".vase.held")))
    carry_to(tab, 2)
    expect tab.count(css(".vase.carried")) == 0
    tab.pointer_up()
    expect (vases(tab), moves_made(tab), tab.count(css(".vase.held"))) == left_by_keys
  }
}

test "a vase that's pressed while keys fill the order can't then be dragged" {
  tab = open_tab("/?order=1")
  press_all(tab, "1 2 1 3 1 3")
  press_on_vase(tab, 1)
  press_all(tab, "1 3")
  tab.point_at(css(".place:nth-child(2)"), 50.0, 70.0)
  expect status(tab) == "Filled in 4 moves. It can't be done in fewer."
}

test "a tap picks up a vase, even if the finger rolls a little" {
  tab = open_in_window("/?order=4", 390, 800, is_touch: true)
  tab.finger_down("Vase 1", 40.0, 50.0)
  tab.finger_move("Vase 1", 45.0, 50.0)
  tab.finger_up()
  expect status(tab) == "Holding 3 red. Swap it with another vase, or pour it in."
}

fn click_unsteadily(tab: BrowserTab, vase: Int, slip: (F64, F64), is_finger: Bool) {
  (target, x, y) = ("Vase {vase}", 40.0 + slip.0, 50.0 + slip.1)
  if is_finger {
    tab.finger_down(target, 40.0, 50.0)
    tab.finger_move(target, x, y)
    tab.finger_up()
  } else {
    tab.point_at(target, 40.0, 50.0)
    tab.pointer_down()
    tab.point_at(target, x, y)
    tab.pointer_up()
  }
}

test "a click or a tap that slips by under ten pixels does all that a steady one does" {
  set_time_limit(120s)
  is_finger = each(false, true)
  tab = if is_finger {
    open_in_window("/?order=4", 390, 800, is_touch: true)
  } else {
    open_tab("/?order=4")
  }

  tab.set_reduced_motion(true)
  for slip in [(0.0, 0.0), (4.0, 0.0), (-9.0, 0.0), (0.0, 9.0), (0.0, -9.0), (6.0, -6.0)] {
    for (vase, held) in [(1, 1), (1, 0), (1, 1), (3, 0)] {
      click_unsteadily(tab, vase, slip, is_finger)
      expect tab.count(css(".vase.held")) == held
    }

    expect vases(tab) == "4 blue, 2 yellow, 3 red"
    tab.press("u")
  }
}

test "on a phone, taps and drags both work, and an interrupted drag costs no move" {
  tab = open_in_window("/?order=4", 390, 800, is_touch: true)
  tab.finger_down("Vase 1", 40.0, 50.0)
  tab.finger_move("Vase 3", 40.0, 50.0)
  tab.cancel_touch()
  expect moves_made(tab) == "0 moves" and tab.count(css(".vase.held")) == 0
  tab.finger_down("Vase 1", 40.0, 50.0)
  tab.finger_move("Vase 3", 40.0, 50.0)
  tab.finger_up()
  wait(2s)
  tab.tap("Vase 3")
  tab.tap("Pour into vase 2")
  wait(3s)
  expect vases(tab) == "4 blue, 4 orange, empty"
  expect not tab.overflows_horizontally(css("html"))
}
