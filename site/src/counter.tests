// A pointer that's resting on the counter doesn't take the status line from the keys.
import test_tabs { open_tab }
import ./player { press_all, status }

with test_tabs

test "a hint is shown, even if a move's button appears under the resting pointer" {
  tab = open_tab("/?order=4")
  tab.click("Vase 1")
  tab.point_at(each("Pour into vase 2", "Swap with vase 3"), 50.0, 20.0)
  press_all(tab, "escape")
  press_all(tab, "h")
  expect status(tab) == "Swap vases 1 and 3. The order is 5 moves away."
}

test "wherever the pointer has been left, the status line answers the keys" {
  set_time_limit(120s)
  tab = open_tab("/?order=4")
  for target in ["Vase 2", "Swap with vase 2", "Pour into vase 2", "Vase 3", "Pour into vase 3"] {
    press_all(tab, "escape 1")
    tab.point_at(target, 20.0, 20.0)
    expect status(tab).contains("will drink")
    for (key, answer) in [
      ("escape", "Pick up"), ("1", "Holding"), ("p", "Pouring"), ("escape", "Pick up"),
      ("h", "Swap vases"),
    ] {
      press_all(tab, key)
      expect status(tab).starts_with(answer)
    }
  }
}
