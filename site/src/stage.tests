import test_tabs { BoundingBox, BrowserTab, css, open_blank_tab, open_tab }
import ./player { open_in_window, press_all, press_on_vase, status }

with test_tabs

test "on a small laptop, the Pour buttons don't cover the preview" {
  tab = open_tab("/?order=15")
  tab.resize(1280, 600)
  tab.press("1")
  tab.focus("Pour into vase 4")
  expect not tab.bounding_box("Pour into vase 4").overlaps(tab.bounding_box(css(".counter p")))
}

// The sizes lie on both sides of each point at which the styles change.
const widths = [320, 559, 560, 859, 860, 1024, 1280, 2560]
const heights = [380, 520, 559, 560, 640, 699, 700, 800, 1400]

fn expect_room_for_all(tab: BrowserTab, selector: Str) {
  for width in widths {
    for height in heights {
      tab.resize(width, height)
      stage = tab.bounding_box(css(".stage"))
      boxes = tab.bounding_boxes(css(selector))
      for index, box in boxes {
        expect not boxes[..index].any(other => other.overlaps(box))
        expect stage.x <= box.x and box.x + box.width <= stage.x + stage.width
        expect box.y + box.height <= stage.y + stage.height
      }
    }
  }
}

// Order 15 has the smallest vases and the longest previews, and order 4 has the largest vases.
test "in any window, the moves and the preview are all in plain view" {
  set_time_limit(120s)
  (address, move) = each(("/?order=15", "Pour into vase 4"), ("/?order=4", "Pour into vase 2"))
  tab = open_tab(address)
  tab.press("1")
  tab.focus(move)
  expect_room_for_all(tab, ".move, .number, .counter p")
}

test "in any window, the way back and the end of an order are in plain view" {
  set_time_limit(120s)
  (keys, shown) = each(("2 3 3 p 2 h", "Go back 1 move"), ("1 3 3 p 2 1 3 1 3 1 3", "Next order"))
  tab = open_tab("/?order=4")
  tab.set_reduced_motion(true)
  press_all(tab, keys)
  expect tab.is_visible(shown)
  expect_room_for_all(tab, ".label, .number, .rating, .counter button, .counter p")
}

// Of the first 400 walk-ins, this has the longest preview while it's certain.
fn certain_walk_in(tab: BrowserTab) {
  tab.visit("/?walk-in=222")
  press_all(tab, "5 p 4 2 5 3")
  tab.focus("Pour into vase 1")
  expect status(tab).starts_with("Pour to make 8 orange, with 2 yellow left over.")
}

test "in any window, Let it climb is in plain view beside the moves and a preview" {
  set_time_limit(120s)
  tab = open_blank_tab()
  if each(false, true) {
    certain_walk_in(tab)
  } else {
    tab.visit("/?order=4")
    press_all(tab, "1 3 3 p 2 1 3 2")
    tab.focus("Pour into vase 1")
  }

  expect tab.is_visible("Let it climb")
  expect_room_for_all(tab, ".move, .number, .counter button, .counter p")
}

test "Let it climb stays where it is when the status line changes" {
  tab = open_blank_tab()
  certain_walk_in(tab)
  tab.resize(each(390, 1280), 800)
  beside_preview = tab.bounding_box("Let it climb")
  press_all(tab, "escape")
  expect tab.bounding_box("Let it climb") == beside_preview
}

test "in any window, a spoiled order's shortage is in plain view" {
  set_time_limit(120s)
  tab = open_tab("/?order=11")
  press_all(tab, "3 4 2 3")
  expect status(tab).starts_with("This order is spoiled.")
  expect_room_for_all(tab, ".label, .number, .counter p")
}

test "a hint is shown, even if a move's button appears under the resting pointer" {
  tab = open_tab("/?order=4")
  tab.click("Vase 1")
  tab.point_at(each("Pour into vase 2", "Swap with vase 3"), 50.0, 20.0)
  press_all(tab, "escape")
  press_all(tab, "h")
  expect status(tab) == "Swap vases 1 and 3. The order is 5 moves away."
}

test "wherever the pointer has been left, the status line answers the keys" {
  set_time_limit(120s)
  tab = open_tab("/?order=4")
  for target in ["Vase 2", "Swap with vase 2", "Pour into vase 2", "Vase 3", "Pour into vase 3"] {
    press_all(tab, "escape 1")
    tab.point_at(target, 20.0, 20.0)
    expect status(tab).contains("will drink")
    for (key, answer) in [
      ("escape", "Pick up"), ("1", "Holding"), ("p", "Pouring"), ("escape", "Pick up"),
      ("h", "Swap vases"),
    ] {
      press_all(tab, key)
      expect status(tab).starts_with(answer)
    }
  }
}

const needed_to_play = ".paper, .glass, .label, .move, .counter p"

test "on a phone on its side, the tickets, vases, moves and status line are in view together" {
  tab = open_tab("/?order=15")
  tab.resize(844, 390)
  press_all(tab, "1")
  expect tab.bounding_boxes(css(needed_to_play))
    .all(box => box.y >= 0.0 and box.y + box.height <= 390.0)
}

fn expect_in_view(tab: BrowserTab, selector: Str, width: Int, height: Int) {
  for box in tab.bounding_boxes(css(selector)) {
    expect box.x >= 0.0 and box.x + box.width <= F64(width)
    expect box.y >= 0.0 and box.y + box.height <= F64(height)
  }
}

test "on a short phone, Let it climb is in view with the tickets, the vases and the status line" {
  (width, height) = each((375, 553), (320, 568))
  tab = open_in_window("/?order=10", width, height)
  press_all(tab, "4 p 1 4 p 2 1 3 3 p 2 1 3")
  expect tab.is_visible("Let it climb")
  expect_in_view(tab, "{needed_to_play}, .climb", width, height)
}

test "the order's title and tip are above the bench, below it or to its right, by the layout" {
  tab = open_tab("/?order=1")
  for (width, height, side) in [
    (390, 640, "above"), (700, 800, "above"),
    (390, 639, "below"), (700, 799, "below"), (559, 550, "below"),
    (560, 550, "right"), (568, 320, "right"), (860, 560, "right"),
  ] {
    tab.resize(width, height)
    (brief, stage) = (tab.bounding_box(css(".brief")), tab.bounding_box(css(".stage")))
    expect (brief.y + brief.height <= stage.y) == (side == "above")
    expect (brief.y >= stage.y + stage.height) == (side == "below")
    expect (brief.x >= stage.x + stage.width) == (side == "right")
  }
}

// The Hint button can be below the window, so a click has to scroll to it first.
test "in a short window, a hint's words and its button are in view, and then every move is" {
  set_time_limit(120s)
  (width, height) = each((859, 561), (768, 640), (320, 550))
  (order, vase) = each((12, 2), (15, 1))
  tab = open_in_window("/?order={order}", width, height)
  if each(false, true) { tab.click("Hint") } else { press_all(tab, "h") }
  expect status(tab).ends_with("The order is 8 moves away.") and tab.count(css(".hinted")) == 1
  expect_in_view(tab, needed_to_play, width, height)
  press_all(tab, "{vase}")
  expect tab.count(css(".move")) == 8
  expect_in_view(tab, needed_to_play, width, height)
}

// Phones held each way, and then larger windows, down to the shortest that each layout has.
const screens = [
  (568, 320), (667, 375), (844, 390), (932, 430), (360, 740), (390, 800), (560, 559), (768, 1024),
  (860, 560), (1280, 559), (1280, 800), (1920, 1080),
]

// Order 15 has the most vases and the tallest flower, and order 4 has the fewest and the shortest.
fn on_every_screen(check: fn(BrowserTab, F64, F64)) {
  tab = open_tab(each("/?order=15", "/?order=4"))
  press_all(tab, "1 3 1 3 1")
  tab.focus("Pour into vase 2")
  for (width, height) in screens {
    tab.resize(width, height)
    tab.scroll_by(css("h1"), 0.0, -2000.0)
    check(tab, F64(width), F64(height))
  }
}

test "on any screen, all that a move needs is in view without scrolling" {
  set_time_limit(120s)
  on_every_screen((tab, width, height) => {
    for box in tab.bounding_boxes(css(needed_to_play)) {
      expect box.x >= 0.0 and box.x + box.width <= width
      expect box.y >= 0.0 and box.y + box.height <= height
    }
  })
}

// The least windows that the README allows, and both sides of each size where the layout changes.
fn allowed_windows() -> List<(Int, Int)> {
  [320, 375, 559, 560, 568, 859, 860, 1920]
    .flat_map(
      width => [320, 375, 550, 559, 560, 639, 640, 699, 700, 799, 800].map(
        height => (width, height)
      )
    )
    .filter(((width, height)) => height >= 550 or width >= 568)
}

// Order 1 has the largest vases and the longest tip, order 5 the tallest picture for its width, and
// order 15 the most to fit in. Each has all that its counter can hold, with a preview.
test "in every window that's allowed, all that a move needs is in view together, and can be read" {
  set_time_limit(240s)
  (order, keys, is_touch) =
    each((1, "1 2 1 3 1 3 1", true), (5, "1 3 2 4 1 p 3 3 p 4 1", false), (15, "1 3 1 3 1", true))
  tab = open_blank_tab()
  if is_touch { tab.add_touch_screen() }
  tab.visit("/?order={order}")
  press_all(tab, keys)
  tab.focus("Swap with vase 2")
  expect tab.is_visible("Let it climb") == (order != 15)
  for (width, height) in allowed_windows() {
    tab.resize(width, height)
    tab.scroll_by(css("h1"), 0.0, -2000.0)
    expect_in_view(tab, "{needed_to_play}, .number, .climb", width, height)
    least = if height < 375 { 7.0 } else { 9.0 }
    expect tab.bounding_boxes(css("#picture text")).all(writing => writing.height >= least)
  }
}

// Of the first 3,000 walk-ins, 1324 has the longest preview of a second move.
test "in every window that's allowed, the longest previews are in view to their last line" {
  set_time_limit(240s)
  tab = open_blank_tab()
  tab.add_touch_screen()
  if each(false, true) {
    certain_walk_in(tab)
  } else {
    tab.visit("/?walk-in=1324")
    press_all(tab, "1 p 4 4")
    tab.focus("Pour into vase 3")
    expect status(tab).ends_with("yellow, violet, violet, violet, violet and yellow.")
  }

  for (width, height) in allowed_windows() {
    tab.resize(width, height)
    tab.scroll_by(css("h1"), 0.0, -2000.0)
    (stage, line) = (tab.bounding_box(css(".stage")), tab.bounding_box(css(".counter p")))
    expect line.y + line.height <= min(stage.y + stage.height, F64(height))
    expect not tab.bounding_boxes(css(".move")).any(move => move.overlaps(line))
  }
}

test "on any touch screen, Let it climb is in view with the vases, and large enough to tap" {
  set_time_limit(120s)
  tab = open_blank_tab()
  tab.add_touch_screen()
  certain_walk_in(tab)
  for (width, height) in screens {
    tab.resize(width, height)
    tab.scroll_by(css("h1"), 0.0, -2000.0)
    boxes = tab.bounding_boxes(css(".glass, .move, .counter p, .climb"))
    for index, box in boxes {
      expect box.x >= 0.0 and box.x + box.width <= F64(width)
      expect box.y >= 0.0 and box.y + box.height <= F64(height)
      expect not boxes[..index].any(other => other.overlaps(box))
    }

    button = tab.bounding_box("Let it climb")
    expect button.height >= 30.0 and button.width >= 44.0
  }
}

test "on a laptop, a vase's Pour is much nearer to its own Swap than to its neighbor's" {
  tab = open_tab("/?order=15")
  press_all(tab, "1")
  (swap, pour) = (tab.bounding_box("Swap with vase 2"), tab.bounding_box("Pour into vase 2"))
  expect tab.bounding_box("Swap with vase 3").x - (pour.x + pour.width)
    >= 16.0 + pour.x - (swap.x + swap.width)
}

fn gap(one: BoundingBox, next: BoundingBox) -> F64 {
  max(next.x - (one.x + one.width), next.y - (one.y + one.height))
}

test "on any screen, each vase's two moves are joined under it, and apart from the next pair" {
  set_time_limit(120s)
  on_every_screen((tab, _, _) => {
    moves = tab.bounding_boxes(css(".move"))
    for pair, vase in tab.bounding_boxes(css(".grip[aria-pressed=false]")) {
      (swap, pour) = (moves[2 * pair], moves[2 * pair + 1])
      expect gap(swap, pour) <= 1.5
      expect swap.x >= vase.x - 1.0 and pour.x + pour.width <= vase.x + vase.width + 1.0
      if moves.get(2 * pair + 2) is some(next) { expect gap(pour, next) >= vase.width / 8.0 }
    }

    expect not tab.overflows_horizontally(css(".move"))
  })
}

// The edge is five pixels thick.
fn is_below_the_edge(tab: BrowserTab, label: BoundingBox) -> Bool {
  label.y >= tab.bounding_box(css(".counter")).y + 5.0
}

test "a lifted vase's label doesn't lie across the counter's edge" {
  tab = open_tab("/?order=15")
  press_all(tab, "1")
  expect is_below_the_edge(tab, tab.bounding_box(css(".vase.held .label")))
}

fn expect_clear_labels(tab: BrowserTab) {
  numbers = tab.bounding_boxes(css(".number"))
  boxes = tab.bounding_boxes(css(".label, .move"))
  for index, box in boxes {
    expect is_below_the_edge(tab, box)
    expect not (numbers + boxes[..index]).any(other => other.overlaps(box))
  }
}

test "on any screen, every label is on the front of the counter, with nothing over it" {
  set_time_limit(120s)
  on_every_screen((tab, _, _) => expect_clear_labels(tab))
}

fn expect_numbered_vases(tab: BrowserTab, height: F64) {
  vases = tab.bounding_boxes(css(".grip"))
  expect tab.texts(css(".number")) == List.filled_by(vases.size, place => "{place + 1}")
  others = tab.bounding_boxes(css(".stem-number, .turn, .halo, .rating, .counter button"))
  for place, number in tab.bounding_boxes(css(".number")) {
    expect number.overlaps(vases[place]) and not others.any(other => other.overlaps(number))
    expect number.height >= 14.0 and number.y >= 0.0 and number.y + number.height <= height
  }
}

test "on any screen, each vase shows its number beside a preview" {
  set_time_limit(120s)
  on_every_screen((tab, _, height) => expect_numbered_vases(tab, height))
}

test "every vase shows its number during a hint, and all through the order" {
  (width, height) = each((1280, 800), (390, 800))
  tab = open_tab("/?order=3")
  tab.resize(width, height)
  tab.click("Hint")
  expect status(tab).starts_with("Swap vases 2 and 3.")
  expect tab.texts(css(".number")) == ["1", "2", "3", "4"]
  for keys in ["2 3", "1", "4 1 4", "l"] {
    expect_numbered_vases(tab, F64(height))
    press_all(tab, keys)
  }

  expect tab.is_visible("Next order")
  expect_numbered_vases(tab, F64(height))
}

test "the labels stay clear wherever a vase is dragged" {
  set_time_limit(120s)
  tab = open_tab("/?order=15")
  press_on_vase(tab, 1)
  for y in -10..=120 by 10 {
    tab.point_at("Vase 2", 50.0, F64(y))
    expect tab.count(css(".carried")) == 1
    expect_clear_labels(tab)
  }
}

test "on a phone, the letters on the tickets and stems are large enough to read" {
  tab = open_tab("/?order=15")
  tab.resize(390, 800)
  press_all(tab, "1 2 1")
  expect tab.bounding_boxes(css(".wanted text, .measure text")).all(letter => letter.height >= 13.0)
}

test "on any screen, all the picture's writing can be read, and each letter fits its own bead" {
  set_time_limit(120s)
  on_every_screen((tab, _, height) => {
    least = if height < 375.0 { 7.0 } else { 9.0 }
    for writing in tab.bounding_boxes(css("#picture text")) { expect writing.height >= least }

    beads = tab.bounding_boxes(css(".wanted .bead circle"))
    for index, letter in tab.bounding_boxes(css(".wanted text")) {
      expect letter.height >= least + 1.0 and letter.width < beads[index].width
      expect not beads[..index].any(other => other.overlaps(beads[index]))
    }
  })
}

test "a touch screen's larger buttons fit on the counter of a phone on its side" {
  (keys, shown) = each(
    ("1", ".move"),
    ("2 3 3 p 2 h", ".counter button"),
    ("1 3 3 p 2 1 3 1 3 1 3", ".counter button"),
  )
  tab = open_blank_tab()
  tab.add_touch_screen()
  tab.resize(844, 390)
  tab.visit("/?order=4")
  press_all(tab, keys)
  for button in tab.bounding_boxes(css(shown)) {
    expect button.y + button.height <= 390.0
      and not button.overlaps(tab.bounding_box(css(".counter p")))
  }
}

test "on any screen, the page is no wider than the window, and nothing beside the bench spills out" {
  set_time_limit(120s)
  tab = open_blank_tab()
  if each(false, true) { tab.add_touch_screen() }
  tab.visit("/?order=11")
  for (width, height) in screens[..] + [(320, 568), (560, 320), (740, 360)] {
    tab.resize(width, height)
    expect not tab.overflows_horizontally(css("html"))
    expect not tab.overflows_horizontally(css(".mixtures, .controls, .work-sheet"))
    expect tab.bounding_boxes(css(".swatch")).all(it => (it.width - it.height).abs() < 0.5)
  }
}
