// Whether the page fits its window. First come the windows, the positions and the checks, and then
// the sweeps, which try positions in every window. The tests that aren't sweeps come last.
import test_tabs { BoundingBox, BrowserTab, css, open_tab }
import ./player { open_in_window, press_all, press_on_vase, status }

with test_tabs

// The windows.

// Every pair of these widths and heights, which go from the least to the largest and lie on both
// sides of each size where the layout changes, and then the screens of some phones, tablets and
// laptops.
fn windows() -> List<(Int, Int)> {
  widths = [320, 375, 559, 560, 568, 859, 860, 1024, 1280, 1920, 2560]
  heights = [320, 375, 380, 520, 550, 559, 560, 639, 640, 699, 700, 799, 800, 1400]
  pairs = widths.flat_map(width => heights.map(height => (width, height)))

  // Upright has no room for a picture in the two least heights.
  pairs.filter(((width, height)) => width >= 560 or height >= 380) + [
    (320, 568), (360, 740), (375, 553), (390, 800), (667, 375), (740, 360), (844, 390), (932, 430),
    (768, 640), (768, 1024), (859, 561), (1280, 600), (1920, 1080),
  ]
}

// The README promises that all a move needs is in view in these.
fn is_allowed(width: Int, height: Int) -> Bool { height >= 550 or width >= 568 }

fn in_every_window(tab: BrowserTab, check: fn(Int, Int)) {
  for (width, height) in windows() {
    tab.resize(width, height)
    check(width, height)
  }
}

// The positions.

// `aim` is the move that has the focus. `says` is some of the status line, and `button` is the one
// on the counter, by which a test can tell that it has come to the right position.
data Position {
  address: Text,
  keys: Text,
  aim: Text? = none,
  says: Text = "",
  button: Text? = none,
  is_touch: Bool = false,
}

const climb = "Let it climb"

// Order 15 has the most and the smallest vases, and the tallest flower.
const crowded = Position { address: "/?order=15", keys: "1", aim: "Pour into vase 4" }
const crowded_midway = Position { ..crowded, keys: "1 3 1 3 1", aim: "Pour into vase 2" }

// Order 4 has the fewest and the largest vases, and the shortest flower.
const roomy = Position { address: "/?order=4", keys: "1", aim: "Pour into vase 2" }
const roomy_midway = Position { ..roomy, keys: "1 3 1 3 1" }

const certain = Position {
  ..roomy,
  keys: "1 3 3 p 2 1 3 2",
  aim: "Pour into vase 1",
  button: climb,
}

const way_back = Position { address: "/?order=4", keys: "2 3 3 p 2 h", button: "Go back 1 move" }

const filled = Position {
  address: "/?order=4",
  keys: "1 3 3 p 2 1 3 1 3 1 3",
  button: "Next order",
}

const spoiled = Position { address: "/?order=11", keys: "3 4 2 3", says: "This order is spoiled." }

const longest_tip = Position {
  address: "/?order=1",
  keys: "1 2 1 3 1 3 1",
  aim: "Swap with vase 2",
  button: climb,
}

const tallest_for_its_width = Position {
  ..longest_tip,
  address: "/?order=5",
  keys: "1 3 2 4 1 p 3 3 p 4 1",
}

// It's the longest of a second move, in the first 3,000 walk-ins.
const longest_preview = Position {
  address: "/?walk-in=1324",
  keys: "1 p 4 4",
  aim: "Pour into vase 3",
  says: "yellow, violet, violet, violet, violet and yellow.",
}

// It's the longest while an order is certain, in the first 400 walk-ins.
const longest_certain_preview = Position {
  address: "/?walk-in=222",
  keys: "5 p 4 2 5 3",
  aim: "Pour into vase 1",
  says: "Pour to make 8 orange, with 2 yellow left over.",
  button: climb,
}

// A touch screen has larger buttons.
fn by_touch(position: Position) -> Position { Position { ..position, is_touch: true } }

fn open_at(position: Position, width: Int = 1280, height: Int = 800) -> BrowserTab {
  tab = open_in_window(position.address, width, height, is_touch: position.is_touch)
  press_all(tab, position.keys)
  if position.aim is some(move) { tab.focus(move) }
  expect status(tab).contains(position.says)
  expect tab.texts(css(".counter button")).first() == position.button
  tab.scroll_by(css("h1"), 0.0, -2000.0)
  tab
}

// The checks.

const on_the_counter = ".label, .number, .move, .rating, .counter button, .counter p"
const needed_to_play = ".paper, .glass, {on_the_counter}"

// The least windows on their sides have room for less. Writing is a whole number of pixels high,
// but the picture's scaling can leave 10 as 9.99997.
fn can_be_read(writing: BoundingBox, window_height: Int, to_spare: F64 = 0.0) -> Bool {
  writing.height + 0.001 >= to_spare + if window_height < 375 { 7.0 } else { 9.0 }
}

fn expect_apart(boxes: [BoundingBox]) {
  for index, box in boxes { expect not boxes[..index].any(other => other.overlaps(box)) }
}

fn expect_in_view(tab: BrowserTab, selector: Str, width: Int, height: Int) {
  for box in tab.bounding_boxes(css(selector)) {
    expect box.x >= 0.0 and box.x + box.width <= F64(width)
    expect box.y >= 0.0 and box.y + box.height <= F64(height)
  }
}

// Nothing on the counter is covered or cut off. In a window that's allowed, all that a move needs
// is in view and can be read. The header is in view too, so the page hasn't been scrolled.
fn expect_fit(tab: BrowserTab, width: Int, height: Int) {
  boxes = tab.bounding_boxes(css(".stage, {on_the_counter}"))
  (stage, things) = (boxes[0], boxes[1..])
  expect_apart(things)
  for box in things {
    expect stage.x <= box.x and box.x + box.width <= stage.x + stage.width
    expect box.y + box.height <= stage.y + stage.height
  }

  if is_allowed(width, height) {
    expect_in_view(tab, "header, {needed_to_play}", width, height)

    // The tags on a shared vase can be smaller, which the README has as a known limit.
    writing = tab.bounding_boxes(css("#picture text:not(.turn text)"))
    expect writing.all(it => can_be_read(it, height))
  }
}

fn gap(one: BoundingBox, next: BoundingBox) -> F64 {
  max(next.x - (one.x + one.width), next.y - (one.y + one.height))
}

// Each vase's two moves are joined under it, and apart from the next pair.
fn expect_paired_moves(tab: BrowserTab) {
  moves = tab.bounding_boxes(css(".move"))
  for pair, vase in tab.bounding_boxes(css(".grip[aria-pressed=false]")) {
    (swap, pour) = (moves[2 * pair], moves[2 * pair + 1])
    expect gap(swap, pour) <= 1.5
    expect swap.x >= vase.x - 1.0 and pour.x + pour.width <= vase.x + vase.width + 1.0
    if moves.get(2 * pair + 2) is some(next) { expect gap(pour, next) >= vase.width / 8.0 }
  }

  expect not tab.overflows_horizontally(css(".move"))
}

// Every label is below the counter's edge, which is five pixels thick, with nothing over it.
fn expect_clear_labels(tab: BrowserTab) {
  edge = tab.bounding_box(css(".counter")).y + 5.0
  boxes = tab.bounding_boxes(css(".label, .move"))
  expect boxes.all(box => box.y >= edge)
  expect_apart(tab.bounding_boxes(css(".number")) + boxes)
}

fn expect_numbered_vases(tab: BrowserTab, height: Int) {
  vases = tab.bounding_boxes(css(".grip"))
  expect tab.texts(css(".number")) == List.filled_by(vases.size, place => "{place + 1}")
  others = tab.bounding_boxes(css(".stem-number, .turn, .halo, .rating, .counter button"))
  for place, number in tab.bounding_boxes(css(".number")) {
    expect number.overlaps(vases[place]) and not others.any(other => other.overlaps(number))
    expect number.height >= 14.0 and number.y >= 0.0 and number.y + number.height <= F64(height)
  }
}

// Each letter on a ticket is larger than the least writing, and fits its own bead.
fn expect_clear_tickets(tab: BrowserTab, height: Int) {
  beads = tab.bounding_boxes(css(".wanted .bead circle"))
  expect_apart(beads)
  for index, letter in tab.bounding_boxes(css(".wanted text")) {
    expect can_be_read(letter, height, to_spare: 1.0) and letter.width < beads[index].width
  }
}

// The sweeps.

test "in every window, the counter has room for all that's on it, and a move can be made" {
  set_time_limit(240s)
  tab = open_at(
    each(
      crowded,
      roomy,
      certain,
      way_back,
      filled,
      spoiled,
      tallest_for_its_width,
      longest_certain_preview,
      by_touch(longest_certain_preview),
      by_touch(longest_preview),
      by_touch(longest_tip),
      by_touch(Position { ..crowded_midway, aim: "Swap with vase 2" }),
    )
  )
  in_every_window(tab, (width, height) => expect_fit(tab, width, height))
}

test "in every window that's allowed, the moves, labels, numbers and tickets are each clear" {
  set_time_limit(480s)
  tab = open_at(each(crowded_midway, roomy_midway))
  in_every_window(tab, (width, height) => {
    if not is_allowed(width, height) { return }
    expect_fit(tab, width, height)
    expect_paired_moves(tab)
    expect_clear_labels(tab)
    expect_numbered_vases(tab, height)
    expect_clear_tickets(tab, height)
  })
}

test "in every window that's allowed, Let it climb is clear of the vases, and large enough to tap" {
  set_time_limit(240s)
  tab = open_at(by_touch(longest_certain_preview))
  in_every_window(tab, (width, height) => {
    if not is_allowed(width, height) { return }
    expect_apart(tab.bounding_boxes(css(".glass, .move, .counter p, .climb")))
    button = tab.bounding_box(climb)
    expect button.height >= 30.0 and button.width >= 44.0
  })
}

test "in every window, the page is no wider than it, and nothing beside the bench spills out" {
  set_time_limit(240s)
  tab = open_at(Position { address: "/?order=11", keys: "", is_touch: each(false, true) })
  in_every_window(tab, (_, _) => {
    expect not tab.overflows_horizontally(css("html, .mixtures, .controls, .work-sheet"))
    expect tab.bounding_boxes(css(".swatch")).all(it => (it.width - it.height).abs() < 0.5)
  })
}

// What the sweeps leave out: positions that are only tight on a phone, and checks of one layout.

test "on a short phone, more positions fit" {
  set_time_limit(120s)
  tenth = Position { address: "/?order=10", keys: "4 p 1 4 p 2 1 3 3 p 2 1 3", button: climb }
  (position, width, height) = each(
    (tenth, 375, 553),
    (tenth, 320, 568),
    (Position { ..crowded, aim: none }, 844, 390),
    (by_touch(Position { ..roomy, aim: none }), 844, 390),
    (by_touch(way_back), 844, 390),
    (by_touch(filled), 844, 390),
  )
  expect_fit(open_at(position, width: width, height: height), width, height)
}

test "the order's title and tip are above the bench, below it or to its right, by the layout" {
  tab = open_tab("/?order=1")
  for (width, height, side) in [
    (390, 640, "above"), (700, 800, "above"),
    (390, 639, "below"), (700, 799, "below"), (559, 550, "below"),
    (560, 550, "right"), (568, 320, "right"), (860, 560, "right"),
  ] {
    tab.resize(width, height)
    (brief, stage) = (tab.bounding_box(css(".brief")), tab.bounding_box(css(".stage")))
    expect (brief.y + brief.height <= stage.y) == (side == "above")
    expect (brief.y >= stage.y + stage.height) == (side == "below")
    expect (brief.x >= stage.x + stage.width) == (side == "right")
  }
}

test "on a laptop, a vase's Pour is much nearer to its own Swap than to its neighbor's" {
  tab = open_at(Position { ..crowded, aim: none })
  (swap, pour) = (tab.bounding_box("Swap with vase 2"), tab.bounding_box("Pour into vase 2"))
  expect tab.bounding_box("Swap with vase 3").x - (pour.x + pour.width)
    >= 16.0 + pour.x - (swap.x + swap.width)
}

test "on a phone, the letters on the tickets and stems are large enough to read" {
  tab = open_at(Position { address: "/?order=15", keys: "1 2 1" }, width: 390, height: 800)
  expect tab.bounding_boxes(css(".wanted text, .measure text")).all(letter => letter.height >= 13.0)
}

// What has to stay clear or in view as play goes on.

// The Hint button can be below the window, so a click has to scroll to it first.
test "in a short window, a hint's words and its button are in view, and then every move is" {
  set_time_limit(120s)
  (width, height) = each((859, 561), (768, 640), (320, 550))
  (order, vase) = each((12, 2), (15, 1))
  tab = open_in_window("/?order={order}", width, height)
  if each(false, true) { tab.click("Hint") } else { press_all(tab, "h") }
  expect status(tab).ends_with("The order is 8 moves away.") and tab.count(css(".hinted")) == 1
  expect_in_view(tab, needed_to_play, width, height)
  press_all(tab, "{vase}")
  expect tab.count(css(".move")) == 8
  expect_in_view(tab, needed_to_play, width, height)
}

test "Let it climb stays where it is when the status line changes" {
  tab = open_at(longest_certain_preview, width: each(390, 1280))
  beside_preview = tab.bounding_box(climb)
  press_all(tab, "escape")
  expect tab.bounding_box(climb) == beside_preview
}

test "every vase shows its number during a hint, and all through the order" {
  tab = open_in_window("/?order=3", each(1280, 390), 800)
  tab.click("Hint")
  expect status(tab).starts_with("Swap vases 2 and 3.")
  expect tab.texts(css(".number")) == ["1", "2", "3", "4"]
  for keys in ["2 3", "1", "4 1 4", "l"] {
    expect_numbered_vases(tab, 800)
    press_all(tab, keys)
  }

  expect tab.is_visible("Next order")
  expect_numbered_vases(tab, 800)
}

test "the labels stay clear when a vase is lifted" {
  expect_clear_labels(open_at(Position { ..crowded, aim: none }))
}

test "the labels stay clear wherever a vase is dragged" {
  set_time_limit(120s)
  tab = open_tab("/?order=15")
  press_on_vase(tab, 1)
  for y in -10..=120 by 10 {
    tab.point_at("Vase 2", 50.0, F64(y))
    expect tab.count(css(".carried")) == 1
    expect_clear_labels(tab)
  }
}
