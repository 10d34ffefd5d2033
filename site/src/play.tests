// These play long games on the page, and compare all that it shows with the plain model.
import random
import test_tabs { BrowserTab, css, open_tab }
import ./catalog { Customer, puzzle_for }
import ./model { Model, Straw, color_name, ready_in }
import ./player {
  climbing, finish, moves_made, press_all, rings, sheet_rows, status, vases, verdict,
}

with test_tabs

fn names(letters: Str) -> List<Text> {
  List.filled_by(letters.size, at => Text(color_name(letters[at..at + 1])))
}

fn narrated(straw: Straw) -> Text {
  "in vase {straw.place + 1}. Wanted from edge to heart: {names(straw.wanted).join(", ")}. "
    + "Showing: {names(straw.rings()).join(", ")}. Arriving next: {names(straw.segments()).join(", ")}."
}

fn expect_bench(tab: BrowserTab, model: Model) {
  expect vases(tab) == model.labels()
  narration = tab.texts(css(".narration li"))
  for index, straw in model.straws {
    expect narration[index].ends_with(narrated(straw))
    expect climbing(tab, index + 1).bytes.reversed() == straw.segments().bytes
  }

  (in_vases, in_stems, in_petals) = model.tally()
  expect tab.texts(css(".tally li"))
    == ["{in_vases} in vases", "{in_stems} in stems", "{in_petals} in petals"]
  expect moves_made(tab) == model.moves.with_noun("move", "moves")
}

fn expect_flower(tab: BrowserTab, number: Int, straws: [Straw]) {
  expect rings(tab, "#bloom-{number}", "left") == straws[0].rings()
  expect rings(tab, "#bloom-{number}", "right") == straws[straws.size - 1].rings()
  flecks = straws.map(straw => straw.flecks()).join("")
  expect tab.count(css("#bloom-{number} .fleck")) == flecks.size
  for name in Set.of(names(flecks)) {
    expect tab.count(css("#bloom-{number} .fleck[data-dye={name}]"))
      == names(flecks).count(it => it == name)
  }

  expect tab.texts(css("#ticket-{number} .ticked")).join("") == straws.map(ticked).join("")
  expect tab.texts(css("#ticket-{number} .caption")).join("") == match ready_in(straws) {
    none => "Wanted"
    some(0) => "Ready"
    some(moves) => "Ready in {moves}"
  }
}

fn ticked(straw: Straw) -> Text {
  if ready_in([straw]) is not none { return straw.wanted }
  coming = straw.rings(straw.length)
  for count in [2, 1] {
    if coming.ends_with(straw.wanted[..count]) { return straw.wanted[..count] }
  }

  ""
}

fn expect_page(tab: BrowserTab, model: Model, stem_counts: [Int]) {
  expect_bench(tab, model)
  var first = 0
  for index, count in stem_counts {
    expect_flower(tab, index + 1, model.straws[first..first + count])
    first += count
  }

  expect tab.is_visible("Let it climb") == (model.certain_in() is some(1..))
  (in_vases, in_stems, _) = model.tally()
  expect status(tab).starts_with(match model.certain_in() {
    some(0) => "Filled in {model.moves} moves."
    some(1) => "It's all on its way up. Any move will"
    some(moves) => "It's all on its way up. Any {moves} moves will"
    none if in_vases + in_stems == 0 => "Every drop has been drunk."
    none => model.spoiled() else "Pick up a vase."
  })
}

fn expect_sheet(tab: BrowserTab, model: Model, choice: Int) {
  ahead = model.finish(choice) - model.moves
  expect finish(tab) == model.finish(choice)
  expect sheet_rows(tab) == model.straws.map(straw => straw.row(ahead))
  expect tab.count(css("td.shaded"))
    == model.straws.sum(straw => min(straw.length, model.moves + ahead))
  expect verdict(tab) == if model.is_filled() { "" } else { model.verdict(ahead) }
  is_fixed = model.certain_in() is not none
  expect tab.is_disabled("Earlier") == (is_fixed or ahead == 1)
    and tab.is_disabled("Later") == (is_fixed or ahead == 10)
}

// Checks the preview too, if the move can be made.
fn try_move(tab: BrowserTab, move: Move, outcome: Model?) {
  (:swap(from, to) | :pour(from, to)) = move
  is_swap = move is :swap(_, _)
  press_all(tab, "{from + 1}")
  if outcome is some(next) {
    tab.focus("{if is_swap { "Swap with" } else { "Pour into" }} vase {to + 1}")
    sips = next.straws.map(straw => Text(straw.drunk[straw.drunk.size - 1..])).join("")
    expect tab.texts(css(".next-sip")).join("") == sips.replace(".", "air")
    expect tab.texts(css("[data-kind=previewed]")) == tab.texts(css(".next-sip"))
    expect status(tab).replace(" and ", ", ").ends_with("will drink {names(sips).join(", ")}.")
  }

  press_all(tab, "{if is_swap { "" } else { "p" }} {to + 1} escape")
}

// Order 6 has two stems in one vase, order 15 has split stems, and walk-in 37 has three in one
// vase.
test "the page agrees with the plain model through moves, Undo, Redo, Start over and reloads" {
  set_time_limit(480s)
  (customer, address) = each(
    (Customer.booked(6), "/?order=6"),
    (Customer.booked(15), "/?order=15"),
    (Customer.walk_in(37), "/?walk-in=37"),
  )
  puzzle = puzzle_for(customer) else panic("missing")
  order = puzzle.order
  tab = open_tab(address)
  var rng = random.new(address.size), positions: List<Model> = [Model(order)], at = 0
  var choice: Int = puzzle.par
  for step in 1..=64 {
    if step == 45 {
      press_all(tab, "s")
      at = 0
    } else if step == 60 and at > 3 {
      at -= 3
      tab.click("Go back to just after move {at}")
    } else if step % 14 == 0 {
      tab.reload()
      choice = puzzle.par
      if positions[at].is_filled() { at = 0 }
      positions.truncate(at + 1)
    } else if rng.chance(0.1) {
      press_all(tab, "u")
      at = max(0, at - 1)
    } else if rng.chance(if at + 1 < positions.size { 0.5 } else { 0.05 }) {
      press_all(tab, "r")
      at = min(at + 1, positions.size - 1)
    } else {
      move = rng.choice(positions[at].candidates()) else panic("there's always a move")
      outcome = positions[at].after(move)
      try_move(tab, move, outcome)
      if outcome is some(next) {
        at += 1
        positions = positions[..at] + [next]
      }
    }

    expect_page(tab, positions[at], order.flowers.map(flower => flower.parts.size))
    expect_sheet(tab, positions[at], choice)
    (button, change) = if step % 5 == 0 { ("Earlier", -1) } else { ("Later", 1) }
    if tab.is_enabled(button) {
      tab.click(button)
      choice = positions[at].finish(choice) + change
    }

    expect tab.is_enabled("Undo") == (at > 0)
      and tab.is_enabled("Redo") == (at + 1 < positions.size)
  }
}

// A History keeps only 1,000 steps unless it's told otherwise. The sheet is hidden, since its
// scrolling would take the test to Chromium, where it's far slower.
test "Start over goes back to the opening, however long the game has been" {
  set_time_limit(120s)
  tab = open_tab("/?order=4")
  tab.press("w")
  for _ in 0..1001 {
    tab.press("1")
    tab.press("3")
  }

  expect moves_made(tab) == "1,001 moves"
  if each(false, true) { tab.reload() }
  expect moves_made(tab) == "1,001 moves"
  press_all(tab, "s")
  expect moves_made(tab) == "0 moves" and vases(tab) == "3 red, 3 yellow, 4 blue"
}
