// What a player does and sees, for the page tests. Places count from 1, as they do on the page.
import test_tabs { BrowserTab, css, open_blank_tab, open_tab, wait }
import ./dye { Dye }

// The page loads in a window that's already this size.
pub fn open_in_window(address: Str, width: Int, height: Int, is_touch: Bool = false) -> BrowserTab {
  tab = open_blank_tab()
  if is_touch { tab.add_touch_screen() }
  tab.resize(width, height)
  tab.visit(address)
  tab
}

// An order in the book, which was left after swapping vase 1 with another that many times.
pub fn open_long_game(order: Int, other_vase: Int, moves: Size) -> BrowserTab {
  tab = open_tab("/?order={order}")
  swaps = List.filled(moves, "\{\"swap\":[0,{other_vase - 1}]}").join(",")
  tab.store(:local, "carnations.game.order.{order}", "\{\"moves\":[{swaps}]}")
  tab.reload()
  tab
}

pub fn swap(tab: BrowserTab, from: Int, to: Int) {
  tab.click("Vase {from}")
  tab.click("Swap with vase {to}")
  wait(2s)
}

pub fn pour(tab: BrowserTab, from: Int, into: Int) {
  tab.click("Vase {from}")
  tab.click("Pour into vase {into}")
  wait(3s)
}

pub fn press_all(tab: BrowserTab, keys: Str) {
  for key in keys.words() { tab.press(key) }

  wait(3s)
}

// Holds the pointer's button down on a vase.
pub fn press_on_vase(tab: BrowserTab, vase: Int) {
  tab.point_at("Vase {vase}", 50.0, 70.0)
  tab.pointer_down()
}

// A drag lifts a vase, carries it to another, and ends with `tab.pointer_up()`.
pub fn lift(tab: BrowserTab, vase: Int) {
  press_on_vase(tab, vase)
  tab.point_at("Vase {vase}", 70.0, 70.0)
}

pub fn carry_to(tab: BrowserTab, vase: Int, is_above: Bool = false) {
  tab.point_at("Vase {vase}", 50.0, if is_above { -40.0 } else { 70.0 })
}

// Asks for each hint and presses its lit button, and then lets the last move be shown.
pub fn follow_hints(tab: BrowserTab, moves: Int, then_wait: Duration = 3s) {
  for _ in 0..moves {
    tab.click("Hint")
    tab.click(css(".hinted"))
  }

  wait(then_wait)
}

// `title` is as the order book has it, such as "4. Marmalade".
pub fn turn_to(tab: BrowserTab, title: Str) {
  tab.click("Order book")
  tab.click(css(".title", text: title))
}

pub fn status(tab: BrowserTab) -> Text { tab.texts(css(".counter p")).join("") }
pub fn moves_made(tab: BrowserTab) -> Text { tab.texts(css(".made")).join("") }

// The vases' labels, from left to right.
pub fn vases(tab: BrowserTab) -> Text {
  List
    .filled_by(tab.count(css(".vase")), place => {
      tab.texts(css(".vase[data-place=\"{place}\"] .label")).join("")
    })
    .join(", ")
}

// The letters in a stem from its foot up, with a dot for an empty segment.
pub fn climbing(tab: BrowserTab, stem: Int) -> Text {
  selector = ".stem[data-stem=\"{stem}\"]"
  List
    .filled_by(tab.count(css("{selector} .segment")), index => {
      tab.texts(css("{selector} .measure[data-step=\"{index + 1}\"] text")).first() else "."
    })
    .join("")
}

// The colors of one side of the bloom inside an element, from its edge to its heart.
pub fn rings(tab: BrowserTab, inside: Str, side: Str) -> Text {
  List
    .filled_by(3, ring => {
      petals = "{inside} .petal[data-side={side}][data-ring=\"{ring}\"]"
      Dye.all
        .filter(dye => tab.count(css("{petals}[data-dye={dye.name}]")) > 0)
        .map(dye => dye.letter)
        .join("")
    })
    .join("")
}

// What the order book says under each order's title, such as "Par 5, 2 moves in", by its number.
pub fn read_book(tab: BrowserTab) -> Map<Int, Text> {
  tab.click("Order book")
  var entries = Map<Int, Text>()
  for number in 1..=tab.count(css(".entry")) {
    lines = tab.texts(css(".book li:nth-child({number}) :is(small, .unfinished)"))
    entries[number] = lines.join(", ")
  }

  tab.click("Close")
  entries
}

pub fn finish(tab: BrowserTab) -> Int {
  tab.texts(css(".aim b")).join("").to_int() else panic("the sheet has no finish")
}

pub fn verdict(tab: BrowserTab) -> Text { tab.texts(css(".verdict")).join("") }

// Each row of the work sheet, written as `Straw.row` in the model writes it.
pub fn sheet_rows(tab: BrowserTab) -> List<Text> {
  List.filled_by(tab.count(css("[data-row]")), index => {
    row = "[data-row=\"{index + 1}\"]"
    past = tab.texts(css("{row} [data-kind=drunk]"))
    coming = tab.texts(css("{row} td"))[past.size..].map(mark_in)
    is_late = tab.count(css("{row} .late")) > 0
    "{if is_late { "Too late " } else { "" }}{past.join("").replace("air", ".")}|{coming.join("")}"
  })
}

// A cell's text is its mark's letter, and then the words for a screen reader.
fn mark_in(cell: Str) -> Text {
  for dye in Dye.all {
    if cell == "{dye.letter} needs {dye.name}" { return dye.letter }
    if cell == "{dye.letter} faint {dye.name}" { return dye.letter.lower_ascii() }
  }

  match cell {
    "air needs air" => "."
    "no mark" => "-"
    "too late to arrive" => "#"
    else => panic("a coming column says {cell}")
  }
}

// Fills the first order, after wasting some moves.
pub fn fill_first_order(tab: BrowserTab, wasted: Int = 0) {
  for _ in 0..wasted { swap(tab, 2, 3) }

  swap(tab, 1, 2)
  for _ in 0..3 { swap(tab, 1, 3) }
}
