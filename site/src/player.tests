// What a player does and sees, for the page tests. Places count from 1, as they do on the page.
import test_tabs { BrowserTab, css, wait }
import ./dye { Dye }

pub fn swap(tab: BrowserTab, from: Int, to: Int) {
  tab.click("Vase {from}")
  tab.click("Swap with vase {to}")
  wait(2s)
}

pub fn pour(tab: BrowserTab, from: Int, into: Int) {
  tab.click("Vase {from}")
  tab.click("Pour into vase {into}")
  wait(3s)
}

pub fn press_all(tab: BrowserTab, keys: Str) {
  for key in keys.words() { tab.press(key) }

  wait(3s)
}

pub fn status(tab: BrowserTab) -> Text { tab.texts(css(".counter p")).join("") }
pub fn moves_made(tab: BrowserTab) -> Text { tab.texts(css(".made")).join("") }

// The vases' labels, from left to right.
pub fn vases(tab: BrowserTab) -> Text {
  List
    .filled_by(tab.count(css(".vase")), place => {
      tab.texts(css(".vase[data-place=\"{place}\"] .label")).join("")
    })
    .join(", ")
}

// The letters in a stem from its foot up, with a dot for an empty segment.
pub fn climbing(tab: BrowserTab, stem: Int) -> Text {
  selector = ".stem[data-stem=\"{stem}\"]"
  List
    .filled_by(tab.count(css("{selector} .segment")), index => {
      tab.texts(css("{selector} .measure[data-step=\"{index + 1}\"] text")).first() else "."
    })
    .join("")
}

// The colors of one side of the bloom inside an element, from its edge to its heart.
pub fn rings(tab: BrowserTab, inside: Str, side: Str) -> Text {
  List
    .filled_by(3, ring => {
      petals = "{inside} .petal[data-side={side}][data-ring=\"{ring}\"]"
      Dye.all
        .filter(dye => tab.count(css("{petals}[data-dye={dye.name}]")) > 0)
        .map(dye => dye.letter)
        .join("")
    })
    .join("")
}

// What the order book says under each order's title.
pub fn results(tab: BrowserTab) -> List<Text> {
  tab.click("Order book")
  lines = tab.texts(css(".entry small"))
  tab.click("Close")
  lines
}

pub fn finish(tab: BrowserTab) -> Int {
  tab.texts(css(".aim b")).join("").to_int() else panic("the sheet has no finish")
}

pub fn verdict(tab: BrowserTab) -> Text { tab.texts(css(".verdict")).join("") }

// Each row of the work sheet, written as `Straw.row` in the model writes it.
pub fn sheet_rows(tab: BrowserTab) -> List<Text> {
  List.filled_by(tab.count(css("[data-row]")), index => {
    row = "[data-row=\"{index + 1}\"]"
    past = tab.texts(css("{row} [data-kind=drunk]"))
    coming = tab.texts(css("{row} td"))[past.size..].map(mark_in)
    is_late = tab.count(css("{row} .late")) > 0
    "{if is_late { "Too late " } else { "" }}{past.join("").replace("air", ".")}|{coming.join("")}"
  })
}

// A cell's text is its mark's letter, and then the words for a screen reader.
fn mark_in(cell: Str) -> Text {
  for dye in Dye.all {
    if cell == "{dye.letter} needs {dye.name}" { return dye.letter }
    if cell == "{dye.letter} faint {dye.name}" { return dye.letter.lower_ascii() }
  }

  match cell {
    "air needs air" => "."
    "no mark" => "-"
    "too late to arrive" => "#"
    else => panic("a coming column says {cell}")
  }
}

// Fills the first order, after wasting some moves.
pub fn fill_first_order(tab: BrowserTab, wasted: Int = 0) {
  for _ in 0..wasted { swap(tab, 2, 3) }

  swap(tab, 1, 2)
  for _ in 0..3 { swap(tab, 1, 3) }
}
