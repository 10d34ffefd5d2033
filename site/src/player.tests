// What a player does and sees, for the page tests. Places count from 1, as they do on the page.
import test_tabs { BrowserTab, css, wait }
import ./dye { Dye }

pub fn swap(tab: BrowserTab, from: Int, to: Int) {
  tab.click("Vase {from}")
  tab.click("Swap with vase {to}")
  wait(2s)
}

pub fn pour(tab: BrowserTab, from: Int, into: Int) {
  tab.click("Vase {from}")
  tab.click("Pour into vase {into}")
  wait(3s)
}

pub fn press_all(tab: BrowserTab, keys: Str) {
  for key in keys.words() { tab.press(key) }

  wait(3s)
}

pub fn status(tab: BrowserTab) -> Text { tab.texts(css(".counter p")).join("") }
pub fn moves_made(tab: BrowserTab) -> Text { tab.texts(css(".made")).join("") }

// The vases' labels, from left to right.
pub fn vases(tab: BrowserTab) -> Text {
  List
    .filled_by(tab.count(css(".vase")), place => {
      tab.texts(css(".vase[data-place=\"{place}\"] .label")).join("")
    })
    .join(", ")
}

// The letters in a stem from its foot up, with a dot for an empty segment.
pub fn climbing(tab: BrowserTab, stem: Int) -> Text {
  selector = ".stem[data-stem=\"{stem}\"]"
  List
    .filled_by(tab.count(css("{selector} .segment")), index => {
      tab.texts(css("{selector} .measure[data-step=\"{index + 1}\"] text")).first() else "."
    })
    .join("")
}

// The colors of one side of the bloom inside an element, from its edge to its heart.
pub fn rings(tab: BrowserTab, inside: Str, side: Str) -> Text {
  List
    .filled_by(3, ring => {
      petals = "{inside} .petal[data-side={side}][data-ring=\"{ring}\"]"
      Dye.all
        .filter(dye => tab.count(css("{petals}[data-dye={dye.name}]")) > 0)
        .map(dye => dye.letter)
        .join("")
    })
    .join("")
}

// Fills the first order, after wasting some moves.
pub fn fill_first_order(tab: BrowserTab, wasted: Int = 0) {
  for _ in 0..wasted { swap(tab, 2, 3) }

  swap(tab, 1, 2)
  for _ in 0..3 { swap(tab, 1, 3) }
}
