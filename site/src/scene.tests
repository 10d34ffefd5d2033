// These read the drawing back. Order 11 has two split stems, whose inner halves share vase 2.
import test_tabs { BrowserTab, css, open_tab }
import ./player { press_all, rings }

with test_tabs

fn middles(tab: BrowserTab, target: Str) -> List<F64> {
  tab.bounding_boxes(target).map(box => box.x + box.width / 2.0)
}

// The number of the vase that each match is drawn over.
fn vases_under(tab: BrowserTab, selector: Str) -> List<Int> {
  vases = tab.bounding_boxes(css(".grip"))
  middles(tab, css(selector)).map(x => {
    1 + (vases.find_where(vase => vase.x <= x <= vase.x + vase.width) else panic("over no vase"))
  })
}

test "each stem stands in its own vase, with its turn and its next sip" {
  tab = open_tab("/?order=11")
  tab.click("Vase 1")
  tab.hover("Swap with vase 4")
  expect tab.texts(css(".next-sip")) == ["Y", "R", "R", "B"]
  expect vases_under(tab, ".next-sip") == [1, 2, 2, 3]
  expect tab.texts(css(".turn")) == ["1st", "2nd"] and vases_under(tab, ".turn") == [2, 2]
  turns = middles(tab, css(".turn"))
  expect turns[0] < turns[1]
}

test "the left half is drawn on the left, in the bloom and on the ticket" {
  tab = open_tab("/?order=3")
  press_all(tab, "2 3 1 4 1 4")
  center = middles(tab, css("#ticket-1"))[0]
  expect middles(tab, css("#bloom-1 .petal[data-dye=red]")).all(x => x < center)
  expect middles(tab, css("#bloom-1 .petal[data-dye=blue]")).all(x => x > center)
  expect middles(tab, css(".wanted [data-dye=red]")).all(x => x < center)
  expect middles(tab, css(".wanted [data-dye=blue]")).all(x => x > center)
}

test "each half keeps its own flecks, and the tally's bar is to scale" {
  tab = open_tab("/?order=3")
  press_all(tab, "1 4 2 3 1 4 1 4 1 4 1 4")
  center = middles(tab, css("#ticket-1"))[0]
  expect middles(tab, css(".fleck[data-dye=blue]")).map(x => x < center) == [true]
  expect middles(tab, css(".fleck[data-dye=red]")).map(x => x > center) == [true]

  // Of the 18 measures, each half has drunk five, and the last of them is still in the stem.
  widths = tab.bounding_boxes(css(".bar span")).map(box => box.width)
  expect widths.map(width => (18.0 * width / widths.sum()).round()) == [8.0, 2.0, 8.0]
}

test "the order book shows both halves of a wanted bloom" {
  tab = open_tab("/")
  tab.click("Order book")
  derby_day = ".book li:nth-child(3)"
  expect rings(tab, derby_day, "left") == "RRR" and rings(tab, derby_day, "right") == "BBB"
}
