// These read the drawing back. Order 11 has two split stems, whose inner halves share vase 2.
import test_tabs { BrowserTab, css, open_tab }
import ./player { climbing, press_all, rings }

with test_tabs

fn middles(tab: BrowserTab, target: Str) -> List<F64> {
  tab.bounding_boxes(target).map(box => box.x + box.width / 2.0)
}

// The number of the vase that each match is drawn over.
fn vases_under(tab: BrowserTab, selector: Str) -> List<Int> {
  vases = tab.bounding_boxes(css(".grip"))
  middles(tab, css(selector)).map(x => {
    1 + (vases.find_where(vase => vase.x <= x <= vase.x + vase.width) else panic("over no vase"))
  })
}

test "each stem stands in its own vase, with its turn and its next sip" {
  tab = open_tab("/?order=11")
  tab.click("Vase 1")
  tab.hover("Swap with vase 4")
  expect tab.texts(css(".next-sip")) == ["Y", "R", "R", "B"]
  expect vases_under(tab, ".next-sip") == [1, 2, 2, 3]
  expect tab.texts(css(".turn")) == ["1st", "2nd"] and vases_under(tab, ".turn") == [2, 2]
  turns = middles(tab, css(".turn"))
  expect turns[0] < turns[1]
}

// In this walk-in, two whole stems and the left half of a third stand in vase 2.
test "three stems in one vase are tagged from left to right, and go short in that order" {
  tab = open_tab("/?walk-in=37")
  expect tab.texts(css(".turn")) == ["1st", "2nd", "3rd"] and vases_under(tab, ".turn") == [2, 2, 2]
  tags = tab.bounding_boxes(css(".turn rect"))
  expect tags[0].x + tags[0].width <= tags[1].x and tags[1].x + tags[1].width <= tags[2].x

  // Seven measures of yellow last for two moves, and leave one for the stem that's tagged 1st.
  press_all(tab, "2 3 1 4 1")
  tab.focus("Swap with vase 4")
  expect tab.texts(css(".next-sip")) == ["Y", "air", "air", "B"]
  sips = middles(tab, css(".next-sip .halo"))
  for index, x in middles(tab, css(".turn rect")) { expect (sips[index] - x).abs() < 1.0 }

  press_all(tab, "4")
  expect [1, 2, 3].map(stem => climbing(tab, stem)) == ["Y", ".", ".Y"]
}

// In this walk-in, two short stems and then a tall one stand in the vase at the left edge.
test "a tall stem that leans past a short flower hides none of its measures, or its neighbor's" {
  tab = open_tab("/?walk-in=4631")
  short = tab.bounding_box(css(".stem[data-stem=\"2\"] .segment"))
  for segment in tab.bounding_boxes(css(".stem[data-stem=\"3\"] .segment")) {
    expect not segment.overlaps(short)
    expect not segment.overlaps(tab.bounding_box(css("#bloom-2 .calyx")))
  }
}

test "a stem that has a vase to itself has no tag" {
  expect open_tab("/?order=15").count(css(".turn")) == 0
}

fn heights(tab: BrowserTab, selector: Str) -> List<F64> {
  tab.bounding_boxes(css(selector)).map(box => -(box.y + box.height / 2.0))
}

test "each vase is drawn under its own button, wherever it has been moved" {
  tab = open_tab("/?order=15")
  tab.set_reduced_motion(true)
  press_all(tab, "1 5 2 p 4 3 1")
  for place in 0..5 {
    expect vases_under(tab, ".vase[data-place=\"{place}\"] .label") == [place + 1]
  }
}

test "the color that was drunk first is highest in the stem, as it is on the ticket" {
  tab = open_tab("/?order=13")
  tab.set_reduced_motion(true)

  // The tallest stem stands in the third place, and drinks yellow, red and then clear.
  press_all(tab, "1 3 1 3 2 3")
  in_stem = ["yellow", "red", "clear"].flat_map(
    dye => heights(tab, ".stem[data-stem=\"3\"] [data-dye={dye}]")
  )
  expect in_stem.size == 3 and in_stem[0] > in_stem[1] > in_stem[2]
  on_ticket =
    ["red", "orange", "yellow"].flat_map(dye => heights(tab, "#ticket-3 .wanted [data-dye={dye}]"))
  expect on_ticket.size == 3 and on_ticket[0] > on_ticket[1] > on_ticket[2]
}

test "a bloom's first color is at its edge, and its last is at its heart" {
  tab = open_tab("/?order=13")
  reaches = ["red", "orange", "yellow"].map(dye => {
    xs = middles(tab, css("#ticket-1 .petal[data-dye={dye}]"))
    (xs.max() else 0.0) - (xs.min() else 0.0)
  })

  expect reaches[0] > reaches[1] > reaches[2]
}

test "the left half is drawn on the left, in the bloom and on the ticket" {
  tab = open_tab("/?order=3")
  press_all(tab, "2 3 1 4 1 4")
  center = middles(tab, css("#ticket-1"))[0]
  expect middles(tab, css("#bloom-1 .petal[data-dye=red]")).all(x => x < center)
  expect middles(tab, css("#bloom-1 .petal[data-dye=blue]")).all(x => x > center)
  expect middles(tab, css(".wanted [data-dye=red]")).all(x => x < center)
  expect middles(tab, css(".wanted [data-dye=blue]")).all(x => x > center)
}

test "each half keeps its own flecks, and the tally's bar is to scale" {
  tab = open_tab("/?order=3")
  press_all(tab, "1 4 2 3 1 4 1 4 1 4 1 4")
  center = middles(tab, css("#ticket-1"))[0]
  expect middles(tab, css(".fleck[data-dye=blue]")).map(x => x < center) == [true]
  expect middles(tab, css(".fleck[data-dye=red]")).map(x => x > center) == [true]

  // Of the 18 measures, each half has drunk five, and the last of them is still in the stem.
  widths = tab.bounding_boxes(css(".bar span")).map(box => box.width)
  expect widths.map(width => (18.0 * width / widths.sum()).round()) == [8.0, 2.0, 8.0]
}

test "the order book shows both halves of a wanted bloom" {
  tab = open_tab("/")
  tab.click("Order book")
  derby_day = ".book li:nth-child(3)"
  expect rings(tab, derby_day, "left") == "RRR" and rings(tab, derby_day, "right") == "BBB"
}
