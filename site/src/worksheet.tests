// A row is written with its past sips before a bar. After it, a capital is a needed mark, a small
// letter is a faint one, a dot is air, a dash has no mark, and a hash is shaded.
import test_tabs { BrowserTab, css, open_tab, role }
import ./player {
  finish, moves_made, open_in_window, open_long_game, press_all, rings, sheet_rows, status, turn_to,
  verdict,
}

with test_tabs

test "order 15 opens with its marks laid out for par" {
  tab = open_tab("/?order=15")
  expect finish(tab) == 8 and verdict(tab) == "Move 8 isn't ruled out."
  expect sheet_rows(tab) == ["|---cRR##", "|---cVV##", "|-YYO####", "|---VVC##", "|---RRC##"]
  expect tab.texts(css("[data-kind=faint]")) == ["C", "C"] and tab.count(css("td.shaded")) == 12
}

test "a hint moves the finish, Undo leaves it, and a reload goes back to par" {
  tab = open_tab("/?order=4")
  press_all(tab, "1 2")
  expect sheet_rows(tab) == ["Too late R|--##"] and verdict(tab) == "Too late for move 5: stem 1."
  expect status(tab) == "Pick up a vase."
  tab.click("Hint")
  expect status(tab).ends_with("The order is 5 moves away.")
  expect finish(tab) == 6 and sheet_rows(tab) == ["R|YOO##"]
  tab.click("Undo")
  expect finish(tab) == 6
  tab.click("Redo")
  tab.reload()
  expect finish(tab) == 5 and sheet_rows(tab) == ["Too late R|--##"]
}

test "a later finish has room for the whole ticket" {
  tab = open_tab("/?order=6")
  press_all(tab, "1 3")
  expect sheet_rows(tab) == ["Y|YR##", "Y|.R##"]
  tab.click("Later")
  expect sheet_rows(tab) == ["Y|yYR##", "Y|cyR##"]
}

const previewed = "[data-kind=previewed]"

test "pointing at a move previews its sips in the next column, beside the marks" {
  tab = open_tab("/?order=6")
  press_all(tab, "1 3 1")
  tab.hover(each("Vase 3", "Swap with vase 3"))
  expect tab.texts(css("[data-row] td:nth-of-type(2)"))
    == ["Y needs yellow Y would drink yellow", "air needs air air would drink air"]
  expect tab.texts(css(previewed)) == ["Y", "air"]
  tab.hover(css("h1"))
  expect tab.count(css(previewed)) == 0
}

test "the finish goes up to ten moves ahead, and is fixed once the order is certain" {
  tab = open_tab("/?order=5")
  press_all(tab, "2 4 1 3 1 4 1 2")
  expect status(tab) == "Pick up a vase." and verdict(tab) == "Move 6 isn't ruled out."
  expect sheet_rows(tab)[1].ends_with("|r#")
  tab.click("Later")
  expect verdict(tab) == "Too late for move 7: stem 1."
  for _ in 0..7 { tab.click("Later") }

  expect verdict(tab) == "Too little blue for move 14: 3 needed, 0 at most."
  expect tab.is_disabled("Later") and tab.is_enabled("Earlier")
  press_all(tab, "1 2")
  expect finish(tab) == 6 and tab.is_disabled("Earlier") and tab.is_disabled("Later")
  press_all(tab, "1 2")
  expect tab.texts(css(".rating")) == ["★★★"]
  expect finish(tab) == 6 and tab.is_disabled("Earlier") and tab.is_disabled("Later")
  expect verdict(tab) == ""
}

test "choosing a past column goes back to just after that move, as Undo would" {
  tab = open_tab("/?order=1")
  press_all(tab, "1 3 1 3 1 3 1 3")
  expect finish(tab) == 5 and tab.is_disabled("Earlier")
  expect verdict(tab) == "Too late for move 5: stem 1."
  tab.click("Go back to just after move 2")
  expect moves_made(tab) == "2 moves" and finish(tab) == 4
  expect tab.stored(:local, "carnations.game.order.1")
    == `{"moves":[{"swap":[0,2]},{"swap":[0,2]}],"turn":0}`
  press_all(tab, "r r")
  expect sheet_rows(tab) == ["Too late CCCC|#"]
  for _ in 0..3 { tab.click("Later") }

  expect verdict(tab) == "Move 8 isn't ruled out." and sheet_rows(tab) == ["CCCC|RRR#"]
}

test "choosing the latest column or a coming one takes nothing back, and saves nothing" {
  (tab, other) = (open_tab("/?order=4"), open_tab("/?order=4"))
  press_all(tab, "1 3")
  press_all(other, "1 2 1 2")
  tab.click("Go back to just after move 1")
  tab.click(css("[data-row] td:nth-of-type(3)"))
  expect moves_made(tab) == "1 move"
  tab.reload()
  expect moves_made(tab) == "2 moves"
}

test "a filled order can be gone back into" {
  tab = open_tab("/?order=4")
  press_all(tab, "1 3 3 p 2 1 3 1 3 1 3")
  expect sheet_rows(tab) == ["YOOOO|"] and tab.count(css("td.shaded")) == 2
  tab.click("Go back to just after move 1")
  expect sheet_rows(tab) == ["Y|OO##"] and verdict(tab) == "Move 5 isn't ruled out."
}

test "past columns show air too, and a stem that's done marks air" {
  tab = open_tab("/?order=11")
  press_all(tab, "3 4 2 p 1 2 4 1 3")
  expect sheet_rows(tab) == ["CRRY|.##", "R.BB|V##", "R.BB|V##", "YYYR|.##"]
}

test "Earlier and Later start from the finish that's shown, and only another order resets it" {
  tab = open_tab("/?order=1")
  press_all(tab, "1 3 1 3 1 3 1 3 1 3 1 3")
  expect finish(tab) == 7
  tab.click("Later")
  press_all(tab, "s")
  expect finish(tab) == 8
  tab.click("Earlier")
  expect finish(tab) == 7
  tab.visit("/?order=15")
  expect finish(tab) == 8
}

test "a spoiled order says so with the sheet hidden, which it still is after a reload" {
  tab = open_tab("/?order=4")
  press_all(tab, "1 p 3")
  spoiled = "This order is spoiled. Too little orange: 2 needed, 0 at most."
  expect verdict(tab) == "Too little orange for move 5: 2 needed, 0 at most."
  expect status(tab) == spoiled
  press_all(tab, "w")
  expect status(tab) == spoiled and sheet_rows(tab).is_empty() and verdict(tab) == ""
  tab.reload()
  expect status(tab) == spoiled and sheet_rows(tab).is_empty()
  tab.click("Hint")
  tab.click("Go back 1 move")
  expect status(tab) == "Pick up a vase."
}

const toggle_button = "#sheet-toggle"

test "the button and W hide and show the sheet, and leave the hand and the finish alone" {
  tab = open_tab("/?order=4")
  tab.set_storage_full(each(false, true))
  tab.click("Later")
  press_all(tab, "1 p")
  tab.click("Work sheet")
  expect sheet_rows(tab).is_empty()
    and tab.attribute(css(toggle_button), "aria-expanded") == "false"
  tab.key_down("w")
  tab.key_repeat("w")
  tab.key_up("w")
  expect finish(tab) == 6 and tab.attribute(css(toggle_button), "aria-expanded") == "true"
  press_all(tab, "shift+w")
  expect sheet_rows(tab).is_empty() and status(tab).starts_with("Pouring 3 red.")
  expect tab.count(role(:alert)) == 0
}

test "every tab hides the sheet together" {
  (one, other) = (open_tab("/?order=4"), open_tab("/?order=1"))
  press_all(one, "w")
  expect sheet_rows(other).is_empty()
  press_all(other, "w")
  expect sheet_rows(one).size == 1
}

test "the focus stays at the sheet when its button is disabled or hidden" {
  tab = open_tab("/?order=1")
  tab.focus("Earlier")
  press_all(tab, each("w", "enter enter enter"))
  press_all(tab, "tab")
  expect tab.count(css(".work-sheet:focus-within")) == 1
}

test "each row has its stem's number and ticket, and says where the stem is" {
  tab = open_tab("/?order=15")
  expect tab.texts(css("[data-row] th .sr-only"))[1..3]
    == ["Stem 2, flower 1, right half, in vase 2", "Stem 3, flower 2, in vase 3"]
  expect List.filled_by(5, row => rings(tab, "[data-row=\"{row + 1}\"]", "left"))
    == ["CRR", "CVV", "YYO", "VVC", "RRC"]
  expect tab.texts(css("#sheet .stem-number")) == ["1", "2", "3", "4", "5"]
  press_all(tab, "w")
  expect tab.count(css(".stem-number")) == 0
}

// Walk-in 37 has three stems in one vase.
test "the stems are numbered from the left in the picture, above the vases, even in a shared one" {
  tab = open_in_window(each("/?order=11", "/?walk-in=37"), each(390, 1280), 800)
  expect tab.texts(css("#picture .stem-number"))
    == tab.texts(css("#sheet .stem-number")).map(number => "stem {number}")
  numbers = tab.bounding_boxes(css("#picture .stem-number"))
  expect tab.bounding_boxes(css(".glass")).all(vase => numbers.all(it => it.y + it.height < vase.y))
  for index, writing in tab.bounding_boxes(css("#picture .stem-number text")) {
    expect writing.width < numbers[index].width
  }

  for index in 1..numbers.size {
    expect numbers[index - 1].x + numbers[index - 1].width <= numbers[index].x + 0.5
  }
}

test "another order brings its own rows, whether it has more stems or fewer" {
  tab = open_tab("/?order=15")
  for (title, stems) in [("4. Marmalade", 1), ("11. Good Neighbors", 4)] {
    turn_to(tab, title)
    expect sheet_rows(tab).size == stems
  }
}

test "the help explains the sheet, and lists its key" {
  tab = open_tab("/")
  tab.click("How to play")
  expect tab.has_text(css(".legend"), "a stem can drink early if air fills the gaps")
  tab.click("Keys")
  expect tab.has_text(css("details"), "Hide or show the work sheet")
}

// The stem drinks air, yellow and red in the first run, and air, air and red in the second.
test "air can replace a row's faint marks together but not one alone, and the help says so" {
  set_time_limit(120s)
  (keys, bloom) = each(("2 p 1 1 2 2 3", "YYR"), ("2 p 1 1 3 2 1", "RYR"))
  tab = open_tab("/?order=2")
  press_all(tab, "1 2 2 3")
  for _ in 0..2 { tab.click("Later") }

  expect sheet_rows(tab) == ["RY|ryR##"]
  press_all(tab, "{keys} 1 3 1 3")
  expect moves_made(tab) == "7 moves" and rings(tab, "#bloom-1", "left") == bloom
  tab.click("How to play")
  expect tab.has_text(
    css(".legend"),
    "Air can replace a row's faint marks all together, if the stem drinks only air before them too. "
      + "It can't always replace one alone.",
  )
}

fn is_in_the_sheet(tab: BrowserTab, column: Str) -> Bool {
  (frame, box) = (tab.bounding_box(css("#sheet")), tab.bounding_box(css(column)))
  stems = tab.bounding_box(css("#sheet thead th:first-child"))
  stems.x >= frame.x
    and box.x >= stems.x + stems.width - 1.0
    and box.x + box.width <= frame.x + frame.width
}

const next_move = "#sheet [aria-current=step]"

test "at 1280x800, order 15's sheet up to par is in view beside the bench" {
  tab = open_in_window("/?order=15", 1280, 800)
  expect not tab.overflows_horizontally(css("#sheet"))
  (side, frame) = (tab.bounding_box(css("aside")), tab.bounding_box(css(".work-sheet")))
  expect frame.y >= side.y and frame.y + frame.height <= side.y + side.height <= 800.0
  expect frame.x + frame.width <= 1280.0 and not frame.overlaps(tab.bounding_box(css(".stage")))
}

test "a long game scrolls inside the sheet, which follows the next move" {
  set_time_limit(120s)
  tab = open_long_game(4, 2, each(25, 12_000))
  for (width, height) in [(1280, 800), (859, 1000), (320, 640), (568, 320), (720, 360)] {
    tab.resize(width, height)
    expect is_in_the_sheet(tab, next_move)
    frame = tab.bounding_box(css("#sheet"))
    expect frame.x + frame.width <= F64(width)
    for keys in ["1 3", "u", "r"] {
      tab.scroll_by(css("#sheet"), -400.0, 0.0)
      press_all(tab, keys)
      expect is_in_the_sheet(tab, next_move)
    }
  }

  press_all(tab, "s")
  expect is_in_the_sheet(tab, next_move) and tab.texts(css(next_move)) == ["Move 1"]
}

test "another order opens at its first column, even with the same par" {
  tab = open_in_window("/?order=7", 320, 640)
  tab.scroll_by(css("#sheet"), 400.0, 0.0)
  expect not is_in_the_sheet(tab, next_move)
  turn_to(tab, "11. Good Neighbors")
  expect is_in_the_sheet(tab, next_move)
}

test "a preview brings the next column back into view" {
  tab = open_long_game(4, 2, 100)
  tab.scroll_by(css("#sheet"), -2000.0, 0.0)
  press_all(tab, "1")
  tab.focus("Swap with vase 2")
  expect is_in_the_sheet(tab, previewed)
}

fn press_on(tab: BrowserTab, selector: Str) {
  (frame, box) = (tab.bounding_box(css("#sheet")), tab.bounding_box(css(selector)))
  tab.point_at(css("#sheet"), box.x - frame.x + box.width / 2.0, box.y - frame.y + box.height / 2.0)
  tab.pointer_down()
  tab.pointer_up()
}

test "a press anywhere in a past column chooses it, but not through the stems' names" {
  set_time_limit(120s)
  tab = open_in_window("/?order=15", 1280, 800)
  for _ in 0..20 { press_all(tab, "1 3") }

  top = tab.bounding_box(css("[data-row=\"1\"]")).y
  tab.scroll_by(css("#sheet"), 0.0, 50.0)
  expect tab.bounding_box(css("[data-row=\"1\"]")).y == top
  press_on(tab, "[data-row=\"5\"] th")
  expect moves_made(tab) == "20 moves"
  press_on(tab, "[data-row=\"5\"] td:nth-of-type(18)")
  expect moves_made(tab) == "18 moves"
}

test "a very long game can be scrolled back to its first move" {
  set_time_limit(120s)
  tab = open_long_game(4, 2, 2000)
  tab.resize(1280, 800)
  tab.scroll_by(css("#sheet"), -100_000.0, 0.0)
  expect tab.texts(css("#sheet [data-kind=drunk]"))[..8].join("") == "RYRYRYairair"
  expect is_in_the_sheet(tab, "#sheet thead th:nth-child(2)") and moves_made(tab) == "2,000 moves"
  tab.scroll_by(css("#sheet"), 32_000.0, 0.0)
  expect tab.texts(css("#sheet thead th:nth-child(33)")) == ["1000"]
  expect is_in_the_sheet(tab, "#sheet thead th:nth-child(34)")
}

test "the past columns are one stop for Tab, and the arrow keys move among them" {
  set_time_limit(120s)
  moves = each(4, 2000)
  tab = open_long_game(4, 2, moves)
  tab.focus(css("#sheet"))
  for (keys, move) in [
    ("tab", moves),
    ("right left left", moves - 2),
    ("home left", 1),
    ("end", moves),
    ("home right", 2),
    ("tab shift+tab", 2),
  ] {
    press_all(tab, keys)
    expect tab.is_focused("Go back to just after move {move}")
    expect is_in_the_sheet(tab, "#column-{move}") and tab.count(css("th [tabindex=\"0\"]")) == 1
  }

  press_all(tab, "enter")
  expect moves_made(tab) == "2 moves" and tab.is_focused("Go back to just after move 2")
}
