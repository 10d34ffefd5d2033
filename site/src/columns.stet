// Which of the work sheet's columns are drawn. A long game has only those near the ones in view, so
// that a move is still quick after thousands.

// How far the drawn columns go each way from the sheet's left edge. That's more than the widest
// sheet has in view.
const reach = 30

// The moves whose columns are drawn, out of those from 1 to the finish.
pub data Span { first: Int, last: Int, finish: Int }

// `passed` is how many columns have been scrolled out of view.
pub fn span_near(passed: Int, finish: Int) -> Span {
  Span { first: max(1, min(passed, finish) - reach), last: min(passed + reach, finish), finish }
}

pub fn Span.skipped_before(self) -> Int { @first - 1 }
pub fn Span.skipped_after(self) -> Int { @finish - @last }

// A gap stands for all the columns that are skipped on its side, if there are any.
pub type Column = stems | gap_before | move(number: Int) | gap_after

pub fn Span.columns(self) -> List<Column> {
  [Column.stems, Column.gap_before]
    + List.filled_by(@last - @first + 1, index => Column.move(@first + index))
    + [Column.gap_after]
}

test "a short game has every column drawn" {
  span = span_near(0, 2)
  expect span.columns() == [:stems, :gap_before, :move(1), :move(2), :gap_after]
  expect span.skipped_before() == 0 and span.skipped_after() == 0
}

test "a long game skips the columns that are far from view, on either side" {
  span = span_near(100, 2000)
  expect (span.skipped_before(), span.first, span.last, span.skipped_after()) == (69, 70, 130, 1870)
}

test "a sheet that was scrolled past a new finish has its last columns drawn" {
  expect span_near(2000, 100) == Span { first: 70, last: 100, finish: 100 }
}
