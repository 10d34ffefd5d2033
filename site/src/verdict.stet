// Whether a finish can be ruled out at a glance, by the counts that a hint's search also goes by.
import ./bench { Bench }
import ./bloom { Rings }
import ./position { Position }
import ./route { can_fill_in }
import ./stock { Shortage, first_shortage }

// How many moves ahead a finish can be.
pub const farthest_finish = 10

// `stems` has their indexes, from left to right.
pub type Verdict = too_late(stems: List<Size>) | too_little(Shortage) | not_ruled_out

pub fn verdict_on(bench: Bench, wanted: [Rings], ahead: Size) -> Verdict {
  // No finish is ruled out that some moves could make.
  claim result == :not_ruled_out or not can_fill_in(ahead, bench, wanted)

  position = Position(bench, wanted, ahead)
  var late = List<Size>()
  for index, stem in position.stems {
    if not stem.has_time(ahead) { late.push(index) }
  }

  if not late.is_empty() { return :too_late(late) }
  shortage = first_shortage(position.vases, position.stems) else return :not_ruled_out
  :too_little(shortage)
}

// The farthest finish's shortage, if the order is unfilled and every finish is ruled out.
pub fn spoiled_by(bench: Bench, wanted: [Rings]) -> Shortage? {
  // A spoiled order can never be filled, however many moves are made.
  claim if result is not none {
    every moves: Size { not can_fill_in(moves, bench, wanted) }
  }

  :too_little(shortage) = verdict_on(bench, wanted, farthest_finish) else return none

  // A finish that's no moves ahead is ruled out just when the order is unfilled.
  for ahead in 0..farthest_finish {
    if verdict_on(bench, wanted, ahead) == :not_ruled_out { return none }
  }

  shortage
}
