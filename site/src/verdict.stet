// Whether a finish can be ruled out at a glance, by the counts that a hint's search also goes by.
import ./bench { Bench }
import ./bloom { Rings, rest_is_needed }
import ./marks { ending_works, is_too_late }
import ./position { Position, Progress }
import ./route { can_fill_in, shortage_is_dead_end }
import ./stem { Stem }
import ./stock { Shortage, first_shortage, is_stocked, needing_more_is_no_help }

// How many moves ahead a finish can be.
pub const farthest_finish = 10

// `stems` has their indexes, from left to right.
pub type Verdict = too_late(stems: List<Size>) | too_little(Shortage) | not_ruled_out

pub fn verdict_on(bench: Bench, wanted: [Rings], ahead: Size) -> Verdict {
  require wanted.size >= bench.stems.size
  spec counted = Position(bench, wanted, ahead)
  claim (result is :too_little(_))
    == (counted.has_time() and not is_stocked(counted.vases, counted.stems))

  // No finish is ruled out that some moves could make.
  claim result == :not_ruled_out or not can_fill_in(ahead, bench, wanted)

  // The stems that it names are just those whose rows say that they're too late.
  claim every index, stem in bench.stems {
    (result is :too_late(late) and late.has(index)) == is_too_late(stem, wanted[index], ahead)
  }

  position = Position(bench, wanted, ahead)
  proof shortage_is_dead_end(position, wanted)
  prove every index, stem in position.stems {
    stem.has_time(ahead) != is_too_late(bench.stems[index], wanted[index], ahead)
  } by {
    needs_the_shortest_ending(stem, bench.stems[index], wanted[index], ahead)
  }

  var late = List<Size>()
  for index, stem in position.stems {
    if not stem.has_time(ahead) { late.push(index) }
  }

  if not late.is_empty() { return :too_late(late) }
  shortage = first_shortage(position.vases, position.stems) else return :not_ruled_out
  :too_little(shortage)
}

// The verdict counts a stem's needs as the search does, and those are the ones that its row marks.
pub proof fn needs_the_shortest_ending(progress: Progress, stem: Stem, wanted: Rings, ahead: Size) {
  require progress.describes(stem, wanted, ahead)
  claim progress.has_time(ahead) == ending_works(stem, wanted, ahead, progress.sips_needed())
  claim every fewer in 0..progress.sips_needed() { not ending_works(stem, wanted, ahead, fewer) }
  claim progress.has_time(ahead) != is_too_late(stem, wanted, ahead)

  if ahead >= progress.length {
    rest_is_needed(stem.petals_after(progress.length), wanted, progress.begun)
  }
}

// The farthest finish's shortage, if the order is unfilled and every finish is ruled out.
pub fn spoiled_by(bench: Bench, wanted: [Rings]) -> Shortage? {
  // A spoiled order can never be filled, however many moves are made.
  claim if result is not none {
    every moves: Size { not can_fill_in(moves, bench, wanted) }
  }

  :too_little(shortage) = verdict_on(bench, wanted, farthest_finish) else return none

  // A finish that's no moves ahead is ruled out just when the order is unfilled.
  for ahead in 0..farthest_finish {
    if verdict_on(bench, wanted, ahead) == :not_ruled_out { return none }
  }

  prove every moves: Size {
    moves < farthest_finish or not can_fill_in(moves, bench, wanted)
  } by {
    waiting_is_no_help(bench, wanted, farthest_finish, moves)
  }

  shortage
}

// When every stem has time, a later finish needs at least as much of everything.
proof fn waiting_is_no_help(bench: Bench, wanted: [Rings], sooner: Size, later: Size) {
  require bench.stems.size <= wanted.size and verdict_on(bench, wanted, sooner) is :too_little(_)
  claim later < sooner or not can_fill_in(later, bench, wanted)

  if later >= sooner {
    (one, other) = (Position(bench, wanted, sooner), Position(bench, wanted, later))
    needing_more_is_no_help(bench.vases, one.stems, other.stems)
    shortage_is_dead_end(other, wanted)
  }
}
