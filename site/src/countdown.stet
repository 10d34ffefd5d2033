// How soon what's already in the stems will make their blooms right, if they drink only air from
// now on. A ticket counts down by it, and so does an order that's certain.
import ./bloom { Rings, rings_after, shows }
import ./order { is_filled }
import ./stem { Stem, have_each_drunk }

// The stem's bloom would be right after this many more moves, on air alone.
pub spec fn is_right_on_air(stem: Stem, wanted: Rings, moves: Int) -> Bool {
  moves >= 0 and shows(wanted, stem.petals_after(min(moves, stem.segments.size)))
}

pub spec fn are_right_on_air(stems: [Stem], wanted: [Rings], moves: Int) -> Bool {
  claim if moves == 0 { result == is_filled(stems, wanted) }

  wanted.size >= stems.size
    and every index, stem in stems { is_right_on_air(stem, wanted[index], moves) }
}

pub spec fn are_first_right_on_air(stems: [Stem], wanted: [Rings], moves: Int) -> Bool {
  moves >= 0
    and are_right_on_air(stems, wanted, moves)
    and every fewer in 0..moves { not are_right_on_air(stems, wanted, fewer) }
}

// How soon these stems would all be right together, if they drank only air.
pub fn countdown_on_air(stems: [Stem], wanted: [Rings]) -> Int? {
  require wanted.size >= stems.size
  claim if result is some(moves) { moves >= 0 and are_right_on_air(stems, wanted, moves) }
  claim every moves: Size {
    if are_right_on_air(stems, wanted, moves) { result is some(soonest) and soonest <= moves }
  }

  longest = stems.map(stem => stem.segments.size).max() else 0
  for moves in 0..=longest {
    if blooms_match_on_air(stems, wanted, moves) { return moves }
  }

  none
}

fn blooms_match_on_air(stems: [Stem], wanted: [Rings], moves: Size) -> Bool {
  require wanted.size >= stems.size
  claim result == are_right_on_air(stems, wanted, moves)

  for index, stem in stems {
    if rings_after(stem, min(moves, stem.segments.size)) != wanted[index] { return false }
  }

  true
}

// A flower's countdown is never wrong. Its stems are all as long, so whatever they drink next, it
// goes down by just one.
pub proof fn counts_down(before: [Stem], after: [Stem], wanted: [Rings], moves: Size) {
  require wanted.size >= before.size and countdown_on_air(before, wanted) == moves + 1
  require have_each_drunk(before, after)
  require every stem in before { stem.segments.size == before[0].segments.size }
  claim countdown_on_air(after, wanted) == moves

  stays_on_time(before, after, wanted, moves)
}

// The finish doesn't move, so long as each stem drinks air or drinks too late for it.
pub proof fn stays_on_time(before: [Stem], after: [Stem], wanted: [Rings], moves: Size) {
  require have_each_drunk(before, after) and are_first_right_on_air(before, wanted, moves + 1)
  require every stem in after {
    moves < stem.segments.size or stem.segments[stem.segments.size - 1] is none
  }

  claim are_first_right_on_air(after, wanted, moves)

  prove every fewer in 0..=moves {
    are_right_on_air(after, wanted, fewer) == are_right_on_air(before, wanted, fewer + 1)
  } by {
    one_move_nearer(before, after, wanted, fewer)
  }
}

proof fn one_move_nearer(before: [Stem], after: [Stem], wanted: [Rings], moves: Size) {
  require have_each_drunk(before, after)
  require every stem in after {
    moves < stem.segments.size or stem.segments[stem.segments.size - 1] is none
  }

  claim are_right_on_air(after, wanted, moves) == are_right_on_air(before, wanted, moves + 1)

  prove every index, stem in after {
    length = stem.segments.size
    stem.petals_after(min(moves, length)) == before[index].petals_after(min(moves + 1, length))
  }
}
