// Whether an order is certain, so that it no longer matters which moves are made.
import ./bench { Bench, Move, has_one_outcome }
import ./bloom { Rings, shows }
import ./countdown {
  are_first_right_on_air, are_right_on_air, countdown_on_air, is_right_on_air, stays_on_time,
}
import ./dye { Dye }
import ./moves { is_listed, moves_on }
import ./order { is_filled }

// What's in the stems would fill the order in just this many moves if they drank only air, and no
// choice of moves could make that sooner, later or never.
pub spec fn is_certain_in(moves: Int, bench: Bench, wanted: [Rings]) -> Bool {
  claim if result { is_filled(bench.stems, wanted) == (moves == 0) }

  are_first_right_on_air(bench.stems, wanted, moves)
    and (moves <= 0 or every move: Move { leaves_certain(move, moves - 1, bench, wanted) })
}

spec fn leaves_certain(move: Move, moves: Int, bench: Bench, wanted: [Rings]) -> Bool {
  every later: Bench {
    if later.is_one_move_on(bench, move) { is_certain_in(moves, later, wanted) }
  }
}

// Tries every run of moves, but only for as long as a sip could still reach a bloom by the finish.
// That's as many moves as the finish is beyond the shortest stem's length, so it's three at most.
pub fn is_certain(moves: Size, bench: Bench, wanted: [Rings]) -> Bool {
  require wanted.size >= bench.stems.size
  claim result == is_certain_in(moves, bench, wanted)

  if countdown_on_air(bench.stems, wanted) != moves { return false }
  if no_sip_can_arrive(moves, bench) {
    proof is_out_of_reach(moves, bench, wanted)
    return true
  }

  choices = moves_on(bench)
  for index, move in choices {
    invariant every tried in choices[..index] { leaves_certain(tried, moves - 1, bench, wanted) }

    next = bench.after(move) else panic("moves_on gives only moves that can be made")
    if not is_certain(moves - 1, next, wanted) { return false }
    prove every later: Bench {
      if later.is_one_move_on(bench, move) { later == next }
    } by {
      has_one_outcome(bench, move, later, next)
    }
  }

  prove every move: Move {
    every later: Bench {
      if later.is_one_move_on(bench, move) { is_certain_in(moves - 1, later, wanted) }
    }
  } by {
    is_listed(move, choices, bench, later)
  }

  true
}

fn no_sip_can_arrive(moves: Size, bench: Bench) -> Bool {
  bench.stems.all(stem => moves <= stem.segments.size) or bench.vases.all(vase => vase.level == 0)
}

proof fn is_out_of_reach(moves: Size, bench: Bench, wanted: [Rings]) {
  require are_first_right_on_air(bench.stems, wanted, moves) and no_sip_can_arrive(moves, bench)
  claim is_certain_in(moves, bench, wanted)

  if moves > 0 {
    prove every move: Move {
      every later: Bench {
        if later.is_one_move_on(bench, move) { is_certain_in(moves - 1, later, wanted) }
      }
    } by {
      stays_on_time(bench.stems, later.stems, wanted, moves - 1)
      is_out_of_reach(moves - 1, later, wanted)
    }
  }
}

// Every run of this many moves leaves the order filled.
spec fn always_fills_in(moves: Int, bench: Bench, wanted: [Rings]) -> Bool {
  if moves <= 0 { return is_filled(bench.stems, wanted) }
  every move: Move {
    if bench.allows(move) {
      bench.after(move) is some(later) and always_fills_in(moves - 1, later, wanted)
    }
  }
}

// An order that can't be lost never looks lost, if it needs nothing more from the vases. It takes a
// third vase, so that the player can leave any one alone, and no move is forced to mend a bloom.
pub proof fn none_is_missed(moves: Size, bench: Bench, wanted: [Rings]) {
  require bench.vases.size >= 3 and are_first_right_on_air(bench.stems, wanted, moves)
  require always_fills_in(moves, bench, wanted)
  claim is_certain_in(moves, bench, wanted)

  if moves > 0 {
    prove every move: Move {
      every later: Bench {
        if later.is_one_move_on(bench, move) { is_certain_in(moves - 1, later, wanted) }
      }
    } by {
      if bench.after(move) is some(next) { has_one_outcome(bench, move, later, next) }
      prove every fewer in 0..moves {
        are_right_on_air(later.stems, wanted, fewer)
          == are_right_on_air(bench.stems, wanted, fewer + 1)
      } by {
        prove every index, stem in later.stems {
          is_right_on_air(stem, wanted[index], fewer)
            == is_right_on_air(bench.stems[index], wanted[index], fewer + 1)
        } by {
          sip_changes_nothing(moves - 1, fewer, bench, move, later, wanted, index)
        }
      }

      none_is_missed(moves - 1, later, wanted)
    }
  }
}

// A sip that arrives in time could be drunk again and again, so it has to be the bloom's only
// color.
proof fn sip_changes_nothing(
  moves: Size,
  fewer: Size,
  bench: Bench,
  move: Move,
  later: Bench,
  wanted: [Rings],
  index: Size,
) {
  require bench.vases.size >= 3 and index < bench.stems.size and later.is_one_move_on(bench, move)
  require are_right_on_air(bench.stems, wanted, moves + 1) and always_fills_in(moves, later, wanted)
  require fewer <= moves
  claim is_right_on_air(later.stems[index], wanted[index], fewer)
    == is_right_on_air(bench.stems[index], wanted[index], fewer + 1)

  (before, stem) = (bench.stems[index], later.stems[index])
  (length, dye) = (stem.segments.size, later.vases[stem.place].dye)
  drinks_its_vase_or_air(bench, move, later, index)
  if fewer < length {
    prove stem.petals_after(fewer) == before.petals_after(fewer + 1)
  } else {
    comes_right_in_its_own_vase(moves, later, wanted, index)
  }
}

proof fn drinks_its_vase_or_air(bench: Bench, move: Move, later: Bench, index: Size) {
  require index < bench.stems.size and later.is_one_move_on(bench, move)

  spec stem = later.stems[index]
  spec drunk = bench.stems[index].petals_after(stem.segments.size)
  claim stem.petals_after(stem.segments.size) == drunk
    or stem.petals_after(stem.segments.size) == drunk + [later.vases[stem.place].dye]
}

// Some number of sips of this one dye would make the petals right.
spec fn can_come_right(petals: [Dye], wanted: Rings, dye: Dye) -> Bool {
  shows(wanted, petals)
    or shows(wanted, petals + [dye])
    or shows(wanted, petals + [dye] + [dye])
    or wanted == [dye, dye, dye]
}

// One of the runs only ever swaps two other vases.
proof fn comes_right_in_its_own_vase(moves: Size, bench: Bench, wanted: [Rings], index: Size) {
  require bench.vases.size >= 3 and index < bench.stems.size <= wanted.size
  require always_fills_in(moves, bench, wanted)

  spec stem = bench.stems[index]
  claim if moves <= stem.segments.size {
    shows(wanted[index], stem.petals_after(moves))
  } else {
    can_come_right(
      stem.petals_after(stem.segments.size),
      wanted[index],
      bench.vases[stem.place].dye,
    )
  }

  move = match stem.place {
    0 => Move.swap(1, 2)
    1 => Move.swap(0, 2)
    else => Move.swap(0, 1)
  }

  if moves > 0 and bench.after(move) is some(later) {
    comes_right_in_its_own_vase(moves - 1, later, wanted, index)
    drinks_its_vase_or_air(bench, move, later, index)
    if moves <= stem.segments.size {
      prove later.stems[index].petals_after(moves - 1) == stem.petals_after(moves)
    }
  }
}
