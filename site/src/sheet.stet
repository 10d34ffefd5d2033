// What's on the work sheet: each stem's sips so far, and its marks from here to the finish.
import ./bench { has_one_outcome }
import ./game { Game }
import ./marks { Mark, marks_for }
import ./order { opens_one_way }
import ./route { can_fill_in }
import ./stem { Sip }
import ./verdict { Verdict, farthest_finish, verdict_on }

// `marks` is for the open columns, which come next after `drunk`. It's none if the stem is too
// late.
pub data Row { drunk: List<Sip>, marks: List<Mark>?, length: Size }

// `verdict` is none once the order is filled.
pub data Sheet { moves_made: Size, finish: Int, rows: List<Row>, verdict: Verdict? }

pub fn Sheet.new(game: Game, chosen_finish: Int) -> Sheet {
  spec made = game.moves.size
  spec tickets = game.puzzle.order.wanted()
  claim result.moves_made == made and result.rows.size == game.bench.stems.size
  claim match game.outlook() {
    :won => result.finish == made
    :certain(moves) => result.finish == made + moves
    else => result.finish == max(made + 1, min(chosen_finish, made + 10))
  }

  // Each row is its own stem's, and is marked for the finish that's shown.
  claim every index, row in result.rows {
    stem = game.bench.stems[index]
    row.drunk.size == made
      and has_drunk(game, index, row.drunk)
      and row.length == stem.segments.size
      and row.marks == marks_for(stem, tickets[index], result.finish - made)
  }

  // The sheet never rules out a finish that some moves could make.
  claim (result.verdict is none) == game.is_won()
  claim if can_fill_in(result.finish - made, game.bench, tickets) {
    result.verdict is none | some(:not_ruled_out)
  }

  (soonest, latest) = finish_range(game)
  finish = chosen_finish.clamp(soonest, latest)
  ahead = finish - game.moves.size
  (stems, wanted, drunk) = (game.bench.stems, game.puzzle.order.wanted(), sips_drunk(game))
  rows = List.filled_by(stems.size, index => Row {
    drunk: drunk[index],
    marks: marks_for(stems[index], wanted[index], ahead),
    length: stems[index].segments.size,
  })

  verdict = if game.is_won() { none } else { some(verdict_on(game.bench, wanted, ahead)) }
  Sheet { moves_made: game.moves.size, finish, rows, verdict }
}

// The soonest and the latest move that the finish can be.
pub fn finish_range(game: Game) -> (Int, Int) {
  made = game.moves.size
  match game.outlook() {
    :won => (made, made)
    :certain(moves) => (made + moves, made + moves)
    :dry | :open => (made + 1, made + farthest_finish)
  }
}

// These are just the sips that the stem took, one on each move from the game's first.
pub spec fn has_drunk(game: Game, stem: Size, sips: [Sip]) -> Bool {
  stem < game.bench.stems.size and sips.size <= game.moves.size and every move, sip in sips {
    game.positions[move + 1].stems[stem].is_one_sip_on(game.positions[move].stems[stem], sip)
  }
}

fn sips_drunk(game: Game) -> List<List<Sip>> {
  claim result.size == game.bench.stems.size
  claim every stem, sips in result { sips.size == game.moves.size and has_drunk(game, stem, sips) }

  var bench = game.puzzle.order.opening_bench()
  var drunk = List.filled(bench.stems.size, List<Sip>())
  proof opens_one_way(game.puzzle.order, bench, game.positions[0])
  for made, move in game.moves {
    invariant bench == game.positions[made] and drunk.size == game.bench.stems.size
    invariant every stem, sips in drunk { sips.size == made and has_drunk(game, stem, sips) }

    _ = bench.play(move)
    proof has_one_outcome(game.positions[made], move, bench, game.positions[made + 1])
    for index, stem in bench.stems {
      invariant every other, sips in drunk {
        sips.size == made + (if other < index { 1 } else { 0 }) and has_drunk(game, other, sips)
      }

      drunk[index].push(stem.segments[stem.segments.size - 1])
    }
  }

  drunk
}

// What a row has in one column. `blank` is a coming column with no mark.
pub type Cell = drunk(Sip) | marked(Mark) | blank

// Moves count from 1.
pub fn Row.cell(self, move: Int) -> Cell {
  if @drunk.get(move - 1) is some(sip) { return :drunk(sip) }
  if @marks?.get(move - 1 - @drunk.size) is some(mark) and mark != :free {
    :marked(mark)
  } else {
    :blank
  }
}

// What's drunk on that move doesn't reach the petals by the finish.
pub fn Row.is_shaded(self, move: Int, finish: Int) -> Bool { move > finish - @length }
