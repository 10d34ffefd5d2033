// What's on the work sheet: each stem's sips so far, and its marks from here to the finish.
import ./bench { has_one_outcome, rearranged, sip_due }
import ./game { Game }
import ./marks { Mark, marks_for }
import ./order { opens_one_way }
import ./stem { Sip }
import ./verdict { Verdict, farthest_finish, verdict_on }

// `marks` is for the open columns, which come next after `drunk`. It's none if the stem is too
// late.
pub data Row { drunk: List<Sip>, marks: List<Mark>?, length: Size }

// `verdict` is none once the order is filled.
pub data Sheet { moves_made: Size, finish: Int, rows: List<Row>, verdict: Verdict? }

pub fn Sheet.new(game: Game, chosen_finish: Int) -> Sheet {
  (soonest, latest) = finish_range(game)
  finish = chosen_finish.clamp(soonest, latest)
  ahead = finish - game.moves.size
  (stems, wanted, drunk) = (game.bench.stems, game.puzzle.order.wanted(), sips_drunk(game))
  rows = List.filled_by(stems.size, index => Row {
    drunk: drunk[index],
    marks: marks_for(stems[index], wanted[index], ahead),
    length: stems[index].segments.size,
  })

  verdict = if game.is_won() { none } else { some(verdict_on(game.bench, wanted, ahead)) }
  Sheet { moves_made: game.moves.size, finish, rows, verdict }
}

// The soonest and the latest move that the finish can be.
pub fn finish_range(game: Game) -> (Int, Int) {
  made = game.moves.size
  match game.outlook() {
    :won => (made, made)
    :certain(moves) => (made + moves, made + moves)
    :dry | :open => (made + 1, made + farthest_finish)
  }
}

// Each stem's sips, one for each move.
fn sips_drunk(game: Game) -> List<List<Sip>> {
  var bench = game.puzzle.order.opening_bench()
  var drunk = List.filled(bench.stems.size, List<Sip>())
  for move in game.moves {
    _ = bench.play(move)
    for index, stem in bench.stems { drunk[index].push(stem.segments[stem.segments.size - 1]) }
  }

  drunk
}

// What a row has in one column. `blank` is a coming column with no mark.
pub type Cell = drunk(Sip) | marked(Mark) | blank

// Moves count from 1.
pub fn Row.cell(self, move: Int) -> Cell {
  if @drunk.get(move - 1) is some(sip) { return :drunk(sip) }
  if @marks?.get(move - 1 - @drunk.size) is some(mark) and mark != :free {
    :marked(mark)
  } else {
    :blank
  }
}

// What's drunk on that move doesn't reach the petals by the finish.
pub fn Row.is_shaded(self, move: Int, finish: Int) -> Bool { move > finish - @length }
