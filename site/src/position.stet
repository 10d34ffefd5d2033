// All that matters about a bench, to a search that has to fill its order in a set number of moves.
// It's much quicker to make a move here than on the bench.
import ./bench { Bench, Move, is_possible, rearranged }
import ./bloom { Begun, Rings, begun_after, ring_count, rings_after, rings_begun }
import ./dye { Dye }
import ./stem { Stem }
import ./vase { Vase }

// How far a stem has got with its ticket. Once it's too late for a sip to arrive, it has either
// drunk all of the ticket or it never will.
pub data Progress { place: Size, length: Size, wanted: Rings, begun: Begun }

pub data Position { moves: Size, vases: List<Vase>, stems: List<Progress> }

pub fn Position.new(bench: Bench, wanted: [Rings], moves: Size) -> Position {
  stems = List.filled_by(bench.stems.size, index => {
    progress_of(bench.stems[index], wanted[index], moves)
  })

  Position { moves, vases: bench.vases, stems }
}

fn progress_of(stem: Stem, wanted: Rings, moves: Size) -> Progress {
  length = stem.segments.size
  begun = if moves >= length {
    rings_begun(stem, wanted)
  } else if rings_after(stem, moves) == wanted {
    ring_count
  } else {
    0
  }

  Progress { place: stem.place, length, wanted, begun }
}

pub fn Position.after(self, move: Move) -> Position {
  var vases = rearranged(@vases, move), stems = copy @stems
  for edit stem in stems {
    sip = vases[stem.place].draw()
    if @moves > stem.length and sip is some(dye) {
      stem.begun = begun_after(stem.wanted, stem.begun, dye)
    }
  }

  Position { moves: @moves - 1, vases, stems }
}

// False if some stem has too few sips left that would arrive in time.
pub fn Position.has_time(self) -> Bool {
  @stems.all(stem => ring_count - stem.begun <= max(0, @moves - stem.length))
}

// False if the vases hold too little of what's needed.
pub fn Position.has_stock(self) -> Bool {
  @stems.sum(stem => ring_count - stem.begun) <= @vases.sum(vase => vase.level)
    and Dye.all.all(dye => {
      needed = @stems.sum(stem => stem.needs(dye))
      needed == 0 or needed <= most_makeable(@vases, dye)
    })
}

fn Progress.needs(self, dye: Dye) -> Int { @wanted[@begun..].count(it => it == dye) }

// How many measures of a dye there'd be, if everything that could go into it were poured together.
fn most_makeable(vases: [Vase], dye: Dye) -> Int {
  var mixture = Dye.clear, measures = 0
  for vase in vases {
    if vase.level == 0 or not vase.dye.can_become(dye) { continue }
    mixture = mixture.mixed_with(vase.dye)
    measures += vase.level
  }

  if mixture == dye { measures } else { 0 }
}

// Two positions of one order have the same routes if they have the same key.
pub fn Position.key(self) -> Int {
  var key: Int = @moves
  for vase in @vases { key = 72 * key + if vase.level == 0 { 0 } else { 8 * vase.level + Int(vase.dye) } }
  for stem in @stems { key = 4 * key + stem.begun }

  key
}
