// All that matters about a bench, to a search that has to fill its order in a set number of moves.
// It's much quicker to make a move here than on the bench.
import ./bench { Bench, Move, is_possible, rearranged, sip_due }
import ./bloom {
  Begun, Rings, begun_after, has_begun, keeps_count, ring_count, rings_after, rings_begun, shows,
}
import ./dye { Dye }
import ./order { is_filled }
import ./stem { Sip, Stem }
import ./stock { drinking_adds_nothing, is_stocked, moving_adds_nothing }
import ./vase { Vase, capacity }

// How far a stem has got with its ticket. Once it's too late for a sip to arrive, it has either
// drunk all of the ticket or it never will.
pub data Progress { place: Size, length: Size, wanted: Rings, begun: Begun }

pub fn Progress.after(self, dye: Dye) -> Progress {
  Progress { ..self, begun: begun_after(@wanted, @begun, dye) }
}

// The fewest sips that could finish the ticket, and how many of them have to be of one dye.
pub fn Progress.sips_needed(self) -> Int { ring_count - @begun }

pub fn Progress.needs(self, dye: Dye) -> Int { @wanted[@begun..].count(it => it == dye) }

// False if it has too few sips left that would arrive in that many moves.
pub fn Progress.has_time(self, moves: Size) -> Bool { @sips_needed() <= max(0, moves - @length) }

pub spec fn Progress.describes(self, stem: Stem, wanted: Rings, moves: Int) -> Bool {
  @place == stem.place
    and @length == stem.segments.size
    and @wanted == wanted
    and moves >= 0
    and if moves >= @length {
      has_begun(stem.petals_after(@length), wanted, @begun)
    } else {
      (@begun == 3) == shows(wanted, stem.petals_after(moves))
    }
}

fn progress_of(stem: Stem, wanted: Rings, moves: Size) -> Progress {
  claim result.describes(stem, wanted, moves)

  length = stem.segments.size
  begun = if moves >= length {
    rings_begun(stem, wanted)
  } else if rings_after(stem, moves) == wanted {
    ring_count
  } else {
    0
  }

  Progress { place: stem.place, length, wanted, begun }
}

spec fn Progress.is_one_sip_on(self, before: Progress, sip: Sip, moves: Int) -> Bool {
  self == if moves > before.length and sip is some(dye) { before.after(dye) } else { before }
}

proof fn follows_the_stem(
  progress: Progress,
  next: Progress,
  stem: Stem,
  later: Stem,
  sip: Sip,
  wanted: Rings,
  moves: Size,
) {
  require moves > 0 and progress.describes(stem, wanted, moves)
  require next.is_one_sip_on(progress, sip, moves) and later.is_one_sip_on(stem, sip)
  claim next.describes(later, wanted, moves - 1)

  drunk = stem.petals_after(progress.length)
  if moves <= progress.length {
    prove later.petals_after(moves - 1) == stem.petals_after(moves)
  } else if sip is some(dye) {
    prove later.petals_after(progress.length) == drunk + [dye]
    keeps_count(drunk, wanted, progress.begun, dye)
  } else {
    prove later.petals_after(progress.length) == drunk
  }
}

pub data Position { moves: Size, vases: List<Vase>, stems: List<Progress> }

pub fn Position.new(bench: Bench, wanted: [Rings], moves: Size) -> Position {
  require wanted.size >= bench.stems.size
  claim result.describes(bench, wanted) and result.moves == moves and result.vases == bench.vases

  stems = List.filled_by(bench.stems.size, index => {
    progress_of(bench.stems[index], wanted[index], moves)
  })

  Position { moves, vases: bench.vases, stems }
}

pub spec fn Position.describes(self, bench: Bench, wanted: [Rings]) -> Bool {
  hold_the_same(@vases, bench.vases)
    and @stems.size == bench.stems.size <= wanted.size
    and every index, stem in @stems { stem.describes(bench.stems[index], wanted[index], @moves) }
}

pub spec fn hold_the_same(vases: [Vase], others: [Vase]) -> Bool {
  vases.size == others.size and every place, vase in vases {
    vase.level == others[place].level and (vase.level == 0 or vase.dye == others[place].dye)
  }
}

// The stems drink in turn, as they do on the bench.
pub fn Position.after(self, move: Move) -> Position {
  require @moves > 0 and is_possible(@vases, move) and @stems.all(stem => stem.place < @vases.size)
  claim result.is_one_move_on(self, move)
  claim if is_stocked(result.vases, result.stems) { is_stocked(@vases, @stems) }

  var vases = rearranged(@vases, move), stems = copy @stems
  spec moved = vases
  proof moving_adds_nothing(@vases, move, moved, @stems)
  for index in 0..stems.size {
    invariant every earlier in 0..index {
      stems[earlier].is_one_sip_on(@stems[earlier], @sip_due(moved, earlier), @moves)
    }

    invariant every place in 0..vases.size {
      vases[place].dye == moved[place].dye
        and vases[place].level
          == max(0, moved[place].level - @stems[..index].count(it => it.place == place))
    }

    spec earlier_vases = vases
    spec earlier_stems = stems
    place = stems[index].place
    sip = vases[place].draw()
    if @moves > stems[index].length and sip is some(dye) { stems[index] = stems[index].after(dye) }
    proof drinking_adds_nothing(
      earlier_vases,
      earlier_stems,
      place,
      index,
      vases[place],
      stems[index],
    )
  }

  Position { moves: @moves - 1, vases, stems }
}

spec fn Position.sip_due(self, vases: [Vase], index: Int) -> Sip {
  stem = try @stems.get(index)
  vase = try vases.get(stem.place)
  if vase.level > @stems[..index].count(it => it.place == stem.place) { vase.dye } else { none }
}

pub spec fn Position.is_one_move_on(self, before: Position, move: Move) -> Bool {
  if not is_possible(before.vases, move) { return false }
  moved = rearranged(before.vases, move)
  @moves == before.moves - 1
    and @stems.size == before.stems.size
    and @vases.size == moved.size
    and (every index, stem in @stems {
      stem.is_one_sip_on(before.stems[index], before.sip_due(moved, index), before.moves)
    })
    and every place, vase in @vases {
      vase.dye == moved[place].dye
        and vase.level == max(0, moved[place].level - before.stems.count(it => it.place == place))
    }
}

// A move does to a position just what it does to the bench.
pub proof fn follows_the_bench(
  position: Position,
  next: Position,
  bench: Bench,
  later: Bench,
  move: Move,
  wanted: [Rings],
) {
  require position.describes(bench, wanted)
  require next.is_one_move_on(position, move) and later.is_one_move_on(bench, move)
  claim next.describes(later, wanted)

  moved = rearranged(position.vases, move)
  real = rearranged(bench.vases, move)
  prove hold_the_same(moved, real)
  prove every index, stem in position.stems { stem.place == bench.stems[index].place }

  prove every index in 0..position.stems.size {
    position.sip_due(moved, index) == sip_due(real, bench.stems, index)
  }

  prove every index, stem in next.stems {
    stem.describes(later.stems[index], wanted[index], next.moves)
  } by {
    follows_the_stem(
      position.stems[index],
      stem,
      bench.stems[index],
      later.stems[index],
      position.sip_due(moved, index),
      wanted[index],
      position.moves,
    )
  }
}

pub fn Position.has_time(self) -> Bool { @stems.all(stem => stem.has_time(@moves)) }

// With no moves left, a position has time just if the order is filled.
pub proof fn ends_as_the_bench_does(position: Position, bench: Bench, wanted: [Rings]) {
  require position.moves == 0 and position.describes(bench, wanted)
  claim position.has_time() == is_filled(bench.stems, wanted)
  claim if position.has_time() { is_stocked(position.vases, position.stems) }
}

// A vase has one of 8 dyes at one of 9 levels, from empty to full, so it's a digit in base 72. A
// stem has begun from 0 to 3 rings, so it's a digit in base 4.
const dye_count = Dye.all.size
const vase_base = dye_count * (capacity + 1)
const stem_base = ring_count + 1

// The moves, the vases and the stems, as the digits of one number. No digit reaches its base, so
// a key tells all that matters about a position, as `key_tells_all` proves.
pub fn Position.key(self) -> Int {
  claim result == @digits()

  var key: Int = @moves
  for place, vase in @vases {
    invariant key == with_vases(@moves, @vases[..place])

    key = vase_base * key + digit_of(vase)
  }

  for index, stem in @stems {
    invariant key == with_stems(with_vases(@moves, @vases), @stems[..index])

    key = stem_base * key + stem.begun
  }

  key
}

// The dye of an empty vase means nothing.
fn digit_of(vase: Vase) -> Int {
  if vase.level == 0 { 0 } else { dye_count * vase.level + Int(vase.dye) }
}

pub spec fn Position.digits(self) -> Int { with_stems(with_vases(@moves, @vases), @stems) }

spec fn with_vases(start: Int, vases: [Vase]) -> Int {
  last = vases.last() else return start
  vase_base * with_vases(start, vases[..vases.size - 1]) + digit_of(last)
}

spec fn with_stems(start: Int, stems: [Progress]) -> Int {
  last = stems.last() else return start
  stem_base * with_stems(start, stems[..stems.size - 1]) + last.begun
}

pub spec fn Position.is_set_out_like(self, bench: Bench, wanted: [Rings]) -> Bool {
  @vases.size == bench.vases.size
    and @stems.size == bench.stems.size <= wanted.size
    and every index, stem in @stems {
      stem.place == bench.stems[index].place
        and stem.length == bench.stems[index].segments.size
        and stem.wanted == wanted[index]
    }
}

// Within one order, two positions that have the same key differ in nothing that matters.
pub proof fn key_tells_all(one: Position, other: Position, example: Bench, wanted: [Rings]) {
  require one.is_set_out_like(example, wanted) and other.is_set_out_like(example, wanted)
  require one.digits() == other.digits()
  claim one.moves == other.moves
    and one.stems == other.stems
    and hold_the_same(one.vases, other.vases)

  stems_read_back(
    with_vases(one.moves, one.vases),
    one.stems,
    with_vases(other.moves, other.vases),
    other.stems,
  )
  vases_read_back(one.moves, one.vases, other.moves, other.vases)
}

proof fn vases_read_back(start: Int, vases: [Vase], other_start: Int, others: [Vase]) {
  require vases.size == others.size and with_vases(start, vases) == with_vases(other_start, others)
  claim start == other_start and hold_the_same(vases, others)

  if vases.size > 0 {
    last = vases.size - 1
    vases_read_back(start, vases[..last], other_start, others[..last])
  }
}

proof fn stems_read_back(start: Int, stems: [Progress], other_start: Int, others: [Progress]) {
  require stems.size == others.size and with_stems(start, stems) == with_stems(other_start, others)
  claim start == other_start and every index, stem in stems { stem.begun == others[index].begun }

  if stems.size > 0 {
    stems_read_back(start, stems[..stems.size - 1], other_start, others[..stems.size - 1])
  }
}
