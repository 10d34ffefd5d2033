// The florist's bench: a row of vases, the stems that stand in them, and what a move does.
import json { Json }
import ./stem { Sip, Stem }
import ./vase { Vase, capacity }

// A move names two places on the bench, counting from 0 at the left.
pub type Move = swap(from: Size, to: Size) | pour(from: Size, into: Size)
Move is Json

pub type Bench {
  pub readonly vases: List<Vase>,
  // The stems drink in this order.
  pub readonly stems: List<Stem>,
  // How many measures the bench was set up with.
  pub readonly measures: Int,
}
  // Every measure is in a vase, a stem or a petal.
  claim @measures == @vases.sum(vase => vase.level) + @stems.sum(stem => stem.measures())
  claim every stem in @stems { stem.place < @vases.size }

pub fn Bench.new(take vases: List<Vase>, take stems: List<Stem>) -> Bench {
  require stems.all(stem => stem.place < vases.size)

  measures = vases.sum(vase => vase.level) + stems.sum(stem => stem.measures())
  Bench { vases, stems, measures }
}

pub fn Bench.allows(self, move: Move) -> Bool {
  // Any two vases can be swapped, so the player is never left without a move.
  claim if move is :swap(from, to) { result == (from != to and max(from, to) < @vases.size) }
  claim if move is :pour(from, into) {
    is_between_two_vases = from != into and max(from, into) < @vases.size
    result == (is_between_two_vases and @vases[from].level > 0 and @vases[into].level < 8)
  }

  is_possible(@vases, move)
}

pub fn is_possible(vases: [Vase], move: Move) -> Bool {
  match move {
    :swap(from, to) => from != to and from < vases.size and to < vases.size
    :pour(from, into) => from != into
      and from < vases.size
      and into < vases.size
      and vases[from].can_pour_into(vases[into])
  }
}

// The vases as a move leaves them, before any stem has drunk.
pub fn rearranged(vases: [Vase], move: Move) -> List<Vase> {
  require is_possible(vases, move)
  claim result.size == vases.size
  claim result.sum(vase => vase.level) == vases.sum(vase => vase.level)
  claim if move is :swap(from, to) { result[from] == vases[to] and result[to] == vases[from] }
  claim if move is :pour(from, into) {
    (giver, taker) = (vases[from], vases[into])
    result[into].level == min(capacity, giver.level + taker.level)
      and result[from].level == giver.level + taker.level - result[into].level
      and (result[from].id, result[into].id) == (giver.id, taker.id)
      and result[from].dye == giver.dye
      and result[into].dye
        == if taker.level == 0 { giver.dye } else { giver.dye.mixed_with(taker.dye) }
  }

  claim every place in 0..vases.size { move.touches(place) or result[place] == vases[place] }

  var moved: List<Vase> = vases
  match move {
    :swap(from, to) => moved.swap(from, to)
    :pour(from, into) => {
      var giver = moved[from], taker = moved[into]
      giver.pour_into(edit taker)
      moved[from] = giver
      moved[into] = taker
    }
  }

  moved
}

pub spec fn Move.touches(self, place: Size) -> Bool {
  match self {
    :swap(a, b) | :pour(a, b) => place == a or place == b
  }
}

// How many of these stems stand at a place.
pub fn standing_at(stems: [Stem], place: Size) -> Int { stems.count(stem => stem.place == place) }

// How many stems drink from the same vase before this one does. The page shows it on the stem.
pub fn stems_ahead(stems: [Stem], index: Size) -> Int {
  claim result == stems[..index].count(other => other.place == stems[index].place)

  standing_at(stems[..index], stems[index].place)
}

// A stem gets a measure just when its vase has more of them than there are stems ahead of it.
pub spec fn sip_due(vases: [Vase], stems: [Stem], index: Int) -> Sip {
  stem = try stems.get(index)
  vase = try vases.get(stem.place)
  if vase.level > stems[..index].count(other => other.place == stem.place) {
    vase.dye
  } else {
    none
  }
}

pub fn sip_for(vases: [Vase], stems: [Stem], index: Size) -> Sip {
  claim result == sip_due(vases, stems, index)

  vase = vases[stems[index].place]
  if stems_ahead(stems, index) < vase.level { vase.dye } else { none }
}

// No stem jumps the queue: if one drinks, so does each before it that shares its vase.
pub proof fn earlier_stems_drink_first(vases: [Vase], stems: [Stem], earlier: Size, later: Size) {
  require earlier < later < stems.size and stems[earlier].place == stems[later].place < vases.size
  claim sip_due(vases, stems, later) is none or sip_due(vases, stems, earlier) is not none
}

// What each stem would drink if this move were made.
pub fn Bench.sips_after(self, move: Move) -> List<Sip> {
  require @allows(move)
  claim result.size == @stems.size
  claim every index in 0..@stems.size {
    result[index] == sip_due(rearranged(@vases, move), @stems, index)
  }

  moved = rearranged(@vases, move)
  List.filled_by(@stems.size, index => sip_for(moved, @stems, index))
}

// Makes a move, and then has every stem drink. Returns false if the move can't be made.
pub fn Bench.play(edit self, move: Move) -> Bool {
  claim result == old @allows(move)
  claim result or identical(self, old self)
  claim @measures == old @measures
  claim if result { @is_one_move_on(old self, move) }

  if not @allows(move) { return false }
  @vases = rearranged(@vases, move)
  drink_in_turn(edit @vases, edit @stems)
  true
}

// Gives none if the move can't be made.
pub fn Bench.after(self, move: Move) -> Bench? {
  claim (result is none) == not @allows(move)
  claim if result is some(next) { next.is_one_move_on(self, move) }

  var next = copy self
  if next.play(move) { next } else { none }
}

// The two have as many vases, and their stems are as long and stand in the same places.
pub spec fn Bench.is_set_out_like(self, other: Bench) -> Bool {
  @vases.size == other.vases.size
    and @stems.size == other.stems.size
    and every index, stem in @stems {
      stem.place == other.stems[index].place
        and stem.segments.size == other.stems[index].segments.size
    }
}

// Nothing about a move is left to chance.
pub proof fn has_one_outcome(before: Bench, move: Move, one: Bench, other: Bench) {
  require one.is_one_move_on(before, move) and other.is_one_move_on(before, move)
  claim one == other
}

// A move swaps or pours, and is followed by just one round of drinking.
pub spec fn Bench.is_one_move_on(self, before: Bench, move: Move) -> Bool {
  before.allows(move) and have_drunk(rearranged(before.vases, move), before.stems, @vases, @stems)
}

// What one round of drinking does to the vases and the stems.
spec fn have_drunk(vases: [Vase], stems: [Stem], vases_after: [Vase], stems_after: [Stem]) -> Bool {
  vases_after.size == vases.size
    and stems_after.size == stems.size
    and (every index in 0..stems.size {
      stems_after[index].is_one_sip_on(stems[index], sip_due(vases, stems, index))
    })
    and (every place in 0..vases.size {
      is_drawn_down(vases_after[place], vases[place], stems.count(it => it.place == place))
    })
}

spec fn is_drawn_down(vase: Vase, before: Vase, drinkers: Int) -> Bool {
  vase.id == before.id and vase.dye == before.dye and vase.level == max(0, before.level - drinkers)
}

fn drink_in_turn(edit vases: List<Vase>, edit stems: List<Stem>) {
  require stems.all(stem => stem.place < vases.size)
  claim have_drunk(old vases, old stems, vases, stems)
  claim vases.sum(vase => vase.level) + stems.sum(stem => stem.measures())
    == old vases.sum(vase => vase.level) + old stems.sum(stem => stem.measures())

  for index in 0..stems.size {
    sip = vases[stems[index].place].draw()
    stems[index].drink(sip)
  }
}

pub fn Bench.in_vases(self) -> Int { @vases.sum(vase => vase.level) }
pub fn Bench.in_stems(self) -> Int { @stems.sum(stem => stem.climbing()) }
pub fn Bench.in_petals(self) -> Int { @stems.sum(stem => stem.petals.size) }

// The three figures that the page shows account for every measure.
pub proof fn tally_adds_up(bench: Bench) {
  claim bench.in_vases() + bench.in_stems() + bench.in_petals() == bench.measures
}

pub spec fn Bench.has_only_air(self) -> Bool {
  @vases.all(vase => vase.level == 0) and @stems.all(stem => stem.has_only_air())
}

// Every drop has reached the petals.
pub fn Bench.is_dry(self) -> Bool {
  claim result == @has_only_air()

  // Every measure is somewhere, so the petals have them all just when no vase or stem has any.
  prove every stem in @stems {
    stem.has_only_air() == (stem.segments.count(sip => sip is not none) == 0)
  }

  @in_petals() == @measures
}

// Once every drop has been drunk, no move changes a bloom.
pub proof fn stays_dry(before: Bench, move: Move, after: Bench) {
  require after.is_one_move_on(before, move) and before.has_only_air()
  claim after.has_only_air()
  claim every index, stem in after.stems { stem.petals == before.stems[index].petals }
}
