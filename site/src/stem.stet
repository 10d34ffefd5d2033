// One channel from a vase up to some petals. A whole stem is one of these, and a split stem is two.
import ./dye { Dye }

// What a stem draws in one move: a measure of dye, or none for the air in a dry vase.
pub type Sip = Dye?

pub fn sip_name(sip: Sip) -> Str { sip?.name else "air" }

pub data Stem {
  // The place on the bench where it stands. Vases move, and stems don't.
  place: Size,
  // What's in each segment, from the top down.
  segments: List<Sip>,
  // Every measure that has reached the petals, the earliest first.
  petals: List<Dye> = [],
} where segments.size >= 1

pub fn Stem.new(place: Size, length: Size) -> Stem {
  require length >= 1
  claim result.is_fresh(place, length) and result.measures() == 0

  Stem { place, segments: List<Sip>.filled(length, none) }
}

pub spec fn Stem.is_fresh(self, place: Size, length: Size) -> Bool {
  @place == place
    and @segments.size == length
    and @segments.all(sip => sip is none)
    and @petals.is_empty()
}

// Takes in a sip at the foot, which lifts everything by one segment.
pub fn Stem.drink(edit self, sip: Sip) {
  claim @is_one_sip_on(old self, sip)
  claim @measures() == old @measures() + if sip is none { 0 } else { 1 }

  @segments.push(sip)
  if @segments.remove(0) is some(dye) { @petals.push(dye) }
}

pub spec fn Stem.is_one_sip_on(self, before: Stem, sip: Sip) -> Bool {
  @place == before.place
    and @segments == before.segments[1..] + [sip]
    and @petals == before.petals + measures_in(before.segments[..1])
}

// Each stem has taken one sip, of anything.
pub spec fn have_each_drunk(before: [Stem], after: [Stem]) -> Bool {
  after.size == before.size and every index, stem in after {
    stem.is_one_sip_on(before[index], stem.segments[stem.segments.size - 1])
  }
}

// How many measures are on their way up.
pub fn Stem.climbing(self) -> Int { @segments.count(sip => sip is not none) }

pub fn Stem.measures(self) -> Int { @climbing() + @petals.size }

pub spec fn Stem.has_only_air(self) -> Bool { @segments.all(sip => sip is none) }

pub spec fn measures_in(sips: [Sip]) -> [Dye] { sips.filter_map(sip => sip) }

// The petals, once the top few segments have delivered what's in them.
pub spec fn Stem.petals_after(self, moves: Size) -> [Dye] {
  require moves <= @segments.size

  @petals + measures_in(@segments[..moves])
}

// The page drinks one sip at a time. This is here to prove what `drink` does over many moves.
pub fn Stem.drink_all(edit self, sips: [Sip]) {
  // Picture one line, of what was in the stem and then what it drank. After n moves, the first n of
  // them have reached the petals, and the rest are in the stem, all still in the same order.
  spec line = old @segments + sips
  claim @petals == old @petals + measures_in(line[..sips.size])
  claim @segments == line[sips.size..]

  for sip in sips { @drink(sip) }
}

test "a color reaches the petals as many moves after it's drunk as the stem has segments" {
  var stem = Stem(0, 3)
  stem.drink_all([some(:red), some(:blue), none])
  expect stem.petals.is_empty() and stem.climbing() == 2
  stem.drink(:yellow)
  expect stem.petals == [:red]
}

test "air keeps its place in the line, and dyes nothing" {
  var stem = Stem(0, 1)
  stem.drink_all([some(:red), none, some(:blue)])
  expect stem.petals == [:red] and stem.segments == [some(:blue)]
}
