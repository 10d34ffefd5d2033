// What a bloom shows of the dye that has reached it, and what it's about to show.
import ./dye { Dye }
import ./stem { Stem }

pub const ring_count = 3

// The colors of a bloom's rings from the edge to the heart, which is the order they arrived in.
pub type Rings = [Dye; ring_count]

pub const white: Rings = [:clear, :clear, :clear]

// A new color opens at the heart, and pushes the others one ring outward.
pub fn after_arrival(rings: Rings, dye: Dye) -> Rings { [rings[1], rings[2], dye] }

// A bloom shows the last three measures to arrive, and is white where there aren't yet that many.
pub spec fn shows(rings: Rings, petals: [Dye]) -> Bool {
  rings[0] == arrived(petals, 3)
    and rings[1] == arrived(petals, 2)
    and rings[2] == arrived(petals, 1)
}

spec fn arrived(petals: [Dye], ago: Int) -> Dye {
  if 1 <= ago <= petals.size { petals[petals.size - ago] } else { :clear }
}

pub fn rings_of(petals: [Dye]) -> Rings {
  claim shows(result, petals)

  match petals {
    [] => white
    [heart] => [:clear, :clear, heart]
    [middle, heart] => [:clear, middle, heart]
    [.., edge, middle, heart] => [edge, middle, heart]
  }
}

// The older measures, which have been pushed past the outer ring and show as flecks on its frill.
pub fn flecks_of(petals: [Dye]) -> [Dye] {
  // Every measure in the petals is either a fleck or a ring.
  claim if petals.size >= 3 { result + rings_of(petals) == petals } else { result.is_empty() }

  petals[..max(0, petals.size - ring_count)]
}

// What a stem's bloom will show some moves from now. No move can change that, as long as there are
// no more of them than the stem has segments.
pub fn rings_after(stem: Stem, moves: Size) -> Rings {
  require moves <= stem.segments.size
  claim shows(result, stem.petals_after(moves))

  var rings = rings_of(stem.petals)
  for sip in stem.segments[..moves] {
    if sip is some(dye) { rings = after_arrival(rings, dye) }
  }

  rings
}

pub type Begun = Int where 0 <= it <= ring_count

// How many of the wanted rings, counting from the edge, are the last things that a stem has drunk.
pub fn rings_begun(stem: Stem, wanted: Rings) -> Begun {
  claim has_begun(stem.petals_after(stem.segments.size), wanted, result)

  coming = rings_after(stem, stem.segments.size)
  for count in reverse 1..=ring_count {
    if coming[ring_count - count..] == wanted[..count] { return count }
  }

  0
}

// What that count becomes when the stem drinks one more measure.
pub fn begun_after(wanted: Rings, begun: Begun, dye: Dye) -> Begun {
  if begun >= 2
      and dye == wanted[2]
      and wanted[begun - 1] == wanted[1]
      and wanted[begun - 2] == wanted[0] {
    return 3
  }

  if begun >= 1 and dye == wanted[1] and wanted[begun - 1] == wanted[0] { return 2 }
  if dye == wanted[0] { 1 } else { 0 }
}

pub proof fn keeps_count(drunk: [Dye], wanted: Rings, begun: Begun, dye: Dye) {
  require has_begun(drunk, wanted, begun)
  claim has_begun(drunk + [dye], wanted, begun_after(wanted, begun, dye))

  one_more(drunk, wanted, dye)
}

proof fn one_more(drunk: [Dye], wanted: Rings, dye: Dye) {
  claim ends_as_begun(drunk, wanted, 1) == (arrived(drunk, 1) == wanted[0])
  claim ends_as_begun(drunk + [dye], wanted, 1) == (dye == wanted[0])
  claim ends_as_begun(drunk + [dye], wanted, 2)
    == (arrived(drunk, 1) == wanted[0] and dye == wanted[1])
  claim ends_as_begun(drunk + [dye], wanted, 3)
    == (ends_as_begun(drunk, wanted, 2) and dye == wanted[2])
}

// The rest of the ticket finishes it, and no shorter ending does.
pub proof fn rest_is_needed(drunk: [Dye], wanted: Rings, begun: Begun) {
  require has_begun(drunk, wanted, begun)
  claim shows(wanted, drunk + wanted[begun..])
  claim every more in begun + 1..=3 { not shows(wanted, drunk + wanted[more..]) }
}

pub spec fn has_begun(drunk: [Dye], wanted: Rings, count: Int) -> Bool {
  0 <= count <= 3
    and ends_as_begun(drunk, wanted, count)
    and every more in count + 1..=3 { not ends_as_begun(drunk, wanted, more) }
}

spec fn ends_as_begun(drunk: [Dye], wanted: Rings, count: Int) -> Bool {
  every ring in 0..min(count, 3) { wanted[ring] == arrived(drunk, count - ring) }
}

expect rings_of([:red]) == [:clear, :clear, :red]
expect rings_of([:red, :blue, :green, :yellow]) == [:blue, :green, :yellow]
expect flecks_of([:red, :blue, :green, :yellow]) == [:red]

test "air in the stem doesn't push the rings outward" {
  stem = Stem { place: 0, segments: [some(:blue), none, some(:green)], petals: [:red] }
  expect rings_after(stem, 1) == [:clear, :red, :blue]
  expect rings_after(stem, 2) == [:clear, :red, :blue]
  expect rings_after(stem, 3) == [:red, :blue, :green]
}

test "a pattern is begun by the last things drunk, even if they're still climbing" {
  stem = Stem { place: 0, segments: [some(:blue), some(:green)], petals: [:red] }
  expect rings_begun(stem, [:red, :blue, :green]) == 3
  expect rings_begun(stem, [:blue, :green, :red]) == 2
  expect rings_begun(stem, [:green, :green, :green]) == 1
  expect rings_begun(stem, [:red, :blue, :blue]) == 0
}
