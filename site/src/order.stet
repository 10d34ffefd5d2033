// A florist's order: the blooms that are wanted, and the bench that they're to be dyed on.
import ./bench { Bench }
import ./bloom { Rings, rings_of, shows }
import ./dye { Dye }
import ./stem { Stem }
import ./vase { Level, Vase }

pub type Length = Size where it >= 1

// Where one part of a flower's stem stands, and the rings that its petals should end up with.
pub data Part { place: Size, wanted: Rings }

// A flower has one part, or two if its stem is split, and then each dyes one side of the bloom.
pub data Flower { length: Length, parts: List<Part> } where 1 <= parts.size <= 2

pub data Order {
  vases: List<(Dye, Level)>,
  // From left to right, which is the order that they drink in.
  flowers: List<Flower>,
}

// The stems drink in the order that they're listed, and the page says that's from left to right.
pub fn Order.runs_left_to_right(self) -> Bool {
  claim result == is_left_to_right(@flowers)

  places = @flowers.flat_map(flower => flower.parts.map(part => part.place))
  prove places == plans_of(@flowers).map(plan => plan.place)
  for index in 1..places.size {
    if places[index - 1] > places[index] { return false }
  }

  true
}

pub spec fn is_left_to_right(flowers: [Flower]) -> Bool {
  plans = plans_of(flowers)
  every index in 1..plans.size { plans[index - 1].place <= plans[index].place }
}

// How many measures the order's vases are filled with.
pub spec fn Order.stock(self) -> Int { @vases.sum(vase => vase.1) }

// What the order says of one stem.
pub data Plan { place: Size, length: Length, wanted: Rings }

pub spec fn Flower.plans(self) -> [Plan] {
  @parts.map(part => Plan { place: part.place, length: @length, wanted: part.wanted })
}

pub spec fn plans_of(flowers: [Flower]) -> [Plan] { flowers.flat_map(flower => flower.plans()) }

// This is how `stem_span` can count parts, where its claim counts plans.
proof fn one_plan_for_each_part(flowers: [Flower]) {
  claim plans_of(flowers).size == flowers.sum(flower => flower.parts.size)

  if flowers.size > 0 { one_plan_for_each_part(flowers[..flowers.size - 1]) }
}

pub spec fn stand_as_planned(stems: [Stem], plans: [Plan]) -> Bool {
  stems.size == plans.size and every index, stem in stems {
    stem.place == plans[index].place and stem.segments.size == plans[index].length
  }
}

spec fn are_fresh(stems: [Stem], plans: [Plan]) -> Bool {
  stems.size == plans.size
    and every index, stem in stems { stem.is_fresh(plans[index].place, plans[index].length) }
}

// The vases are as the order lists them, and the flowers are white, with nothing in their stems.
pub spec fn Order.opens_with(self, bench: Bench) -> Bool {
  bench.vases.size == @vases.size
    and (every place, vase in bench.vases {
      vase.id == place and (vase.dye, vase.level) == @vases[place]
    })
    and are_fresh(bench.stems, plans_of(@flowers))
}

// An order always opens with the same bench, which is what lets a game be replayed.
pub proof fn opens_one_way(order: Order, one: Bench, other: Bench) {
  require order.opens_with(one) and order.opens_with(other)
  claim one == other
}

pub fn Order.opening_bench(self) -> Bench {
  claim @opens_with(result) and result.measures == @stock()

  var vases = List<Vase>(), stems = List<Stem>()
  for id, (dye, level) in @vases { vases.push(Vase { id, dye, level }) }
  for index, flower in @flowers {
    invariant are_fresh(stems, plans_of(@flowers[..index]))
    invariant stems.sum(stem => stem.measures()) == 0

    for side, part in flower.parts {
      invariant are_fresh(stems, plans_of(@flowers[..index]) + flower.plans()[..side])
      invariant stems.sum(stem => stem.measures()) == 0

      stems.push(Stem(part.place, flower.length))
    }
  }

  Bench(vases, stems)
}

// The rings that are wanted of each stem, in the bench's order.
pub fn Order.wanted(self) -> List<Rings> {
  claim result == plans_of(@flowers).map(plan => plan.wanted)

  @flowers.flat_map(flower => flower.parts.map(part => part.wanted))
}

// Where a flower's stems are in the bench's list.
pub fn Order.stem_span(self, flower: Size) -> (Size, Size) {
  require flower < @flowers.size
  claim plans_of(@flowers)[result.0..result.1] == @flowers[flower].plans()

  proof one_plan_for_each_part(@flowers[..flower])
  first = @flowers[..flower].sum(earlier => earlier.parts.size)
  (first, first + @flowers[flower].parts.size)
}

// An order is filled when every bloom is right at the same time.
pub spec fn is_filled(stems: [Stem], wanted: [Rings]) -> Bool {
  wanted.size >= stems.size and every index, stem in stems { shows(wanted[index], stem.petals) }
}

pub fn blooms_match(stems: [Stem], wanted: [Rings]) -> Bool {
  require stems.size == wanted.size
  claim result == is_filled(stems, wanted)

  for index, stem in stems {
    if rings_of(stem.petals) != wanted[index] { return false }
  }

  true
}
