// Whether the vases hold enough dye for what the stems still have to drink.
import ./bench { Move, is_possible, rearranged }
import ./dye { Dye }
import ./position { Progress }
import ./vase { Vase }

pub fn has_stock(vases: [Vase], stems: [Progress]) -> Bool {
  claim result == is_stocked(vases, stems)

  if stems.sum(stem => stem.sips_needed()) > vases.sum(vase => vase.level) { return false }
  for dye in Dye.all {
    needed = stems.sum(stem => stem.needs(dye))
    if needed > 0 and needed > most_makeable(vases, dye) { return false }
  }

  true
}

// With no `dye`, it's a shortage of measures of any color.
pub data Shortage { dye: Dye?, needed: Int, at_most: Int }

// Says why `has_stock` is false. That's in the search's inner loop, and tries the quick sum first.
pub fn first_shortage(vases: [Vase], stems: [Progress]) -> Shortage? {
  claim (result is none) == is_stocked(vases, stems)

  for dye in Dye.all {
    (needed, at_most) = (stems.sum(stem => stem.needs(dye)), most_makeable(vases, dye))
    if needed > at_most { return Shortage { dye, needed, at_most } }
  }

  (needed, at_most) = (stems.sum(stem => stem.sips_needed()), vases.sum(vase => vase.level))
  if needed > at_most { Shortage { dye: none, needed, at_most } } else { none }
}

// How many measures of a dye there'd be, if everything that could go into it were poured together.
fn most_makeable(vases: [Vase], dye: Dye) -> Int {
  claim result == if has_pigments(vases, dye) { supply(vases, dye) } else { 0 }

  var mixture = Dye.clear, measures = 0
  for place, vase in vases {
    invariant mixture.has_red == any it in vases[..place] { goes_into(it, dye) and it.dye.has_red }
    invariant mixture.has_yellow
      == any it in vases[..place] { goes_into(it, dye) and it.dye.has_yellow }
    invariant mixture.has_blue
      == any it in vases[..place] { goes_into(it, dye) and it.dye.has_blue }

    if not goes_into(vase, dye) { continue }
    mixture = mixture.mixed_with(vase.dye)
    measures += vase.level
  }

  if mixture == dye { measures } else { 0 }
}

fn goes_into(vase: Vase, dye: Dye) -> Bool { vase.level > 0 and vase.dye.can_become(dye) }

pub spec fn is_stocked(vases: [Vase], stems: [Progress]) -> Bool {
  opaque
  stems.sum(stem => stem.sips_needed()) <= vases.sum(vase => vase.level)
    and every dye: Dye { has_enough(vases, stems, dye) }
}

spec fn has_enough(vases: [Vase], stems: [Progress], dye: Dye) -> Bool {
  needed = stems.sum(stem => stem.needs(dye))
  needed <= 0 or (has_pigments(vases, dye) and needed <= supply(vases, dye))
}

spec fn supply(vases: [Vase], dye: Dye) -> Int {
  vases.sum(vase => if goes_into(vase, dye) { vase.level } else { 0 })
}

spec fn has_pigments(vases: [Vase], dye: Dye) -> Bool {
  (not dye.has_red or any it in vases { goes_into(it, dye) and it.dye.has_red })
    and (not dye.has_yellow or any it in vases { goes_into(it, dye) and it.dye.has_yellow })
    and (not dye.has_blue or any it in vases { goes_into(it, dye) and it.dye.has_blue })
}

spec fn is_no_further_on(stems: [Progress], others: [Progress]) -> Bool {
  stems.size == others.size and every index, stem in stems {
    stem.wanted == others[index].wanted and stem.begun <= others[index].begun
  }
}

pub proof fn needing_more_is_no_help(vases: [Vase], stems: [Progress], needier: [Progress]) {
  require is_no_further_on(needier, stems)
  claim if is_stocked(vases, needier) { is_stocked(vases, stems) }

  prove every dye: Dye {
    stems.sum(stem => stem.needs(dye)) <= needier.sum(stem => stem.needs(dye))
  } by {
    needs_more_of(dye, stems, needier)
  }
}

proof fn needs_more_of(dye: Dye, stems: [Progress], needier: [Progress]) {
  require is_no_further_on(needier, stems)
  claim stems.sum(stem => stem.needs(dye)) <= needier.sum(stem => stem.needs(dye))

  if stems.size > 0 {
    needs_more_of(dye, stems[..stems.size - 1], needier[..stems.size - 1])
  }
}

// No swap or pour makes up for a shortage.
pub proof fn moving_adds_nothing(vases: [Vase], move: Move, moved: [Vase], stems: [Progress]) {
  require is_possible(vases, move) and moved == rearranged(vases, move)
  claim if is_stocked(moved, stems) { is_stocked(vases, stems) }

  prove every dye: Dye {
    supply(moved, dye) <= supply(vases, dye)
      and (has_pigments(vases, dye) or not has_pigments(moved, dye))
  } by {
    moving_makes_no_more(vases, move, moved, dye)
  }
}

proof fn moving_makes_no_more(vases: [Vase], move: Move, moved: [Vase], dye: Dye) {
  require is_possible(vases, move) and moved == rearranged(vases, move)
  claim supply(moved, dye) <= supply(vases, dye)
  claim if has_pigments(moved, dye) { has_pigments(vases, dye) }

  (:swap(from, to) | :pour(from, to)) = move
  prove moved == vases.with_item_at(from, moved[from]).with_item_at(to, moved[to])
}

// Nor does a sip, since a stem comes one ring nearer only by taking that dye from a vase.
pub proof fn drinking_adds_nothing(
  vases: [Vase],
  stems: [Progress],
  place: Size,
  index: Size,
  vase: Vase,
  stem: Progress,
) {
  require place < vases.size and index < stems.size
  require vase.dye == vases[place].dye and vase.level == max(0, vases[place].level - 1)
  require stem == stems[index] or (vases[place].level > 0 and stem == stems[index].after(vase.dye))
  claim if is_stocked(vases.with_item_at(place, vase), stems.with_item_at(index, stem)) {
    is_stocked(vases, stems)
  }

  prove every dye: Dye {
    has_enough(vases, stems, dye)
      or not has_enough(vases.with_item_at(place, vase), stems.with_item_at(index, stem), dye)
  } by {
    drinking_makes_no_more(vases, stems, place, index, vase, stem, dye)
  }
}

proof fn drinking_makes_no_more(
  vases: [Vase],
  stems: [Progress],
  place: Size,
  index: Size,
  vase: Vase,
  stem: Progress,
  dye: Dye,
) {
  require place < vases.size and index < stems.size
  require vase.dye == vases[place].dye and vase.level == max(0, vases[place].level - 1)
  require stem == stems[index] or (vases[place].level > 0 and stem == stems[index].after(vase.dye))
  claim if has_enough(vases.with_item_at(place, vase), stems.with_item_at(index, stem), dye) {
    has_enough(vases, stems, dye)
  }

  prove stem.needs(dye)
    >= stems[index].needs(dye) - if vases[place].level > 0 and vase.dye == dye { 1 } else { 0 }
}
