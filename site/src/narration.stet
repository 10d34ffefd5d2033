// The flowers in words, for someone who uses a screen reader.
import ./bloom { Rings, rings_of }
import ./game { Game }
import ./order { Flower }
import ./stem { Stem, sip_name }

pub view Narration(game: Game) {
  order = game.puzzle.order

  <ol class="sr-only narration" aria-label="Stems, in the order that they drink">
    for index, flower in order.flowers key index {
      (first, _) = order.stem_span(index)
      for side, part in flower.parts key side {
        stem = game.bench.stems[first + side]
        <li>"Flower {index + 1}{half_of(flower, side)}, {describe(stem, part.wanted)}"</li>
      }
    }
  </ol>
}

pub fn half_of(flower: Flower, side: Size) -> Text {
  if flower.parts.size == 1 { "" } else if side == 0 { ", left half" } else { ", right half" }
}

fn describe(stem: Stem, wanted: Rings) -> Text {
  climbing = stem.segments.map(sip => Text(sip_name(sip))).join(", ")
  "in vase {stem.place + 1}. Wanted from edge to heart: {names(wanted)}. "
    + "Showing: {names(rings_of(stem.petals))}. Arriving next: {climbing}."
}

fn names(rings: Rings) -> Text { rings.map(dye => Text(dye.name)).join(", ") }
