// The florist's ticket that hangs over each flower, with the bloom that's wanted and how to get it.
import ./bloom { Rings, ring_count, rings_begun }
import ./carnation { Carnation, bloom_radius }
import ./countdown { countdown_on_air }
import ./flowers { Bead }
import ./layout { Point, ticket_width }
import ./stem { Stem }

const ticket_height = 116.0

// How many of a stem's colors to tick off. Once they're all in the bloom or on their way to it,
// they stay ticked, whatever is climbing behind them.
fn ticks_for(stem: Stem, wanted: Rings) -> Int {
  if countdown_on_air([stem], [wanted]) is not none {
    ring_count
  } else {
    rings_begun(stem, wanted)
  }
}

table caption(moves: Int?) -> Text {
  none        => "Wanted"
  some(0)     => "Ready"
  some(count) => "Ready in {count}"
}

// `stems` and `wanted` have one item for a whole stem, and two for a split one.
pub view Ticket(number: Int, stems: [Stem], wanted: [Rings], bloom: Point, top: F64) {
  ready_in = countdown_on_air(stems, wanted)
  is_split = stems.size > 1

  <path class="thread" d="M{bloom.x} {top + ticket_height}V{bloom.y - bloom_radius - 6.0}"/>
  <g
    id="ticket-{number}"
    class="ticket"
    class.ready={ready_in == 0}
    transform="translate({bloom.x} {top})"
  >
    <rect
      class="shadow"
      x={-ticket_width / 2.0}
      width={ticket_width}
      height={ticket_height}
      rx="8"
    />
    <rect class="paper" x={-ticket_width / 2.0} width={ticket_width} height={ticket_height} rx="6"/>
    <rect class="peg" x="-4" y="-12" width="8" height="21" rx="2"/>
    <g transform="translate({if is_split { 0 } else { -18 }} 52) scale(0.54)">
      <Carnation left={wanted[0]} right={wanted[wanted.size - 1]}/>
    </g>
    for side, stem in stems key side {
      x = if not is_split { 44 } else if side == 0 { -55 } else { 55 }
      <Recipe wanted={wanted[side]} ticks={ticks_for(stem, wanted[side])} x={x}/>
    }
    <text class="caption" y="103">{caption(ready_in)}</text>
  </g>
}

// The colors run from the top down, as they will in the stem.
view Recipe(wanted: Rings, ticks: Int, x: Int) {
  for ring, dye in wanted key ring {
    <g class="wanted" class.ticked={ring < ticks} transform="translate({x} {24 + ring * 28})">
      <Bead dye={dye}/>
      if ring < ticks {
        <circle class="tick" cx="9" cy="8" r="6.5"/>
        <path class="tick" d="M6 8l2.2 2.4 3.8-4.6"/>
      }
    </g>
  }
}
