// Draws the flowers: each stem with the measures that are climbing it, and each bloom.
import ./bench { standing_at, stems_ahead }
import ./bloom { flecks_of, rings_of }
import ./carnation { Carnation, Flecks, bloom_radius }
import ./dye { Dye }
import ./layout { Course, Point, ribbon_height, ribbon_width, vase_height }
import ./stem { Sip, Stem }

pub view StemPicture(number: Int, stem: Stem, course: Course, moves_made: Int, arriving: Sip) {
  <g class="stem" data-stem={number}>
    <path class="stalk" d={course.path()}/>
    <path class="sheen" d={course.path()}/>
    for step in 1..=course.length {
      at = course.at_step(step)
      <circle class="segment" cx={at.x} cy={at.y} r="14"/>
    }
    // A measure's key follows the move that it was drunk on, so it slides from segment to segment.
    // There's an extra step at each end, for it to slide in from and out to.
    for index, sip in [arriving] + stem.segments + [none] key moves_made + index {
      step = course.length + 1 - index
      at = course.at_step(step)
      <g class="measure" data-step={step} style.translate="{at.x}px {at.y}px">
        if sip is some(dye) { <Bead dye={dye}/> }
      </g>
    }
  </g>
}

pub view Bead(dye: Dye) {
  <g class="bead" data-dye={dye.name}>
    <circle r="11.5"/>
    <text>{dye.letter}</text>
  </g>
}

// Shows, at the foot of a stem, what it would drink next.
pub view NextSip(sip: Sip, course: Course) {
  <g class="next-sip" transform="translate({course.foot_x} -72)">
    <path d="M-6-19l6-7 6 7"/>
    <circle class="halo" r="15"/>
    if sip is some(dye) { <Bead dye={dye}/> } else { <text class="air">"air"</text> }
  </g>
}

// The number that a stem has on the work sheet. By itself, it could be taken for a vase's.
pub view StemNumber(number: Int, course: Course) {
  <g class="stem-number" transform="translate({course.ribbon.x} {course.ribbon.y})">
    <rect
      x={-ribbon_width / 2.0}
      y={-ribbon_height / 2.0}
      width={ribbon_width}
      height={ribbon_height}
      rx="6"
    />
    <text>"stem {number}"</text>
  </g>
}

// Stems that share a vase are numbered in the order that they drink.
pub view TurnTag(stems: [Stem], index: Size, course: Course) {
  if standing_at(stems, stems[index].place) > 1 {
    <g class="turn" transform="translate({course.foot_x} {12.0 - vase_height})">
      <rect x="-15" y="-9" width="30" height="18" rx="5"/>
      <text>{ordinal(stems_ahead(stems, index) + 1)}</text>
    </g>
  }
}

table ordinal(number: Int) -> Text {
  1    => "1st"
  2    => "2nd"
  3    => "3rd"
  else => "{number}th"
}

expect [1, 2, 3, 4].map(ordinal) == ["1st", "2nd", "3rd", "4th"]

// `stems` is the flower's one stem, or the two halves of it.
pub view BloomPicture(number: Int, stems: [Stem], center: Point) {
  left = stems[0].petals
  right = stems[stems.size - 1].petals

  <g id="bloom-{number}" transform="translate({center.x} {center.y})">
    <g transform="translate(0 {bloom_radius})">
      <path class="leaf" d="M0 16C-14 14-30 16-46 2C-28 6-14 2 0 8Z"/>
      <path class="leaf" d="M0 16C14 14 30 16 46 2C28 6 14 2 0 8Z"/>
      <path class="calyx" d="M-22-16C-20 4-14 18 0 19C14 18 20 4 22-16Z"/>
    </g>
    <Carnation left={rings_of(left)} right={rings_of(right)}/>
    <Flecks dyes={flecks_of(left)} side={-1.0}/>
    if stems.size > 1 { <Flecks dyes={flecks_of(right)} side={1.0}/> }
  </g>
}
