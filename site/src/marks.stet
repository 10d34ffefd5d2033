// What one stem has to drink, and when, to be right at a finish that's some moves ahead.
import ./bloom { Rings, after_arrival, ring_count, rings_after, shows }
import ./dye { Dye }
import ./stem { Sip, Stem }

// `free` is an open column in which anything will do.
pub type Mark = free | air | faint(Dye) | needed(Dye)

// How many coming sips will reach the petals by the finish.
pub fn open_columns(stem: Stem, ahead: Size) -> Size { max(0, ahead - stem.segments.size) }

// The ticket's last `count` colors fit in the open columns, and make the petals right.
pub spec fn ending_works(stem: Stem, wanted: Rings, ahead: Size, count: Int) -> Bool {
  0 <= count <= 3
    and count <= max(0, ahead - stem.segments.size)
    and shows(wanted, stem.petals_after(min(ahead, stem.segments.size)) + wanted[3 - count..])
}

fn works(stem: Stem, wanted: Rings, ahead: Size, count: Size) -> Bool {
  require count <= ring_count
  claim result == ending_works(stem, wanted, ahead, count)

  var rings = rings_after(stem, min(ahead, stem.segments.size))
  for dye in wanted[ring_count - count..] { rings = after_arrival(rings, dye) }

  count <= open_columns(stem, ahead) and rings == wanted
}

// A mark for each open column. Gives none if it's too late.
pub fn marks_for(stem: Stem, wanted: Rings, ahead: Size) -> List<Mark>? {
  claim (result is none) == every count in 0..=3 { not ending_works(stem, wanted, ahead, count) }
  claim if result is some(marks) { marks.size == max(0, ahead - stem.segments.size) }

  endings = [0, 1, 2, 3].filter(count => works(stem, wanted, ahead, count))
  (shortest, longest) = (try endings.first(), try endings.last())
  open = open_columns(stem, ahead)
  List.filled_by(open, column => mark_at(open - column, wanted, shortest, longest))
}

// `from_end` is 1 for the last open column.
fn mark_at(from_end: Int, wanted: Rings, shortest: Int, longest: Int) -> Mark {
  if from_end <= shortest { return :needed(wanted[ring_count - from_end]) }
  if from_end <= longest { return :faint(wanted[ring_count - from_end]) }
  if longest < ring_count { :air } else { :free }
}
