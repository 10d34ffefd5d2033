// What one stem has to drink, and when, to be right at a finish that's some moves ahead.
import ./bloom { Rings, after_arrival, ring_count, rings_after, shows }
import ./dye { Dye }
import ./stem { Sip, Stem, measures_in }

// `free` is an open column in which anything will do.
pub type Mark = free | air | faint(Dye) | needed(Dye)

// How many coming sips will reach the petals by the finish.
pub fn open_columns(stem: Stem, ahead: Size) -> Size { max(0, ahead - stem.segments.size) }

// The ticket's last `count` colors fit in the open columns, and make the petals right.
pub spec fn ending_works(stem: Stem, wanted: Rings, ahead: Size, count: Int) -> Bool {
  0 <= count <= 3
    and count <= max(0, ahead - stem.segments.size)
    and shows(wanted, stem.petals_after(min(ahead, stem.segments.size)) + wanted[3 - count..])
}

fn works(stem: Stem, wanted: Rings, ahead: Size, count: Size) -> Bool {
  require count <= ring_count
  claim result == ending_works(stem, wanted, ahead, count)

  var rings = rings_after(stem, min(ahead, stem.segments.size))
  for dye in wanted[ring_count - count..] { rings = after_arrival(rings, dye) }

  count <= open_columns(stem, ahead) and rings == wanted
}

pub spec fn is_too_late(stem: Stem, wanted: Rings, ahead: Size) -> Bool {
  every count in 0..=3 { not ending_works(stem, wanted, ahead, count) }
}

// These are the petals that `Stem.drink_all` is proved to leave.
pub spec fn is_right_after(stem: Stem, wanted: Rings, sips: [Sip]) -> Bool {
  shows(wanted, stem.petals + measures_in((stem.segments + sips)[..sips.size]))
}

pub spec fn follow(sips: [Sip], marks: [Mark]) -> Bool {
  marks.size <= sips.size and every column, mark in marks {
    match mark {
      :free => true
      :air => sips[column] is none
      :faint(dye) | :needed(dye) => sips[column] == dye
    }
  }
}

// A mark for each open column. Gives none if it's too late.
pub fn marks_for(stem: Stem, wanted: Rings, ahead: Size) -> List<Mark>? {
  claim (result is none) == is_too_late(stem, wanted, ahead)
  claim if result is some(marks) { marks.size == max(0, ahead - stem.segments.size) }

  // The last columns have the longest ending that works, and it's faint but for the shortest.
  claim if result is some(marks) {
    every from_end in 1..=min(3, marks.size) {
      marks[marks.size - from_end]
        == if every count in from_end..=3 { not ending_works(stem, wanted, ahead, count) } {
          Mark.air
        } else if any count in 0..from_end { ending_works(stem, wanted, ahead, count) } {
          Mark.faint(wanted[3 - from_end])
        } else {
          Mark.needed(wanted[3 - from_end])
        }
    }
  }

  // A stem that drinks what's marked is right at the finish, whatever it drinks where there's no
  // mark. One that's too late is wrong, whatever it drinks.
  claim every sips: List<Sip> {
    if sips.size == ahead and result is some(marks) and follow(sips, marks) {
      is_right_after(stem, wanted, sips)
    }
  }

  claim every sips: List<Sip> {
    if sips.size == ahead and result is none { not is_right_after(stem, wanted, sips) }
  }

  endings = [0, 1, 2, 3].filter(count => works(stem, wanted, ahead, count))
  (shortest, longest) = (try endings.first(), try endings.last())
  open = open_columns(stem, ahead)
  List.filled_by(open, column => mark_at(open - column, wanted, shortest, longest))
}

// `from_end` is 1 for the last open column.
fn mark_at(from_end: Int, wanted: Rings, shortest: Int, longest: Int) -> Mark {
  if from_end <= shortest { return :needed(wanted[ring_count - from_end]) }
  if from_end <= longest { return :faint(wanted[ring_count - from_end]) }
  if longest < ring_count { :air } else { :free }
}

// Any ending that works can be drunk early, so long as air fills the gaps.
pub proof fn can_be_drunk_early(stem: Stem, wanted: Rings, sips: [Sip], count: Size) {
  require ending_works(stem, wanted, sips.size, count)
  require measures_in(sips[..open_columns(stem, sips.size)]) == wanted[3 - count..]
  claim is_right_after(stem, wanted, sips)

  (arriving, open) = (min(sips.size, stem.segments.size), open_columns(stem, sips.size))
  prove (stem.segments + sips)[..sips.size] == stem.segments[..arriving] + sips[..open]
}

// What the help says of faint marks: air can replace them all, if there's only air before them too.
pub proof fn air_replaces_the_faint_marks(stem: Stem, wanted: Rings, sips: [Sip], marks: [Mark]) {
  require marks_for(stem, wanted, sips.size) is some(row) and row == marks
  require every column, mark in marks {
    if mark is :needed(dye) { sips[column] == dye } else { sips[column] is none }
  }

  claim is_right_after(stem, wanted, sips)

  // The marks that aren't faint are the shortest ending that works.
  open = marks.size
  needed = [0, 1, 2].first_where(count => ending_works(stem, wanted, sips.size, count)) else 3
  prove ending_works(stem, wanted, sips.size, needed)
  prove every column in 0..open - needed { sips[column] is none }
  prove every from_end in 1..=needed { sips[open - from_end] == wanted[3 - from_end] }
  prove measures_in(sips[..open - needed]).is_empty()
  can_be_drunk_early(stem, wanted, sips, needed)
}
