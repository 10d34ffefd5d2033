// A vase of colored water, and the two ways that water leaves one.
import ./dye { Dye }

pub const capacity = 8

// How many measures a vase holds.
pub type Level = Int where 0 <= it <= capacity

// The id follows a vase as it's moved about. The dye of an empty vase means nothing.
pub data Vase { key id: Int, dye: Dye, level: Level }

pub fn Vase.can_pour_into(self, other: Vase) -> Bool {
  claim result == (@level != 0 and other.level != capacity)

  @level > 0 and other.level < capacity
}

// Pours as much as will fit. Whatever doesn't fit stays behind, so nothing is spilled.
pub fn Vase.pour_into(edit self, edit other: Vase) {
  require @can_pour_into(other)
  claim @level + other.level == old @level + old other.level
  claim @level == 0 or other.level == capacity
  claim @dye == old @dye and @id == old @id and other.id == old other.id
  claim other.dye == if old other.level == 0 { @dye } else { @dye.mixed_with(old other.dye) }

  poured = min(@level, capacity - other.level)
  other.dye = if other.level == 0 { @dye } else { @dye.mixed_with(other.dye) }
  other.level += poured
  @level -= poured
}

// Gives up one measure, or none if the vase is dry.
pub fn Vase.draw(edit self) -> Dye? {
  if @level == 0 { return none }
  @level -= 1
  @dye
}

test "what doesn't fit stays behind, unmixed" {
  var from = Vase { id: 0, dye: :red, level: 5 }, into = Vase { id: 1, dye: :blue, level: 6 }
  from.pour_into(edit into)
  expect from == Vase { id: 0, dye: :red, level: 3 }
  expect into == Vase { id: 1, dye: :violet, level: 8 }
}

test "an empty vase leaves no stain" {
  var from = Vase { id: 0, dye: :red, level: 2 }, into = Vase { id: 1, dye: :blue, level: 1 }
  expect into.draw() == some(:blue)
  expect into.draw() is none
  from.pour_into(edit into)
  expect into == Vase { id: 1, dye: :red, level: 2 }
}
