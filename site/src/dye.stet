// The colors that water can be, and what they make when they're poured together.

// Each dye is some of the three pigments. Its letter is for people who can't tell it by its color.
pub table Dye | letter: Str | has_red: Bool | has_yellow: Bool | has_blue: Bool {
  clear       | "C"         | false         | false            | false
  red         | "R"         | true          | false            | false
  yellow      | "Y"         | false         | true             | false
  blue        | "B"         | false         | false            | true
  orange      | "O"         | true          | true             | false
  green       | "G"         | false         | true             | true
  violet      | "V"         | true          | false            | true
  mud         | "M"         | true          | true             | true
}

pub fn Dye.mixed_with(self, other: Dye) -> Dye {
  // A mixture has every pigment that went into it, and no other.
  claim result.has_red == (@has_red or other.has_red)
  claim result.has_yellow == (@has_yellow or other.has_yellow)
  claim result.has_blue == (@has_blue or other.has_blue)

  if @can_become(other) { return other }
  if other.can_become(self) { return self }
  match (self, other) {
    (:red, :yellow) | (:yellow, :red) => :orange
    (:yellow, :blue) | (:blue, :yellow) => :green
    (:red, :blue) | (:blue, :red) => :violet
    else => :mud
  }
}

// Pigment can be added to water, but never taken out of it.
pub fn Dye.can_become(self, other: Dye) -> Bool {
  (other.has_red or not @has_red)
    and (other.has_yellow or not @has_yellow)
    and (other.has_blue or not @has_blue)
}

expect Dye.red.mixed_with(:yellow) == :orange
expect Dye.clear.mixed_with(:blue) == :blue
expect Dye.green.mixed_with(:yellow) == :green
expect Dye.green.mixed_with(:red) == :mud
