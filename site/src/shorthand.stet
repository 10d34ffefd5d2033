// Writes an order briefly, with a letter for each dye, for the order book and for tests.
import ./dye { Dye }
import ./order { Flower, Length, Part }
import ./vase { Level }

// "R5 -- B2" is five measures of red, an empty vase and two of blue.
pub fn vases_of(text: Str) -> List<(Dye, Level)> {
  text.words().list().map(word => {
    if word == "--" { return (Dye.clear, Level(0)) }
    (dye_of(word[..1]), Level(word[1..].to_int() else panic("a level is a number")))
  })
}

pub fn whole(length: Length, place: Size, wanted: Str) -> Flower {
  Flower { length, parts: [part_of(place, wanted)] }
}

// The right half stands in the next place along from the left.
pub fn split(length: Length, place: Size, left: Str, right: Str) -> Flower {
  Flower { length, parts: [part_of(place, left), part_of(place + 1, right)] }
}

fn part_of(place: Size, letters: Str) -> Part {
  Part { place, wanted: [dye_of(letters[0..1]), dye_of(letters[1..2]), dye_of(letters[2..3])] }
}

fn dye_of(letter: Str) -> Dye {
  Dye.all.first_where(dye => dye.letter == letter) else panic("no dye has that letter")
}
