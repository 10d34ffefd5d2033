import ./model { Straw }

table letter_of(mark: Mark) -> Text {
  :free        => "-"
  :air         => "."
  :faint(dye)  => dye.letter.lower_ascii()
  :needed(dye) => dye.letter
}

fn sips_of(letters: Str) -> List<Sip> {
  List.filled_by(letters.size, at => Dye.all.first_where(dye => dye.letter == letters[at..at + 1]))
}

fn marked(length: Size, wanted: Str, drunk: Str, ahead: Size) -> Text? {
  var stem = Stem(0, length)
  stem.drink_all(sips_of(drunk))
  [some(edge), some(middle), some(heart)] = sips_of(wanted) else panic("a ticket has three colors")
  marks_for(stem, [edge, middle, heart], ahead).map(marks => marks.map(letter_of).join(""))
}

test "the whole ticket is marked as late as it can be, and white petals give a clear ring" {
  expect marked(4, "YYO", "", 8) == "-YYO"
  expect marked(2, "CRR", "", 8) == "---cRR" and marked(2, "VVC", "", 8) == "---VVC"
}

test "a short ending comes after air, until there's room for a longer one" {
  expect marked(2, "CYR", "Y", 4) == ".R" and marked(2, "CYR", "Y", 5) == "cyR"
}

test "a stem that's right can hold its bloom with air, or begin again" {
  expect [1, 2, 3, 4].map(ahead => marked(1, "RYR", "RYR", ahead) else "late")
    == ["", ".", "yr", "ryr"]
}

test "what's already climbing behind the finish doesn't count" {
  expect marked(3, "BBB", "BBBR", 2) == ""
  expect marked(3, "BBB", "BBBR", each(1, 3, 5)) is none
}

fn runs_of(letters: [Str], size: Int) -> List<Text> {
  if size == 0 { return [""] }
  runs_of(letters, size - 1).flat_map(run => letters.map(letter => "{run}{letter}"))
}

test "the marks are the plain model's, for every ticket of three colors and every short past" {
  set_time_limit(120s)
  length = each(1, 2, 4)
  for wanted in runs_of(["C", "R", "Y"], 3) {
    for drunk in [0, 2, 4].flat_map(size => runs_of(["C", "R", "Y", "."], size)) {
      for ahead in 0..=length + 4 {
        expect marked(length, wanted, drunk, ahead)
          == Straw { place: 0, length, wanted, drunk }.marks(ahead)
      }
    }
  }
}
