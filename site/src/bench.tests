import ./dye { Dye }
import ./vase { Level }

fn bench_of(contents: [(Dye, Level)], places: [Size]) -> Bench {
  vases =
    List.filled_by(contents.size, id => Vase { id, dye: contents[id].0, level: contents[id].1 })
  Bench(vases, places.map(place => Stem(place, 1)))
}

fn last_sips(bench: Bench) -> List<Sip> { bench.stems.map(stem => stem.segments[0]) }
fn levels(bench: Bench) -> List<Int> { bench.vases.map(vase => Int(vase.level)) }

test "the stems drink after the swap, and not before it" {
  var bench = bench_of([(:red, 3), (:blue, 3), (:yellow, 3)], [0, 2])
  expect bench.play(:swap(0, 1))
  expect last_sips(bench) == [some(:blue), some(:yellow)]
  expect levels(bench) == [2, 3, 2]
}

test "a pour is mixed before it's drunk, and leaves the other stem dry" {
  var bench = bench_of([(:red, 3), (:yellow, 2)], [0, 1])
  expect bench.play(:pour(0, 1))
  expect last_sips(bench) == [none, some(:orange)]
  expect levels(bench) == [0, 4]
}

test "when a shared vase runs short, the last stem in line goes without" {
  var bench = bench_of([(:red, 5), (:blue, 2)], [0, 0, 0])
  expect bench.play(:swap(0, 1))
  expect last_sips(bench) == [some(:blue), some(:blue), none]
  expect levels(bench) == [0, 5]
}

test "a move that can't be made changes nothing" {
  before = bench_of([(:red, 0), (:blue, 8), (:yellow, 1)], [1])
  refused: List<Move> = [:swap(1, 1), :swap(0, 3), :pour(2, 2), :pour(0, 2), :pour(2, 1)]
  for move in refused {
    var bench = copy before
    expect not bench.play(move)
    expect bench == before
  }
}

type Place = Size where it < 3

test "no run of moves makes or loses a measure" (
  contents: [(Dye, Level); 3],
  places: List<Place>,
  moves: List<(Bool, Place, Place)>,
) {
  var bench = bench_of(contents, places.map(place => Size(place)))
  for (is_swap, from, to) in moves {
    _ = bench.play(if is_swap { :swap(from, to) } else { :pour(from, to) })
    expect bench.in_vases() + bench.in_stems() + bench.in_petals() == contents.sum(it => it.1)
  }
}
