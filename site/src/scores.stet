// The player's best result for each order in the book.
import json { Json }
import ./catalog { order_book }

pub const most_stars = 3

// The fewest moves that each order has been filled in, by its number.
pub data Scores { best: Map<Int, Int> = Map() }
Scores is Json

pub fn Scores.record(edit self, number: Int, moves: Int) {
  claim @best.get(number) == min(moves, (old @best).get(number) else moves)

  // No result is ever lost, or replaced by a worse one.
  claim every other, before in old @best { @best.get(other) is some(now) and now <= before }

  @best[number] = min(moves, @best.get(number) else moves)
}

// Once every order has been filled, this starts again at the first.
pub fn Scores.first_unfilled(self) -> Int {
  for number in 1..=order_book.size {
    if not @best.has(number) { return number }
  }

  1
}

pub fn stars_for(moves: Int, par: Size) -> Int {
  if moves <= par { most_stars } else if moves <= par + 2 { 2 } else { 1 }
}

expect [4, 5, 6, 7, 40].map(moves => stars_for(moves, 4)) == [3, 2, 2, 1, 1]
