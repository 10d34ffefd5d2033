// The player's best result for each order in the book.
import json { Json }
import ./catalog { order_book }

pub const most_stars = 3

// The fewest moves that each order has been filled in, by its number.
pub data Scores { best: Map<Int, Int> = Map() }
Scores is Json

pub fn Scores.record(edit self, number: Int, moves: Int) {
  claim @best.get(number) == min(moves, (old @best).get(number) else moves)

  // No result is ever lost, or replaced by a worse one.
  claim every other, before in old @best { @best.get(other) is some(now) and now <= before }

  // No result is made up or changed for any other order.
  claim every other: Int {
    other == number or @best.get(other) == (old @best).get(other)
  }

  @best[number] = min(moves, @best.get(number) else moves)
}

// Once every order has been filled, this starts again at the first.
pub fn Scores.first_unfilled(self) -> Int {
  claim 1 <= result <= order_book.size
  claim every earlier in 1..result { @best.has(earlier) }
  claim if @best.has(result) {
    result == 1 and every number in 1..=order_book.size { @best.has(number) }
  }

  for number in 1..=order_book.size {
    if not @best.has(number) { return number }
  }

  1
}

pub fn stars_for(moves: Int, par: Size) -> Int {
  claim (result == 3) == (moves <= par)
  claim (result == 2) == (par < moves <= par + 2)
  claim 1 <= result <= 3

  if moves <= par { most_stars } else if moves <= par + 2 { 2 } else { 1 }
}

expect [4, 5, 6, 7, 40].map(moves => stars_for(moves, 4)) == [3, 2, 2, 1, 1]
