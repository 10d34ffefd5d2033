import random
import ./catalog { Customer, order_book, puzzle_for }
import ./model { Model }
import ./moves { moves_on }
import ./solver { OutOfEffort }

// It's asked for a little at a time, as on the page.
fn hint_for(game: Game) -> Hint? {
  var florist = Florist(game.puzzle, game.moves)
  loop {
    return florist.advise(200) catch OutOfEffort(_) { continue }
  }
}

fn follow_hints(edit game: Game) {
  while hint_for(game) is some(hint) {
    :make(move, _) = hint else panic("a hint led to a dead end")
    expect game.play(move)
  }
}

test "following the hints from the start fills any order in par" {
  number = each(1..=15)
  puzzle = puzzle_for(each(Customer.booked(number), Customer.walk_in(number))) else panic("missing")
  var game = Game(puzzle)
  follow_hints(edit game)
  expect game.is_won() and game.moves.size == puzzle.par
}

fn played(number: Size, moves: [Move]) -> Game {
  var game = Game(order_book[number - 1])
  for move in moves { expect game.play(move) }

  game
}

test "a hint goes back to just before the move that spoiled the order" {
  // The second move turns all of the yellow to green, and the order needs orange.
  expect hint_for(played(4, [:swap(1, 2), :pour(2, 1), :swap(0, 2)])) == some(:go_back(2))
}

test "a hint doesn't send the player back from a game that nine more moves can win" {
  var game = played(14, [:pour(3, 0)])
  expect hint_for(game) is some(:make(_, 9))
  follow_hints(edit game)
  expect game.moves.size == 10
}

test "a hint reaches just ten moves ahead, from the bench and from each earlier position" {
  expect hint_for(played(14, [:swap(0, 1)])) is some(:make(_, 9))
  expect hint_for(played(14, [:pour(2, 1)])) is some(:make(_, 10))
  expect hint_for(played(12, [:swap(0, 3)])) is some(:make(_, 9))
  expect hint_for(played(12, [:swap(0, 1)])) is some(:make(_, 10))

  // The shortest way from here takes 11.
  expect hint_for(played(14, [:pour(0, 2)])) == some(:go_back(1))
  expect hint_for(played(14, [:pour(3, 0), :pour(0, 4)])) == some(:go_back(1))
}

// These have three vases, so the model can try everything that ten moves lead to.
const small_orders = [1, 2, 4, 6]

type Choices = List<u8> where it.size <= 6

test "after any wandering, a hint says what trying every move in the plain model says" (
  order: u8,
  choices: Choices,
) {
  set_time_limit(120s)
  var game = played(small_orders[order % 4], [])
  var models: List<Model> = [Model(game.puzzle.order)]
  for choice in choices {
    moves = moves_on(game.bench)
    move = moves[choice % moves.size]
    models.push(models[game.moves.size].after(move) else break)
    expect game.play(move)
  }

  now = models[game.moves.size]
  match hint_for(game) {
    none => expect now.is_filled()
    some(:make(move, moves_left)) => {
      expect moves_left <= 10 and now.fewest_moves(moves_left - 1) is none
      expect now.after(move)?.fewest_moves(moves_left - 1) is not none
    }
    some(:go_back(moves)) => {
      expect moves >= 1
      expect models.find_last_where(it => it.fewest_moves(10) is not none) == now.moves - moves
    }
  }
}

type EarlyOrder = Size where 1 <= it <= 9

test "after any wandering, doing as the hints say fills the order" (
  number: EarlyOrder,
  choices: [u8; 4],
) {
  set_time_limit(120s)
  var game = played(number, [])
  for choice in choices {
    moves = moves_on(game.bench)
    _ = game.play(moves[choice % moves.size])
  }

  if hint_for(game) is some(:go_back(count)) {
    game = played(number, game.moves[..game.moves.size - count])
  }

  follow_hints(edit game)
  expect game.is_won()
}

// The player follows most hints and strays from the rest, so that there's often still a route.
test "a hint in the middle of a game counts the fewest moves that the plain model needs" (
  seed: Int,
) {
  set_time_limit(120s)
  var game = Game(puzzle_for(:walk_in(seed)) else panic("missing")), rng = random.new(seed)
  var model = Model(game.puzzle.order)
  while game.moves.size < 6 and hint_for(game) is some(:make(hinted, moves_left)) {
    for moves in 0..=min(moves_left, 7) {
      expect model.can_be_filled_in(moves) == (moves == moves_left)
    }

    moves = moves_on(game.bench)
    move = if rng.chance(0.6) { hinted } else { moves[rng.below(moves.size)] }
    expect game.play(move)
    model = model.after(move) else panic("the model refused a move")
  }
}
