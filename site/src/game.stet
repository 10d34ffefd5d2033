// One attempt at a puzzle.
import ./bench { Bench, Move, has_one_outcome, stays_dry }
import ./bloom { shows }
import ./catalog { Puzzle }
import ./certain { is_certain, is_certain_in }
import ./countdown { countdown_on_air }
import ./order { blooms_match, is_filled, opens_one_way, plans_of, stand_as_planned }

pub type Game {
  pub readonly puzzle: Puzzle,
  pub readonly bench: Bench,
  pub readonly moves: List<Move>,
  // The bench as it opened, and after each move.
  pub readonly positions: ProofOnly<List<Bench>>,
}
  // Every measure that the order began with is on the bench, and each stem has its ticket.
  claim @bench.measures == @puzzle.order.stock()
  claim stand_as_planned(@bench.stems, plans_of(@puzzle.order.flowers))
  claim every position in @positions { position.is_set_out_like(@bench) }
  // Nothing happens to the bench but the moves that are counted, each of them once.
  claim @positions.size == @moves.size + 1 and @positions[@moves.size] == @bench
  claim @puzzle.order.opens_with(@positions[0])
  claim every index, move in @moves {
    @positions[index + 1].is_one_move_on(@positions[index], move)
  }
  // No move comes after the order is filled.
  claim every index in 0..@moves.size {
    not is_filled(@positions[index].stems, @puzzle.order.wanted())
  }

pub fn Game.new(take puzzle: Puzzle) -> Game {
  claim result.puzzle == puzzle and result.moves.is_empty()

  bench = puzzle.order.opening_bench()
  Game { puzzle, moves: [], positions: proof_only([bench]), bench }
}

pub fn Game.is_won(self) -> Bool {
  claim result == every index, plan in plans_of(@puzzle.order.flowers) {
    shows(plan.wanted, @bench.stems[index].petals)
  }

  blooms_match(@bench.stems, @puzzle.order.wanted())
}

// The stems drink in the order that the bench lists them, which is from left to right.
pub proof fn drinks_left_to_right(game: Game) {
  stems = game.bench.stems
  claim every index in 1..stems.size { stems[index - 1].place <= stems[index].place }
}

// Returns false if the move can't be made, or if the order has already been filled.
pub fn Game.play(edit self, move: Move) -> Bool {
  // A move that's made counts once, and one that's refused costs nothing.
  claim if result { @moves == old @moves + [move] } else { identical(self, old self) }
  claim result == (not old @is_won() and old @bench.allows(move))
  claim if result {
    @bench.is_one_move_on(old @bench, move) and @puzzle == old @puzzle
  }

  if @is_won() or not @bench.play(move) { return false }
  @moves.push(move)
  @positions = proof_only(@positions + [@bench])
  true
}

// Gives none if one of the moves is refused.
pub fn game_after(puzzle: Puzzle, moves: [Move]) -> Game? {
  claim if result is some(game) { game.puzzle == puzzle and game.moves == moves }
  claim every other: Game {
    if other.puzzle == puzzle and other.moves == moves {
      result is some(game) and game.bench == other.bench
    }
  }

  var game = Game(puzzle)
  for index, move in moves {
    invariant game.puzzle == puzzle and game.moves == moves[..index]

    prove every other: Game {
      if other.puzzle == puzzle and other.moves == moves {
        game.bench == other.positions[index] and not game.is_won() and game.bench.allows(move)
      }
    } by {
      same_moves_same_bench(game, other, index)
      prove other.positions[index + 1].is_one_move_on(other.positions[index], move)
    }

    if not game.play(move) { return none }
  }

  prove every other: Game {
    if other.puzzle == puzzle and other.moves == moves { game.bench == other.bench }
  } by {
    same_moves_same_bench(game, other, moves.size)
  }

  game
}

proof fn same_moves_same_bench(one: Game, other: Game, count: Size) {
  require one.puzzle == other.puzzle and count <= min(one.moves.size, other.moves.size)
  require every index in 0..count { one.moves[index] == other.moves[index] }
  claim one.positions[count] == other.positions[count]

  if count == 0 {
    opens_one_way(one.puzzle.order, one.positions[0], other.positions[0])
  } else {
    same_moves_same_bench(one, other, count - 1)
    has_one_outcome(
      one.positions[count - 1],
      one.moves[count - 1],
      one.positions[count],
      other.positions[count],
    )
  }
}

// Works out again every position that the game has been in.
pub fn Game.replay(self) -> List<Bench> {
  claim result == @positions

  var bench = @puzzle.order.opening_bench()
  proof opens_one_way(@puzzle.order, bench, @positions[0])
  var positions: List<Bench> = [bench]
  for index, move in @moves {
    invariant bench == @positions[index] and positions == @positions[..index + 1]

    _ = bench.play(move)
    proof has_one_outcome(@positions[index], move, bench, @positions[index + 1])
    positions.push(bench)
  }

  positions
}

// `certain` means that the order will be filled in that many moves, whichever they are.
pub type Outlook = won | certain(moves: Int) | dry | open

pub fn Game.outlook(self) -> Outlook {
  claim (result == :won) == @is_won()
  claim (result == :dry) == (not @is_won() and @bench.has_only_air())
  claim if result is :certain(moves) { moves >= 1 }
  claim every moves: Size {
    (result == :certain(moves))
      == (moves >= 1 and is_certain_in(moves, @bench, @puzzle.order.wanted()))
  }

  prove @is_won() == is_filled(@bench.stems, @puzzle.order.wanted())
  wanted = @puzzle.order.wanted()
  match countdown_on_air(@bench.stems, wanted) {
    some(0) => :won
    some(moves) if is_certain(moves, @bench, wanted) => :certain(moves)
    else => if @bench.is_dry() { :dry } else { :open }
  }
}

// The player is never misled. If the page says that any N moves will finish the order, then it
// takes just N, whichever they are, and an order that it says has run dry can't be filled.
pub proof fn outlook_comes_true(before: Game, move: Move, after: Game) {
  require after.puzzle == before.puzzle and after.bench.is_one_move_on(before.bench, move)
  claim if before.outlook() is :certain(moves) {
    after.outlook() == if moves == 1 { :won } else { :certain(moves - 1) }
  }

  claim if before.outlook() == :dry { after.outlook() == :dry }

  if before.outlook() is :certain(moves) {
    prove is_certain_in(moves - 1, after.bench, before.puzzle.order.wanted())
  }

  if before.outlook() == :dry { stays_dry(before.bench, move, after.bench) }
}

// Makes the moves that a certain order still takes. Returns false if it isn't certain.
pub fn Game.let_it_climb(edit self) -> Bool {
  spec before = old self
  spec wanted = before.puzzle.order.wanted()
  claim result == (before.outlook() is :certain(_))
  claim result or identical(self, before)
  claim if before.outlook() is :certain(moves) {
    @is_won() and @carries_on_from(before) and @moves.size == before.moves.size + moves
  }

  // It never costs or saves a move, however the player would have finished by hand.
  claim every by_hand: Game {
    if result and by_hand.carries_on_from(before) and by_hand.is_won() {
      by_hand.moves.size == @moves.size
    }
  }

  :certain(moves) = @outlook() else return false

  // No move just waits, but any will do, and a swap is never refused.
  for made in 0..moves {
    // Each swap counts once, and brings the finish one move nearer.
    invariant @carries_on_from(before) and @moves.size == before.moves.size + made
    invariant is_certain_in(moves - made, @bench, wanted)

    prove @is_won() == is_filled(@bench.stems, wanted)
    _ = @play(:swap(0, 1))
  }

  prove is_filled(@bench.stems, wanted)
  prove every by_hand: Game {
    if by_hand.carries_on_from(before) and by_hand.is_won() {
      by_hand.moves.size == before.moves.size + moves
    }
  } by {
    same_moves_same_bench(before, by_hand, before.moves.size)
    ends_on_time(by_hand, before.moves.size, moves)
  }

  true
}

// A filled game ended just when its countdown at an earlier position said that it would.
proof fn ends_on_time(game: Game, from: Size, moves: Size) {
  spec wanted = game.puzzle.order.wanted()

  require game.is_won() and from <= game.moves.size
  require is_certain_in(moves, game.positions[from], wanted)

  claim game.moves.size == from + moves

  if moves > 0 and from < game.moves.size { ends_on_time(game, from + 1, moves - 1) }
}

pub spec fn Game.carries_on_from(self, earlier: Game) -> Bool {
  @puzzle == earlier.puzzle
    and @moves.size >= earlier.moves.size
    and @moves[..earlier.moves.size] == earlier.moves
}
