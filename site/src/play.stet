// The game that's being played, and what the player has in hand.
import extra/undo
import ./bench { Move }
import ./catalog { order_book }
import ./game { Game }
import ./playback
import ./shop

pub var game = Game(order_book[0])
pub var history = undo.History<Game>.new()

// The place of the vase that has been picked up.
pub var held: Size? = none

// The move that the player is pointing at, and hasn't yet made.
pub var aim: Move? = none

pub live is_won = @game.is_won()

// The picture lags behind the game while a move is being played back.
pub live shown: Game = playback.earlier_game else @game

task follow_address {
  restart on shop.asked_for

  puzzle = shop.find_puzzle() else return
  @game = Game(puzzle)
  @history.clear()
  settle()
}

// Picks up a vase, puts it down again, or swaps it with the one that's in hand.
pub fn choose(place: Size) {
  if @is_won { return }
  match @held {
    none => @held = place
    some(from) if from == place => put_down()
    some(from) => make(:swap(from, place))
  }
}

pub fn put_down() {
  @held = none
  @aim = none
}

pub fn aim_at(move: Move?) {
  @aim = if move is some(it) and @game.bench.allows(it) { it } else { none }
}

pub fn make(move: Move) {
  before = copy @game
  if not @game.play(move) { return }
  @history.record(before)
  playback.show(before, move)
  if @is_won { shop.record(@game.puzzle.customer, @game.moves.size) }
  put_down()
}

pub fn take_back() {
  @history.undo(edit @game)
  settle()
}

pub fn redo() {
  @history.redo(edit @game)
  settle()
}

// Takes back every move, so that Redo can still replay them.
pub fn start_over() {
  while @history.can_undo() { take_back() }
}

// Forgets all that belonged to the position that has just been left.
fn settle() {
  put_down()
  playback.cut_short()
}
