// The game that's being played, and what the player has in hand.
import extra/undo
import ./bench { Move }
import ./catalog { order_book }
import ./game { Game }
import ./shop

pub var game = Game(order_book[0])
pub var history = undo.History<Game>.new()

// The place of the vase that has been picked up.
pub var held: Size? = none

pub live is_won = @game.is_won()

task follow_address {
  restart on shop.asked_for

  puzzle = shop.find_puzzle() else return
  @game = Game(puzzle)
  @history.clear()
  put_down()
}

// Picks up a vase, puts it down again, or swaps it with the one that's in hand.
pub fn choose(place: Size) {
  if @is_won { return }
  match @held {
    none => @held = place
    some(from) if from == place => put_down()
    some(from) => make(:swap(from, place))
  }
}

pub fn put_down() { @held = none }

pub fn make(move: Move) {
  before = copy @game
  if not @game.play(move) { return }
  @history.record(before)
  if @is_won { shop.record(@game.puzzle.customer, @game.moves.size) }
  put_down()
}

pub fn take_back() {
  @history.undo(edit @game)
  put_down()
}

pub fn redo() {
  @history.redo(edit @game)
  put_down()
}

// Takes back every move, so that Redo can still replay them.
pub fn start_over() {
  while @history.can_undo() { take_back() }
}
