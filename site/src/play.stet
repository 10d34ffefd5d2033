// The game that's being played, what the player has in hand, and the florist's hint.
import extra/undo
import ./bench { Move }
import ./catalog { order_book }
import ./game { Game }
import ./hint { Florist, Hint }
import ./layout { Point, move_toward }
import ./playback
import ./shelf
import ./shop
import ./solver { OutOfEffort }
import ./steps

// The florist explores this many positions at a time, which takes about 5 ms, and then pauses so
// that the page can answer the player. A worker would have to be fetched and started first.
const effort_between_pauses = 1000
const pause = 4ms

// A hint that comes sooner than this needs no apology.
const moment = 100ms

pub var game = Game(order_book[0])

// Start over and a hint's way back both undo their way there, so no step may be forgotten.
pub var history = undo.History<Game>.new(max_steps: Size.max_items())

// The next four are the hand, which is all that the player has done toward a move.

// The place of the vase that has been picked up.
pub var held: Size? = none

// Where the pointer is in the picture, while it's dragging the vase that's held. It's forgotten
// with that vase, so a drag can't go on with another.
pub var pointer: Point? = none

// P has been pressed, so the next number pours and doesn't swap.
pub var is_pour_next = false

// The move that the player is pointing at, and hasn't yet made.
pub var aim: Move? = none

// It's none while the florist is still working it out. `drop_hint` says what ends it.
pub var hint: Hint? = none
pub live hinted_move: Move? = if @hint is some(:make(move, _)) { move } else { none }

// The move that the player means to fill the order with. The sheet shows the nearest that it can.
pub var chosen_finish: Int = order_book[0].par

// The hint that's being worked out has taken more than a moment.
var is_hint_slow = false

pub live is_thinking = think.running and @is_hint_slow

pub live is_won = @game.is_won()
pub live is_certain = @game.outlook() is :certain(_)

// The picture lags behind the game while a move is being played back.
pub live shown: Game = playback.earlier_game else @game

task follow_address {
  restart on shop.asked_for

  puzzle = shop.find_puzzle() else return
  @game = shelf.take_down(puzzle)
  @chosen_finish = puzzle.par
  @history.clear()
  var earlier = Game(puzzle)
  steps.play_a_step_each(edit earlier, edit @history, @game.moves)
  show_new_position()
}

// The hand.

// Picks up a vase, puts it down again, or swaps it with the one that's in hand.
pub fn choose(place: Size) {
  if @is_won { return }
  match @held {
    none => pick_up(place)
    some(from) if from == place => clear_hand_and_hint()
    some(from) => make(:swap(from, place))
  }
}

pub fn get_ready_to_pour() {
  if @is_won { return }
  @is_pour_next = true
  @aim = none
}

// If that vase can't take the pour, the player can choose another.
pub fn pour_into(place: Size) {
  if @held is some(from) { make(:pour(from, place)) } else { clear_hand_and_hint() }
}

pub fn pick_up(place: Size) {
  begins_hinted_move = @hinted_move is some(:swap(from, _) | :pour(from, _)) and from == place
  if not begins_hinted_move { drop_hint() }
  empty_hand()
  @held = place
}

pub fn drag_to(point: Point) {
  from = @held else panic("only a vase that's held is dragged")
  @pointer = point
  aim_at(move_toward(point, from))
}

pub fn aim_at(move: Move?) {
  @aim = if move is some(it) and @game.bench.allows(it) { it } else { none }
}

fn empty_hand() {
  @held = none
  @pointer = none
  @is_pour_next = false
  @aim = none
}

pub fn clear_hand_and_hint() {
  empty_hand()
  drop_hint()
}

// The game. Each change to it ends in `show_moves_since` or `show_new_position`, so neither the
// hand nor a hint outlives its position.

pub fn make(move: Move) {
  before = copy @game
  if not @game.play(move) { return }
  @history.record(before)
  show_moves_since(before)
}

pub fn let_it_climb() {
  before = copy @game
  if steps.climb_in_one_step(edit @game, edit @history) { show_moves_since(before) }
}

fn show_moves_since(before: Game) {
  shelf.keep(@game)
  playback.show(before, @game.moves[before.moves.size..])
  if @is_won { shop.record(@game.puzzle.customer, @game.moves.size) }
  clear_hand_and_hint()
}

// A key that changes nothing saves nothing, since another tab may have played this order since.
pub fn take_back() {
  if @history.undo(edit @game) { shelf.keep(@game) }
  show_new_position()
}

pub fn redo() {
  if @history.redo(edit @game) { shelf.keep(@game) }
  show_new_position()
}

// Takes back every later move, so that Redo can still replay them.
pub fn go_back_to(move: Int) {
  if move < @game.moves.size {
    steps.rewind(edit @game, edit @history, move)
    shelf.keep(@game)
  }

  show_new_position()
}

pub fn start_over() { go_back_to(0) }

// The game has jumped, so there's no move to play back.
fn show_new_position() {
  clear_hand_and_hint()
  playback.cut_short()
}

pub fn choose_finish(move: Int) { @chosen_finish = move }

// The hint.

// The new hint replaces one that's shown. One that's still being worked out isn't started over.
pub fn ask_for_hint() {
  empty_hand()
  playback.cut_short()
  @hint = none
  think()
}

// A hint ends, whether it's shown or still being worked out, when:
// - the game changes, or Undo, Redo, Start over or a past column is tried.
// - the hand is cleared, by putting a vase down, ending a drag, Escape, or P and a number with no
//   vase in hand.
// - a vase is picked up, unless it's the first that the hint names.
fn drop_hint() {
  drop_pending_hint()
  @hint = none
}

// This leaves a hint that's already shown. Just pressing on a vase does it.
pub fn drop_pending_hint() { think.stop() }

action think() {
  skip if running

  var florist = Florist(@game.puzzle, @game.moves)
  asked_at = Clock.monotonic()
  loop {
    found = florist.advise(effort_between_pauses) catch OutOfEffort(_) {
      @is_hint_slow = Clock.monotonic() - asked_at > moment
      await sleep(pause)
      continue
    }

    // P may have been pressed meanwhile, and a hint leaves nothing in hand.
    empty_hand()
    if found is some(:make(_, moves_left)) { @chosen_finish = @game.moves.size + moves_left }
    @hint = found
    return
  }
}
