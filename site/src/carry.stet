// Dragging a vase. Letting go on another vase swaps them, and letting go above one pours.
import page
import extra/sortable/dragging
import ./layout { Point, place_width }
import ./play

// A press that strays less than this many pixels is a click. `dragging` would lift after only a
// few, and a finger often rolls further than that in a tap.
const least_drag = 10.0

// A press on a vase, and where in the window it began.
data Press { place: Size, x: F64, y: F64 }

// The press that has begun to move, until it has gone far enough to lift its vase.
var slipping: Press? = none

// The browser follows a drag that ends where it began with a click, which should be ignored.
pub var was_dragged = false

// A key can end the drag while the button is still down, and the pointer then does no more.
live drag = dragging.drag<Press>(
  on.lift: {
    @slipping = value
    follow()
  },
  on.follow: follow(),
  on.drop: if play.pointer is not none { let_go() },
  on.cancel: clear_drag_hand_and_hint(),
)

// The browser's Back can open another order in the middle of a drag, and the vase isn't on that
// bench.
task end_with_the_order {
  restart on play.game.puzzle.customer

  clear_drag_hand_and_hint()
}

pub fn begin(place: Size, event: PointerEvent) {
  // The player has begun a move, and a hint shouldn't come in the middle of it.
  play.drop_pending_hint()
  @was_dragged = false
  press = Press { place, x: event.client_x, y: event.client_y }
  if not play.is_won { @drag.begin(press, event.handle, on_handle: true) }
}

fn follow() {
  if @slipping is some(press) {
    strayed = (@drag.pointer.x - press.x).hypot(@drag.pointer.y - press.y)
    if strayed < least_drag or play.is_won { return }
    @slipping = none
    @was_dragged = true
    play.pick_up(press.place)
    move_vase()
  } else if play.pointer is not none {
    move_vase()
  }
}

fn move_vase() {
  box = page.rect("#picture") else return
  places = play.game.bench.vases.size
  scale = F64(places) * place_width / box.width
  play.drag_to(Point {
    x: (@drag.pointer.x - box.x) * scale,
    y: (@drag.pointer.y - box.y - box.height) * scale,
  })
}

fn let_go() {
  if play.aim is some(move) { play.make(move) }
  clear_drag_hand_and_hint()
}

pub fn clear_drag_hand_and_hint() {
  @drag.stop()
  play.clear_hand_and_hint()
}
