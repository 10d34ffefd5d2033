// Dragging a vase. Letting go on another vase swaps them, and letting go above one pours.
import page
import extra/sortable/dragging
import ./layout { Point, place_width }
import ./play

// The browser follows a drag that ends where it began with a click, which should be ignored.
pub var was_dragged = false

// A key can end the drag while the button is still down, and the pointer then does no more.
live drag = dragging.drag<Size>(
  on.lift: lift(value),
  on.follow: if play.pointer is not none { follow() },
  on.drop: if play.pointer is not none { let_go() },
  on.cancel: give_up(),
)

// The browser's Back can open another order in the middle of a drag, and the vase isn't on that
// bench.
task end_with_the_order {
  restart on play.game.puzzle.customer

  give_up()
}

pub fn begin(place: Size, event: PointerEvent) {
  @was_dragged = false
  if not play.is_won { @drag.begin(place, event.handle, on_handle: true) }
}

fn lift(place: Size) {
  if play.is_won { return }
  @was_dragged = true
  play.pick_up(place)
  follow()
}

fn follow() {
  box = page.rect("#picture") else return
  places = play.game.bench.vases.size
  scale = F64(places) * place_width / box.width
  play.drag_to(Point {
    x: (@drag.pointer.x - box.x) * scale,
    y: (@drag.pointer.y - box.y - box.height) * scale,
  })
}

fn let_go() {
  if play.aim is some(move) { play.make(move) }
  give_up()
}

pub fn give_up() {
  @drag.stop()
  play.put_down()
}
