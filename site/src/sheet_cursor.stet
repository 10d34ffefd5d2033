// The keyboard's place among the work sheet's past columns, which are one stop for Tab.
import widgets/list_keys
import ./columns { Span }

// `on.arrive` is called with a move whose column is about to take the focus.
pub helper sheet_cursor(moves_made: Size, drawn: Span, on.arrive: Int) {
  // The past column that the arrow keys have come to.
  var move = 0

  // Tab stops at the nearest past column that's drawn.
  pub live tab_stop = min(max(@move, drawn.first), min(drawn.last, moves_made))

  pub fn go_to_latest() { @move = moves_made }

  pub fn press(from: Int, event: KeyEvent) {
    step = list_keys.move_for(event.key, :row) else return
    index = list_keys.item_after(step, from - 1, moves_made, :stop, _ => true) else return
    event.prevent_default()
    @move = index + 1
    on.arrive(@move)
    Window.focus("column-{@move}")
  }
}
