// How far the work sheet is scrolled. It follows the next move, and the player can scroll it away.
import ./play

// In pixels, whenever there are enough columns to scroll.
pub const column_width = 32

// The next move comes after the two latest, but after just one in a window narrower than this. The
// sheet has least room there: on a phone, and beside the stage in the narrowest Sideways layout.
const narrow_window = 720

fn past_moves_in_view(window_width: Int) -> Int {
  if window_width < narrow_window { 1 } else { 2 }
}

// `on.follow` is called when play brings the sheet back to the next move.
pub helper sheet_scroll(moves_made: Size, finish: Int, on.follow) {
  // How many columns have been scrolled out of view.
  pub var passed = 0

  task follow_next_move {
    restart on (play.game.puzzle.customer, moves_made, finish, play.aim)

    on.follow()
    loop {
      width = Window.size().0
      @passed = max(0, moves_made - past_moves_in_view(width))
      Window.scroll("sheet", @passed * column_width, 0)

      // A phone's height changes as its page scrolls, which is no reason to move the sheet.
      while Window.size().0 == width { await Window.wait_for(["resize"]) }
    }
  }

  pub fn note_scroll(left: F64) {
    @passed = (left / F64(column_width)).to_int_clamped(0, finish)
  }

  // Has a move's column drawn, so that it can take the focus. The browser then scrolls to it.
  pub fn jump_to(move: Int) { @passed = move - 1 }
}
