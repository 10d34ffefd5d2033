// What's beside the bench: the customer's note, the score, and the buttons.
import icons { Icon }
import ./catalog { Puzzle }
import ./play

pub view Brief(puzzle: Puzzle) {
  <section class="brief">
    <p class="kicker">
      match puzzle.customer {
        :booked(number) => "Order {number}"
        :walk_in(number) => "Walk-in {number}"
      }
    </p>
    <h2>{puzzle.title}</h2>
    <blockquote>"“{puzzle.note}”"</blockquote>
    <p class="tip">{puzzle.tip}</p>
  </section>
}

pub view Controls() {
  <section class="controls" aria-label="Your moves">
    <p class="score">
      <span class="made">{play.game.moves.size.with_noun("move", "moves")}</span>
      <span class="par">"Par {play.game.puzzle.par}"</span>
    </p>
    <div class="buttons">
      <button disabled={not play.history.can_undo()} on.click={play.take_back()}>
        <Icon name={icons.undo_2}/>"Undo"
      </button>
      <button disabled={not play.history.can_redo()} on.click={play.redo()}>
        <Icon name={icons.redo_2}/>"Redo"
      </button>
      <button disabled={not play.history.can_undo()} on.click={play.start_over()}>
        <Icon name={icons.rotate_ccw}/>"Start over"
      </button>
      <button
        disabled={play.is_won}
        on.click={
          play.ask_for_hint()
          // A small window may have been scrolled down to this button, and the hint is up there.
          Window.scroll_into_view("stage")
        }
      >
        <Icon name={icons.lightbulb}/>"Hint"
      </button>
    </div>
  </section>
}
