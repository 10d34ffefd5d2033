// The order book, in which the player chooses an order and sees their stars and unfinished games.
import icons { Icon }
import storage
import widgets/dialog
import ./carnation { Carnation }
import ./catalog { Puzzle, order_book }
import ./play
import ./scores { most_stars, stars_for }
import ./shelf
import ./shop

// How many moves in each order would open.
fn kept_moves() -> List<Int> { order_book.map(puzzle => shelf.take_down(puzzle).moves.size) }

pub view OrderBook(on.close) {
  var moves_in = kept_moves()
  live other_tabs = storage.watch(shelf.prefix, on.outside_change: @moves_in = kept_moves())

  <dialog.Dialog class="book dark" aria-label="Order book" on.close={on.close()}>
    <header>
      <h2>"Order book"</h2>
      <button class="ghost icon" aria-label="Close" on.click={on.close()}>
        <Icon name={icons.x}/>
      </button>
    </header>
    <ul>
      for index, puzzle in order_book key index {
        <li>
          <Entry
            number={index + 1}
            puzzle={puzzle}
            moves_in={@moves_in[index]}
            on.choose={on.close()}
          />
        </li>
      }
    </ul>
    <footer>
      <p>"For a bouquet that isn't in the book, open the door."</p>
      <button
        on.click={
          shop.serve_walk_in()
          on.close()
        }
      >
        <Icon name={icons.door_open}/>"Serve a walk-in"
      </button>
    </footer>
  </dialog.Dialog>
}

view Entry(number: Int, puzzle: Puzzle, moves_in: Int, on.choose) {
  flowers = puzzle.order.flowers
  is_open = play.game.puzzle.customer == puzzle.customer

  <button
    class="plain entry"
    aria-current={if is_open { "true" }}
    on.click={
      if not is_open { shop.serve(puzzle.customer) }
      on.choose()
    }
  >
    <svg viewBox="-205 -76 410 152" aria-hidden="true">
      for index, flower in flowers key index {
        <g transform="translate({(2 * index + 1 - flowers.size) * 66} 0)">
          <Carnation
            left={flower.parts[0].wanted}
            right={flower.parts[flower.parts.size - 1].wanted}
          />
        </g>
      }
    </svg>
    <span class="title">"{number}. {puzzle.title}"</span>
    if shop.scores.best.get(number) is some(moves) {
      <small><Stars count={stars_for(moves, puzzle.par)}/>" {moves} moves"</small>
    } else {
      <small>"Par {puzzle.par}"</small>
    }
    if moves_in > 0 {
      <span class="unfinished">"{moves_in.with_noun("move", "moves")} in"</span>
    }
  </button>
}

pub view Stars(count: Int) {
  <span class="stars" role="img" aria-label="{count} of {most_stars} stars">
    "{"★".repeat(count)}{"☆".repeat(most_stars - count)}"
  </span>
}
