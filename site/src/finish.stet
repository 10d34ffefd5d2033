// What the counter shows once an order is filled.
import icons { Icon }
import ./book { Stars }
import ./game { Game }
import ./scores { stars_for }
import ./shop

pub view Finish(game: Game) {
  <div class="finish">
    <span class="rating"><Stars count={stars_for(game.moves.size, game.puzzle.par)}/></span>
    if shop.next_in_book(game.puzzle.customer) is some(next) {
      <button autofocus on.click={shop.serve(next)}>
        "Next order"<Icon name={icons.arrow_right}/>
      </button>
    } else {
      <button autofocus on.click={shop.serve_walk_in()}>
        "Next walk-in"<Icon name={icons.arrow_right}/>
      </button>
    }
  </div>
}
