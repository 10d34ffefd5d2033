import icons { Icon }
import widgets/tooltips
import ./book { OrderBook }
import ./carry
import ./panel { Brief, Controls }
import ./play
import ./reference { Mixtures, Tally }
import ./stage { Stage }

view Page() {
  var is_book_open = false

  <div class="shop dark" on.keydown.escape={carry.give_up()}>
    <header>
      <h1>"Carnations " <em>"Drinking Dye"</em></h1>
      <button class="ghost" aria-label="Order book" on.click={@is_book_open = true}>
        <Icon name={icons.book_open}/><span class="wide-only">"Order book"</span>
      </button>
    </header>
    <main>
      <Brief puzzle={play.game.puzzle}/>
      <Stage key={play.game.puzzle.customer}/>
      <aside><Controls/><Tally bench={play.shown.bench}/><Mixtures/></aside>
    </main>
    if @is_book_open { <OrderBook on.close={@is_book_open = false}/> }
    <tooltips.Tooltips/>
  </div>
}
