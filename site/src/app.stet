import icons { Icon }
import site
import widgets/tooltips
import ./book { OrderBook }
import ./help { Help }
import ./keys
import ./panel { Brief, Controls }
import ./play
import ./reference { Mixtures, Tally }
import ./stage { Stage }
import ./worksheet { WorkSheet }

// A hint's search is about four times as fast as Wasm.
const config = site.Config { wasm: ["site/src/hint"] }

view Page() {
  var is_book_open = false
  var is_help_open = false

  <div class="shop dark" on.keydown={keys.press(event)}>
    <header>
      <h1>"Carnations " <em>"Drinking Dye"</em></h1>
      <button class="ghost" aria-label="Order book" on.click={@is_book_open = true}>
        <Icon name={icons.book_open}/><span class="wide-only">"Order book"</span>
      </button>
      <button class="ghost" aria-label="How to play" on.click={@is_help_open = true}>
        <Icon name={icons.circle_help}/><span class="wide-only">"How to play"</span>
      </button>
    </header>
    <main>
      <div class="order">
        <Brief puzzle={play.game.puzzle}/>
        <Stage key={play.game.puzzle.customer}/>
      </div>
      <aside><Controls/><WorkSheet/><Tally bench={play.shown.bench}/><Mixtures/></aside>
    </main>
    if @is_book_open { <OrderBook on.close={@is_book_open = false}/> }
    if @is_help_open { <Help on.close={@is_help_open = false}/> }
    <tooltips.Tooltips/>
  </div>
}
