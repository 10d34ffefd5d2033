import widgets/tooltips
import ./panel { Brief, Controls }
import ./play
import ./reference { Mixtures, Tally }
import ./stage { Stage }

view Page() {
  <div class="shop dark">
    <header><h1>"Carnations " <em>"Drinking Dye"</em></h1></header>
    <main>
      <Brief puzzle={play.game.puzzle}/>
      <Stage/>
      <aside><Controls/><Tally bench={play.game.bench}/><Mixtures/></aside>
    </main>
    <tooltips.Tooltips/>
  </div>
}
