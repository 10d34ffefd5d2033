// The shop's wall and counter, with the picture of the bench standing on it.
import ./counter { Counter }
import ./finish { Finish }
import ./layout { Layout }
import ./play
import ./playback
import ./scene { Scene }
import ./wording

live status = match (play.aim, play.held) {
  (some(move), _) => wording.preview(play.game.bench, move)
  (none, some(place)) => wording.holding(play.game.bench.vases[place])
  (none, none) => wording.outlook(play.shown)
}

pub view Stage() {
  live order = play.game.puzzle.order
  live layout = Layout(@order)

  <section class="stage" aria-label="The bench">
    <div class="wall">
      <div class="picture" style.--shape={@layout.width / @layout.height}>
        <Scene order={@order} layout={@layout}/>
        <Counter bench={play.game.bench}/>
      </div>
    </div>
    <div class="counter">
      if play.is_won and playback.current is none { <Finish game={play.game}/> }
      <p role="status">{@status}</p>
    </div>
  </section>
}
