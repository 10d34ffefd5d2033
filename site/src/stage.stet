// The shop's wall and counter, with the picture of the bench standing on it.
import ./counter { Counter }
import ./decoration { Confetti }
import ./finish { Finish }
import ./layout { Layout }
import ./narration { Narration }
import ./play
import ./playback
import ./scene { Scene }
import ./wording

// Only a pour's preview on a bench of many stems has more letters than this. The status line's
// section of layouts.css gives it smaller type where it wouldn't fit.
const long_status = 100

live status = match (play.aim, play.hint, play.held) {
  (some(move), _, _) => wording.preview(play.game.bench, move)
  _ if play.is_pour_next => wording.pouring(play.held.map(place => play.game.bench.vases[place]))
  _ if play.is_thinking => wording.thinking
  (_, some(hint), _) => wording.advice(hint)
  (_, _, some(_)) if play.pointer is not none => wording.carrying
  (_, _, some(place)) => wording.holding(play.game.bench.vases[place])
  else => wording.outlook(play.shown)
}

pub view Stage() {
  live order = play.game.puzzle.order
  live layout = Layout(@order)
  live is_finished = play.is_won and playback.current is none

  <section
    id="stage"
    class="stage"
    aria-label="The bench"
    style.--shape={@layout.width / @layout.height}
  >
    <Narration game={play.game}/>
    <div class="wall">
      <div id="picture" class="picture">
        <Scene order={@order} layout={@layout}/>
        <Counter bench={play.game.bench}/>
      </div>
      if @is_finished {
        <Confetti dyes={@order.wanted().flat_map(rings => rings)}/>
      }
    </div>
    <div class="counter">
      if @is_finished { <Finish game={play.game}/> }
      <p role="status" class="status-line" class.long={@status.size > long_status}>{@status}</p>
      if play.is_certain {
        <button class="small climb" on.click={play.let_it_climb()}>"Let it climb"</button>
      }
      if play.hint is some(:go_back(moves)) {
        <button class="small" on.click={play.go_back_to(play.game.moves.size - moves)}>
          "Go back {moves.with_noun("move", "moves")}"
        </button>
      }
    </div>
  </section>
}
