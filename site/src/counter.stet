// The controls that lie over the picture: a button and a number on each vase, and its moves below.
import ./bench { Bench, Move }
import ./carry
import ./glass { describe }
import ./play

pub view Counter(bench: Bench) {
  <div class="places" role="group" aria-label="Vases">
    for place in 0..bench.vases.size { <Place bench={bench} place={place}/> }
  </div>
}

// A drag takes its own aim.
fn point_at(move: Move?) {
  if play.pointer is none { play.aim_at(move) }
}

view Place(bench: Bench, place: Size) {
  <div class="place">
    <button
      id="vase-{place}"
      class="grip"
      aria-label="Vase {place + 1}"
      aria-description={describe(bench.vases[place])}
      aria-pressed={play.held == place}
      disabled={play.is_won}
      on.click={
        is_from_keyboard = event.click_count == 0
        if is_from_keyboard or not carry.was_dragged { play.choose(place) }
      }
      on.pointerdown={carry.begin(place, event)}
      on.pointerenter={point_at(play.held.map(from => Move.swap(from, place)))}
      on.pointerleave={point_at(none)}
    ></button>
    <span class="number" aria-hidden="true">{place + 1}</span>
    <div class="moves">
      if play.held is some(from) and from != place and play.pointer is none {
        <MoveButton move={:swap(from, place)}/>
        <MoveButton move={:pour(from, place)}/>
      } else if play.hinted_move is some(move) and target_of(move) == place {
        <MoveButton move={move}/>
      }
    </div>
  </div>
}

fn target_of(move: Move) -> Size {
  (:swap(_, to) | :pour(_, to)) = move
  to
}

// It waits for the pointer to move, since it may have appeared under one that's only resting there.
view MoveButton(move: Move) {
  to = target_of(move)
  (verb, preposition) = if move is :swap(_, _) { ("Swap", "with") } else { ("Pour", "into") }

  <button
    class="move"
    class.hinted={play.hinted_move == move}
    aria-label="{verb} {preposition} vase {to + 1}"
    disabled={not play.game.bench.allows(move)}
    on.pointermove={point_at(move)}
    on.pointerleave={point_at(none)}
    on.focus={point_at(move)}
    on.blur={if play.aim == move { point_at(none) }}
    on.click={
      play.make(move)
      // This button is about to go, so the focus follows the vase.
      Window.focus("vase-{to}")
    }
  >
    {verb}
  </button>
}
