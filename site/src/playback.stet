// Shows moves a step at a time. The game has already made them, so nothing here can affect the
// rules, and the player never has to wait. CSS transitions fill in the motion between the steps.
import ./bench { Move, rearranged }
import ./game { Game }
import ./stem { Sip }
import ./vase { Vase }

pub table Step | duration: Duration {
  tip          | 380ms
  flow         | 520ms
  place        | 380ms
  drink        | 800ms
}

pub data Playback { before: Game, move: Move, after: Game, step: Step }

pub var current: Playback? = none

// When there are several moves, they can't matter, so the stems don't wait for the vases.
table steps_for(move: Move, is_one_of_several: Bool) -> List<Step> {
  :pour(_, _) | _     => Step.all
  :swap(_, _) | false => [:place, :drink]
  :swap(_, _) | true  => [:drink]
}

pub action show(take game: Game, take moves: List<Move>) {
  restart if running

  if not Window.matches_media("(prefers-reduced-motion: reduce)") {
    for move in moves {
      before = copy game
      _ = game.play(move)
      for step in steps_for(move, moves.size > 1) {
        @current = Playback { before, move, after: game, step }
        await sleep(step.duration)
      }
    }
  }

  @current = none
}

pub fn cut_short() {
  show.stop()
  @current = none
}

// The game as far as it has been shown. A move counts once the stems begin to drink.
pub live earlier_game: Game? =
  @current.map(now => if now.step == :drink { now.after } else { now.before })

pub live earlier_vases: List<Vase>? = match @current {
  some(now) if now.step == :tip => now.before.bench.vases
  some(now) if now.step != :drink => rearranged(now.before.bench.vases, now.move)
  else => none
}

// The two places, while a vase is held over another.
pub live pouring: (Size, Size)? = match (@current?.step, @current?.move) {
  (some(:tip | :flow), some(:pour(from, into))) => (from, into)
  else => none
}

pub live is_flowing = @current?.step == :flow

// What's passing from the top of a stem into its petals.
pub fn arriving(stem: Size) -> Sip {
  now = try @current
  if now.step == :drink { now.before.bench.stems[stem].segments[0] } else { none }
}
