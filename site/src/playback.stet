// Shows a move a step at a time. The game has already made it, so nothing here can affect the
// rules, and the player never has to wait. CSS transitions fill in the motion between the steps.
import ./bench { Move, rearranged }
import ./game { Game }
import ./stem { Sip }
import ./vase { Vase }

pub table Step | duration: Duration {
  tip          | 380ms
  flow         | 520ms
  place        | 380ms
  drink        | 800ms
}

pub data Playback { before: Game, move: Move, step: Step }

pub var current: Playback? = none

pub action show(take before: Game, move: Move) {
  restart if running

  steps: List<Step> = if move is :pour(_, _) { Step.all } else { [:place, :drink] }
  if not Window.matches_media("(prefers-reduced-motion: reduce)") {
    for step in steps {
      @current = Playback { before, move, step }
      await sleep(step.duration)
    }
  }

  @current = none
}

pub fn cut_short() {
  show.stop()
  @current = none
}

// The game as it stood before the move, for as long as the stems have yet to drink.
pub live earlier_game: Game? = if @current is some(now) and now.step != :drink {
  now.before
} else {
  none
}

pub live earlier_vases: List<Vase>? = match @current {
  some(now) if now.step == :tip => now.before.bench.vases
  some(now) if now.step != :drink => rearranged(now.before.bench.vases, now.move)
  else => none
}

// The two places, while a vase is held over another.
pub live pouring: (Size, Size)? = match (@current?.step, @current?.move) {
  (some(:tip | :flow), some(:pour(from, into))) => (from, into)
  else => none
}

pub live is_flowing = @current?.step == :flow

// What's passing from the top of a stem into its petals.
pub fn arriving(stem: Size) -> Sip {
  now = try @current
  if now.step == :drink { now.before.bench.stems[stem].segments[0] } else { none }
}
