// The keyboard's shortcuts.
import widgets/shortcuts { Command }
import ./carry
import ./play
import ./worksheet

pub type Action =
  | choose(place: Size)
  | pour_next
  | put_down
  | undo
  | redo
  | start_over
  | hint
  | climb
  | work_sheet

pub const general: List<Command<Action>> = [
  Command { id: :put_down, label: "Put the vase down", keys: "escape" },
  Command { id: :undo, label: "Undo", keys: "u" },
  Command { id: :redo, label: "Redo", keys: "r" },
  Command { id: :start_over, label: "Start over", keys: "s" },
  Command { id: :hint, label: "Hint", keys: "h" },
  Command { id: :climb, label: "Let it climb", keys: "l" },
  Command { id: :work_sheet, label: "Hide or show the work sheet", keys: "w" },
]

// P is a command of its own. As the start of a sequence, it would be forgotten after a short pause.
const pouring: List<Command<Action>> = [
  Command { id: :pour_next, label: "Pour", keys: "p" },
  Command { id: :pour_next, label: "Pour", keys: "shift+p" },
]

// The help leaves these out, since people try them without being told.
const customary: List<Command<Action>> = [
  Command { id: :undo, label: "Undo", keys: "mod+z" },
  Command { id: :redo, label: "Redo", keys: "mod+shift+z" },
  Command { id: :climb, label: "Let it climb", keys: "shift+l" },
  Command { id: :work_sheet, label: "Work sheet", keys: "shift+w" },
]

fn command_for(place: Size) -> Command<Action> {
  Command { id: :choose(place), label: "Vase {place + 1}", keys: "{place + 1}" }
}

live commands =
  general + pouring + customary + List.filled_by(play.game.bench.vases.size, command_for)

var listener = shortcuts.Listener()

pub fn press(event: KeyEvent) {
  chosen = @listener.press(event, @commands) else return

  // A number that repeated would pick up again the vase that it had just moved or put down, W would
  // make the sheet flicker, and L could fill the next order too.
  if event.repeat and chosen is :choose(_) | :work_sheet | :climb { return }
  match chosen {
    :choose(place) => if play.is_pour_next { play.pour_into(place) } else { play.choose(place) }
    :pour_next => play.get_ready_to_pour()
    :put_down => carry.give_up()
    :undo => play.take_back()
    :redo => play.redo()
    :start_over => play.start_over()
    :hint => play.ask_for_hint()
    :climb => play.let_it_climb()
    :work_sheet => worksheet.toggle()
  }
}
