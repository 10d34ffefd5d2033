// The keyboard's shortcuts.
import widgets/shortcuts { Command }
import ./carry
import ./play

pub type Action =
  | choose(place: Size)
  | pour_into(place: Size)
  | put_down
  | undo
  | redo
  | start_over
  | hint

pub const general: List<Command<Action>> = [
  Command { id: :put_down, label: "Put the vase down", keys: "escape" },
  Command { id: :undo, label: "Undo", keys: "u" },
  Command { id: :redo, label: "Redo", keys: "r" },
  Command { id: :start_over, label: "Start over", keys: "s" },
  Command { id: :hint, label: "Hint", keys: "h" },
]

// The help leaves these out, since people try them without being told.
const customary: List<Command<Action>> = [
  Command { id: :undo, label: "Undo", keys: "mod+z" },
  Command { id: :redo, label: "Redo", keys: "mod+shift+z" },
]

fn commands_for(place: Size) -> List<Command<Action>> {
  number = place + 1
  [
    Command { id: :choose(place), label: "Vase {number}", keys: "{number}" },
    Command { id: :pour_into(place), label: "Pour into vase {number}", keys: "p {number}" },
  ]
}

live commands =
  general + customary + List.filled_by(play.game.bench.vases.size, commands_for).flat_map(it => it)

var listener = shortcuts.Listener()

pub fn press(event: KeyEvent) {
  chosen = @listener.press(event, @commands) else return
  match chosen {
    :choose(place) => play.choose(place)
    :pour_into(place) => if play.held is some(from) { play.make(:pour(from, place)) }
    :put_down => carry.give_up()
    :undo => play.take_back()
    :redo => play.redo()
    :start_over => play.start_over()
    :hint => play.ask_for_hint()
  }
}
