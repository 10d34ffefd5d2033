// The keyboard's shortcuts.
import unicode
import widgets/shortcuts { Command }
import ./carry
import ./play
import ./worksheet

pub type Action =
  | choose(place: Size)
  | pour_next
  | put_down
  | undo
  | redo
  | start_over
  | hint
  | climb
  | work_sheet

pub const general: List<Command<Action>> = [
  Command { id: :put_down, label: "Put the vase down", keys: "escape" },
  Command { id: :undo, label: "Undo", keys: "u" },
  Command { id: :redo, label: "Redo", keys: "r" },
  Command { id: :start_over, label: "Start over", keys: "s" },
  Command { id: :hint, label: "Hint", keys: "h" },
  Command { id: :climb, label: "Let it climb", keys: "l" },
  Command { id: :work_sheet, label: "Hide or show the work sheet", keys: "w" },
]

// P is a command of its own. As the start of a sequence, it would be forgotten after a short pause.
const pouring: List<Command<Action>> = [Command { id: :pour_next, label: "Pour", keys: "p" }]

// The help leaves these out, since people try them without being told.
const customary: List<Command<Action>> = [
  Command { id: :undo, label: "Undo", keys: "mod+z" },
  Command { id: :redo, label: "Redo", keys: "mod+shift+z" },
]

fn command_for(place: Size) -> Command<Action> {
  Command { id: :choose(place), label: "Vase {place + 1}", keys: "{place + 1}" }
}

live commands =
  general + pouring + customary + List.filled_by(play.game.bench.vases.size, command_for)

// The commands list small US letters. A letter is the same with Shift, and one of another alphabet
// stands for the US key in its place.
fn as_listed(event: KeyEvent) -> KeyEvent {
  if event.ctrl or event.alt or event.meta { return event }
  if event.key.size == 1 and event.key[0] is 'a'..='z' | 'A'..='Z' {
    return KeyEvent { ..event, key: event.key.lower_ascii(), shift: false }
  }

  if not event.key.chars.any(is_of_another_alphabet) { return event }
  if event.code.strip_prefix("Key") is some(letter) {
    return KeyEvent { ..event, key: letter.lower_ascii(), shift: false }
  }

  // With Shift, a US number's key types a sign.
  if event.code.strip_prefix("Digit") is some(digit) and not event.shift {
    return KeyEvent { ..event, key: digit }
  }

  event
}

// Some alphabets, such as Hindi's and Thai's, write their vowels as marks.
fn is_of_another_alphabet(typed: Char) -> Bool {
  (unicode.is_letter(typed) or unicode.mark_category(typed) is not none)
    and unicode.script(typed) is not (:latin | :common | :inherited)
}

var listener = shortcuts.Listener()

pub fn press(event: KeyEvent) {
  chosen = @listener.press(as_listed(event), @commands) else return

  // A number that repeated would pick up again the vase that it had just moved or put down, W would
  // make the sheet flicker, and L could fill the next order too.
  if event.repeat and chosen is :choose(_) | :work_sheet | :climb { return }
  match chosen {
    :choose(place) => if play.is_pour_next { play.pour_into(place) } else { play.choose(place) }
    :pour_next => play.get_ready_to_pour()
    :put_down => carry.clear_drag_hand_and_hint()
    :undo => play.take_back()
    :redo => play.redo()
    :start_over => play.start_over()
    :hint => play.ask_for_hint()
    :climb => play.let_it_climb()
    :work_sheet => worksheet.toggle()
  }
}
