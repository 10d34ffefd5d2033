// The sentences that tell the player how things stand.
import ./bench { Bench, Move, rearranged }
import ./game { Game }
import ./glass { describe }
import ./hint { Hint, longest_route }
import ./sheet { Cell }
import ./stem { sip_name }
import ./stock { Shortage }
import ./vase { Vase }
import ./verdict { Verdict, spoiled_by }

pub const carrying = "Let go on a vase to swap, or just above it to pour."
pub const thinking = "The florist is thinking…"

pub fn holding(vase: Vase) -> Text {
  if vase.level == 0 { return "This vase is empty. Swap it with another." }
  "Holding {describe(vase)}. Swap it with another vase, or pour it in."
}

pub fn pouring(held: Vase?) -> Text {
  vase = held else return "There's no vase in hand to pour."
  if vase.level == 0 { return "This vase is empty. Press Escape to put it down." }
  "Pouring {describe(vase)}. Press the number of a vase that has room."
}

pub fn preview(bench: Bench, move: Move) -> Text {
  sips = bench.sips_after(move).map(sip => Text(sip_name(sip)))
  drinking = "{if sips.size == 1 { "stem" } else { "stems" }} will drink {listed(sips)}"
  :pour(from, into) = move else return "Swap, and the {drinking}."

  vases = rearranged(bench.vases, move)
  left_over = if vases[from].level > 0 { ", with {describe(vases[from])} left over" } else { "" }
  "Pour to make {describe(vases[into])}{left_over}. The {drinking}."
}

fn listed(words: [Text]) -> Text {
  if words.size < 2 { return words.join("") }
  "{words[..words.size - 1].join(", ")} and {words[words.size - 1]}"
}

pub table advice(hint: Hint) -> Text {
  :make(_, 1)                    => "Any move will finish the order."
  :make(:swap(from, to), left)   => "Swap vases {from + 1} and {to + 1}. The order is {left} moves away."
  :make(:pour(from, into), left) => "Pour vase {from + 1} into vase {into + 1}. The order is {left} moves away."
  :go_back(_)                    => "There's no way to fill this order in the next {longest_route} moves."
}

pub fn outlook(game: Game) -> Text {
  match game.outlook() {
    :won if game.moves.size <= game.puzzle.par =>
      "Filled in {game.moves.size} moves. It can't be done in fewer."
    :won => "Filled in {game.moves.size} moves. It can be done in {game.puzzle.par}."
    :certain(1) => "It's all on its way up. Any move will finish the order."
    :certain(moves) => "It's all on its way up. Any {moves} moves will finish the order."
    :dry => "Every drop has been drunk. Undo some moves, or start over."
    :open => match spoiled_by(game.bench, game.puzzle.order.wanted()) {
      some(shortage) => "This order is spoiled. {too_little(shortage)}: {figures(shortage)}."
      none => "Pick up a vase."
    }
  }
}

// One cell of the work sheet, for a screen reader.
pub fn entry(cell: Cell, is_shaded: Bool) -> Text {
  match cell {
    :drunk(sip) => "drank {sip_name(sip)}{if is_shaded { ", too late to arrive" } else { "" }}"
    :marked(:needed(dye)) => "needs {dye.name}"
    :marked(:faint(dye)) => "faint {dye.name}"
    :marked(_) => "needs air"
    :blank => if is_shaded { "too late to arrive" } else { "no mark" }
  }
}

pub fn ruling(verdict: Verdict, finish: Int) -> Text {
  match verdict {
    :too_late(stems) => {
      numbers = listed(stems.map(index => "{index + 1}"))
      "Too late for move {finish}: {if stems.size == 1 { "stem" } else { "stems" }} {numbers}."
    }
    :too_little(shortage) => "{too_little(shortage)} for move {finish}: {figures(shortage)}."
    :not_ruled_out => "Move {finish} isn't ruled out."
  }
}

fn too_little(shortage: Shortage) -> Text { "Too little {shortage.dye?.name else "dye"}" }

fn figures(shortage: Shortage) -> Text { "{shortage.needed} needed, {shortage.at_most} at most" }
