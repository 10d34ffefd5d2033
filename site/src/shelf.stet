// The unfinished games that the browser keeps. Each has a key of its own, so that tabs on different
// orders never write over each other, and a game that's damaged takes nothing else with it. They're
// in plain `Storage`, since a slot has one key, and `records` aren't there as soon as the page
// opens.
import json
import ./catalog { Customer, Puzzle }
import ./game { Game }
import ./kept { KeptGame, is_crowded_out, next_turn, resumed, to_keep }

pub const prefix = "carnations.game."
const walk_in_prefix = "{prefix}walk-in."

table key_of(customer: Customer) -> Text {
  :booked(number)  => "{prefix}order.{number}"
  :walk_in(number) => "{walk_in_prefix}{number}"
}

fn read(key: Str) -> KeptGame? { json.try_decode<KeptGame>(try Storage.get(:local, key)) }

pub fn take_down(puzzle: Puzzle) -> Game { resumed(puzzle, read(key_of(puzzle.customer))) }

// If the browser won't save it, play goes on.
pub fn keep(game: Game) {
  customer = game.puzzle.customer
  turn = if customer is :walk_in(_) { next_turn(walk_in_turns().values()) } else { 0 }
  _ = Storage.set(:local, key_of(customer), to_keep(game, turn).map(kept => json.encode(kept)))
  if customer is :walk_in(_) { forget_old_walk_ins() }
}

// A game that can't be read counts as older than any other.
fn walk_in_turns() -> Map<Text, Int> {
  var turns = Map<Text, Int>()
  for key in Storage.keys(:local) {
    if key.starts_with(walk_in_prefix) { turns[key] = read(key)?.turn else Int.min_value() }
  }

  turns
}

fn forget_old_walk_ins() {
  turns = walk_in_turns()
  for key, turn in turns {
    if is_crowded_out(turn, turns.values()) { _ = Storage.set(:local, key, none) }
  }
}
