import ./catalog { Puzzle, order_book }
import ./order { Order }
import ./shorthand { vases_of, whole }

type Column = Size where it <= 6
type Act = swap | climb | take_back | redo | choose(Column)

// `stops` has the number of moves at each place where Undo and Redo stop, and `at` is the present
// one. The order is certain after its first move, and filled by its fifth.
test "any mix of moves, presses, Undo, Redo and going back stops where it should" (
  acts: List<Act>,
) {
  order = Order { vases: vases_of("R1 --"), flowers: [whole(4, 1, "CCR")] }
  puzzle = Puzzle { ..order_book[0], order }
  var game = Game(puzzle), history = History<Game>.new(), stops: List<Int> = [0], at = 0
  for act in acts {
    made = stops[at]
    match act {
      :swap => if made < 5 {
        play_a_step_each(edit game, edit history, [:swap(1, 0)])
        (stops, at) = (stops[..=at] + [made + 1], at + 1)
      }
      :climb => {
        expect climb_in_one_step(edit game, edit history) == (1 <= made < 5)
        if 1 <= made < 5 { (stops, at) = (stops[..=at] + [5], at + 1) }
      }
      :take_back => {
        history.undo(edit game)
        at = max(0, at - 1)
      }
      :redo => {
        history.redo(edit game)
        at = min(at + 1, stops.size - 1)
      }
      :choose(move) => {
        rewind(edit game, edit history, move)
        if move < made and not stops.has(move) { stops = [0, 1, 2, 3, 4, 5] }
        if move < made { at = stops.find(move) else panic("missing") }
      }
    }

    expect game.moves.size == stops[at] and game.is_won() == (stops[at] == 5)
    expect history.can_undo() == (at > 0) and history.can_redo() == (at + 1 < stops.size)
  }
}
