// Chooses the move to suggest.
import ./atlas { Atlas }
import ./game { Game, Move, is_fair_move }

// `moves_to_win` includes this move.
pub data Hint { move: Move, moves_to_win: Int }

// Returns the first move of a shortest win, or none if the game is lost or already won.
pub fn suggest(atlas: Atlas, game: Game) -> Hint? {
  // The move won't be refused, whatever the atlas says.
  claim if result is some(given) {
    not game.food.is_empty() and match given.move {
      :roll(index, to) => is_fair_move(game.sea, game.raft.bubbles, index, to)
      :wait => true
    }
  }

  if game.is_won() { return none }
  some(:win_in(moves_to_win)) = atlas.outlook(game) else return none
  best_rolls = game.outcomes()
    .filter(outcome => atlas.outlook(outcome.game) == :win_in(moves_to_win - 1))
    .filter_map(outcome => if outcome.move is :roll(index, to) { (index, to) } else { none })

  // Cells sort in the order of their spots' numbers. If no roll is best, only waiting is left.
  first = best_rolls.min_by(((index, to)) => (game.raft.bubbles[index].name, to))
  Hint { move: if first is some((index, to)) { :roll(index, to) } else { :wait }, moves_to_win }
}
