// Chooses the move to suggest.
import ./atlas { Atlas }
import ./game { Game, Move, is_fair_move }
import ./hex { Cell }

// `moves_to_win` includes this move.
pub data Hint { move: Move, moves_to_win: Int }

// Returns the first move of a shortest win, or none if the game is lost or already won.
pub fn suggest(atlas: Atlas, game: Game) -> Hint? {
  // The move won't be refused, whatever the atlas says.
  claim if result is some(given) {
    not game.food.is_empty() and match given.move {
      :roll(index, to) => is_fair_move(game.sea, game.raft.bubbles, index, to)
      :wait => true
    }
  }

  if game.is_won() { return none }
  some(:win_in(moves_to_win)) = atlas.outlook(game) else return none
  best_rolls = rolls_that_win_in(atlas, game, moves_to_win)

  // Cells sort in the order of their spots' numbers. If no roll is best, only waiting is left.
  first = best_rolls.min_by(((index, to)) => (game.raft.bubbles[index].name, to))
  Hint { move: if first is some((index, to)) { :roll(index, to) } else { :wait }, moves_to_win }
}

// Returns a roll of the chosen bubble that starts a shortest win, if it has one. A slower win isn't
// offered, since a hint promises that no play is shorter.
pub fn suggest_roll(atlas: Atlas, game: Game, chosen: Size) -> Hint? {
  // It's never a wait or another bubble's roll, and it won't be refused.
  claim if result is some(given) {
    not game.food.is_empty()
      and given.move is :roll(index, to)
      and index == chosen
      and is_fair_move(game.sea, game.raft.bubbles, index, to)
  }

  // Choosing a bubble never costs the player a move.
  claim if result is some(given) { atlas.outlook(game) == :win_in(given.moves_to_win) }

  if game.is_won() { return none }
  some(:win_in(moves_to_win)) = atlas.outlook(game) else return none
  ends = rolls_that_win_in(atlas, game, moves_to_win)
    .filter_map(((index, to)) => if index == chosen { to } else { none })

  Hint { move: :roll(chosen, try ends.min()), moves_to_win }
}

// Gives each roll as its bubble's index and where it ends. `moves` includes the roll.
fn rolls_that_win_in(atlas: Atlas, game: Game, moves: Int) -> List<(Size, Cell)> {
  game.outcomes()
    .filter(outcome => atlas.outlook(outcome.game) == :win_in(moves - 1))
    .filter_map(outcome => if outcome.move is :roll(index, to) { (index, to) } else { none })
}
