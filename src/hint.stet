// Chooses the move to suggest.
import ./atlas { Atlas }
import ./game { Game, Move, is_fair_move }

// `moves_to_win` includes this move.
pub data Hint { move: Move, moves_to_win: Int }

// Returns the first move of a shortest win, or none if the game is lost or already won. If a bubble
// is chosen, only its rolls will do, so it may have no hint. A slower win isn't offered, since a
// hint promises that no play is shorter.
pub fn suggest(atlas: Atlas, game: Game, chosen: Size? = none) -> Hint? {
  // The move won't be refused, whatever the atlas says. If a bubble is chosen, it's never a wait or
  // another bubble's roll.
  claim if result is some(given) {
    not game.food.is_empty() and match given.move {
      :roll(index, to) =>
        is_fair_move(game.sea, game.raft.bubbles, index, to) and (chosen is none or chosen == index)
      :wait => chosen is none
    }
  }

  // Choosing a bubble never costs the player a move.
  claim if result is some(given) { atlas.outlook(game) == :win_in(given.moves_to_win) }

  if game.is_won() { return none }
  some(:win_in(moves_to_win)) = atlas.outlook(game) else return none
  var best = game.outcomes()
    .filter(outcome => suits(outcome.move, chosen))
    .filter(outcome => atlas.outlook(outcome.game) == :win_in(moves_to_win - 1))
    .map(outcome => outcome.move)

  best.sort_with((a, b) => is_preferred(game, a, b))
  Hint { move: try best.first(), moves_to_win }
}

fn suits(move: Move, chosen: Size?) -> Bool {
  chosen is none or (move is :roll(index, _) and chosen == index)
}

// Among equally good moves, a hint takes the first letter and then its lowest spot, and a wait
// comes last. Cells sort in the order of their spots' numbers.
fn is_preferred(game: Game, move: Move, other: Move) -> Bool {
  :roll(index, to) = move else return false
  :roll(other_index, other_to) = other else return true
  (game.raft.bubbles[index].name, to) < (game.raft.bubbles[other_index].name, other_to)
}
