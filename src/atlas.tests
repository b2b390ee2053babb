import ./levels { level, levels }
import ./samples { start }
import ./solver

fn outlook_of(picture: Str) -> Outlook? { Atlas.survey(start(picture)).outlook(start(picture)) }

test outlook_of {
  "o o o ."         => :win_in(0)
  "o o o . . . . ←" => :win_in(4)
  "o o o . . . . →" => :win_in(5)
  "o o o . # . . ←" => :lost
}

test "8 of the 13 first moves lose the last level" {
  game = level(7).start()
  atlas = Atlas.survey(game)
  expect game.outcomes().size == 13
  expect game.outcomes().count(outcome => atlas.is_lost(outcome.game)) == 8
}

// Only the true outlooks can pass this. By induction, each count is that of a real win, and no
// position with a shorter win can have a higher count, or be called lost.
test "every position of every level is one move further from a win than its best move leaves it" {
  set_time_limit(120s)
  puzzle = level(each(1..=levels.size))
  atlas = Atlas.survey(puzzle.start())
  expect atlas.outlook(puzzle.start()) == :win_in(puzzle.par)

  var visited = 0
  solver.visit_all(puzzle.start(), (game, moves) => {
    visited += 1
    counts = moves.filter_map(((_, next)) => {
      if atlas.outlook(next) is some(:win_in(count)) { count } else { none }
    })

    expected = if game.food.is_empty() {
      Outlook.win_in(0)
    } else {
      counts.min().map(count => Outlook.win_in(count + 1)) else :lost
    }

    expect atlas.outlook(game) == expected
  })

  expect visited == atlas.outlooks.size
}
