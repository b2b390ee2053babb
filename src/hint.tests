import ./levels { level, levels }
import ./solver
import ./view

// atlas.tests shows that the outlooks are true.
test "in every position of every level, each hint is the first move that brings a win nearer" {
  set_time_limit(120s)
  start = level(each(1..=levels.size)).start()
  known = Atlas.survey(start)
  solver.visit_all(start, (game, moves) => {
    // Each is the length of a win, and the line that starts it. Capitals sort before "wait".
    var wins = List<(Int, Text)>()
    for (move, next) in moves {
      some(:win_in(rest)) = known.outlook(next) else continue
      wins.push((1 + rest, line_for(game, move)))
    }

    expect suggest(known, game).map(given => (given.moves_to_win, line_for(game, given.move)))
      == wins.min()

    // A bubble's hint is its own soonest win, unless some other play is shorter.
    for index, bubble in game.raft.bubbles {
      own = wins.filter(((_, line)) => line.starts_with("{bubble.name} ")).min()
      expect suggest(known, game, index)
          .map(given => (given.moves_to_win, line_for(game, given.move)))
        == if own?.0 == wins.min()?.0 { own } else { none }
    }
  })
}

fn line_for(game: Game, move: Move) -> Text {
  :roll(index, to) = move else return "wait"
  "{game.raft.bubbles[index].name} {view.spot_number(view.spots(game), to).zero_pad(2)}"
}
