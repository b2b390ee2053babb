// Every position that a level can reach, and how far each one is from a win.
import graph { Network }
import ./food { Food }
import ./game { Game }
import ./hex { Cell }

// `win_in` has the fewest moves that win.
pub type Outlook = win_in(Int) | lost

pub type Atlas { outlooks: Map<Position, Outlook> }

// All that decides how a game can go on. The bubbles' names and the count of moves don't.
data Position { cells: List<Cell>, food: List<Food> }

fn position(game: Game) -> Position {
  Position { cells: game.raft.bubbles.map(bubble => bubble.cell).sorted(), food: game.food }
}

// Tries every move in every position that play can reach. The largest level has 23,534 of them, so
// keep the atlas once it's made.
pub fn Atlas.survey(start: Game) -> Atlas {
  // Positions are numbered as they are found, and each move is an edge that points back in time.
  var outlooks = Map.of_pairs([(position(start), Outlook.lost)])
  var wins = List<Int>(), moves_back = List<(Int, Int)>()
  var waiting: List<(Int, Game)> = [(0, start)]
  while waiting.pop() is some((number, game)) {
    if game.is_won() {
      wins.push(number)
      continue
    }

    for outcome in game.outcomes() {
      known = outlooks.size
      next = outlooks.position_or_insert(position(outcome.game), :lost)
      if next == known { waiting.push((next, outcome.game)) }
      moves_back.push((next, number))
    }
  }

  // A position stays lost unless there's a way back to it from a win.
  network = Network.from_edges(outlooks.size, moves_back) else panic("a level fits in a graph")

  // allow(slow-guard): It checks each win once.
  paths = network.shortest_paths(wins, costs: List.filled(moves_back.size, u32(1)))
  for number in 0..outlooks.size {
    if paths.cost(number) is some(moves) { outlooks.value_at(number) = :win_in(moves) }
  }

  Atlas { outlooks }
}

// Returns none if the level that was surveyed can't reach this position.
pub fn Atlas.outlook(self, game: Game) -> Outlook? { @outlooks.get(position(game)) }

pub fn Atlas.is_lost(self, game: Game) -> Bool { @outlook(game) == :lost }
