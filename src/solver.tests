// Finds the shortest way to win, by trying every move.
import ./food { Food }
import ./game { Game, Move }
import ./hex { Cell }

// All that decides how a game can go on. The bubbles' names and the count of moves don't.
data Position { cells: List<Cell>, food: List<Food> }

fn position(game: Game) -> Position {
  Position { cells: game.raft.bubbles.map(bubble => bubble.cell).sorted(), food: game.food }
}

pub fn after(game: Game, move: Move) -> Game {
  var next = copy game
  match move {
    :wait => _ = next.wait()
    :roll(index, to) => _ = next.roll(index, to) catch _ { panic("it was listed") }
  }

  next
}

fn moves(game: Game, may_pop: Bool) -> List<Move> {
  var found: List<Move> = [:wait]
  for index in 0..game.raft.bubbles.size {
    routes = game.routes(index) catch _ { continue }
    for route in routes {
      if may_pop or not game.sea.is_sharp(route.end()) { found.push(:roll(index, route.end())) }
    }
  }

  found
}

// Returns none if the game can't be won.
pub fn solve(start: Game, may_pop: Bool = true) -> List<Move>? {
  var seen = Set.of([position(start)]), waiting = Deque<(Game, List<Move>)>()
  waiting.push_back((start, []))
  while waiting.pop_front() is some((game, so_far)) {
    for move in moves(game, may_pop) {
      next = after(game, move)
      if next.is_won() { return so_far + [move] }
      if seen.add(position(next)) { waiting.push_back((next, so_far + [move])) }
    }
  }

  none
}

// Visits each position that play can reach, with its moves and the games that they lead to.
pub fn visit_all(start: Game, visit: fn(Game, [(Move, Game)])) {
  var seen = Set.of([position(start)]), waiting: List<Game> = [start]
  while waiting.pop() is some(game) {
    allowed = if game.is_won() { List<Move>() } else { moves(game, may_pop: true) }
    played = allowed.map(move => (move, after(game, move)))
    visit(game, played)
    for (_, next) in played {
      if seen.add(position(next)) { waiting.push(next) }
    }
  }
}
