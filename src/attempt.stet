// One try at a level: its game, the moves that led there, and the count of its hints.
import ./game { Game, Roll }
import ./hex { Cell }
import ./levels { LevelNumber, level, levels }
import ./raft { Bubble }

pub type Attempt {
  pub readonly number: LevelNumber,
  pub readonly game: Game,
  pub readonly past: List<Game> = [],  // This has the game as it was before each move.
  pub readonly hints_used: Size = 0,

  // A hint has been counted since the last move was made or taken back.
  pub readonly is_hint_counted: Bool = false,
}
  // Every move that's counted can be taken back, and that lowers the count by one.
  claim @game.moves == @past.size and every moves, game in @past { game.moves == moves }

pub fn Attempt.new(number: LevelNumber, take game: Game) -> Attempt {
  proved require game.moves == 0

  Attempt { number, game }
}

pub fn Attempt.roll(edit self, index: Size, to: Cell) -> Roll {
  require index < @game.raft.bubbles.size

  var next = copy @game
  roll = next.roll(index, to)
  @record_move(next)
  roll
}

// Returns the bubbles that the snail blew.
pub fn Attempt.wait(edit self) -> List<Bubble> {
  var next = copy @game
  meals = next.wait()
  @record_move(next)
  meals
}

fn Attempt.record_move(edit self, take next: Game) {
  proved require next.moves == @game.moves + 1

  @past.push(replace(edit @game, next))
  @is_hint_counted = false
}

pub fn Attempt.take_back(edit self, moves: Size) {
  require 1 <= moves <= @past.size

  remaining = @past.size - moves
  @game = @past[remaining]
  @past.truncate(remaining)
  @is_hint_counted = false
}

// Asking again is free until a move is made or taken back.
pub fn Attempt.count_hint(edit self) {
  if not @is_hint_counted { @hints_used += 1 }
  @is_hint_counted = true
}

pub spec fn differ_only_in_hints(a: Attempt, b: Attempt) -> Bool {
  identical(a, Attempt { ..b, hints_used: a.hints_used, is_hint_counted: a.is_hint_counted })
}

// It has a move, and isn't won.
pub fn Attempt.is_under_way(self) -> Bool { not @past.is_empty() and not @game.is_won() }

pub fn Attempt.is_last_level(self) -> Bool { @number == levels.size }

// How far over par a win would be, if it took this many more moves.
pub fn Attempt.moves_over_par(self, more_moves: Int = 0) -> Int {
  @game.moves + more_moves - level(@number).par
}
