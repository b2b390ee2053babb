// A second reading of the rules, which shares no code with the game. It treats bubbles as discs of
// diameter 1 in the plane, and swings one about another a few degrees at a time.
import math { pi }
import random
import ./chart
import ./game { Game }
import ./hex { Cell }

data Point { x: F64, y: F64 }

fn center(cell: Cell) -> Point {
  Point { x: F64(cell.x) / 2.0, y: F64(cell.y) * (3.0).sqrt() / 2.0 }
}

fn distance(a: Point, b: Point) -> F64 { ((a.x - b.x).powi(2) + (a.y - b.y).powi(2)).sqrt() }

fn is_touching(a: Point, b: Point) -> Bool { distance(a, b) < 1.001 }

fn count_pieces(discs: [Point]) -> Int {
  var piece = List.filled_by(discs.size, i => i)
  for _ in discs {
    for i, a in discs {
      for j, b in discs {
        if is_touching(a, b) { piece[i] = min(piece[i], piece[j]) }
      }
    }
  }

  Set.of(piece).size
}

fn touches_weed(game: Game, disc: Point) -> Bool {
  game.sea.tiles.any((cell, tile) => tile == :weed and is_touching(center(cell), disc))
}

// Swings a disc a sixth of a turn about the pivot. Returns none if it bumps into another.
fn swing(from: Point, pivot: Point, sense: F64, others: [Point]) -> Point? {
  start = (from.y - pivot.y).atan2(from.x - pivot.x)
  var disc = from
  for step in 1..=4 {
    angle = start + sense * F64(step) * pi / 12.0
    disc = Point { x: pivot.x + angle.cos(), y: pivot.y + angle.sin() }
    if others.any(other => distance(other, disc) < 0.999) { return none }
  }

  disc
}

// Returns the cells that the rules let this bubble roll to, in reading order.
fn destinations(game: Game, index: Size) -> List<Cell> {
  home = game.raft.bubbles[index].cell
  others = game.raft.bubbles.filter(each => each.cell != home).map(each => center(each.cell))
  if count_pieces(others) != 1 { return [] }
  water = game.sea.tiles.filter((_, tile) => tile == :water).keys()
  var seen: List<Cell> = [home], waiting: List<Cell> = [home]
  while waiting.pop() is some(cell) {
    if touches_weed(game, center(cell)) { continue }
    for pivot in others.filter(other => is_touching(other, center(cell))) {
      for sense in [-1.0, 1.0] {
        disc = swing(center(cell), pivot, sense, others) else continue
        next = water.first_where(each => distance(center(each), disc) < 0.001) else continue
        if not seen.has(next) {
          seen.push(next)
          waiting.push(next)
        }
      }
    }
  }

  seen[1..].filter(cell => others.size >= 3 or not touches_weed(game, center(cell))).sorted()
}

// A small, crowded sea, with a line of bubbles across its middle row.
fn random_game(edit rng: random.Rng) -> Game {
  loop {
    length = 3 + rng.below(4)
    var picture = ""
    for row in 0..5 {
      if row % 2 == 1 { picture += " " }
      for column in 0..7 {
        symbols = "..........................####W→↘↙←↖↗".char_list()
        symbol = if row == 2 and column < length { 'o' } else { symbols[rng.below(symbols.size)] }
        picture += "{symbol} "
      }

      picture += "\n"
    }

    if Game.start(chart.parse(picture)) is some(game) { return game }
  }
}

fn listed(game: Game, index: Size) -> List<Cell> {
  game.routes(index).map(route => route.end()).sorted() catch _ { [] }
}

fn is_accepted(game: Game, index: Size, to: Cell) -> Bool {
  _ = game.plan(index, to) catch _ { return false }
  true
}

test "the moves that are listed and accepted are those that real discs could make" (seed: u64) {
  var rng = random.new(seed)
  var game = random_game(edit rng)
  for _ in 0..12 {
    index = rng.below(game.raft.bubbles.size)
    allowed = destinations(game, index)
    expect listed(game, index) == allowed
    expect game.sea.tiles.keys().filter(cell => is_accepted(game, index, cell)) == allowed

    before = copy game
    var pops = 0
    if rng.choice(allowed) is some(to) {
      _ = game.roll(index, to)
      if touches_weed(game, center(to)) { pops = 1 }
    } else {
      _ = game.wait()
    }

    discs = game.raft.bubbles.map(bubble => center(bubble.cell))
    expect count_pieces(discs) == 1
    expect discs.size == before.raft.bubbles.size - pops + before.food.size - game.food.size
    expect Set.of(game.raft.bubbles.map(bubble => bubble.name)).size == discs.size

    // No food is left touching the raft, or under it.
    expect not game.food.any(piece => discs.any(disc => is_touching(disc, center(piece.cell))))
  }
}
