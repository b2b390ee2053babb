// A second reading of the rules, which shares no code with the game. It treats bubbles as discs of
// diameter 1 in the plane, and swings one about another a few degrees at a time. Its food sails on
// a compass bearing.
import math { pi }
import random
import ./chart
import ./game { Game }
import ./hex { Cell }
import ./raft { Bubble }

pub data Point { x: F64, y: F64 }

pub fn center(cell: Cell) -> Point {
  Point { x: F64(cell.x) / 2.0, y: F64(cell.y) * (3.0).sqrt() / 2.0 }
}

pub fn distance(a: Point, b: Point) -> F64 { ((a.x - b.x).powi(2) + (a.y - b.y).powi(2)).sqrt() }

pub fn is_touching(a: Point, b: Point) -> Bool { distance(a, b) < 1.001 }

fn count_pieces(discs: [Point]) -> Int {
  var piece = List.filled_by(discs.size, i => i)
  for _ in discs {
    for i, a in discs {
      for j, b in discs {
        if is_touching(a, b) { piece[i] = min(piece[i], piece[j]) }
      }
    }
  }

  Set.of(piece).size
}

pub fn touches_weed(game: Game, disc: Point) -> Bool {
  game.sea.tiles.any((cell, tile) => tile == :weed and is_touching(center(cell), disc))
}

// Swings a disc a sixth of a turn about the pivot. Returns none if it bumps into another.
fn swing(from: Point, pivot: Point, sense: F64, others: [Point]) -> Point? {
  start = (from.y - pivot.y).atan2(from.x - pivot.x)
  var disc = from
  for step in 1..=4 {
    angle = start + sense * F64(step) * pi / 12.0
    disc = Point { x: pivot.x + angle.cos(), y: pivot.y + angle.sin() }
    if others.any(other => distance(other, disc) < 0.999) { return none }
  }

  disc
}

// Returns the cells that the rules let this bubble roll to, in reading order.
pub fn destinations(game: Game, index: Size) -> List<Cell> {
  home = game.raft.bubbles[index].cell
  others = game.raft.bubbles.filter(each => each.cell != home).map(each => center(each.cell))
  if count_pieces(others) != 1 { return [] }
  water = game.sea.tiles.filter((_, tile) => tile == :water).keys()
  var seen: List<Cell> = [home], waiting: List<Cell> = [home]
  while waiting.pop() is some(cell) {
    if touches_weed(game, center(cell)) { continue }
    for pivot in others.filter(other => is_touching(other, center(cell))) {
      for sense in [-1.0, 1.0] {
        disc = swing(center(cell), pivot, sense, others) else continue
        next = water.first_where(each => distance(center(each), disc) < 0.001) else continue
        if not seen.has(next) {
          seen.push(next)
          waiting.push(next)
        }
      }
    }
  }

  seen[1..].filter(cell => others.size >= 3 or not touches_weed(game, center(cell))).sorted()
}

// A bubble, or a piece of food on a bearing that's counted in sixths of a turn, clockwise from
// east.
data Disc { name: Char, at: Point, bearing: Int = 0 }

// All that's afloat, as the model has it.
data Afloat { bubbles: List<Disc>, food: List<Disc> }

const compass = "→↘↙←↖↗".char_list()

fn afloat(game: Game) -> Afloat {
  Afloat {
    bubbles: game.raft.bubbles.map(each => Disc { name: each.name, at: center(each.cell) }),
    food: game.food.map(piece => {
      bearing = compass.find(piece.heading.arrow) else panic("not an arrow")
      Disc { name: piece.bubble_name, at: center(piece.cell), bearing }
    }),
  }
}

// Says where everything is, closely enough to tell any two cells apart. Adding 1 avoids a -0.0.
fn Afloat.text(self) -> Text { "bubbles {describe(@bubbles)}, food {describe(@food)}" }

fn describe(discs: [Disc]) -> Text {
  discs
    .map(
      each => "{each.name} {(each.at.x + 1.0).to_fixed(1)} {(each.at.y + 1.0).to_fixed(1)} {each.bearing}"
    )
    .sorted()
    .join("; ")
}

// Turns the food that touches the raft into bubbles, in waves.
fn Afloat.eat(edit self) {
  loop {
    wave = @food.filter(piece => @bubbles.any(bubble => is_touching(bubble.at, piece.at)))
    if wave.is_empty() { return }
    @food.retain(piece => not wave.any(eaten => eaten.name == piece.name))
    @bubbles += wave.map(piece => Disc { ..piece, bearing: 0 })
  }
}

// Only the sea is read from `game`. Names were given out in reading order, so they set the turns.
fn Afloat.drift(edit self, game: Game) {
  @food.sort_by(piece => piece.name)
  for i in 0..@food.size {
    angle = F64(@food[i].bearing) * pi / 3.0
    ahead = Point { x: @food[i].at.x + angle.cos(), y: @food[i].at.y + angle.sin() }
    is_open = game.sea.tiles.any(
      (cell, tile) => tile == :water and distance(center(cell), ahead) < 0.001
    )
      and not touches_weed(game, ahead)
      and @food.all(piece => distance(piece.at, ahead) > 0.999)
    if is_open { @food[i].at = ahead } else { @food[i].bearing = (@food[i].bearing + 3) % 6 }
  }
}

// A small, crowded sea, with a line of bubbles across its middle row.
pub fn random_game(edit rng: random.Rng) -> Game {
  loop {
    length = 3 + rng.below(4)
    var picture = ""
    for row in 0..5 {
      if row % 2 == 1 { picture += " " }
      for column in 0..7 {
        symbols = "..........................####W→↘↙←↖↗".char_list()
        symbol = if row == 2 and column < length { 'o' } else { symbols[rng.below(symbols.size)] }
        picture += "{symbol} "
      }

      picture += "\n"
    }

    if Game.start(chart.parse(picture)) is some(game) { return game }
  }
}

fn listed(game: Game, index: Size) -> List<Cell> {
  game.routes(index).map(route => route.end()).sorted() catch _ { [] }
}

fn is_accepted(game: Game, index: Size, to: Cell) -> Bool {
  _ = game.plan(index, to) catch _ { return false }
  true
}

test "the moves that are listed and accepted are those that real discs could make" (seed: u64) {
  var rng = random.new(seed)
  var game = random_game(edit rng)
  for _ in 0..12 {
    index = rng.below(game.raft.bubbles.size)
    allowed = destinations(game, index)
    expect listed(game, index) == allowed
    expect game.sea.tiles.keys().filter(cell => is_accepted(game, index, cell)) == allowed

    before = copy game
    var pops = 0
    if rng.choice(allowed) is some(to) {
      _ = game.roll(index, to)
      if touches_weed(game, center(to)) { pops = 1 }
    } else {
      _ = game.wait()
    }

    discs = game.raft.bubbles.map(bubble => center(bubble.cell))
    expect count_pieces(discs) == 1
    expect discs.size == before.raft.bubbles.size - pops + before.food.size - game.food.size
    expect Set.of(game.raft.bubbles.map(bubble => bubble.name)).size == discs.size

    // No food is left touching the raft, or under it.
    expect not game.food.any(piece => discs.any(disc => is_touching(disc, center(piece.cell))))
  }
}

// The model sees the bubbles and the food only at the start, and keeps track of them from there.
test "the food drifts and is eaten as the model's is, move after move" (seed: u64) {
  var rng = random.new(seed)
  var game = random_game(edit rng)
  var model = afloat(game)
  for _ in 0..24 {
    index = rng.below(game.raft.bubbles.size)
    name = game.raft.bubbles[index].name
    var meals = List<Bubble>()
    if rng.below(4) > 0 and rng.choice(listed(game, index)) is some(to) {
      meals = game.roll(index, to).meals
      model.bubbles.retain(bubble => bubble.name != name)
      if not touches_weed(game, center(to)) { model.bubbles.push(Disc { name, at: center(to) }) }
    } else {
      meals = game.wait()
    }

    unfed = model.bubbles.size
    model.eat()
    model.drift(game)
    model.eat()
    expect afloat(game).text() == model.text()
    expect meals.map(bubble => bubble.name).sorted()
      == model.bubbles[unfed..].map(bubble => bubble.name).sorted()
  }
}

test "there's an outcome for each move that discs could make, and it's what that move does" (
  seed: u64,
) {
  var rng = random.new(seed)
  var game = random_game(edit rng)
  for _ in 0..6 {
    var rolls = List<(Size, Cell)>(), allowed = List<(Size, Cell)>()
    for index in 0..game.raft.bubbles.size {
      for to in destinations(game, index) { allowed.push((index, to)) }
    }

    outcomes = game.outcomes()
    for outcome in outcomes {
      var played = copy game
      match outcome.move {
        :wait => _ = played.wait()
        :roll(index, to) => {
          _ = played.roll(index, to)
          rolls.push((index, to))
        }
      }

      expect outcome.game == played
    }

    expect rolls.sorted() == allowed and outcomes.size == allowed.size + 1
    game = outcomes[rng.below(outcomes.size)].game
  }
}
