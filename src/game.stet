// The rules of a turn: a bubble rolls, weed may pop it, food drifts, and the snail eats.
import ./chart { Chart }
import ./food { Food }
import ./hex { Cell }
import ./meal { feed, is_feeding, is_laid_out, is_out_of_reach }
import ./raft { Bubble, Raft, covers, is_on_rim, is_one_piece, min_bubbles }
import ./rim { Route }
import ./sea { Sea }

pub type Game {
  pub readonly sea: Frozen<Sea>,
  pub readonly raft: Raft,
  pub readonly food: List<Food>,
  pub readonly moves: Size,
}
  claim is_laid_out(@sea, @raft.bubbles, @food)
  claim is_out_of_reach(@raft.bubbles, @food)

pub type Refusal =
  | would_split
  | hemmed_in
  | no_way_there
  | weed_on_the_way(Cell)  // This is where the bubble would pop.
  | too_few

// What happened in a roll. `meals` has the bubbles that the snail blew.
pub data Roll { route: Route, is_popped: Bool, meals: List<Bubble> }

// `index` is the bubble's place in the raft's list.
pub type Move = roll(index: Size, to: Cell) | wait

// A move, and the game as it would be after it.
pub data Outcome { move: Move, game: Game }

// Returns none unless the chart's bubbles make a raft, and they and the food are in safe water.
// Each piece of food needs a cell to itself, out of reach, or a bubble could end up on top of it.
pub fn Game.start(chart: Chart) -> Game? {
  claim if result is some(game) {
    identical(game.sea.tiles, chart.sea.tiles)
      and game.raft.bubbles == chart.bubbles
      and game.food == chart.food
      and game.moves == 0
  }

  if not chart.bubbles.all(bubble => chart.sea.is_safe(bubble.cell)) { return none }
  if not chart.food.all(piece => chart.sea.is_safe(piece.cell)) { return none }
  if chart.food.any(piece => is_on_rim(chart.bubbles, piece.cell)) { return none }
  if chart.food.any(piece => covers(chart.bubbles, piece.cell)) { return none }
  for j, piece in chart.food {
    if chart.food[..j].any(other => other.cell == piece.cell) { return none }
  }

  Game { sea: Frozen.of(chart.sea), raft: try Raft.of(chart.bubbles), food: chart.food, moves: 0 }
}

pub fn Game.is_won(self) -> Bool { @food.is_empty() }

// The rules allow this move: the other bubbles hold together, there's a fair way there along their
// rim, and the snail still floats if the bubble pops.
pub spec fn is_fair_move(sea: Sea, bubbles: [Bubble], index: Size, to: Cell) -> Bool {
  can_get_to(sea, bubbles, index, to) and not (sea.is_sharp(to) and bubbles.size - 1 < min_bubbles)
}

spec fn can_get_to(sea: Sea, bubbles: [Bubble], index: Size, to: Cell) -> Bool {
  index < bubbles.size
    and is_one_piece(bubbles.without(index))
    and rim.can_reach(sea, bubbles.without(index), bubbles[index].cell, to)
}

spec fn is_hemmed_in(sea: Sea, bubbles: [Bubble], index: Size) -> Bool {
  index < bubbles.size
    and is_one_piece(bubbles.without(index))
    and every to: Cell { not can_get_to(sea, bubbles, index, to) }
}

// Returns every route that this bubble is allowed to take, or fails with why there's none.
pub fn Game.routes(self, index: Size) -> List<Route> {
  require index < @raft.bubbles.size

  claim terminates
  claim never panics

  // Each fair move is listed once, and nothing else is.
  claim succeeds == any to: Cell { is_fair_move(@sea, @raft.bubbles, index, to) }
  claim if succeeds {
    rim.has_distinct_ends(result) and every to: Cell {
      rim.leads_to(result, to) == is_fair_move(@sea, @raft.bubbles, index, to)
    }
  }

  // The reason for having no move is the true one.
  claim (fails :would_split) == not is_one_piece(@raft.bubbles.without(index))
  claim (fails :hemmed_in) == is_hemmed_in(@sea, @raft.bubbles, index)
  claim succeeds or fails :would_split | :hemmed_in | :too_few

  allowed = @reach(index).filter(route => not @would_sink(route.end()))
  if allowed.is_empty() { fail Refusal.too_few }
  allowed
}

// Returns the route that this bubble would take, or fails with why it can't go there.
pub fn Game.plan(self, index: Size, to: Cell) -> Route {
  require index < @raft.bubbles.size

  route = @reach(index).first_where(each => each.end() == to) else fail @obstacle(index, to)
  if @would_sink(to) { fail Refusal.too_few }
  route
}

// Rolls a bubble along the rim, as one move.
pub fn Game.roll(edit self, index: Size, to: Cell) -> Roll {
  require index < @raft.bubbles.size

  claim terminates
  claim never panics except [count_move]

  // Every fair move is allowed, and no other.
  claim succeeds == is_fair_move(@sea, old @raft.bubbles, index, to)

  // A refusal costs nothing, and a move counts as one.
  claim if fails { identical(self, old self) } else { @moves == old @moves + 1 }
  claim identical(@sea, old @sea)

  // The raft is in one piece at each cell of the route. Between two cells, the bubble keeps hold of
  // a neighbor, and the others hold together without it.
  spec others = (old @raft.bubbles).without(index)
  spec rolling = (old @raft.bubbles)[index]
  claim if succeeds {
    is_one_piece(others)
      and rim.is_fair_route(@sea, others, rolling.cell, result.route)
      and result.route.end() == to
      and every cell in result.route.cells { is_one_piece(others + [Bubble { ..rolling, cell }]) }
  }

  claim if succeeds { rim.is_shortest(@sea, others, rolling.cell, result.route) }

  // It doesn't roll over any food.
  claim if succeeds {
    every piece in old @food { not result.route.cells.has(piece.cell) }
  }

  // The bubble pops if and only if it ends up touching weed. The others stay where they were, and
  // there's one new bubble for each piece of food that has gone.
  claim if succeeds {
    result.is_popped == @sea.is_sharp(to)
      and result.meals.size == old @food.size - @food.size
      and @raft.bubbles
        == if result.is_popped {
          others + result.meals
        } else {
          others + [Bubble { ..rolling, cell: to }] + result.meals
        }
  }

  // The food is fed to the raft as it is after the roll, so a bubble that pops eats nothing.
  claim if succeeds {
    is_feeding(
      @sea,
      if result.is_popped { others } else { others + [Bubble { ..rolling, cell: to }] },
      old @food,
      result.meals,
      @food,
    )
  }

  // A pop that would leave too few is refused, even if a meal would follow it.
  claim if @sea.is_sharp(to) and others.size < min_bubbles { fails }

  // Each reason is true whenever it's given, and the first three are given whenever they're true.
  claim (fails :would_split) == not is_one_piece(others)
  claim (fails :hemmed_in) == is_hemmed_in(@sea, old @raft.bubbles, index)
  claim (fails :too_few)
    == (can_get_to(@sea, old @raft.bubbles, index, to)
      and @sea.is_sharp(to)
      and others.size < min_bubbles)

  claim if fails :weed_on_the_way(cell) {
    rim.pops_on_the_way(@sea, others, rolling.cell, to, cell)
  }

  claim if fails :no_way_there { not rim.can_reach(@sea.blunted(), others, rolling.cell, to) }

  route = @plan(index, to)

  // At each cell of its route, the bubble touches the others.
  prove every cell in route.cells { is_one_piece(others + [Bubble { ..rolling, cell }]) } by {
    raft.stays_one_piece(others, Bubble { ..rolling, cell })
  }

  Roll { route, is_popped: @sea.is_sharp(to), meals: @land(index, to) }
}

// Finishes a roll that's known to be fair, and returns the bubbles that the snail blew.
fn Game.land(edit self, index: Size, to: Cell) -> List<Bubble> {
  proved require is_fair_move(@sea, @raft.bubbles, index, to)
  spec others = (old @raft.bubbles).without(index)
  spec landed = Bubble { ..(old @raft.bubbles)[index], cell: to }
  spec unfed = if (old @sea).is_sharp(to) { others } else { others + [landed] }
  claim @raft.bubbles == unfed + result and result.size == old @food.size - @food.size
  claim is_feeding(@sea, unfed, old @food, result, @food)
  claim @moves == old @moves + 1 and identical(@sea, old @sea)

  if @sea.is_sharp(to) { @raft.pop(index) } else { @raft.shift(index, to) }
  count_move(edit @moves)
  feed(edit @raft, edit @food, @sea)
}

// Lets one move go by, and returns the bubbles that the snail blew.
pub fn Game.wait(edit self) -> List<Bubble> {
  claim terminates
  claim never panics except [count_move]
  claim @moves == old @moves + 1 and identical(@sea, old @sea)
  claim @raft.bubbles == old @raft.bubbles + result
  claim result.size == old @food.size - @food.size
  claim is_feeding(@sea, old @raft.bubbles, old @food, result, @food)

  count_move(edit @moves)
  feed(edit @raft, edit @food, @sea)
}

// Tries every move. That's much quicker than a `roll` for each, which would find its route again.
pub fn Game.outcomes(self) -> List<Outcome> {
  // Every fair roll is tried, and no other.
  claim every index: Size, to: Cell {
    tries(result, :roll(index, to)) == is_fair_move(@sea, @raft.bubbles, index, to)
  }

  claim tries(result, :wait)

  var found = List<Outcome>()
  for index in 0..@raft.bubbles.size {
    invariant every i: Size, to: Cell {
      tries(found, :roll(i, to)) == (i < index and is_fair_move(@sea, @raft.bubbles, i, to))
    }

    routes = @routes(index) catch _ { continue }
    spec earlier = found
    for at, route in routes {
      invariant every i: Size, to: Cell {
        tries(found, :roll(i, to))
          == (tries(earlier, :roll(i, to)) or (i == index and rim.leads_to(routes[..at], to)))
      }

      var rolled = copy self
      _ = rolled.land(index, route.end())
      found.push(Outcome { move: :roll(index, route.end()), game: rolled })
    }
  }

  var waited = copy self
  _ = waited.wait()
  found.push(Outcome { move: :wait, game: waited })
  found
}

spec fn tries(outcomes: [Outcome], move: Move) -> Bool {
  any outcome in outcomes { outcome.move == move }
}

// This would overflow after 2^56 moves, which is the only way that a move can panic.
fn count_move(edit moves: Size) { moves += 1 }

// Returns the routes that the raft's shape and the sea allow.
fn Game.reach(self, index: Size) -> List<Route> {
  require index < @raft.bubbles.size

  others = @raft.others(index)
  if not raft.holds_together(others) { fail Refusal.would_split }
  found = rim.routes(@sea, others, @raft.bubbles[index].cell)
  if found.is_empty() { fail Refusal.hemmed_in }
  found
}

fn Game.would_sink(self, to: Cell) -> Bool {
  @sea.is_sharp(to) and @raft.bubbles.size <= min_bubbles
}

// Says why a bubble can't reach a cell, by trying again as if the weed were blunt.
fn Game.obstacle(self, index: Size, to: Cell) -> Refusal {
  require index < @raft.bubbles.size

  spec others = @raft.bubbles.without(index)
  spec start = @raft.bubbles[index].cell
  proved require not rim.can_reach(@sea, others, start, to)
  claim match result {
    :no_way_there => not rim.can_reach(@sea.blunted(), others, start, to)
    :weed_on_the_way(cell) => rim.pops_on_the_way(@sea, others, start, to, cell)
    else => false
  }

  found = rim.routes(@sea.blunted(), @raft.others(index), @raft.bubbles[index].cell)
  route = found.first_where(each => each.end() == to) else return :no_way_there

  // A route that met no weed would be fair in the real sea.
  prove route.cells.any(cell => @sea.is_sharp(cell)) by {
    if not route.cells.any(cell => @sea.is_sharp(cell)) {
      rim.fair_until_weed(@sea, others, start, route, route.cells.size - 1)
    }
  }

  at = route.cells.find_where(cell => @sea.is_sharp(cell)) else panic("only weed differs")
  proof rim.fair_until_weed(@sea, others, start, route, at)
  :weed_on_the_way(route.cells[at])
}
