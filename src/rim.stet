// Where one bubble can roll, around others that stay still.
import ./hex { Cell }
import ./raft { Bubble, covers }
import ./sea { Sea }

// The cells that a bubble passes through, from where it starts to where it stops.
pub data Route { cells: List<Cell> } where cells.size > 0

pub fn Route.end(self) -> Cell {
  // Every claim about where a bubble can go relies on this.
  claim result == @cells.last()

  @cells[@cells.size - 1]
}

// A bubble rolls over a neighbor that touches both cells. With no such neighbor it would come
// adrift, and with two it would have to squeeze between them. Once it touches weed, it's gone.
fn can_roll(sea: Sea, others: [Bubble], from: Cell, to: Cell) -> Bool {
  claim result == is_fair_step(sea, others, from, to)

  from.touches(to)
    and sea.is_water(to)
    and not covers(others, to)
    and others.count(pivot => pivot.cell.touches(from) and pivot.cell.touches(to)) == 1
    and not sea.is_sharp(from)
}

// The bubble goes one cell into open water, holds on to the same neighbor all the way there, and
// doesn't squeeze between two others.
pub spec fn is_fair_step(sea: Sea, others: [Bubble], from: Cell, to: Cell) -> Bool {
  from.touches(to)
    and sea.tiles.get(to) == :water
    and not sea.is_sharp(from)
    and (every other in others { other.cell != to })
    and (any pivot in others { pivot.cell.touches(from) and pivot.cell.touches(to) })
    and not is_squeeze(others, from, to)
}

// Two bubbles flank the way between these cells.
spec fn is_squeeze(others: [Bubble], from: Cell, to: Cell) -> Bool {
  any j in 0..others.size {
    any i in 0..j {
      others[i].cell.touches(from)
        and others[i].cell.touches(to)
        and others[j].cell.touches(from)
        and others[j].cell.touches(to)
    }
  }
}

pub spec fn is_fair_route(sea: Sea, others: [Bubble], start: Cell, route: Route) -> Bool {
  route.cells[0] == start and every i in 1..route.cells.size {
    is_fair_step(sea, others, route.cells[i - 1], route.cells[i])
  }
}

// Some fair route, however long, leads from `start` to this other cell.
pub spec fn can_reach(sea: Sea, others: [Bubble], start: Cell, to: Cell) -> Bool {
  to != start and any route: Route {
    is_fair_route(sea, others, start, route) and route.end() == to
  }
}

// But for the weed, a shortest way to `to` would go through `cell`, which is the first on it to
// touch any. The way has to be shortest, since a route that doubles back can take in any cell.
pub spec fn pops_on_the_way(sea: Sea, others: [Bubble], start: Cell, to: Cell, cell: Cell) -> Bool {
  sea.is_sharp(cell) and can_reach(sea, others, start, cell) and any route: Route {
    is_fair_route(sea.blunted(), others, start, route)
      and is_shortest(sea.blunted(), others, start, route)
      and route.end() == to
      and route.cells.first_where(each => sea.is_sharp(each)) == cell
  }
}

// No fair route gets to the same cell in fewer steps.
pub spec fn is_shortest(sea: Sea, others: [Bubble], start: Cell, route: Route) -> Bool {
  every other: Route {
    if is_fair_route(sea, others, start, other) and other.end() == route.end() {
      route.cells.size <= other.cells.size
    }
  }
}

// Returns a shortest route to each other cell that a bubble can roll to from `start`.
pub fn routes(sea: Sea, others: [Bubble], start: Cell) -> List<Route> {
  claim every route in result {
    is_fair_route(sea, others, start, route) and is_shortest(sea, others, start, route)
  }

  claim every to: Cell { leads_to(result, to) == can_reach(sea, others, start, to) }
  claim has_distinct_ends(result)

  var found: List<Route> = [Route { cells: [start] }], done: Size = 0
  while done < found.size {
    decreases 256 * 256 - done
    invariant every route in found { is_fair_route(sea, others, start, route) }
    invariant found.size > 0 and found[0].cells == [start] and has_distinct_ends(found)
    invariant done <= found.size
      and every i in 0..done { is_explored(sea, others, found, found[i]) }
    invariant is_shortest_first(found)
    invariant if done < found.size {
      every route in found { route.cells.size <= found[done].cells.size + 1 }
    }

    // No two routes end in the same cell, so there are no more of them than the grid has cells.
    proof pigeonhole_in_range(found, route => 256 * route.end().y + route.end().x, 0, 256 * 256)

    so_far = copy found[done]
    for at, next in so_far.end().neighbors() {
      invariant every route in found { is_fair_route(sea, others, start, route) }
      invariant every route in found { route.cells.size <= so_far.cells.size + 1 }
      invariant every cell in so_far.end().neighbors()[..at] {
        if is_fair_step(sea, others, so_far.end(), cell) { leads_to(found, cell) }
      }

      if can_roll(sea, others, so_far.end(), next) and not found.any(route => route.end() == next) {
        found.push(Route { cells: so_far.cells + [next] })
      }
    }

    prove is_explored(sea, others, found, so_far)
    done += 1
  }

  prove every other: Route {
    if is_fair_route(sea, others, start, other) {
      leads_within(found, other.end(), other.cells.size)
    }
  } by {
    misses_nothing(sea, others, start, found, other, other.cells.size - 1)
  }

  found.filter(route => route.end() != start)
}

pub spec fn leads_to(found: [Route], to: Cell) -> Bool {
  any route in found { route.end() == to }
}

pub spec fn has_distinct_ends(found: [Route]) -> Bool {
  every j in 0..found.size {
    every i in 0..j { found[i].end() != found[j].end() }
  }
}

spec fn leads_within(found: [Route], to: Cell, max_cells: Int) -> Bool {
  any route in found { route.end() == to and route.cells.size <= max_cells }
}

spec fn is_shortest_first(found: [Route]) -> Bool {
  every j in 0..found.size {
    every i in 0..j { found[i].cells.size <= found[j].cells.size }
  }
}

// Each cell that's one fair step past this route has been found, by a route no longer than that.
spec fn is_explored(sea: Sea, others: [Bubble], found: [Route], route: Route) -> Bool {
  every next: Cell {
    if is_fair_step(sea, others, route.end(), next) {
      leads_within(found, next, route.cells.size + 1)
    }
  }
}

// Once every route that was found has been explored, the search has kept up with any fair route,
// cell by cell.
proof fn misses_nothing(
  sea: Sea,
  others: [Bubble],
  start: Cell,
  found: [Route],
  other: Route,
  at: Int,
) {
  require leads_within(found, start, 1),
    every route in found { is_explored(sea, others, found, route) }
  require is_fair_route(sea, others, start, other), 0 <= at < other.cells.size
  claim leads_within(found, other.cells[at], at + 1)

  if at > 0 { misses_nothing(sea, others, start, found, other, at - 1) }
}

// A route that ignores the weed is fair in the real sea too, as far as the first cell that touches
// any.
pub proof fn fair_until_weed(sea: Sea, others: [Bubble], start: Cell, route: Route, last: Size) {
  require is_fair_route(sea.blunted(), others, start, route), last < route.cells.size
  require every i in 0..last { not sea.is_sharp(route.cells[i]) }
  claim route.cells[last] == start or can_reach(sea, others, start, route.cells[last])

  prove is_fair_route(sea, others, start, Route { cells: route.cells[..last + 1] })
}
