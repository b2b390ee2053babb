// Where one bubble can roll, around others that stay still.
import ./hex { Cell }
import ./raft { Bubble, covers }
import ./sea { Sea }

// The cells that a bubble passes through, from where it starts to where it stops.
pub data Route { cells: List<Cell> } where cells.size > 0

pub fn Route.end(self) -> Cell { @cells[@cells.size - 1] }

// A bubble rolls over a neighbor that touches both cells. With no such neighbor it would come
// adrift, and with two it would have to squeeze between them. Once it touches weed, it's gone.
fn can_roll(sea: Sea, others: [Bubble], from: Cell, to: Cell) -> Bool {
  claim result == is_fair_step(sea, others, from, to)

  from.touches(to)
    and sea.is_water(to)
    and not covers(others, to)
    and others.count(pivot => pivot.cell.touches(from) and pivot.cell.touches(to)) == 1
    and not sea.is_sharp(from)
}

// The bubble goes one cell into open water, holds on to the same neighbor all the way there, and
// doesn't squeeze between two others.
pub spec fn is_fair_step(sea: Sea, others: [Bubble], from: Cell, to: Cell) -> Bool {
  from.touches(to)
    and sea.tiles.get(to) == :water
    and not sea.is_sharp(from)
    and (every other in others { other.cell != to })
    and (any pivot in others { pivot.cell.touches(from) and pivot.cell.touches(to) })
    and not is_squeeze(others, from, to)
}

// Two bubbles flank the way between these cells.
spec fn is_squeeze(others: [Bubble], from: Cell, to: Cell) -> Bool {
  any j in 0..others.size {
    any i in 0..j {
      others[i].cell.touches(from)
        and others[i].cell.touches(to)
        and others[j].cell.touches(from)
        and others[j].cell.touches(to)
    }
  }
}

pub spec fn is_fair_route(sea: Sea, others: [Bubble], start: Cell, route: Route) -> Bool {
  route.cells[0] == start and every i in 1..route.cells.size {
    is_fair_step(sea, others, route.cells[i - 1], route.cells[i])
  }
}

// Returns a shortest route to each other cell that a bubble can roll to from `start`.
pub fn routes(sea: Sea, others: [Bubble], start: Cell) -> List<Route> {
  claim every route in result {
    is_fair_route(sea, others, start, route) and route.end() != start
  }

  var found: List<Route> = [Route { cells: [start] }], done: Size = 0
  while done < found.size {
    invariant every route in found { is_fair_route(sea, others, start, route) }

    so_far = copy found[done]
    for next in so_far.end().neighbors() {
      if can_roll(sea, others, so_far.end(), next) and not found.any(route => route.end() == next) {
        found.push(Route { cells: so_far.cells + [next] })
      }
    }

    done += 1
  }

  found.filter(route => route.end() != start)
}
