// Food, which drifts in a straight line and turns back at whatever is in its way.
import ./hex { Cell, Direction }
import ./sea { Sea }

// `bubble_name` is for the bubble that the snail blows after this meal.
pub data Food { cell: Cell, heading: Direction, bubble_name: Char }

// Food keeps clear of weed, so a meal's bubble is never popped as it's blown.
pub spec fn is_adrift(sea: Sea, food: [Food]) -> Bool {
  every piece in food { sea.is_safe(piece.cell) }
}

// No two pieces share a cell.
pub spec fn is_spread_out(food: [Food]) -> Bool {
  every j in 0..food.size {
    every i in 0..j { food[i].cell != food[j].cell }
  }
}

// One move's drift. Each piece finds those before it in their new cells, and the rest in their old.
pub spec fn is_drift(sea: Sea, before: [Food], after: [Food]) -> Bool {
  after.size == before.size and every i in 0..before.size { has_drifted(sea, before, after, i) }
}

// If the cell ahead is safe and empty, the piece goes there. If not, it stays and faces the other
// way.
spec fn has_drifted(sea: Sea, before: [Food], after: [Food], i: Size) -> Bool {
  if i >= before.size or i >= after.size { return false }
  (was, now) = (before[i], after[i])
  has_room = any cell: Cell {
    is_ahead(was, cell)
      and sea.tiles.get(cell) == :water
      and not sea.is_sharp(cell)
      and (every j in 0..i { after[j].cell != cell })
      and every j in i + 1..before.size { before[j].cell != cell }
  }

  now.bubble_name == was.bubble_name
    and if has_room {
      is_ahead(was, now.cell) and now.heading == was.heading
    } else {
      now.cell == was.cell
        and now.heading.dx == -was.heading.dx
        and now.heading.dy == -was.heading.dy
    }
}

spec fn is_ahead(piece: Food, cell: Cell) -> Bool {
  cell.x == piece.cell.x + piece.heading.dx and cell.y == piece.cell.y + piece.heading.dy
}

// Each piece in turn drifts one cell, or else turns around.
pub fn drift(edit food: List<Food>, sea: Sea) {
  claim is_drift(sea, old food, food)

  // Food never jumps, runs aground or lands on other food.
  claim food.size == old food.size and every i, piece in old food {
    food[i].cell == piece.cell or piece.cell.touches(food[i].cell)
  }

  claim if is_adrift(sea, old food) { is_adrift(sea, food) }
  claim if is_spread_out(old food) { is_spread_out(food) }

  for i in 0..food.size {
    invariant food.size == old food.size and every j in i..food.size { food[j] == (old food)[j] }
    invariant every j in 0..i { has_drifted(sea, old food, food, j) }

    if food[i].cell.toward(food[i].heading) is some(ahead) and is_clear(ahead, food, sea) {
      food[i].cell = ahead
    } else {
      food[i].heading = food[i].heading.opposite()
    }
  }
}

fn is_clear(cell: Cell, food: [Food], sea: Sea) -> Bool {
  sea.is_safe(cell) and not food.any(piece => piece.cell == cell)
}
