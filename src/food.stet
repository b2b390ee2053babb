// Food, which drifts in a straight line and turns back at whatever is in its way.
import ./hex { Cell, Direction }
import ./sea { Sea }

// `bubble_name` is for the bubble that the snail blows after this meal.
pub data Food { cell: Cell, heading: Direction, bubble_name: Char }

// Food keeps clear of weed, so a meal's bubble is never popped as it's blown.
pub spec fn is_adrift(sea: Sea, food: [Food]) -> Bool {
  every piece in food { sea.is_safe(piece.cell) }
}

// Each piece in turn drifts one cell, or else turns around.
pub fn drift(edit food: List<Food>, sea: Sea) {
  claim food.size == old food.size
  claim if is_adrift(sea, old food) { is_adrift(sea, food) }

  for i in 0..food.size {
    if food[i].cell.toward(food[i].heading) is some(ahead) and is_clear(ahead, food, sea) {
      food[i].cell = ahead
    } else {
      food[i].heading = food[i].heading.opposite()
    }
  }
}

fn is_clear(cell: Cell, food: [Food], sea: Sea) -> Bool {
  sea.is_safe(cell) and not food.any(piece => piece.cell == cell)
}
