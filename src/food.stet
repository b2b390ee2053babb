// Food, which drifts in a straight line and turns back at whatever is in its way.
import ./hex { Cell, Direction }
import ./sea { Sea }

// `bubble_name` is for the bubble that the snail blows after this meal.
pub data Food { cell: Cell, heading: Direction, bubble_name: Char }

// Each piece in turn drifts one cell, or else turns around. Food keeps clear of weed, so a meal's
// bubble is never popped as it's blown.
pub fn drift(edit food: List<Food>, sea: Sea) {
  claim food.size == old food.size

  for i in 0..food.size {
    if food[i].cell.toward(food[i].heading) is some(ahead) and is_clear(ahead, food, sea) {
      food[i].cell = ahead
    } else {
      food[i].heading = food[i].heading.opposite()
    }
  }
}

fn is_clear(cell: Cell, food: [Food], sea: Sea) -> Bool {
  sea.is_safe(cell) and not food.any(piece => piece.cell == cell)
}
