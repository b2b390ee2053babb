import ./chart

// Returns where the food is along its row after each of several moves.
fn columns(picture: Str, moves: Int) -> List<List<Int>> {
  start = chart.parse(picture)
  var food = copy start.food, seen = List<List<Int>>()
  for _ in 0..moves {
    drift(edit food, start.sea)
    seen.push(food.map(piece => Int(piece.cell.x) / 2))
  }

  seen
}

test "food spends a move turning at a rock, or at the edge of the chart" {
  expect columns("→ . . #", 7) == [[1], [2], [2], [1], [0], [0], [1]]
}

test "food turns before it touches weed" { expect columns("→ . . W", 3) == [[1], [1], [0]] }

test "two pieces of food never share a cell" {
  expect columns("→ . ←", 3) == [[1, 2], [1, 2], [0, 1]]
}
