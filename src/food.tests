import ./chart

// Returns the food as it is after each of several moves.
fn history(picture: Str, moves: Int) -> List<List<Food>> {
  start = chart.parse(picture)
  var food = copy start.food, seen = List<List<Food>>()
  for _ in 0..moves {
    drift(edit food, start.sea)
    seen.push(food)
  }

  seen
}

// Returns where the food is along its row after each move.
fn columns(picture: Str, moves: Int) -> List<List<Int>> {
  history(picture, moves).map(food => food.map(piece => Int(piece.cell.x) / 2))
}

// Returns each piece's x, y and heading after each move.
fn tracks(picture: Str, moves: Int) -> List<Text> {
  history(picture, moves).map(food => {
    food.map(piece => "{piece.cell.x},{piece.cell.y}{piece.heading.arrow}").join(" ")
  })
}

test "food spends a move turning at a rock, or at the edge of the chart" {
  expect columns("→ . . #", 7) == [[1], [2], [2], [1], [0], [0], [1]]
}

test "food turns before it touches weed" { expect columns("→ . . W", 3) == [[1], [1], [0]] }

test "two pieces of food never share a cell" {
  expect columns("→ . ←", 3) == [[1, 2], [1, 2], [0, 1]]
}

test "food goes the way that its arrow points, and comes back along the same line" {
  (arrow, track) = each(
    ("→", "5,1→ 5,1← 3,1←"),
    ("↘", "4,2↘ 4,2↖ 3,1↖"),
    ("↙", "2,2↙ 2,2↗ 3,1↗"),
    ("←", "1,1← 1,1→ 3,1→"),
    ("↖", "2,0↖ 2,0↘ 3,1↘"),
    ("↗", "4,0↗ 4,0↙ 3,1↙"),
  )

  expect tracks("# . . #\n . {arrow} .\n# . . #", 3).join(" ") == track
}

test "on a diagonal, food slips between two rocks, and turns at one that's ahead" {
  expect tracks(". ↘ #\n # . .\n. . # .", 4) == ["3,1↘", "3,1↖", "2,0↖", "2,0↘"]
}

test "on a diagonal, food turns before it touches weed that's off to one side" {
  expect tracks("↘ . .\n . . .\n. . W", 3) == ["1,1↘", "1,1↖", "0,0↖"]
}

test "where two pieces cross, the one that began first in reading order gets the cell" {
  expect tracks("↘ ↙\n . .\n. .", 2) == ["1,1↘ 2,0↗", "2,2↘ 2,0↙"]
}

test "a piece can follow one that has just moved, but not one that has yet to" {
  expect tracks(". .\n ↖ .\n. ↖", 1) == ["0,0↖ 1,1↖"]
  expect tracks("↘ .\n ↘ .\n. .", 1) == ["0,0↖ 2,2↘"]
}
