import ./chart

// Returns the picture with an x wherever its first bubble can roll to.
fn reach(picture: Str) -> Text {
  start = chart.parse(picture)
  var rows = picture.lines().map(line => line.char_list())
  for route in routes(start.sea, start.bubbles[1..], start.bubbles[0].cell) {
    rows[route.end().y][route.end().x] = 'x'
  }

  rows.map(row => row.map(symbol => "{symbol}").join("")).join("\n")
}

test "in open water, a bubble rolls all the way around the others" {
  expect reach(". . . . .\n o o o . .\n. . . . .") == ". x x x .\n o o o x .\n. x x x ."
}

test "a bubble slides along a rock, but never through it" {
  expect reach("# . . . #\n o o o # .\n# # . . .") == "# x x x #\n o o o # .\n# # . . ."
}

test "a bubble gets no farther than the first cell that touches weed" {
  expect reach(". . W . .\n . . . . .\no o o o .") == ". . W . .\n x x . . .\no o o o ."
}

test "a bubble can't squeeze between two others" {
  // It can rest in the mouth of the hollow, but can't get inside.
  expect reach("o . o .\n o . o .\n. o o .") == "o x o .\n o . o .\n. o o ."
}

test "a route takes the shorter way around" {
  start = chart.parse(". . . . .\n o o o . .\n. . . . .")
  found = routes(start.sea, start.bubbles[1..], start.bubbles[0].cell)
  route = found.first_where(each => each.end() == Cell { x: 4, y: 2 }) else panic("no route")
  expect route.cells.map(cell => (cell.x, cell.y)) == [(1, 1), (2, 2), (4, 2)]
}
