test "a cell has six neighbors, and fewer in the grid's corner" {
  expect Cell { x: 4, y: 2 }.neighbors().map(cell => (cell.x, cell.y))
    == [(6, 2), (5, 3), (3, 3), (2, 2), (3, 1), (5, 1)]
  expect Cell { x: 0, y: 0 }.neighbors().size == 2
}

test "touching goes both ways, and no cell touches itself" (a: Cell, b: Cell) {
  expect a.touches(b) == b.touches(a)
  expect not a.touches(a)
}

test "the opposite direction leads back" (cell: Cell, way: Direction) {
  if cell.toward(way) is some(next) { expect next.toward(way.opposite()) == cell }
}
