test "a chart has tiles, and names its bubbles and then its meals in reading order" {
  chart = parse("o ↘ #\n o . W")
  expect chart.sea.tiles.values() == [:water, :water, :rock, :water, :water, :weed]
  expect chart.bubbles.map(bubble => (bubble.name, bubble.cell.x, bubble.cell.y))
    == [('A', 0, 0), ('B', 1, 1)]
  expect chart.food == [Food { cell: Cell { x: 2, y: 0 }, heading: :southeast, bubble_name: 'C' }]
}

test "only the water that doesn't touch weed is safe" {
  sea = parse(". . #\n . . W").sea
  expect sea.tiles.keys().map(cell => sea.is_safe(cell)) == [true, true, false, true, false, false]
  expect not sea.is_safe(Cell { x: 0, y: 2 })
}

test "a slip in a chart is refused" {
  expect parse(". .\n. .") fails :out_of_line(Cell { x: 0, y: 1 })
  expect parse(". x") fails :unknown_symbol('x')
  expect parse("o ".repeat(27)) fails :too_large
  expect parse(". ".repeat(129)) fails :too_large
}
