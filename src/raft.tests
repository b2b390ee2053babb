fn bubbles_at(places: [(Int, Int)]) -> List<Bubble> {
  places.map(((x, y)) => Bubble { name: 'A', cell: Cell { x, y } })
}

test "a bent line and a ring hold together, in any order" {
  expect holds_together(bubbles_at([(0, 0), (3, 1), (2, 0)]))
  expect holds_together(bubbles_at([(1, 1), (5, 1), (2, 0), (4, 2), (4, 0), (2, 2)]))
}

test "two pairs are two pieces, though every bubble touches another" {
  expect not holds_together(bubbles_at([(0, 0), (2, 0), (6, 0), (8, 0)]))
}

test "a raft needs three bubbles, in one piece, with a cell each" {
  expect Raft.of(bubbles_at([(0, 0), (2, 0), (4, 0)])) is not none
  expect Raft.of(bubbles_at([(0, 0), (2, 0)])) is none
  expect Raft.of(bubbles_at([(0, 0), (2, 0), (6, 0)])) is none
  expect Raft.of(bubbles_at([(0, 0), (2, 0), (2, 0)])) is none
}
