import ./solver

test "each level can be won in its par, and in no fewer moves" {
  set_time_limit(120s)
  puzzle = levels[each(0..levels.size)]
  expect solver.solve(puzzle.start())?.size == puzzle.par
}

test "the last three levels can't be won without a pop, and the others can be won in par" {
  set_time_limit(120s)
  number = each(1..=levels.size)
  moves = solver.solve(level(number).start(), may_pop: false)?.size
  expect moves == if number > levels.size - 3 { none } else { level(number).par }
}
