import ./samples { start }

fn at(x: Int, y: Int) -> Cell { Cell { x, y } }

fn names(bubbles: [Bubble]) -> Text { bubbles.map(bubble => "{bubble.name}").sorted().join("") }

test "the tail rolls to the head in one move" {
  var game = start(". . . . .\n o o o . .")
  roll = game.roll(0, at(7, 1))
  expect roll.route.cells == [at(1, 1), at(2, 0), at(4, 0), at(6, 0), at(7, 1)]
  expect game.raft.bubbles.map(bubble => bubble.cell) == [at(3, 1), at(5, 1), at(7, 1)]
  expect game.moves == 1
}

test "a bubble that holds the raft together can't move, even to where it would rejoin it" {
  var game = start(". o .\n o . .\n. o .")
  expect game.roll(1, at(3, 1)) fails :would_split
  expect game.routes(1) fails :would_split
}

test "a ring holds together without any one of its bubbles" {
  game = start(". o o .\n o . o .\n. o o .")
  expect game.routes(each(0..6)).size > 0
}

test "a bubble in the middle of the raft is hemmed in" {
  expect start(". o o .\n o o o .\n. o o .").routes(3) fails :hemmed_in
}

test "a bubble can't stay put, land on another, leave the rim or pass a rock" {
  var game = start("# . . . #\n o o o # .\n# # . . .")
  expect game.roll(0, each(at(1, 1), at(3, 1), at(9, 1), at(7, 1), at(6, 2))) fails :no_way_there
  expect game.moves == 0
}

test "weed pops a bubble, until only three are left" {
  var game = start(". . W . .\n . . . . .\no o o o .")
  expect game.roll(0, at(3, 1)).is_popped
  expect names(game.raft.bubbles) == "BCD"
  expect game.roll(0, at(3, 1)) fails :too_few
  expect game.routes(0) fails :too_few
  expect game.moves == 1
}

test "a bubble isn't sent past weed, and the refusal says where it would pop" {
  expect start(". . W . .\n . . . . .\no o o o .").plan(0, at(8, 2)) fails :weed_on_the_way(
    at(3, 1)
  )
}

test "a bubble takes the long way around to miss the weed" {
  game = start(". . W . .\n . . . . .\no o o o .\n . . . . .")
  expect game.plan(0, at(7, 1)).cells
    == [at(0, 2), at(1, 3), at(3, 3), at(5, 3), at(7, 3), at(8, 2), at(7, 1)]
}

test "food that a roll reaches is eaten before it drifts away" {
  var game = start(". . . . . .\n o o o . → .")
  expect game.roll(0, at(7, 1)).meals == [Bubble { name: 'D', cell: at(9, 1) }]
  expect game.is_won()
}

test "food that drifts up to the raft is eaten, and so is food that the new bubble touches" {
  var game = start("o o o . ← ←")
  expect names(game.wait()) == "DE"
  expect game.is_won() and game.moves == 1
}

test "a meal that's about to arrive doesn't pay for a pop" {
  var game = start(". W . . .\n . . . . .\no o o . ←")
  expect game.roll(0, at(1, 1)) fails :too_few
  expect names(game.wait()) == "D"
  expect game.roll(0, at(1, 1)).is_popped
}

test "a game can't start with a bubble or food touching weed" {
  expect Game.start(chart.parse("o o o . ← W")) is none
  expect Game.start(chart.parse("o o o W")) is none
}

test "a game can't start with food on the rim, where a bubble could roll on top of it" {
  expect Game.start(chart.parse("o o o →\n . . .")) is none
}

test "a pop that would sink the snail says so, even if the bubble has other moves" {
  var game = start(". . W . .\n . . . . .\n. o o o .\n . . . . .")
  expect game.roll(0, at(3, 1)) fails :too_few
  expect game.routes(0).map(route => route.end()).sorted()
    == [at(7, 1), at(8, 2), at(3, 3), at(5, 3), at(7, 3)]
}

test "a game can't start with food under a bubble, or under other food" {
  var drawn = chart.parse("o o o . . ← ←")
  expect Game.start(drawn) is not none
  drawn.food[0].cell = each(at(2, 0), at(12, 0))
  expect Game.start(drawn) is none
}

test "the refusal names the weed that's on the way, and not nearer weed up a dead end" {
  game = start(". W . . .\n . . # . .\no o o o .\n . . . . .\n. . . W .")
  expect game.plan(0, at(1, 1)).cells.size == 2
  expect game.plan(0, at(8, 2)) fails :weed_on_the_way(at(5, 3))
}
