import ./chart

fn start(picture: Str) -> Game { Game.start(chart.parse(picture)) else panic("not a raft") }

const cove = """
  . . . W . .
   o . . . . ↙
  o o o . # .
   . . . . . .
  """

test "the picture shows the raft, the snail, the numbered rim and all that's around it" {
  expect draw(start(cove), has_color: false).lines() == [
    ` 1   2   !  \W/  !   .`,
    "",
    `  (A)  3   4!  !   .   *↙`,
    `  / \`,
    `(B)-@C@-(D)  5  ###  .`,
    "",
    `   6   7   8   .   .   .`,
  ]
}

test "color changes nothing else" {
  var colored = draw(start(cove), has_color: true)
  expect colored.contains("\u{1b}[1;35m@C@\u{1b}[0m")
  for ink in Ink.all { colored = colored.replace("\u{1b}[{ink.code}m", "") }
  expect colored.replace("\u{1b}[0m", "") == draw(start(cove), has_color: false)
}

test "the list has the free bubbles, and says where they would pop" {
  expect free_bubbles(start(cove)).lines() == [
    "Free to move:",
    "  A rolls to 3, or pops at 4",
    "  B rolls to 5-8, or pops at 4",
    "  D rolls to 1-3 6-7",
  ]
}

test "the list says so if nothing can move" {
  expect free_bubbles(start("o o o . ←")) == "No bubble is free to move."
}

expect ranges([1, 2, 3, 5, 7, 8]) == "1-3 5 7-8"
