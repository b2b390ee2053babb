import random
import ./levels { LevelNumber, level }
import ./model
import ./samples { cove, start }
import ./screen

test "the picture shows the raft, the snail, the numbered rim and all that's around it" {
  expect draw(start(cove), has_color: false).lines() == [
    ` 1   2   !  \W/  !   .`,
    "",
    `  (A)  3   4!  !   .   *↙`,
    `  / \`,
    `(B)-@C@-(D)  5  ###  .`,
    "",
    `   6   7   8   .   .   .`,
  ]
}

fn without_color(picture: Str) -> Text {
  var plain = picture.replace("\u{1b}[0m", "")
  for ink in Ink.all { plain = plain.replace("\u{1b}[{ink.code}m", "") }
  plain
}

test "color changes nothing else" {
  colored = draw(start(cove), has_color: true)
  expect colored.contains("\u{1b}[1;35m@C@\u{1b}[0m")
  expect without_color(colored) == draw(start(cove), has_color: false)
}

test "the list has the free bubbles, and says where they would pop" {
  expect free_bubbles(start(cove)).lines() == [
    "Free to move:",
    "  A rolls to 3, or pops at 4",
    "  B rolls to 5-8, or pops at 4",
    "  D rolls to 1-3 6-7",
  ]
}

test "the list says so if nothing can move" {
  expect free_bubbles(start("o o o . ←")) == "No bubble is free to move."
}

expect ranges([1, 2, 3, 5, 7, 8]) == "1-3 5 7-8"

// Plays at random, and reads the picture and the list before each move.
fn check_random_play(take game: Game, edit rng: random.Rng) {
  for _ in 0..12 {
    picture = draw(game, has_color: false)
    screen.check_picture(picture, game)
    screen.check_list(free_bubbles(game), picture, game)
    expect without_color(draw(game, has_color: true)) == picture

    index = rng.below(game.raft.bubbles.size)
    if rng.choice(model.destinations(game, index)) is some(to) {
      _ = game.roll(index, to)
    } else {
      _ = game.wait()
    }
  }
}

test "the picture and the list show the game all through random play, in a random sea" (seed: u64) {
  var rng = random.new(seed)
  check_random_play(model.random_game(edit rng), edit rng)
}

test "the picture and the list show the game all through random play, in a level" (
  number: LevelNumber,
  seed: u64,
) {
  var rng = random.new(seed)
  check_random_play(level(number).start(), edit rng)
}
