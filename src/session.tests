import ./chart

fn playing(picture: Str) -> Session {
  game = Game.start(chart.parse(picture)) else panic("not a raft")
  Session { ..Session(1, has_color: false), game }
}

//  1   2   !  \W/  !   .
//    (A)  3   4!  !   .   *↙
//  (B)-@C@-(D)  5  ###  .
//     6   7   8   .   .   .
const cove = ". . . W . .\n o . . . . ↙\no o o . # .\n . . . . . ."

fn first_line(reply: Text?) -> Text { (reply else panic("it quit")).lines()[0] }

test "a refused move gets its reason, and changes nothing" {
  (line, reply) = each(
    ("c 3", "C can't go to 3: the raft would come apart without it."),
    ("c", "C can't move: the raft would come apart without it."),
    ("a 1", "A can't go to 1: it has no way there along the rim of the other bubbles."),
    ("a 5", "A can't go to 5: the weed would pop it on the way, at 4."),
    ("a 0", "There's no spot 0 on the rim."),
    ("a 9", "There's no spot 9 on the rim."),
    ("z 1", "There's no bubble Z."),
    ("jump", "I don't understand. Type a letter and a number, such as a 7, or type help."),
  )

  var session = playing(cove)
  expect session.answer(line) == reply
  expect session.scene() == playing(cove).scene()
}

test "the fourth bubble can pop, but the third can't" {
  var session = playing(cove)
  expect session.answer("a") == "A rolls to 3, or pops at 4."
  expect first_line(session.answer("a 4")) == "A rolls 2 cells, touches the weed and pops!"
  expect session.scene().contains("Moves: 1 (par 3)   Bubbles: 3 (needs 3)")
  expect session.answer("b 3")
    == "B can't go to 3: it would pop, and the snail needs 3 bubbles to float."
}

test "a bubble that's walled in says so" {
  expect playing("o o o . . ←").describe('A') == "A can't move: it has no room to roll."
}

test "waiting counts as a move, and nothing moves once the food is gone" {
  var session = playing("o o o . . . . ←")
  for _ in 0..3 {
    expect first_line(session.answer("wait")) == "The snail waits."
  }

  reply = session.answer("wait") else panic("it quit")
  expect reply.contains("The snail eats, and blows bubble D.")
  expect reply.contains("The snail is fed, in 4 moves. That's 1 over par.")
  expect first_line(session.answer(each("wait", "a 1", "a"))).starts_with("The snail has eaten all")
  expect session.game.moves == 4
}
