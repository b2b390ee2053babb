// Types lines into a session, and reads the replies. The tests are grouped by rule.
import random
import ./model
import ./play
import ./samples { cove }
import ./screen
import ./solver

// The session keeps the level's own atlas, so it gives no help in another sea.
fn starting_from(number: LevelNumber, game: Game) -> Session {
  Session { ..Session(number, has_color: false), current: Attempt(number, game) }
}

fn playing(picture: Str, number: LevelNumber = 1) -> Session {
  starting_from(number, samples.start(picture))
}

// The level's sea is swapped for one that's won in a single wait.
fn won(number: LevelNumber) -> Session {
  var session = playing("o o o . ←", number)
  _ = session.say("wait")
  session
}

// Types each of the lines, which have semicolons between them, and returns the last reply.
fn Session.say(edit self, lines: Str) -> Text {
  var reply = ""
  for line in lines.split_text("; ") { reply = @answer(line) else panic("it quit") }
  reply
}

fn first_line(reply: Str) -> Text { reply.lines()[0] }

// What a reply says has happened, above its picture.
fn event_in(reply: Str) -> Text { reply.cut_text("\n\n").0 }

fn warning_of(moves: Str) -> Text {
  "This level can't be won from here. Type rescue to take back {moves}."
}

fn welcome_back(number: Int, scene: Str) -> Text {
  "You're back in level {number}, where you left off.\n\n{scene}"
}

// How a win at par ends, on any level but the last. `hints` is the line that counts them, if any.
fn win_at_par(hints: Str) -> Text {
  "It can't be done in fewer!\n{hints}Type next to go on, or restart to try again."
}

// ---- Rolls and waits ----

test "a refused move gets its reason, and changes nothing" {
  (line, reply) = each(
    ("c 3", "C can't go to 3: the raft would come apart without it."),
    ("c", "C can't move: the raft would come apart without it."),
    ("a 1", "A can't go to 1: it has no way there along the rim of the other bubbles."),
    ("a 5", "A can't go to 5: the weed would pop it on the way, at 4."),
    ("a 0", "There's no spot 0 on the rim."),
    ("a 9", "There's no spot 9 on the rim."),
    ("z 1", "There's no bubble Z."),
    ("jump", "I don't understand. Type a letter and a number, such as a 7, or type help."),
  )

  var session = playing(cove)
  expect session.say(line) == reply
  expect session.scene() == playing(cove).scene()
}

test "each reason is given in the levels too, for a roll and for a lone letter" {
  (lines, reply) = each(
    ("a 4; c 1", "C can't go to 1: the raft would come apart without it."),
    ("a 4; c 1; c", "C can't move: the raft would come apart without it."),
    ("a 4; c 1; c; a", "A rolls to 3-4 6-10."),
    ("a 3; c 1; b 1; c 1", "C can't go to 1: it has no room to roll."),
    ("a 3; c 1; b 1; c", "C can't move: it has no room to roll."),
    ("level 3; a 3; c 2", "C can't go to 2: it would pop, and the snail needs 3 bubbles to float."),
    ("level 3; a 3; c 2; c 4; b 2", "B can't go to 2: the weed would pop it on the way, at 4."),
    ("level 5; c 2; a", "A can't move: it would pop, and the snail needs 3 bubbles to float."),
  )

  var session = Session(1, has_color: false)
  expect session.say(lines) == reply
}

test "a bubble that's walled in says so" {
  var session = playing("o o o . . ←")
  expect session.say("a") == "A can't move: it has no room to roll."
}

test "the fourth bubble can pop, but the third can't" {
  var session = playing(cove)
  expect session.say("a") == "A rolls to 3, or pops at 4."
  expect first_line(session.say("a 4")) == "A rolls 2 cells, touches the weed and pops!"
  expect session.scene().contains("Moves: 1 (par 3)   Bubbles: 3 (needs 3)")
  expect session.say("b 3")
    == "B can't go to 3: it would pop, and the snail needs 3 bubbles to float."
}

test "a bubble eats where it stops, and not as it rolls past" {
  var session = Session(7, has_color: false)
  past = session.say("a 4")
  expect past.starts_with("A rolls 4 cells.\n\n") and past.contains("Food left: 4")
  expect session.say("undo; a 5")
    .starts_with("A rolls 3 cells.\nThe snail eats, and blows bubble E.\n\n")
}

test "a move tells of its pop and of each meal, and undo takes them all back" {
  (lines, roll, event) = each(
    (
      "a 4; b 3; c 5",
      "a 3",
      "A rolls 2 cells, touches the weed and pops!\nThe snail eats, and blows bubble F.",
    ),
    (
      "a 4; a 4; b 3",
      "c 5",
      "C rolls 4 cells.\nThe snail eats, and blows bubble E.\nThe snail eats, and blows bubble F.",
    ),
  )

  var session = Session(6, has_color: false)
  earlier = session.say("{lines}; look")
  expect event_in(session.say(roll)) == event
  expect session.say("undo") == "The move is taken back.\n\n{earlier}"
}

type Letter = u8 where 'A' <= it <= 'H'
type Spot = Int where 0 <= it <= 14

test "a typed roll is accepted just if the list offered it" (
  number: LevelNumber,
  tries: List<(Letter, Spot)>,
) {
  var session = Session(number, has_color: false)
  for (letter, spot) in tries {
    offer = session.scene().lines().first_where(line => line.starts_with("  {Char(letter)} "))
    is_offered = screen.listed_spots(offer else "").any(((listed, _)) => listed == spot)
    moves = session.current.game.moves
    _ = session.say("{Char(letter)} {spot}")
    expect session.current.game.moves == if is_offered { moves + 1 } else { moves }
  }
}

// ---- Winning ----

test "waiting counts as a move, and nothing moves once the food is gone" {
  var session = playing("o o o . . . . ←")
  for _ in 0..3 { expect first_line(session.say("wait")) == "The snail waits." }

  reply = session.say("wait")
  expect reply.contains("The snail eats, and blows bubble D.")
  expect reply.contains("The snail is fed, in 4 moves. That's 1 over par.")
  expect first_line(session.say(each("wait", "a 1", "a", "hint", "hint a", "hint q", "rescue")))
    .starts_with("The snail has eaten all")
  expect session.current.game.moves == 4
}

test "a wait can win, and undo takes the win back" {
  var session = Session(1, has_color: false)
  earlier = session.say("a 4; a 7; a 9; a 5; b 4; c 5; a 5; look")
  reply = session.say("wait")
  expect event_in(reply) == "The snail waits.\nThe snail eats, and blows bubble D."
  expect reply.ends_with(
    "The snail is fed, in 8 moves. That's 5 over par.\nType next to go on, or restart to try again."
  )

  expect session.say(each("wait", "a"))
    == "The snail has eaten all the food here. Try next, undo or restart."
  expect session.say("undo") == "The move is taken back.\n\n{earlier}"
}

test "the last level ends in the sunset" {
  var session = Session(7, has_color: false)
  _ = session.say("a 2; b 3; c 4; a 7; b 5; c 4; a 4; wait; f 3; d 2; a 3")
  expect session.say("c 3; b 5; a 3; b 6; e 8; b 7; a 7; c 6; b 6; a 8; c 7").lines().last_items(3)
    == [
      "Moves: 22 (par 22)   Bubbles: 4 (needs 3)   Food left: 0",
      "The snail is fed, in 22 moves. It can't be done in fewer!",
      "That was the last level. The snail drifts off into the sunset.",
    ]
  expect session.say("a 1") == "The snail has eaten all the food here. Try levels, undo or restart."
  expect session.say("next") == "This is the last level. Type levels to choose another."
}

test "once the last level is won, the player isn't sent on to the next" {
  var session = won(levels.size)
  expect session.say(each("wait", "a 1", "a", "hint", "hint a", "hint q", "rescue"))
    == "The snail has eaten all the food here. Try levels, undo or restart."
}

test "typing the solver's moves wins each level in par, on lines that fit in 80 columns" {
  set_time_limit(120s)
  var session = Session(each(1..=levels.size), has_color: false)
  var transcript = "{session.greeting()}\n{wording.help}\n"
  for move in solver.solve(session.current.game) else panic("it can't be won") {
    game = session.current.game
    line = match move {
      :wait => "wait"
      :roll(index, to) => "{game.raft.bubbles[index].name} {view.spot_number(view.spots(game), to)}"
    }

    transcript += "{session.say(line)}\n"
  }

  expect transcript.contains("It can't be done in fewer!")
  expect transcript.lines().all(line => line.char_count() <= 80)
}

// ---- Choosing a level ----

test "a level starts afresh, with no moves" {
  (line, heading) = each(
    ("restart", "Level 2 of 7: The Strait"),
    ("next", "Level 3 of 7: Sawgrass"),
    ("level 7", "Level 7 of 7: The Long Voyage"),
  )

  var session = Session(2, has_color: false)
  _ = session.say("wait")
  expect first_line(session.say(line)) == heading
  expect session.current.game.moves == 0 and session.current.past.is_empty()
}

test "color stays on, or off, when a level starts afresh" {
  has_color = each(false, true)
  var session = Session(2, has_color)
  reply = session.say(each("restart", "next", "level 7"))
  expect reply.contains("\u{1b}") == has_color
}

test "there are no levels but those that are listed" {
  var session = Session(7, has_color: false)
  expect first_line(session.say("levels")) == "  level 1  Open Water (par 3)"
  expect session.say(each("level 0", "level 8")) == "The levels go from 1 to 7."
  expect session.say("next") == "This is the last level. Type levels to choose another."
}

test "levels lists each level with its par, and so does level by itself" {
  var session = Session(1, has_color: false)
  expect session.say(each("levels", "level")).lines() == [
    "  level 1  Open Water (par 3)",
    "  level 2  The Strait (par 9)",
    "  level 3  Sawgrass (par 12)",
    "  level 4  The Reef (par 14)",
    "  level 5  Traveling Light (par 13)",
    "  level 6  The Needle's Eye (par 14)",
    "  level 7  The Long Voyage (par 22)",
  ]
}

// ---- Undo ----

test "undo takes back a pop, a wait and the count, and skips refused moves" {
  var session = playing(cove)
  start = session.scene()
  _ = session.say("a 4")
  popped = session.scene()
  _ = session.say("wait; c 1; undo")
  expect session.scene() == popped
  _ = session.say("undo")
  expect session.scene() == start
  expect session.say("undo") == "There's no move to take back."
}

// ---- Bringing back a game that was left ----

test "undo brings back a game that was left, once, and then takes back its moves" {
  var session = Session(1, has_color: false)
  start = session.scene()
  left = session.say("a 6; look")
  _ = session.say(each("restart", "next", "level 3", "level 1", "next; next"))
  _ = session.say(
    each("look", "hint; hint b; level 9; a 99; a 1; a; jump; rescue; help; levels; restart")
  )
  expect session.say("undo") == welcome_back(1, left)
  expect session.say("undo") == "The move is taken back.\n\n{start}"
  expect session.say(each("undo", "next; undo")) == "There's no move to take back."
}

test "of two games that were left, only the later comes back" {
  var session = Session(1, has_color: false)
  start = session.say("a 6; level 2; look")
  left = session.say("a 4; look")
  expect session.say("level 4; undo") == welcome_back(2, left)
  expect session.say("undo") == "The move is taken back.\n\n{start}"
  expect session.say("undo") == "There's no move to take back."
}

test "a lost game comes back with its warning, and can then be rescued" {
  var session = Session(7, has_color: false)
  start = session.scene()
  left = session.say("wait; a 2; look")
  expect left.ends_with(warning_of("2 moves"))
  expect session.say("restart; rescue") == "This level can still be won."
  expect session.say("next; undo") == welcome_back(7, left)
  expect session.say("level 3; undo") == welcome_back(7, left)
  expect session.say("rescue") == "2 moves are taken back.\n\n{start}"
  expect session.say("undo") == "There's no move to take back."
}

test "a game doesn't come back if it had no move or was won, or after another move" {
  lines = each(
    "hint; next",
    "a 6; undo; restart",
    "a 6; b 6; c 6; next",
    "a 6; level 2; wait; undo",
    "level 2; a 4; restart; a 4; undo",
    "a 6; next; wait; undo; restart",
    "a 3; restart; a 6; b 6; c 6; next",
  )

  var session = Session(1, has_color: false)
  expect session.say("{lines}; undo") == "There's no move to take back."
}

// ---- The warning and rescue ----

test "a lost position is drawn with a warning, and play goes on" {
  var session = Session(7, has_color: false)
  start = session.scene()
  expect session.say("wait").ends_with("  C rolls to 1-2 4\n{warning_of("1 move")}")
  expect session.say("a 2").ends_with("  B rolls to 1-6\n{warning_of("2 moves")}")
  expect session.say("a") == "A rolls to 2 4-6."
  expect session.say("a 1; undo").ends_with(warning_of("1 move"))
  expect session.say("look").ends_with(warning_of("1 move"))
  expect session.say("rescue") == "The move is taken back.\n\n{start}"
  expect session.say("rescue") == "This level can still be won."
  expect session.say("wait; RESCUE") == "The move is taken back.\n\n{start}"
}

test "rescue stops at the last position that can be won, and earlier moves can still be undone" {
  var session = Session(6, has_color: false)
  second = session.say("a 4; a 1; look")
  third = session.say("a 4; look")
  expect session.say("b 3").ends_with(warning_of("1 move"))
  expect session.say("c 3").ends_with(warning_of("2 moves"))
  expect session.say("rescue") == "2 moves are taken back.\n\n{third}"
  expect session.say("undo") == "The move is taken back.\n\n{second}"
}

// ---- What a hint says ----

test "a hint names a roll, a pop or a wait, and compares the win with par" {
  (lines, reply) = each(
    ("HINT", "Try a 6. You can win in 3 more moves, at par."),
    ("a 6; hint", "Try b 6. You can win in 2 more moves, at par."),
    ("a 6; b 6; hint", "Try c 6. You can win in 1 more move, at par."),
    ("a 3; hint", "Try a 6. You can win in 3 more moves, 1 over par."),
    ("a 3; c 1; hint", "Try b 1. You can win in 6 more moves, 5 over par."),
    ("level 5; a 3; hint", "Try b 1, and let it pop. You can win in 12 more moves, at par."),
    (
      "level 5; a 2; a 4; b 1; f 2; c 2; d 5; hint",
      "Try d 4. You can win in 8 more moves, 1 over par.",
    ),
    (
      "level 6; a 4; a 1; a 4; b 3; c 3; rescue; hint",
      "Try a 5. You can win in 35 more moves, 24 over par.",
    ),
    (
      "level 6; a 4; a 1; a 6; b 4; c 4; hint",
      "Try wait. You can win in 33 more moves, 24 over par.",
    ),
    (
      "level 6; a 4; a 1; a 6; b 4; c 4; wait; hint",
      "Try a 3. You can win in 32 more moves, 24 over par.",
    ),
    ("level 7; wait; hint", warning_of("1 move")),
    ("level 7; wait; rescue; hint", "Try a 2. You can win in 22 more moves, at par."),
  )

  var session = Session(1, has_color: false)
  expect session.say(lines) == reply
}

test "a hint for a bubble names its roll, and is worded like any hint" {
  (lines, reply) = each(
    ("hint b", "Try b 6. You can win in 3 more moves, at par."),
    ("hint b; HINT A", "Try a 6. You can win in 3 more moves, at par."),
    ("hint b; hint", "Try a 6. You can win in 3 more moves, at par."),
    ("a 6; hint b", "Try b 6. You can win in 2 more moves, at par."),
    ("a 6; b 6; c 6; undo; hint c", "Try c 6. You can win in 1 more move, at par."),
    ("level 2; hint d", "Try d 4. You can win in 9 more moves, at par."),
    ("level 2; hint b", "Try b 6. You can win in 9 more moves, at par."),
    ("level 2; a 4; a 5; hint d", "Try d 6. You can win in 8 more moves, 1 over par."),
    ("level 2; a 4; a 5; hint b", "Try b 6. You can win in 8 more moves, 1 over par."),
    ("level 5; a 3; hint b", "Try b 1, and let it pop. You can win in 12 more moves, at par."),
    ("level 5; a 3; hint f", "Try f 2. You can win in 12 more moves, at par."),
    ("level 5; a 3; b 1; f 2; hint d", "Try d 3. You can win in 10 more moves, at par."),
    (
      "level 5; a 3; b 1; f 2; hint c",
      "Try c 2, and let it pop. You can win in 10 more moves, at par.",
    ),
    ("level 7; hint c", "Try c 2. You can win in 22 more moves, at par."),
    ("level 7; wait; rescue; hint b", "Try b 2. You can win in 22 more moves, at par."),
  )

  var session = Session(1, has_color: false)
  expect session.say(lines) == reply
}

test "a hint for a bubble that's refused gets the first answer that fits, and changes nothing" {
  (lines, line, reply) = each(
    (
      "a 6; b 6; c 6",
      "hint a",
      "The snail has eaten all the food here. Try next, undo or restart.",
    ),
    (
      "a 6; b 6; c 6",
      "hint q",
      "The snail has eaten all the food here. Try next, undo or restart.",
    ),
    ("level 2", "hint q", "There's no bubble Q."),
    ("a 6", "hint d", "There's no bubble D."),
    ("level 5", "hint f", "There's no bubble F."),
    ("level 5; a 3; b 1", "hint b", "There's no bubble B."),
    ("level 7; wait", "hint q", "There's no bubble Q."),
    ("level 7; wait", "hint a", warning_of("1 move")),
    ("a 6", "hint c", "There's no hint for C. Try hint by itself."),
    ("a 6; b 6", "hint a", "There's no hint for A. Try hint by itself."),
    ("level 2", "hint c", "There's no hint for C. Try hint by itself."),
    ("level 5; a 3", "hint a", "There's no hint for A. Try hint by itself."),
  )

  var session = Session(1, has_color: false)
  _ = session.say(lines)
  before = copy session
  expect session.say(line) == reply
  expect session == before
}

test "a bubble gets no hint if it can win, but another play is shorter" {
  var session = Session(1, has_color: false)
  expect session.say("a 6; hint") == "Try b 6. You can win in 2 more moves, at par."
  expect session.say("hint a") == "There's no hint for A. Try hint by itself."
  expect session.say("a 3; hint").ends_with(" over par.")
}

test "no bubble gets a hint if only waiting is best" {
  var session = Session(6, has_color: false)
  _ = session.say("a 4; a 1; a 6; b 4; c 4")
  for name in session.current.game.raft.bubbles.map(bubble => bubble.name) {
    expect session.say("hint {name}") == "There's no hint for {name}. Try hint by itself."
  }

  expect session.say("hint").starts_with("Try wait.")
}

// ---- Typing a hint back ----

test "a roll that ends as a hint's pop does is just that roll, whether it pops or not" {
  (lines, line, roll) = each(
    ("level 5; a 3; hint b", "b 1, and let it pop", "b 1"),
    ("level 5; a 3", "B1!,  AND let it  POP", "b 1"),
    ("level 5; a 3", "f to 1, and let it pop", "f 1"),
    ("look", "a 6, and let it pop", "a 6"),
    ("look", "a 1, and let it pop", "a 1"),
  )

  var session = Session(1, has_color: false)
  _ = session.say(lines)
  var plain = copy session
  expect session.say(line) == plain.say(roll)
  expect session == plain
}

test "that ending's comma needs no space after it, and can't have one before it" {
  var session = Session(1, has_color: false)
  expect event_in(session.say("b to 6; a7,and let it pop")) == "A rolls 3 cells."
  expect session.say("c 6 , and let it pop").starts_with("I don't understand.")
}

test "in every position of every level, a hint's words for any move are read as that move" {
  set_time_limit(120s)
  solver.visit_all(level(each(1..=levels.size)).start(), (game, moves) => {
    spots = view.spots(game)
    for (move, _) in moves {
      expect command.parse(wording.as_typed(game, move)) == match move {
        :wait => Command.wait
        :roll(index, to) => :roll(game.raft.bubbles[index].name, view.spot_number(spots, to))
      }
    }
  })
}

// ---- Counting hints ----

test "a win shows how many different hints were given since the level started" {
  (lines, count) = each(
    ("HINT; look; a 1; undo; rescue; hint; a 6; hint; b 6; hint; c 6", "Hints used: 3\n"),
    ("hint; a 3; hint; undo; hint; a 6; b 6; c 6", "Hints used: 3\n"),
    ("hint; wait; undo; hint; a 6; b 6; c 6", "Hints used: 2\n"),
    ("hint; a; help; levels; level 8; jump; hint; a 6; b 6; c 6; hint; look", "Hints used: 1\n"),
    ("a 6; b 6; c 6; undo; hint; c 6", "Hints used: 1\n"),
    ("hint b; HINT A; hint; Hint  B; a 6; hint b; b 6; hint a; c 6", "Hints used: 2\n"),
    ("a 6; hint c; hint d; b 6; hint a; c 6", ""),
    (
      "a 6; hint c; hint d; b 6; hint a; c 6; undo; hint c; undo; hint b; b 6; c 6",
      "Hints used: 2\n",
    ),
    ("a 6; hint c; hint b; hint c; hint; b 6; c 6", "Hints used: 1\n"),
    ("hint; restart; hint; a 6; b 6; c 6", "Hints used: 1\n"),
    ("hint; a 3; hint; undo; hint; a 6; b 6; c 6; restart; a 6; b 6; c 6", ""),
    ("hint; next; hint; level 1; a 6; b 6; c 6", ""),
  )

  var session = Session(1, has_color: false)
  expect session.say(lines).ends_with(win_at_par(count))
}

test "warnings and rescues are free, and give no hint back" {
  var session = Session(7, has_color: false)
  _ = session.say("hint; wait; hint; rescue")
  expect session.current.hints_used == 1
  _ = session.say("hint")
  expect session.current.hints_used == 2
}

test "a game comes back with its own hints, and with whether asking again would count" {
  (lines, count) = each(
    (
      "hint; a 6; hint; next; next; hint; level 9; a 99; rescue; restart; undo; hint",
      "Hints used: 2\n",
    ),
    ("hint; a 6; next; hint; undo; hint", "Hints used: 2\n"),
    ("a 6; restart; hint; undo", ""),
  )

  var session = Session(1, has_color: false)
  expect session.say("{lines}; b 6; c 6").ends_with(win_at_par(count))
}

// ---- Help, and the commands that replies suggest ----

test "help explains every command" {
  var session = Session(1, has_color: false)
  reply = session.say("help")
  word =
    each("wait", "hint", "hint b", "undo", "rescue", "restart", "next", "levels", "look", "quit")
  expect reply.contains("\n  {word} ")
}

test "help says that undo can bring back a game" {
  expect wording.help.lines()
    .has("  undo     take back a move, or bring back a game that you've just left")
}

test "help says when the snail eats" {
  var session = Session(1, has_color: false)
  rule = "The snail only eats once the bubble has stopped, and not as it rolls past."
  expect session.say("help").contains("needs 3 to float.\n{rule}\n\n")
}

// Returns the commands that a reply tells the player to type or to try.
fn suggestions(reply: Str) -> List<Text> {
  var found = List<Text>()
  for sentence in reply.lower_ascii().replace(",", "").split('.') {
    words = sentence.words().list()
    at = words.find_where(word => word == "type" or word == "try") else continue
    for word in words[at..] {
      if word.size > 1 and command.parse(word) is not none { found.push(word) }
    }
  }

  found
}

const sample_lines =
  "a 7; a 99; a; z; wait; hint; undo; rescue; restart; next; level 0; levels; look; help; jump"

test "every command that the game suggests works, on any level, before and after it's won" {
  set_time_limit(120s)
  number = each(1..=levels.size)
  start = if each(false, true) { won(number) } else { Session(number, has_color: false) }
  var tried = 0
  for line in sample_lines.split_text("; ") {
    var session = copy start
    for word in suggestions(session.say(line)) {
      var follower = copy session
      reply = follower.say(word)

      // A command that works shows a scene or a list, and a refusal is a single line.
      expect reply.contains("\n")
      tried += 1
    }
  }

  expect tried > 0
}

// ---- Random play, which tries all of these together ----

test "every reply shows the game, and undo retraces it, in random play of a level" (
  number: LevelNumber,
  seed: u64,
) {
  set_time_limit(120s)
  var rng = random.new(seed)
  play.play_at_random(Session(number, has_color: false), number, level(number).start(), edit rng)
}

// These seas are crowded, so there are far more pops, meals and wins to take back.
test "every reply shows the game, and undo retraces it, in random play of a random sea" (
  seed: u64,
) {
  var rng = random.new(seed)
  game = model.random_game(edit rng)
  play.play_at_random(starting_from(1, game), 1, game, edit rng)
}
