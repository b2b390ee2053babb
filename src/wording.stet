// The sentences that the player reads. view.stet draws the sea and lists the moves.
import ./attempt { Attempt }
import ./game { Game, Move, Refusal, Roll }
import ./hint { Hint }
import ./levels { LevelNumber, level, levels }
import ./raft { Bubble, min_bubbles }
import ./view

pub const greeting = """
  The Snail's Bubble Raft
  Type a bubble's letter and a spot's number to roll it there, or type help.
  """

pub const help = """
  Bring the raft up against all the food, in as few moves as you can.

    (A)  a bubble    @A@  the bubble that the snail hangs beneath
    ###  rock         *→  food, and the way that it drifts after each move
    \\W/  weed         !   water where a bubble would touch weed, and pop
     7   a spot on the rim. The spots are numbered afresh after each move.

  A bubble rolls any distance along the rim in one move, as long as the others
  hold together. It can't squeeze between two bubbles. Each meal becomes a new
  bubble, and the snail needs {min_bubbles} to float.
  The snail only eats once the bubble has stopped, and not as it rolls past.

    a 7      roll bubble A to spot 7
    a        say where A can go, or why it can't
    wait     let the food drift for one move
    hint     name the first move of a shortest win. Hints are counted.
    hint b   name a roll of bubble B that starts a shortest win, if it has one
    undo     take back a move, or bring back a game that you've just left
    rescue   take back moves until the level can be won again
    restart  start this level again
    next     go on to the next level
    levels   list the levels, and level 3 goes to the third
    look     draw the sea again
    quit     stop playing
  """

pub fn level_list() -> Text {
  List
    .filled_by(levels.size, i => "  level {i + 1}  {levels[i].name} (par {levels[i].par})")
    .join("\n")
}

pub fn introduction(number: LevelNumber) -> Text {
  puzzle = level(number)
  "Level {number} of {levels.size}: {puzzle.name}\n{puzzle.tip}"
}

// The picture and its counts, and then the moves that can be made or the verdict on a win.
pub fn scene(attempt: Attempt, has_color: Bool) -> Text {
  game = attempt.game
  counts = "Moves: {game.moves} (par {level(attempt.number).par})   "
    + "Bubbles: {game.raft.bubbles.size} (needs {min_bubbles})   Food left: {game.food.size}"
  last = if game.is_won() { verdict(attempt) } else { view.free_bubbles(game) }
  "{view.draw(game, has_color)}\n\n{counts}\n{last}"
}

fn verdict(attempt: Attempt) -> Text {
  extra = attempt.moves_over_par()
  score = if extra == 0 { "It can't be done in fewer!" } else { "That's {extra} over par." }
  onward = if attempt.is_last_level() {
    "That was the last level. The snail drifts off into the sunset."
  } else {
    "Type next to go on, or restart to try again."
  }

  hints = if attempt.hints_used > 0 { "Hints used: {attempt.hints_used}\n" } else { "" }
  "The snail is fed, in {attempt.game.moves} moves. {score}\n{hints}{onward}"
}

pub fn warning(undos: Size) -> Text {
  "This level can't be won from here. Type rescue to take back {counted(undos, "move")}."
}

pub fn rolled(name: Char, roll: Roll) -> Text {
  steps = (roll.route.cells.size - 1).with_noun("cell", "cells")
  ending = if roll.is_popped { ", touches the weed and pops!" } else { "." }
  "{name} rolls {steps}{ending}{eaten(roll.meals)}"
}

pub fn waited(meals: [Bubble]) -> Text { "The snail waits.{eaten(meals)}" }

fn eaten(meals: [Bubble]) -> Text {
  meals.map(bubble => "\nThe snail eats, and blows bubble {bubble.name}.").join("")
}

pub fn taken_back(moves: Size) -> Text {
  if moves == 1 { "The move is taken back." } else { "{moves} moves are taken back." }
}

pub fn brought_back(number: LevelNumber) -> Text {
  "You're back in level {number}, where you left off."
}

// Says where a bubble can go, or why it can't move.
pub fn describe_bubble(game: Game, index: Size) -> Text {
  name = game.raft.bubbles[index].name
  routes = game.routes(index) catch Refusal(refusal) {
    return "{name} can't move: {reason(game, refusal)}."
  }

  "{name} {view.choices(game, routes)}."
}

pub fn suggestion(attempt: Attempt, best: Hint) -> Text {
  extra = attempt.moves_over_par(best.moves_to_win)
  score = if extra == 0 { "at par" } else { "{extra} over par" }
  moves = counted(best.moves_to_win, "more move")
  "Try {as_typed(attempt.game, best.move)}. You can win in {moves}, {score}."
}

// Gives a move in words that the player can type back.
pub fn as_typed(game: Game, move: Move) -> Text {
  :roll(index, to) = move else return "wait"
  line = "{game.raft.bubbles[index].name.lower_ascii()} {view.spot_number(view.spots(game), to)}"
  if game.sea.is_sharp(to) { "{line}, and let it pop" } else { line }
}

// Why a line did nothing.
pub type Complaint =
  | not_understood
  | already_won
  | already_lost(undos: Size)
  | not_lost
  | no_such_bubble(name: Char)
  | no_such_spot(spot: Int)
  | unfair_roll(name: Char, spot: Int, refusal: Refusal)
  | no_hint_for(name: Char)
  | nothing_to_undo
  | no_next_level
  | no_such_level

pub fn explain(complaint: Complaint, attempt: Attempt) -> Text {
  match complaint {
    :not_understood => "I don't understand. Type a letter and a number, such as a 7, or type help."
    :already_won => {
      onward = if attempt.is_last_level() { "levels" } else { "next" }
      "The snail has eaten all the food here. Try {onward}, undo or restart."
    }
    :already_lost(undos) => warning(undos)
    :not_lost => "This level can still be won."
    :no_such_bubble(name) => "There's no bubble {name}."
    :no_such_spot(spot) => "There's no spot {spot} on the rim."
    :unfair_roll(name, spot, refusal) =>
      "{name} can't go to {spot}: {reason(attempt.game, refusal)}."
    :no_hint_for(name) => "There's no hint for {name}. Try hint by itself."
    :nothing_to_undo => "There's no move to take back."
    :no_next_level => "This is the last level. Type levels to choose another."
    :no_such_level => "The levels go from 1 to {levels.size}."
  }
}

fn reason(game: Game, refusal: Refusal) -> Text {
  match refusal {
    :would_split => "the raft would come apart without it"
    :hemmed_in => "it has no room to roll"
    :no_way_there => "it has no way there along the rim of the other bubbles"
    :weed_on_the_way(cell) =>
      "the weed would pop it on the way, at {view.spot_number(view.spots(game), cell)}"
    :too_few => "it would pop, and the snail needs {min_bubbles} bubbles to float"
  }
}

// `with_noun` would put commas in a large number, and the count of moves has none.
fn counted(count: Int, noun: Str) -> Text {
  if count == 1 { "1 {noun}" } else { "{count} {noun}s" }
}
