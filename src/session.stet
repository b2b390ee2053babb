// Answers the player's lines.
import ./atlas { Atlas }
import ./attempt { Attempt, differ_only_in_hints }
import ./command { Command }
import ./game { Game, Move, Refusal, is_fair_move }
import ./hex { Cell }
import ./hint { Hint, suggest, suggest_roll }
import ./levels { LevelNumber, level, levels }
import ./raft { Bubble, min_bubbles }
import ./view

const help = """
  Bring the raft up against all the food, in as few moves as you can.

    (A)  a bubble    @A@  the bubble that the snail hangs beneath
    ###  rock         *→  food, and the way that it drifts after each move
    \\W/  weed         !   water where a bubble would touch weed, and pop
     7   a spot on the rim. The spots are numbered afresh after each move.

  A bubble rolls any distance along the rim in one move, as long as the others
  hold together. It can't squeeze between two bubbles. Each meal becomes a new
  bubble, and the snail needs {min_bubbles} to float.
  The snail only eats once the bubble has stopped, and not as it rolls past.

    a 7      roll bubble A to spot 7
    a        say where A can go, or why it can't
    wait     let the food drift for one move
    hint     name the first move of a shortest win. Hints are counted.
    hint b   name a roll of bubble B that starts a shortest win, if it has one
    undo     take back a move, or bring back a game that you've just left
    rescue   take back moves until the level can be won again
    restart  start this level again
    next     go on to the next level
    levels   list the levels, and level 3 goes to the third
    look     draw the sea again
    quit     stop playing
  """

// Why a line did nothing.
type Complaint { message: Text }

pub type Session {
  current: Attempt,
  kept: Attempt? = none,             // The player left this unfinished, and undo brings it back.
  atlases: Map<LevelNumber, Atlas>,  // These are slow to make, so each is only made once.
  has_color: Bool,
}
  claim @atlases.has(@current.number)

  // A game is only kept until the next move, so undoing too far never reaches an older one.
  claim if @kept is some(attempt) { @current.past.is_empty() and @atlases.has(attempt.number) }

pub fn Session.new(number: LevelNumber, has_color: Bool) -> Session {
  var atlases = Map<LevelNumber, Atlas>()
  current = begin(number, edit atlases)
  Session { current, atlases, has_color }
}

fn begin(number: LevelNumber, edit atlases: Map<LevelNumber, Atlas>) -> Attempt {
  game = level(number).start()
  if not atlases.has(number) { atlases[number] = Atlas.survey(game) }
  Attempt(number, game)
}

pub fn Session.greeting(self) -> Text {
  "The Snail's Bubble Raft\n"
    + "Type a bubble's letter and a spot's number to roll it there, or type help.\n\n"
    + @introduction()
}

// Returns none if the player has quit.
pub fn Session.answer(edit self, line: Str) -> Text? {
  typed = command.parse(line)
    else return "I don't understand. Type a letter and a number, such as a 7, or type help."

  @obey(typed) catch complaint { complaint.message }
}

fn Session.obey(edit self, typed: Command) -> Text? {
  spec old_attempt = old @current
  spec old_game = old_attempt.game

  // A line that's refused changes nothing.
  claim if fails { identical(self, old self) }

  // A move saves the whole game as it was, and undo brings back a kept game, or else the last that
  // was saved. A rescue does what some number of undos would.
  claim if succeeds {
    match typed {
      :roll(_, _) | :wait => @current.number == old_attempt.number
        and identical(@current.past, old_attempt.past + [old_game])
      :undo if old @kept is some(attempt) => identical(@current, attempt)
      :undo => @current.number == old_attempt.number
        and identical(@current.past + [@current.game], old_attempt.past)
      :rescue => @current.number == old_attempt.number
        and @current.past.size < old_attempt.past.size
        and identical(@current.past + [@current.game], old_attempt.past[..@current.past.size + 1])
      :restart | :next | :level(_) => @current.past.is_empty()
      :hint(_) => identical(self, Session { ..old self, current: @current })
        and differ_only_in_hints(@current, old_attempt)
      :ask(_) | :levels | :look | :help | :quit => identical(self, old self)
    }
  }

  // Leaving an unfinished game keeps it, and only a move or bringing it back ends that.
  claim if succeeds {
    match typed {
      :restart | :next | :level(_) if old_game.moves > 0 and not old_game.food.is_empty() =>
        identical(@kept, some(old_attempt))
      :roll(_, _) | :wait | :undo => @kept is none
      else => identical(@kept, old @kept)
    }
  }

  // A rescue stops just before a move that lost the game.
  claim if succeeds and typed is :rescue {
    not @is_lost(@current.game)
      and @is_lost((old_attempt.past + [old_game])[@current.past.size + 1])
  }

  // A hint counts once until the game changes, and a level starts with none counted.
  claim if succeeds {
    match typed {
      :hint(_) => @current.is_hint_counted
        and @current.hints_used
          == old_attempt.hints_used + if old_attempt.is_hint_counted { 0 } else { 1 }
      :undo if old @kept is not none => true  // A kept game comes back whole, with its own count.
      :roll(_, _) | :wait | :undo | :rescue =>
        not @current.is_hint_counted and @current.hints_used == old_attempt.hints_used
      :restart | :next | :level(_) => not @current.is_hint_counted and @current.hints_used == 0
      :ask(_) | :levels | :look | :help | :quit => true  // These change nothing.
    }
  }

  // A line is refused exactly when it can't be done, so an unfair roll is never counted.
  claim match typed {
    :roll(name, spot) => succeeds
      == (not old_game.food.is_empty()
        and old_game.raft.bubbles.find_where(bubble => bubble.name == name) is some(index)
        and view.spots(old_game).get(spot - 1) is some(to)
        and is_fair_move(old_game.sea, old_game.raft.bubbles, index, to))
    :wait => succeeds == not old_game.food.is_empty()
    :hint(none) => succeeds == (not old_game.food.is_empty() and not (old self).is_lost(old_game))
    :hint(some(name)) => succeeds
      == (not old_game.food.is_empty()
        and old_game.raft.bubbles.find_where(bubble => bubble.name == name) is some(index)
        and not (old self).is_lost(old_game)
        and suggest_roll((old @atlases)[old_attempt.number], old_game, index) is not none)
    :undo => succeeds == (old_game.moves > 0 or old @kept is not none)
    :rescue => succeeds == (not old_game.food.is_empty() and (old self).is_lost(old_game))
    :next => succeeds == (old_attempt.number < levels.size)
    :level(number) => succeeds == (1 <= number <= levels.size)
    :ask(_) => true  // It changes nothing either way.
    :restart | :levels | :look | :help | :quit => succeeds
  }

  match typed {
    :roll(name, spot) => @roll(name, spot)
    :ask(name) => @describe(name)
    :wait => @wait()
    :hint(name) => @hint(name)
    :undo => @undo()
    :rescue => @rescue()
    :restart => @go_to(@current.number)
    :next => @go_on()
    :level(number) => @go_to(number)
    :levels => level_list()
    :look => @scene()
    :help => help
    :quit => none
  }
}

// A game that's left unfinished comes back exactly as it was, whatever is typed in between, unless
// another move is made. This is never called, and is only here to be proved.
pub fn undo_brings_back(
  take session: Session,
  leaving: Command,
  meanwhile: [Command],
) -> ProofOnly<Bool> {
  require session.current.game.moves > 0 and not session.current.game.food.is_empty()
  require leaving is :restart | :next | :level(_)
  claim result

  spec left = session.current
  _ = session.obey(leaving) catch _ { return proof_only(identical(session.current, left)) }
  for typed in meanwhile {
    invariant identical(session.kept, some(left))

    if typed is :undo { break }
    _ = session.obey(typed) catch _ { continue }
    if typed is :roll(_, _) | :wait { return proof_only(true) }
  }

  _ = session.obey(:undo) catch _ { return proof_only(false) }
  proof_only(identical(session.current, left))
}

fn Session.roll(edit self, name: Char, spot: Int) -> Text {
  @refuse_if_won()
  index = @find_bubble(name)
  spots = view.spots(@current.game)
  to = spots.get(spot - 1) else fail Complaint { message: "There's no spot {spot} on the rim." }
  roll = @current.roll(index, to) catch refusal {
    fail Complaint { message: "{name} can't go to {spot}: {reason(refusal, spots)}." }
  }

  @kept = none
  steps = (roll.route.cells.size - 1).with_noun("cell", "cells")
  ending = if roll.is_popped { ", touches the weed and pops!" } else { "." }
  @report("{name} rolls {steps}{ending}", roll.meals)
}

fn Session.wait(edit self) -> Text {
  @refuse_if_won()
  meals = @current.wait()
  @kept = none
  @report("The snail waits.", meals)
}

fn Session.hint(edit self, chosen: Char?) -> Text {
  // A hint for a bubble never names another bubble, or wait.
  claim before advice(game, move) {
    if chosen is some(name) {
      move is :roll(index, _) and game.raft.bubbles[index].name == name
    }
  }

  @refuse_if_won()
  best = if chosen is some(name) { @best_roll(name) } else { @best_move() }
  @current.count_hint()

  extra = @current.moves_over_par(best.moves_to_win)
  score = if extra == 0 { "at par" } else { "{extra} over par" }
  moves = counted(best.moves_to_win, "more move")
  "Try {advice(@current.game, best.move)}. You can win in {moves}, {score}."
}

fn Session.best_move(self) -> Hint {
  @refuse_if_lost()
  suggest(@atlases[@current.number], @current.game)
    else panic("the atlas has every position of its level")
}

fn Session.best_roll(self, name: Char) -> Hint {
  index = @find_bubble(name)
  @refuse_if_lost()
  suggest_roll(@atlases[@current.number], @current.game, index)
    else fail Complaint { message: "There's no hint for {name}. Try hint by itself." }
}

// Gives a move as it would be typed.
fn advice(game: Game, move: Move) -> Text {
  :roll(index, to) = move else return "wait"
  line = "{game.raft.bubbles[index].name.lower_ascii()} {view.spot_number(view.spots(game), to)}"
  if game.sea.is_sharp(to) { "{line}, and let it pop" } else { line }
}

fn Session.undo(edit self) -> Text {
  if @kept.take() is some(attempt) {
    @current = attempt
    return "You're back in level {@current.number}, where you left off.\n\n{@scene()}"
  }

  if @current.past.is_empty() { fail Complaint { message: "There's no move to take back." } }
  @take_back(1)
}

fn Session.rescue(edit self) -> Text {
  @refuse_if_won()
  if not @is_lost(@current.game) { fail Complaint { message: "This level can still be won." } }
  @take_back(@undos_to_rescue())
}

fn Session.take_back(edit self, moves: Size) -> Text {
  require 1 <= moves <= @current.past.size

  @current.take_back(moves)
  subject = if moves == 1 { "The move is" } else { "{moves} moves are" }
  "{subject} taken back.\n\n{@scene()}"
}

fn Session.is_lost(self, game: Game) -> Bool { @atlases[@current.number].is_lost(game) }

// No level starts lost, and a lost game stays lost, so a binary search finds where it went wrong.
fn Session.undos_to_rescue(self) -> Size {
  require @is_lost(@current.game)

  @current.past.size + 1 - @current.past.partition_point(game => not @is_lost(game))
}

fn Session.warning(self) -> Text {
  moves = counted(@undos_to_rescue(), "move")
  "This level can't be won from here. Type rescue to take back {moves}."
}

// `with_noun` would put commas in a large number, and the count of moves has none.
fn counted(count: Int, noun: Str) -> Text {
  if count == 1 { "1 {noun}" } else { "{count} {noun}s" }
}

fn Session.go_on(edit self) -> Text {
  if @current.is_last_level() {
    fail Complaint { message: "This is the last level. Type levels to choose another." }
  }

  @go_to(@current.number + 1)
}

fn Session.go_to(edit self, wanted: Int) -> Text {
  number = LevelNumber.of(wanted)
    else fail Complaint { message: "The levels go from 1 to {levels.size}." }

  left = replace(edit @current, begin(number, edit @atlases))
  if left.is_under_way() { @kept = left }
  @introduction()
}

fn level_list() -> Text {
  List
    .filled_by(levels.size, i => "  level {i + 1}  {levels[i].name} (par {levels[i].par})")
    .join("\n")
}

fn Session.describe(self, name: Char) -> Text {
  @refuse_if_won()
  routes = @current.game.routes(@find_bubble(name)) catch Refusal(refusal) {
    return "{name} can't move: {reason(refusal, view.spots(@current.game))}."
  }

  "{name} {view.choices(@current.game, routes)}."
}

fn Session.find_bubble(self, name: Char) -> Size {
  @current.game.raft.bubbles.find_where(bubble => bubble.name == name)
    else fail Complaint { message: "There's no bubble {name}." }
}

fn Session.refuse_if_won(self) {
  if @current.game.is_won() {
    onward = if @current.is_last_level() { "levels" } else { "next" }
    fail Complaint {
      message: "The snail has eaten all the food here. Try {onward}, undo or restart.",
    }
  }
}

fn Session.refuse_if_lost(self) {
  if @is_lost(@current.game) { fail Complaint { message: @warning() } }
}

fn reason(refusal: Refusal, spots: [Cell]) -> Text {
  match refusal {
    :would_split => "the raft would come apart without it"
    :hemmed_in => "it has no room to roll"
    :out_of_reach => "it has no way there along the rim of the other bubbles"
    :weed_on_the_way(cell) => "the weed would pop it on the way, at {view.spot_number(spots, cell)}"
    :too_few => "it would pop, and the snail needs {min_bubbles} bubbles to float"
  }
}

fn Session.report(self, event: Str, meals: [Bubble]) -> Text {
  eaten = meals.map(bubble => "The snail eats, and blows bubble {bubble.name}.\n").join("")
  "{event}\n{eaten}\n{@scene()}"
}

fn Session.introduction(self) -> Text {
  puzzle = level(@current.number)
  "Level {@current.number} of {levels.size}: {puzzle.name}\n{puzzle.advice}\n\n{@scene()}"
}

fn Session.scene(self) -> Text {
  game = @current.game
  counts = "Moves: {game.moves} (par {level(@current.number).par})   "
    + "Bubbles: {game.raft.bubbles.size} (needs {min_bubbles})   Food left: {game.food.size}"
  var last = if game.is_won() { @verdict() } else { view.free_bubbles(game) }
  if @is_lost(game) { last += "\n{@warning()}" }
  "{view.draw(game, @has_color)}\n\n{counts}\n{last}"
}

fn Session.verdict(self) -> Text {
  extra = @current.moves_over_par()
  score = if extra == 0 { "It can't be done in fewer!" } else { "That's {extra} over par." }
  onward = if @current.is_last_level() {
    "That was the last level. The snail drifts off into the sunset."
  } else {
    "Type next to go on, or restart to try again."
  }

  hints = if @current.hints_used > 0 { "Hints used: {@current.hints_used}\n" } else { "" }
  "The snail is fed, in {@current.game.moves} moves. {score}\n{hints}{onward}"
}
