// Types lines at random, and checks each reply against a game that's played alongside.
import random
import ./atlas { Atlas }
import ./game { Game, Refusal }
import ./hex { Cell }
import ./levels { level, levels }
import ./model
import ./raft { Bubble }
import ./screen
import ./session { Session }

// A player who knows the spots only by the last picture, and remembers every position.
type Player {
  session: Session,
  now: Memory,

  // This is the unfinished game that was left since the last move, and what look printed of it.
  left: (Memory, Text)? = none,
}

// All that the player knows of one game.
data Memory {
  number: Int,
  game: Game,
  atlas: Atlas?,  // A random sea has too many positions to survey, so it gets no help.
  picture: Text = "",
  past: List<(Game, Text)> = [],  // This has the game and its picture before each move.
  changes: Int = 0,               // This counts the moves that were made or taken back.
  hinted_at: Set<Int> = Set(),    // This has the value of `changes` at each hint that named a move.
}

fn Player.say(edit self, line: Str) -> Text { @session.answer(line) else panic("it quit") }

fn Player.is_lost(self, game: Game) -> Bool { @now.atlas is some(known) and known.is_lost(game) }

fn Player.undos_needed(self) -> Int {
  @now.past.count(((game, _)) => @is_lost(game)) + Int(@is_lost(@now.game))
}

fn Player.warning(self) -> Text {
  moves = @undos_needed().with_noun("move")
  "This level can't be won from here. Type rescue to take back {moves}."
}

// The reply ends with a picture of the game, its counts, its moves or the verdict, and any warning.
fn Player.read_scene(edit self, reply: Str) {
  var lines = reply.lines()
  if @is_lost(@now.game) { expect lines.pop() == @warning() }
  at = lines.find_where(line => line.starts_with("Moves: ")) else panic("no counts in {reply}")
  height = 1 + 2 * (@now.game.sea.tiles.keys().map(cell => Int(cell.y)).max() else panic("no sea"))
  @now.picture = lines[at - 1 - height..at - 1].join("\n")
  screen.check_picture(@now.picture, @now.game)
  expect lines[at]
    == "Moves: {@now.past.size} (par {level(@now.number).par})   "
      + "Bubbles: {@now.game.raft.bubbles.size} (needs 3)   Food left: {@now.game.food.size}"

  if @now.game.food.is_empty() {
    expect lines[at + 1].starts_with("The snail is fed, in {@now.past.size} moves.")
    expect lines[at + 2..lines.size - 1].join("\n")
      == if @now.hinted_at.is_empty() { "" } else { "Hints used: {@now.hinted_at.size}" }
  } else {
    screen.check_list(lines[at + 1..].join("\n"), @now.picture, @now.game)
  }
}

// Nothing on the screen has changed.
fn Player.expect_same(edit self) {
  before = copy @now.picture
  @read_scene(@say("look"))
  expect @now.picture == before
}

fn Player.expect_refusal(edit self, line: Str, reply: Str) {
  expect @say(line) == reply
  @expect_same()
}

fn Player.expect_move(edit self, line: Str, take next: Game, event: Str, meals: [Bubble]) {
  @now.past.push((replace(edit @now.game, next), @now.picture))
  @now.changes += 1
  @left = none
  reply = @say(line)
  eaten = meals.map(bubble => "The snail eats, and blows bubble {bubble.name}.\n").join("")
  expect reply.starts_with("{event}\n{eaten}\n")
  @read_scene(reply)
}

fn Player.all_eaten(self) -> Text {
  onward = if @now.number == 7 { "levels" } else { "next" }
  "The snail has eaten all the food here. Try {onward}, undo or restart."
}

fn Player.number_of(self, cell: Cell) -> Int {
  screen.numbered_cells(@now.picture, @now.game).filter((_, each) => each == cell).keys()[0]
}

fn Player.words_for(self, refusal: Refusal) -> Text {
  match refusal {
    :would_split => "the raft would come apart without it"
    :hemmed_in => "it has no room to roll"
    :no_way_there => "it has no way there along the rim of the other bubbles"
    :weed_on_the_way(cell) => "the weed would pop it on the way, at {@number_of(cell)}"
    :too_few => "it would pop, and the snail needs 3 bubbles to float"
  }
}

// Types the bubble's letter and the spot's number, unless it's given other words for the roll.
fn Player.roll(edit self, index: Size, to: Cell, words: Text? = none) {
  (name, spot) = (@now.game.raft.bubbles[index].name, @number_of(to))
  line = words else "{name} {spot}"
  if @now.game.food.is_empty() { return @expect_refusal(line, @all_eaten()) }
  var next = copy @now.game
  roll = next.roll(index, to) catch refusal {
    return @expect_refusal(line, "{name} can't go to {spot}: {@words_for(refusal)}.")
  }

  distance = if roll.route.cells.size == 2 { "1 cell" } else { "{roll.route.cells.size - 1} cells" }
  ending = if roll.is_popped { ", touches the weed and pops!" } else { "." }
  @expect_move(line, next, "{name} rolls {distance}{ending}", roll.meals)
}

// Asking about a bubble gives its line of the list, or the reason why it has none.
fn Player.ask(edit self, index: Size) {
  name = @now.game.raft.bubbles[index].name
  if @now.game.food.is_empty() { return @expect_refusal("{name}", @all_eaten()) }
  _ = @now.game.routes(index) catch refusal {
    return @expect_refusal("{name}", "{name} can't move: {@words_for(refusal)}.")
  }

  reply = @say("{name}")
  expect @say("look").lines().has("  {reply.trim_suffix(".")}")
  @expect_same()
}

fn Player.wait(edit self) {
  if @now.game.food.is_empty() { return @expect_refusal("wait", @all_eaten()) }
  var next = copy @now.game
  meals = next.wait()
  @expect_move("wait", next, "The snail waits.", meals)
}

fn Player.come_back(edit self, memory: Memory, scene: Str) {
  @now = memory
  reply = @say("undo")
  expect reply == "You're back in level {@now.number}, where you left off.\n\n{scene}"
  @read_scene(reply)
}

fn Player.undo(edit self) {
  if @left.take() is some((memory, scene)) { return @come_back(memory, scene) }
  (game, picture) =
    @now.past.pop() else return @expect_refusal("undo", "There's no move to take back.")
  @now.game = game
  @now.changes += 1
  @read_scene(@say("undo"))
  expect @now.picture == picture
}

fn Player.rescue(edit self) {
  if @now.game.food.is_empty() { return @expect_refusal("rescue", @all_eaten()) }
  undos = @undos_needed()
  if undos == 0 {
    return @expect_refusal("rescue", "This level can still be won.")
  }

  var by_undos = copy self
  for _ in 0..undos { by_undos.undo() }
  event = if undos == 1 { "The move is taken back." } else { "{undos} moves are taken back." }
  expect @say("rescue") == "{event}\n\n{by_undos.say("look")}"
  expect @session == by_undos.session
  self = by_undos
}

fn Player.spots_that_win_in(self, moves: Int, index: Size) -> List<Int> {
  model.destinations(@now.game, index).filter_map(to => {
    var next = copy @now.game
    _ = next.roll(index, to) catch _ { panic("the model allows it") }
    if (try @now.atlas).outlook(next) == :win_in(moves - 1) { @number_of(to) } else { none }
  })
}

// Returns the line that the hint says to type, and the number of moves that it promises.
fn Player.hint(edit self, chosen: Size? = none) -> (Text, Int)? {
  outlook = (try @now.atlas).outlook(@now.game)
  letter = if chosen is some(index) { "{@now.game.raft.bubbles[index].name}" } else { "" }
  reply = @say("hint {letter}")
  @expect_same()
  if outlook is some(:win_in(moves)) and moves > 0 {
    if chosen is some(index) {
      spot = @spots_that_win_in(moves, index).min() else {
        expect reply == "There's no hint for {letter}. Try hint by itself."
        return none
      }

      expect reply.replace(",", ".").starts_with("Try {letter.lower_ascii()} {spot}.")
    }

    extra = @now.past.size + moves - level(@now.number).par
    score = if extra > 0 { "{extra} over par" } else { "at par" }
    (words, promise) = reply.cut('.')
    expect promise == " You can win in {moves.with_noun("more move")}, {score}."
    @now.hinted_at.add(@now.changes)
    return (words.trim_prefix("Try "), moves)
  }

  expect reply == if @now.game.food.is_empty() { @all_eaten() } else { @warning() }
  none
}

// Each move is typed in the hint's own words and is counted, and the last that was promised wins.
// The player asks about a bubble first, and takes a plain hint if there's none for it.
fn Player.follow_hints(edit self, edit rng: random.Rng) {
  (_, promised) = @hint() else return
  finish = @now.past.size + promised
  while (@hint(rng.below(@now.game.raft.bubbles.size)) else @hint()) is some((words, moves)) {
    expect @now.past.size + moves == finish
    if words == "wait" {
      @wait()
    } else {
      index =
        @now.game.raft.bubbles.find_where(bubble => bubble.name.lower_ascii() == Char(words[0]))
      spot = words[2..].trim_suffix(", and let it pop").to_int() else panic("no spot in {words}")
      to = screen.numbered_cells(@now.picture, @now.game)[spot]
      expect words.ends_with("pop") == model.touches_weed(@now.game, model.center(to))
      @roll(index else panic("no bubble in {words}"), to, words)
    }

    expect @now.past.size + moves - 1 == finish
  }

  expect @now.game.food.is_empty() and @now.past.size == finish
}

fn Player.begin(edit self, line: Str, number: Int) {
  if not @now.past.is_empty() and not @now.game.food.is_empty() {
    scene = @say("look")
    @left = (@now, scene)
  }

  game = level(number).start()
  known = if number == @now.number { @now.atlas.take() } else { none }
  @now = Memory { number, game, atlas: known else Atlas.survey(game) }
  @read_scene(@say(line))
}

// Leaves the game by mistake, looks around without moving, and then types undo.
fn Player.stray(edit self, edit rng: random.Rng) {
  for _ in 0..=rng.below(2) {
    if rng.below(2) == 0 { @begin("restart", @now.number) } else { @begin("level 1", 1) }
    match rng.below(4) {
      0 => _ = @hint()
      1 => @rescue()
      2 => @expect_refusal("a 99", "There's no spot 99 on the rim.")
      else => {}
    }
  }

  @undo()
}

// An action is chosen in proportion to its weight.
table Action   | weight: Size {
  fair_roll    | 16
  any_roll     | 8
  wait         | 3
  ask          | 4
  undo         | 6
  idle_line    | 1
  restart      | 1
  rescue       | 2
  hint         | 4
  bubble_hint  | 4
  stray        | 3
  change_level | 1
}

const weighted_actions = Action.all.flat_map(action => List.filled(action.weight, action))

const idle_lines = ["help", "levels", "level 0", "z 1", "a 99", "jump"]

fn Player.act_at_random(edit self, edit rng: random.Rng) {
  index = rng.below(@now.game.raft.bubbles.size)
  match weighted_actions[rng.below(weighted_actions.size)] {
    :fair_roll => if rng.choice(model.destinations(@now.game, index)) is some(to) {
      @roll(index, to)
    }
    :any_roll => {
      spots = screen.numbered_cells(@now.picture, @now.game).values()
      if rng.choice(spots) is some(to) { @roll(index, to) }
    }
    :wait => @wait()
    :ask => @ask(index)
    :undo => @undo()
    :idle_line => {
      _ = @say(idle_lines[rng.below(idle_lines.size)])
      @expect_same()
    }
    :restart => @begin("restart", @now.number)
    :rescue => @rescue()
    :hint => _ = @hint()
    :bubble_hint => _ = @hint(index)
    :stray => @stray(edit rng)
    :change_level => if @now.number < levels.size {
      @begin("next", @now.number + 1)
    } else {
      @begin("level 2", 2)
    }
  }
}

// Plays at random, follows any hints, and then takes every move back. `session` has to be at the
// start of `game`.
pub fn play_at_random(take session: Session, number: Int, take game: Game, edit rng: random.Rng) {
  atlas = if game == level(number).start() { some(Atlas.survey(game)) } else { none }
  var player = Player { session, now: Memory { number, game, atlas } }
  player.read_scene(player.say("look"))
  for _ in 0..30 { player.act_at_random(edit rng) }
  player.follow_hints(edit rng)
  for _ in 0..=player.now.past.size { player.undo() }
}
