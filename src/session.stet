// Does what the player's lines ask. wording.stet has the words of the replies.
import ./atlas { Atlas }
import ./attempt { Attempt, differ_only_in_hints }
import ./command { Command }
import ./game { Game, is_fair_move }
import ./hint { suggest }
import ./levels { LevelNumber, level, levels }
import ./view
import ./wording { Complaint }

pub type Session {
  current: Attempt,
  kept: Attempt? = none,             // The player left this unfinished, and undo brings it back.
  atlases: Map<LevelNumber, Atlas>,  // These are slow to make, so each is only made once.
  has_color: Bool,
}
  claim @atlases.has(@current.number)

  // A game is only kept until the next move, so undoing too far never reaches an older one.
  claim if @kept is some(attempt) { @current.past.is_empty() and @atlases.has(attempt.number) }

pub fn Session.new(number: LevelNumber, has_color: Bool) -> Session {
  var atlases = Map<LevelNumber, Atlas>()
  current = begin(number, edit atlases)
  Session { current, atlases, has_color }
}

fn begin(number: LevelNumber, edit atlases: Map<LevelNumber, Atlas>) -> Attempt {
  game = level(number).start()
  if not atlases.has(number) { atlases[number] = Atlas.survey(game) }
  Attempt(number, game)
}

pub fn Session.greeting(self) -> Text { "{wording.greeting}\n\n{@introduction()}" }

// Returns none if the player has quit.
pub fn Session.answer(edit self, line: Str) -> Text? {
  typed = command.parse(line) else return wording.explain(:not_understood, @current)
  @obey(typed) catch complaint { wording.explain(complaint, @current) }
}

fn Session.obey(edit self, typed: Command) -> Text? {
  spec old_attempt = old @current
  spec old_game = old_attempt.game

  // A line that's refused changes nothing.
  claim if fails { identical(self, old self) }

  // A move saves the whole game as it was, and undo brings back a kept game, or else the last that
  // was saved. A rescue does what some number of undos would.
  claim if succeeds {
    match typed {
      :roll(_, _) | :wait => @current.number == old_attempt.number
        and identical(@current.past, old_attempt.past + [old_game])
      :undo if old @kept is some(attempt) => identical(@current, attempt)
      :undo => @current.number == old_attempt.number
        and identical(@current.past + [@current.game], old_attempt.past)
      :rescue => @current.number == old_attempt.number
        and @current.past.size < old_attempt.past.size
        and identical(@current.past + [@current.game], old_attempt.past[..@current.past.size + 1])
      :restart | :next | :level(_) => @current.past.is_empty()
      :hint(_) => identical(self, Session { ..old self, current: @current })
        and differ_only_in_hints(@current, old_attempt)
      :ask(_) | :levels | :look | :help | :quit => identical(self, old self)
    }
  }

  // Leaving an unfinished game keeps it, and only a move or bringing it back ends that.
  claim if succeeds {
    match typed {
      :restart | :next | :level(_) if old_game.moves > 0 and not old_game.food.is_empty() =>
        identical(@kept, some(old_attempt))
      :roll(_, _) | :wait | :undo => @kept is none
      else => identical(@kept, old @kept)
    }
  }

  // A rescue stops just before a move that lost the game.
  claim if succeeds and typed is :rescue {
    not @is_lost(@current.game)
      and @is_lost((old_attempt.past + [old_game])[@current.past.size + 1])
  }

  // A hint counts once until the game changes, and a level starts with none counted.
  claim if succeeds {
    match typed {
      :hint(_) => @current.is_hint_counted
        and @current.hints_used
          == old_attempt.hints_used + if old_attempt.is_hint_counted { 0 } else { 1 }
      :undo if old @kept is not none => true  // A kept game comes back whole, with its own count.
      :roll(_, _) | :wait | :undo | :rescue =>
        not @current.is_hint_counted and @current.hints_used == old_attempt.hints_used
      :restart | :next | :level(_) => not @current.is_hint_counted and @current.hints_used == 0
      :ask(_) | :levels | :look | :help | :quit => true  // These change nothing.
    }
  }

  // A line is refused exactly when it can't be done, so an unfair roll is never counted.
  claim match typed {
    :roll(name, spot) => succeeds
      == (not old_game.food.is_empty()
        and old_game.raft.bubbles.find_where(bubble => bubble.name == name) is some(index)
        and view.spots(old_game).get(spot - 1) is some(to)
        and is_fair_move(old_game.sea, old_game.raft.bubbles, index, to))
    :wait => succeeds == not old_game.food.is_empty()
    :hint(none) => succeeds == (not old_game.food.is_empty() and not (old self).is_lost(old_game))
    :hint(some(name)) => succeeds
      == (not old_game.food.is_empty()
        and old_game.raft.bubbles.find_where(bubble => bubble.name == name) is some(index)
        and not (old self).is_lost(old_game)
        and suggest((old @atlases)[old_attempt.number], old_game, index) is not none)
    :undo => succeeds == (old_game.moves > 0 or old @kept is not none)
    :rescue => succeeds == (not old_game.food.is_empty() and (old self).is_lost(old_game))
    :next => succeeds == (old_attempt.number < levels.size)
    :level(number) => succeeds == (1 <= number <= levels.size)
    :ask(_) => true  // It changes nothing either way.
    :restart | :levels | :look | :help | :quit => succeeds
  }

  match typed {
    :roll(name, spot) => @roll(name, spot)
    :ask(name) => @describe(name)
    :wait => @wait()
    :hint(name) => @hint(name)
    :undo => @undo()
    :rescue => @rescue()
    :restart => @go_to(@current.number)
    :next => @go_on()
    :level(number) => @go_to(number)
    :levels => wording.level_list()
    :look => @scene()
    :help => wording.help
    :quit => none
  }
}

// A game that's left unfinished comes back exactly as it was, whatever is typed in between, unless
// another move is made. This is never called, and is only here to be proved.
pub fn undo_brings_back(
  take session: Session,
  leaving: Command,
  meanwhile: [Command],
) -> ProofOnly<Bool> {
  require session.current.game.moves > 0 and not session.current.game.food.is_empty()
  require leaving is :restart | :next | :level(_)
  claim result

  spec left = session.current
  _ = session.obey(leaving) catch _ { return proof_only(identical(session.current, left)) }
  for typed in meanwhile {
    invariant identical(session.kept, some(left))

    if typed is :undo { break }
    _ = session.obey(typed) catch _ { continue }
    if typed is :roll(_, _) | :wait { return proof_only(true) }
  }

  _ = session.obey(:undo) catch _ { return proof_only(false) }
  proof_only(identical(session.current, left))
}

fn Session.roll(edit self, name: Char, spot: Int) -> Text {
  @refuse_if_won()
  index = @find_bubble(name)
  to = view.spots(@current.game).get(spot - 1) else fail Complaint.no_such_spot(spot)
  roll = @current.roll(index, to) catch refusal { fail Complaint.unfair_roll(name, spot, refusal) }
  @kept = none
  @report(wording.rolled(name, roll))
}

fn Session.wait(edit self) -> Text {
  @refuse_if_won()
  meals = @current.wait()
  @kept = none
  @report(wording.waited(meals))
}

fn Session.describe(self, name: Char) -> Text {
  @refuse_if_won()
  wording.describe_bubble(@current.game, @find_bubble(name))
}

fn Session.hint(edit self, chosen: Char?) -> Text {
  // A hint for a bubble never names another bubble, or wait.
  claim before wording.as_typed(game, move) {
    if chosen is some(name) {
      move is :roll(index, _) and game.raft.bubbles[index].name == name
    }
  }

  @refuse_if_won()
  index = if chosen is some(name) { some(@find_bubble(name)) } else { none }
  if @is_lost(@current.game) { fail Complaint.already_lost(@undos_to_rescue()) }
  best = suggest(@atlases[@current.number], @current.game, index)
    else fail Complaint.no_hint_for(chosen else panic("a game that can be won has a best move"))

  @current.count_hint()
  wording.suggestion(@current, best)
}

fn Session.undo(edit self) -> Text {
  if @kept.take() is some(attempt) {
    @current = attempt
    return @report(wording.brought_back(@current.number))
  }

  if @current.past.is_empty() { fail Complaint.nothing_to_undo }
  @take_back(1)
}

fn Session.rescue(edit self) -> Text {
  @refuse_if_won()
  if not @is_lost(@current.game) { fail Complaint.not_lost }
  @take_back(@undos_to_rescue())
}

fn Session.take_back(edit self, moves: Size) -> Text {
  require 1 <= moves <= @current.past.size

  @current.take_back(moves)
  @report(wording.taken_back(moves))
}

fn Session.is_lost(self, game: Game) -> Bool { @atlases[@current.number].is_lost(game) }

// No level starts lost, and a lost game stays lost, so a binary search finds where it went wrong.
fn Session.undos_to_rescue(self) -> Size {
  require @is_lost(@current.game)

  @current.past.size + 1 - @current.past.partition_point(game => not @is_lost(game))
}

fn Session.go_on(edit self) -> Text {
  if @current.is_last_level() { fail Complaint.no_next_level }
  @go_to(@current.number + 1)
}

fn Session.go_to(edit self, wanted: Int) -> Text {
  number = LevelNumber.of(wanted) else fail Complaint.no_such_level
  left = replace(edit @current, begin(number, edit @atlases))
  if left.is_under_way() { @kept = left }
  @introduction()
}

fn Session.find_bubble(self, name: Char) -> Size {
  @current.game.raft.bubbles.find_where(bubble => bubble.name == name)
    else fail Complaint.no_such_bubble(name)
}

fn Session.refuse_if_won(self) {
  if @current.game.is_won() { fail Complaint.already_won }
}

fn Session.introduction(self) -> Text { @report(wording.introduction(@current.number)) }

// Says what has happened, and then shows the game as it is now.
fn Session.report(self, event: Str) -> Text { "{event}\n\n{@scene()}" }

fn Session.scene(self) -> Text {
  var scene = wording.scene(@current, @has_color)
  if @is_lost(@current.game) { scene += "\n{wording.warning(@undos_to_rescue())}" }
  scene
}
