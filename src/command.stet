// Reads a line that the player typed.

pub type Command =
  | roll(bubble: Char, spot: Int)
  | ask(bubble: Char)
  | wait
  | hint(bubble: Char?)
  | undo
  | rescue
  | restart
  | next
  | level(Int)
  | levels
  | look
  | help
  | quit

// No command has a one-letter form, since a letter names a bubble.
pub fn parse(line: Str) -> Command? {
  typed = line.upper_ascii()
  if typed.has(',') { return parse_roll_with_ending(typed) }
  words = typed.words().list()
  match words {
    [] | ["LOOK"] => :look
    ["WAIT"] => :wait
    ["HINT"] => :hint(none)
    ["HINT", bubble] => :hint(try letter(bubble))
    ["UNDO"] => :undo
    ["RESCUE"] => :rescue
    ["RESTART"] => :restart
    ["NEXT"] => :next
    ["LEVEL", digits] => :level(try digits.parse_digits(10))
    ["LEVELS"] | ["LEVEL"] => :levels
    ["HELP"] | ["?"] => :help
    ["QUIT"] => :quit
    [word] if word.size == 1 => :ask(try letter(word))
    else => parse_roll(words)
  }
}

// `words` are in capitals.
fn parse_roll(words: [Str]) -> Command? {
  match words {
    [word] => :roll(try letter(word.first_bytes(1)), try number(word[1..]))
    [bubble, spot] | [bubble, "TO", spot] => :roll(try letter(bubble), try number(spot))
    else => none
  }
}

// A hint may end a roll with ", and let it pop", so the player may too.
fn parse_roll_with_ending(typed: Str) -> Command? {
  (roll, ending) = typed.cut(',')
  if roll != roll.trim_end() { return none }  // The comma comes right after the spot.
  if (try ending).words().list() is not ["AND", "LET", "IT", "POP"] { return none }
  parse_roll(roll.words().list())
}

fn letter(word: Str) -> Char? {
  if word.size == 1 and word[0].is_letter() { Char(word[0]) } else { none }
}

// The picture puts a ! after the number of a spot that touches weed, so the player may too.
fn number(word: Str) -> Int? { word.trim_suffix("!").parse_digits(10) }
