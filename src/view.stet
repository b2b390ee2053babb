// Draws a game from above, and lists its moves.
import ./game { Game }
import ./hex { Cell, Direction }
import ./raft { Bubble, covers, is_on_rim }
import ./rim { Route }

// `code` is a terminal's code for the color.
table Ink | code: Str {
  water   | "34"
  rock    | "90"
  weed    | "32"
  danger  | "31"
  food    | "1;33"
  bubble  | "1;36"
  snail   | "1;35"
  spot    | "39"
}

// Some text, and the column where it starts.
data Mark { column: Int, text: Text, ink: Ink }

// Returns the open water around the raft. The player names these spots by number, starting at 1.
pub fn spots(game: Game) -> List<Cell> {
  game.sea.tiles.keys()
    .filter(cell => game.sea.is_water(cell) and is_on_rim(game.raft.bubbles, cell))
    .sorted()
}

pub fn spot_number(spots: [Cell], cell: Cell) -> Int {
  1 + (spots.find(cell) else panic("a bubble only rolls along the rim"))
}

// Each row of cells takes a line. The lines between them show which bubbles are stuck together.
pub fn draw(game: Game, has_color: Bool) -> Text {
  var lines = List<List<Mark>>()
  numbered = spots(game)
  for cell in game.sea.tiles.keys() {
    lines.grow_to(2 * cell.y + 1, [])
    (text, ink) = face(game, numbered, cell)
    lines[2 * cell.y].push(Mark { column: 2 * cell.x, text, ink })
  }

  for bubble in game.raft.bubbles {
    for (way, text) in [(Direction.east, "-"), (:southeast, "\\"), (:southwest, "/")] {
      if bubble.cell.toward(way) is some(other) and covers(game.raft.bubbles, other) {
        column = bubble.cell.x + other.x + 1
        lines[bubble.cell.y + other.y].push(Mark { column, text, ink: :bubble })
      }
    }
  }

  lines.map(marks => line_of(marks, has_color)).join("\n")
}

// Returns the three characters that show a cell.
fn face(game: Game, numbered: [Cell], cell: Cell) -> (Text, Ink) {
  if game.raft.bubbles.first_where(each => each.cell == cell) is some(bubble) {
    is_snail = bubble == snail_perch(game.raft.bubbles)
    return if is_snail { ("@{bubble.name}@", :snail) } else { ("({bubble.name})", :bubble) }
  }

  if game.food.first_where(each => each.cell == cell) is some(piece) {
    return (" *{piece.heading.arrow}", :food)
  }

  number = numbered.find(cell).map(index => "{index + 1}".pad_start(2))
  match game.sea.tiles[cell] {
    :rock => ("###", :rock)
    :weed => ("\\W/", :weed)
    :water if game.sea.is_sharp(cell) => (number.map(digits => "{digits}!") else " ! ", :danger)
    :water => if number is some(digits) { ("{digits} ", :spot) } else { (" . ", :water) }
  }
}

// The snail crawls to the bubble that's nearest the middle of its raft.
fn snail_perch(bubbles: [Bubble]) -> Bubble {
  bubbles.min_by(
    perch => (bubbles.sum(other => squared_distance(perch.cell, other.cell)), perch.name)
  ) else panic("a raft has bubbles")
}

// This measures in half cells, as x does, and rows of hexagons are √3 half cells apart.
fn squared_distance(a: Cell, b: Cell) -> Int { (a.x - b.x).pow(2) + 3 * (a.y - b.y).pow(2) }

fn line_of(marks: [Mark], has_color: Bool) -> Text {
  var line = "", column = 0
  for mark in marks.sorted_by(each => each.column) {
    text = mark.text.trim_end()
    line += " ".repeat(mark.column - column)
    line += if has_color { "\u{1b}[{mark.ink.code}m{text}\u{1b}[0m" } else { text }
    column = mark.column + text.char_count()
  }

  line
}

// Lists each bubble that's free to move, with the spots that it can roll to.
pub fn free_bubbles(game: Game) -> Text {
  var lines = List<Text>()
  for index, bubble in game.raft.bubbles {
    routes = game.routes(index) catch _ { continue }
    lines.push("  {bubble.name} {choices(game, routes)}")
  }

  if lines.is_empty() { return "No bubble is free to move." }
  "Free to move:\n{lines.sorted().join("\n")}"
}

// Says where one bubble's routes lead.
pub fn choices(game: Game, routes: [Route]) -> Text {
  numbered = spots(game)
  var safe = List<Int>(), sharp = List<Int>()
  for end in routes.map(route => route.end()).sorted() {
    edit numbers = if game.sea.is_sharp(end) { sharp } else { safe }
    numbers.push(spot_number(numbered, end))
  }

  var phrases = List<Text>()
  if not safe.is_empty() { phrases.push("rolls to {ranges(safe)}") }
  if not sharp.is_empty() { phrases.push("pops at {ranges(sharp)}") }
  phrases.join(", or ")
}

// Shortens rising numbers, so that 1, 2, 3 and 5 become "1-3 5".
fn ranges(numbers: [Int]) -> Text {
  var runs = List<(Int, Int)>()
  for number in numbers {
    if edit runs.last() is some(run) and run.1 == number - 1 {
      run.1 = number
    } else {
      runs.push((number, number))
    }
  }

  runs.map(((low, high)) => if low == high { "{low}" } else { "{low}-{high}" }).join(" ")
}
