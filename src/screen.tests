// Reads the screen as a player would, and compares it with the game. It shares no code with the
// view.
import ./game { Game }
import ./hex { Cell }
import ./model { center, distance, is_touching, touches_weed }

// The characters of a picture. Each one is rubbed out as it's read, so that strays are left over.
type Canvas { rows: List<List<Char>> }

fn Canvas.new(picture: Str) -> Canvas {
  Canvas { rows: picture.lines().map(line => line.char_list()) }
}

fn Canvas.read(edit self, row: Int, column: Int, width: Int) -> Text {
  var text = ""
  for at in column..column + width {
    text.push_char(
      if row < @rows.size and at < @rows[row].size {
        replace(edit @rows[row][at], ' ')
      } else {
        ' '
      }
    )
  }

  text
}

fn Canvas.face(edit self, cell: Cell) -> Text { @read(2 * cell.y, 2 * cell.x, 3) }

// Returns the cell that has each number in the picture.
pub fn numbered_cells(picture: Str, game: Game) -> Map<Int, Cell> {
  var canvas = Canvas(picture), cells = Map<Int, Cell>()
  for cell in game.sea.tiles.keys() {
    if canvas.face(cell).trim_suffix("!").trim().to_int() is some(number) { cells[number] = cell }
  }

  cells
}

// The picture shows all that's in the game, each in its place, and nothing else.
pub fn check_picture(picture: Str, game: Game) {
  var canvas = Canvas(picture), spots = 0, perches = List<Cell>()
  for cell in game.sea.tiles.keys().sorted() {
    face = canvas.face(cell)
    is_sharp = touches_weed(game, center(cell))
    if game.raft.bubbles.first_where(each => each.cell == cell) is some(bubble) {
      if face == "@{bubble.name}@" { perches.push(cell) } else { expect face == "({bubble.name})" }
    } else if game.food.first_where(each => each.cell == cell) is some(piece) {
      expect face == " *{piece.heading.arrow}"
    } else if game.sea.tiles[cell] != :water {
      expect face == if game.sea.tiles[cell] == :rock { "###" } else { `\W/` }
    } else if game.raft.bubbles.any(each => is_touching(center(each.cell), center(cell))) {
      spots += 1
      expect face == "{spots}".pad_start(2) + if is_sharp { "!" } else { " " }
    } else {
      expect face == if is_sharp { " ! " } else { " . " }
    }
  }

  // There's a link halfway between each two bubbles that touch.
  cells = game.raft.bubbles.map(bubble => bubble.cell).sorted()
  for at, a in cells {
    for b in cells[at + 1..].filter(cell => is_touching(center(a), center(cell))) {
      link = if a.y == b.y { "-" } else if a.x < b.x { `\` } else { "/" }
      expect canvas.read(a.y + b.y, a.x + b.x + 1, 1) == link
    }
  }

  expect canvas.rows.all(row => row.all(symbol => symbol == ' '))

  // There's one snail, and no bubble is nearer the middle of the raft.
  expect perches.size == 1
  middle = model.Point {
    x: cells.sum(cell => center(cell).x) / F64(cells.size),
    y: cells.sum(cell => center(cell).y) / F64(cells.size),
  }

  expect cells.all(
    cell => distance(center(cell), middle) > distance(center(perches[0]), middle) - 0.001
  )
}

// Reads a line such as "A rolls to 1-3 5, or pops at 4". Returns each spot that it names, and
// whether it says that the bubble would pop there.
pub fn listed_spots(line: Str) -> List<(Int, Bool)> {
  var spots = List<(Int, Bool)>(), pops = false
  for word in line.replace(",", "").words() {
    if word == "pops" { pops = true }
    (low, high) = word.cut('-')
    if low.to_int() is some(first) and (high else low).to_int() is some(last) {
      for number in first..=last { spots.push((number, pops)) }
    }
  }

  spots
}

// The list has a line for each bubble that the model can move. By the picture's numbers, that line
// names just the cells that the bubble can roll to, and says in which of them it would pop.
pub fn check_list(list: Str, picture: Str, game: Game) {
  numbered = numbered_cells(picture, game)
  var listed = List<(Text, Cell, Bool)>()
  for line in list.lines()[1..] {
    name = line.words().first() else panic("a blank line in the list")
    for (number, pops) in listed_spots(line) { listed.push((name, numbered[number], pops)) }
  }

  var allowed = List<(Text, Cell, Bool)>()
  for index, bubble in game.raft.bubbles {
    for cell in model.destinations(game, index) {
      allowed.push(("{bubble.name}", cell, touches_weed(game, center(cell))))
    }
  }

  expect listed.sorted() == allowed.sorted()
  expect list.lines().size == 1 + Set.of(allowed.map(move => move.0)).size
  expect list.lines()[0]
    == if allowed.is_empty() { "No bubble is free to move." } else { "Free to move:" }
}
