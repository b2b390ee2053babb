// Reads a picture of a level. Cells are two columns apart, and every other row is indented by one.
//
//     .  water    #  rock    W  weed    o  bubble    → ↘ ↙ ← ↖ ↗  food, and the way that it drifts
import ./food { Food }
import ./hex { Cell, Coordinate, Direction }
import ./raft { Bubble }
import ./sea { Sea, Tile }

pub data Chart { sea: Sea, bubbles: List<Bubble>, food: List<Food> }

pub type ChartError = too_large | out_of_line(Cell) | unknown_symbol(Char)

const bubble_names = "ABCDEFGHIJKLMNOPQRSTUVWXYZ".char_list()

pub fn parse(picture: Str) -> Chart {
  var tiles = Map<Cell, Tile>(), raft = List<Cell>(), drifting = List<(Cell, Direction)>()
  for (cell, symbol) in symbols(picture) {
    tiles[cell] = match symbol {
      '#' => :rock
      'W' => :weed
      else => :water
    }

    match symbol {
      '.' | '#' | 'W' => {}
      'o' => raft.push(cell)
      else => drifting.push((cell, heading(symbol)))
    }
  }

  if raft.size + drifting.size > bubble_names.size { fail ChartError.too_large }
  bubbles = List.filled_by(raft.size, i => Bubble { name: bubble_names[i], cell: raft[i] })
  food = List.filled_by(drifting.size, i => {
    Food { cell: drifting[i].0, heading: drifting[i].1, bubble_name: bubble_names[raft.size + i] }
  })

  Chart { sea: Sea { tiles }, bubbles, food }
}

fn symbols(picture: Str) -> List<(Cell, Char)> {
  var found = List<(Cell, Char)>()
  for row, line in picture.lines() {
    for column, symbol in line.char_list() {
      if symbol == ' ' { continue }
      x = Coordinate.of(column) else fail ChartError.too_large
      y = Coordinate.of(row) else fail ChartError.too_large
      if (x + y) % 2 != 0 { fail ChartError.out_of_line(Cell { x, y }) }
      found.push((Cell { x, y }, symbol))
    }
  }

  found
}

fn heading(symbol: Char) -> Direction {
  Direction.all.first_where(way => way.arrow == symbol) else fail ChartError.unknown_symbol(symbol)
}
