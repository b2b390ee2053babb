// The hexagonal grid. Each row is shifted by half a cell, so x counts half cells:
//
//     (0,0)   (2,0)   (4,0)
//         (1,1)   (3,1)

// The grid is far larger than any chart that fits in a terminal.
pub type Coordinate = Int where 0 <= it <= 255

// Cells sort in reading order.
pub data Cell { y: Coordinate, x: Coordinate }

Cell is Ordered

pub table Direction | dx: Int | dy: Int | arrow: Char {
  east              | 2       | 0       | '→'
  southeast         | 1       | 1       | '↘'
  southwest         | -1      | 1       | '↙'
  west              | -2      | 0       | '←'
  northwest         | -1      | -1      | '↖'
  northeast         | 1       | -1      | '↗'
}

pub table Direction.opposite(self) -> Direction {
  :east      => :west
  :southeast => :northwest
  :southwest => :northeast
  :west      => :east
  :northwest => :southeast
  :northeast => :southwest
}

// Whether the two cells share a side.
pub fn Cell.touches(self, other: Cell) -> Bool {
  claim result == any way in Direction.all { other.x == @x + way.dx and other.y == @y + way.dy }

  (across, down) = ((@x - other.x).abs(), (@y - other.y).abs())
  (across == 2 and down == 0) or (across == 1 and down == 1)
}

// Returns none at the edge of the grid.
pub fn Cell.toward(self, way: Direction) -> Cell? {
  Cell { x: try Coordinate.of(@x + way.dx), y: try Coordinate.of(@y + way.dy) }
}

pub fn Cell.neighbors(self) -> List<Cell> {
  claim every other: Cell { result.has(other) == @touches(other) }

  Direction.all.filter_map(way => @toward(way))
}
