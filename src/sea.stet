// The part of a level that never changes: water, rocks and weed.
import ./hex { Cell }

pub type Tile = water | rock | weed

// Nothing can enter a cell that has no tile.
pub data Sea { tiles: Map<Cell, Tile> }

pub fn Sea.is_water(self, cell: Cell) -> Bool { @tiles.get(cell) == :water }

// Whether a bubble in this cell would touch weed.
pub fn Sea.is_sharp(self, cell: Cell) -> Bool {
  claim result == any other: Cell { cell.touches(other) and @tiles.get(other) == :weed }

  cell.neighbors().any(other => @tiles.get(other) == :weed)
}

// Whether a bubble can rest in this cell.
pub fn Sea.is_safe(self, cell: Cell) -> Bool { @is_water(cell) and not @is_sharp(cell) }

// The same sea, with rocks in place of its weed.
pub fn Sea.blunted(self) -> Sea {
  claim every cell: Cell {
    result.is_water(cell) == @is_water(cell) and not result.is_sharp(cell)
  }

  var tiles = Map<Cell, Tile>()
  for cell, tile in @tiles {
    tiles[cell] = if tile == :weed { :rock } else { tile }
  }

  Sea { tiles }
}
