// The raft. Whatever is done to one, it stays in one piece and can float the snail.
import ./hex { Cell }

pub const min_bubbles = 3

// A bubble keeps its name for as long as it lasts.
pub data Bubble { name: Char, cell: Cell }

pub type Raft { pub readonly bubbles: List<Bubble> }
  claim is_one_piece(@bubbles)
  claim @bubbles.size >= min_bubbles
  claim is_one_layer(@bubbles)

// However the bubbles are divided into two groups, a bubble of one touches a bubble of the other.
pub spec fn is_one_piece(bubbles: [Bubble]) -> Bool {
  every side: Set<Cell> { not is_split(bubbles, side) }
}

// Some bubbles are in `side` and some aren't, and the two groups don't touch.
spec fn is_split(bubbles: [Bubble], side: Set<Cell>) -> Bool {
  (any a in bubbles { side.has(a.cell) })
    and (any b in bubbles { not side.has(b.cell) })
    and is_sealed(bubbles, side)
}

spec fn is_sealed(bubbles: [Bubble], side: Set<Cell>) -> Bool {
  every a in bubbles {
    every b in bubbles {
      if a.cell.touches(b.cell) { side.has(a.cell) == side.has(b.cell) }
    }
  }
}

// No two bubbles share a cell.
pub spec fn is_one_layer(bubbles: [Bubble]) -> Bool {
  every j in 0..bubbles.size {
    every i in 0..j { bubbles[i].cell != bubbles[j].cell }
  }
}

pub fn covers(bubbles: [Bubble], cell: Cell) -> Bool { bubbles.any(bubble => bubble.cell == cell) }

// Whether a new bubble in this cell would have room, and stick to the others.
pub fn is_on_rim(bubbles: [Bubble], cell: Cell) -> Bool {
  not covers(bubbles, cell) and bubbles.any(bubble => bubble.cell.touches(cell))
}

pub fn holds_together(bubbles: [Bubble]) -> Bool {
  claim result == is_one_piece(bubbles)

  first = bubbles.first() else return true
  var reached = Set.of([first.cell])
  loop {
    decreases bubbles.count(bubble => not reached.has(bubble.cell))
    invariant reached.has(first.cell)
    invariant every side: Set<Cell> {
      if is_sealed(bubbles, side) {
        every b in bubbles {
          if reached.has(b.cell) { side.has(b.cell) == side.has(first.cell) }
        }
      }
    }

    next = next_to(bubbles, reached) else break
    reached.add(next)
  }

  is_whole = bubbles.all(bubble => reached.has(bubble.cell))
  prove is_whole or is_split(bubbles, reached)
  is_whole
}

// Finds a bubble that hasn't been reached, and touches one that has.
fn next_to(bubbles: [Bubble], reached: Set<Cell>) -> Cell? {
  bubbles.first_where(b => {
    not reached.has(b.cell) and bubbles.any(a => reached.has(a.cell) and a.cell.touches(b.cell))
  })?.cell
}

pub proof fn stays_one_piece(bubbles: [Bubble], added: Bubble) {
  require is_one_piece(bubbles)
  require any bubble in bubbles { bubble.cell.touches(added.cell) }
  claim is_one_piece(bubbles + [added])
}

// Returns none if these bubbles don't make a raft.
pub fn Raft.of(take bubbles: List<Bubble>) -> Raft? {
  claim if result is some(raft) { raft.bubbles == old bubbles }

  for j, bubble in bubbles {
    if covers(bubbles[..j], bubble.cell) { return none }
  }

  if bubbles.size < min_bubbles or not holds_together(bubbles) { return none }
  Raft { bubbles }
}

// The bubbles that stay where they are while this one moves.
pub fn Raft.others(self, index: Size) -> List<Bubble> {
  require index < @bubbles.size
  claim result == @bubbles.without(index)

  var others = copy @bubbles
  _ = others.remove(index)
  others
}

pub fn Raft.add(edit self, bubble: Bubble) {
  proved require is_on_rim(@bubbles, bubble.cell)
  claim @bubbles == old @bubbles + [bubble]

  // The new bubble touches the raft, so it's part of the same piece.
  proof stays_one_piece(@bubbles, bubble)
  @bubbles.push(bubble)
}

pub fn Raft.pop(edit self, index: Size) {
  require index < @bubbles.size
  proved require is_one_piece(@bubbles.without(index)) and @bubbles.size > min_bubbles
  claim @bubbles == (old @bubbles).without(index)

  _ = @bubbles.remove(index)
}

pub fn Raft.shift(edit self, index: Size, to: Cell) {
  require index < @bubbles.size
  proved require is_one_piece(@bubbles.without(index)) and is_on_rim(@others(index), to)
  claim @bubbles == (old @bubbles).without(index) + [Bubble { ..(old @bubbles)[index], cell: to }]

  moved = Bubble { ..@bubbles.remove(index), cell: to }

  // The others are one piece, and the bubble comes to rest against them.
  proof stays_one_piece(@bubbles, moved)
  @bubbles.push(moved)
}
