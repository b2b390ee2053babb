// The puzzles, from the easiest to the hardest. chart.stet explains the pictures.
import ./chart
import ./game { Game }

// `par` is the fewest moves that win.
pub data Level { name: Text, tip: Text, par: Int, picture: Text }

pub type LevelNumber = Int where 1 <= it <= levels.size

pub fn level(number: LevelNumber) -> Level { levels[number - 1] }

pub fn Level.start(self) -> Game {
  drawn = chart.parse(@picture) catch _ { panic("a level's picture is a chart") }
  Game.start(drawn) else panic("a level's chart can be played")
}

pub const levels: List<Level> = [
  Level {
    name: "Open Water",
    tip: "Roll bubbles from the back of the raft to the front, and head the food off.",
    par: 3,
    picture: """
      . . . . . . . .
       . o . . . . ↙ .
      . o o . . . . .
       . . . . . . . .
      """,
  },
  Level {
    name: "The Strait",
    tip: "A bubble slides along rock, but it needs a lane of its own beside the raft.",
    par: 9,
    picture: """
      . . . # # . . . .
       o o . # . . . . .
      . o . . . . # . .
       o . . . . # # . ↙
      . . . # # . . . .
      """,
  },
  Level {
    name: "Sawgrass",
    tip: "Weed pops a bubble that rolls next to it, into any cell that's marked with !.",
    par: 12,
    picture: """
      . . . . W . . . . .
       o o . . . . . . . .
      . o . . . . . . . ↗
       . . . . . . . W . .
      . . . # # . . . . .
       . . . # # . ← . . .
      """,
  },
  Level {
    name: "The Reef",
    tip: "Each meal makes the raft longer. Which should the snail eat first?",
    par: 14,
    picture: """
      # # . . . ↙ . . .
       . . . . # # . # .
      . . . . # . # # .
       . . # # . . . . .
      o o . # . . . ↘ .
       o . . . . # # . .
      . . . . . . . # .
      """,
  },
  Level {
    name: "Traveling Light",
    tip: "A bubble that can't follow holds the whole raft back. Weed has its uses.",
    par: 13,
    picture: """
      . W . → # # . . . ←
       . . . . . # . # . .
      o . . ↙ . . . # . .
       o o # . . . . . . .
      . . # . . . . . . .
      """,
  },
  Level {
    name: "The Needle's Eye",
    tip: "No raft can roll through that gap. But a new one could grow on the far side.",
    par: 14,
    picture: """
      . . . W . # . . . # . ↖
       o . . . # . . . . . . .
      o . . . . . . ← . . . .
       o . . # . ↘ . . . # . .
      . . . # ← . . # # # . .
      """,
  },
  Level {
    name: "The Long Voyage",
    tip: "Four meals, and a long way to go. Use all that you've learned.",
    par: 22,
    picture: """
      # . # . # . . . W . .
       o . . . # # . . . . .
      o o . . . . . → . . .
       . . # . . . . # . . .
      . . ↙ # # # . . . # ↖
       W . # # . . . . # . .
      . . . . . . # # . . ←
      """,
  },
]
