// Small seas for tests to play in.
import ./chart
import ./game { Game }

// chart.stet explains the pictures.
pub fn start(picture: Str) -> Game { Game.start(chart.parse(picture)) else panic("not a raft") }

// The player sees it like this:
//
//      1   2   !  \W/  !   .
//       (A)  3   4!  !   .   *↙
//     (B)-@C@-(D)  5  ###  .
//        6   7   8   .   .   .
pub const cove = """
  . . . W . .
   o . . . . ↙
  o o o . # .
   . . . . . .
  """
