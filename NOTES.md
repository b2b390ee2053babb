# Notes

## Open questions about the spec
- **How far is one move?** The spec says that a bubble rolls "around the raft's rim". Here one
  move takes one bubble as far along the rim as the player likes, and not just one cell.
- **What is touching?** Being in neighboring cells, for weed and food just as for bubbles.
- **How many are too few?** The spec gives no number. Here the snail needs three bubbles.
- **When is the meal's bubble blown?** A meal "allows" it, and the count changes "only by a pop or
  a meal". Here the snail blows it at once, where the food was, so that both are true.
- **Can a meal pay for a pop in the same move?** Here it can't: too few are counted at the pop. So
  on level 5, after `wait`, `wait` and `a 3`, `b 1` is refused, though a meal would have brought the
  raft back to three by the end of that move. The alternative is to count at the end of the move.
- **Should the game say when a level can no longer be won?** Here it doesn't. That can happen on
  levels 3 to 7, and on level 7 it does after 8 of the 13 first moves, including `wait`. The
  alternatives are a warning, or levels that forgive more.

## Rules that must always hold
1. My raft is always in one piece, even while a bubble is rolling.
2. I only lose a bubble to a pop and only gain one by a meal, one for each.
3. My snail never sinks: a move that would leave too few bubbles is refused, and I'm told why.
4. Weed pops every bubble that touches it and no other, and no bubble goes through a rock.
5. A refused move costs me nothing, and every other move counts as exactly one.
6. The moves that are listed are exactly the moves that I can make.
7. Every level can be won, and its par is the fewest moves that do it.

## Other rules that a player would notice
- A move goes in this order: the roll and any pop, eating, the food's drift, and eating again. So
  food that a roll reaches can't get away, and a meal that's about to arrive doesn't pay for a pop.
- Food is only eaten by a raft at rest, and not by a bubble that rolls past it. A new bubble that
  touches more food makes another meal in the same move.
- Food drifts one cell a move, in a straight line. It spends a move turning around when it meets a
  rock, the edge of the sea, other food or water that touches weed. Pieces drift one after another,
  in the reading order of where they began.
- A bubble takes the shortest way that misses the weed. If there's none, the move is refused, and
  the reason names the spot where it would pop on the shortest way. A bubble only pops where the
  player sends it.
- If a move is wrong in several ways, the reason is the first of these: the raft would come apart,
  the bubble has no room to roll, it can't get to that spot, or its pop would leave too few.
- Weed is still there, and as sharp, after a pop. The edge of the sea is like rock.
- The snail crawls to the bubble nearest the raft's middle, and never stops a bubble from moving.
- A bubble keeps its letter, and a popped bubble's letter isn't used again.
- A level can become impossible to win, and the game doesn't say so. Undo takes a move back whole,
  with its pop, its meals and its place in the count.
- Any level can be chosen at any time, and nothing is saved between runs.
