# Notes

## Open questions about the spec
- **How far is one move?** The spec says that a bubble rolls "around the raft's rim". Here one
  move takes one bubble as far along the rim as the player likes, and not just one cell.
- **What is touching?** Being in neighboring cells, for weed and food just as for bubbles.
- **How many are too few?** The spec gives no number. Here the snail needs three bubbles.
- **When is the meal's bubble blown?** A meal "allows" it, and the count changes "only by a pop or
  a meal". Here the snail blows it at once, where the food was, so that both are true.

## Rules that must always hold
1. My raft is always in one piece, even while a bubble is rolling.
2. I only lose a bubble to a pop and only gain one by a meal, one for each.
3. My snail never sinks: a move that would leave too few bubbles is refused, and I'm told why.
4. Weed pops every bubble that touches it and no other, and no bubble goes through a rock.
5. A refused move costs me nothing, and every other move counts as exactly one.
6. The moves that are listed are exactly the moves that I can make.
7. Every level can be won, and its par is the fewest moves that do it.
