# Notes

## Open questions about the spec
None.

## Rules that must always hold
1. My raft is always in one piece, even while a bubble is rolling.
2. I only lose a bubble to a pop and only gain one by a meal, one for each.
3. My snail never sinks: a move that would leave too few bubbles is refused, and I'm told why.
4. Weed pops every bubble that touches it and no other, and no bubble goes through a rock.
5. A refused move costs me nothing, and every other move counts as exactly one.
6. The moves that are listed are exactly the moves that I can make.
7. Every level can be won, and its par is the fewest moves that do it.
8. I'm warned exactly when my level can't be won, and rescue puts me at the last position from which
   it could.
9. If I follow the hints, none is refused, and I win in just the number of moves promised. No play
   is shorter.
10. A hint, plain or for a bubble, changes nothing but my count of hints.
11. A hint for a bubble never names another bubble, or wait.
12. If I leave an unfinished game in which I've moved, undo brings it back exactly as it was, until I
    make another move.
13. Any move that a hint names can be typed back in the hint's own words.

## Other rules that a player would notice
- One move takes one bubble as far along the rim as the player likes.
- Touching means being in neighboring cells, for weed and food just as for bubbles.
- The snail needs three bubbles. They're counted at a pop, so a meal in the same move doesn't pay
  for it.
- A meal's bubble is blown at once, where the food was.
- A move goes in this order: the roll and any pop, eating, the food's drift, and eating again. So
  food that a roll reaches can't get away.
- Food is only eaten by a raft at rest, and not by a bubble that rolls past it. A new bubble that
  touches more food makes another meal in the same move.
- Food drifts one cell a move, in a straight line. It spends a move turning around when it meets a
  rock, the edge of the sea, other food or water that touches weed. Pieces drift one after another,
  in the reading order of where they began.
- A bubble takes the shortest way that misses the weed. If there's none, the move is refused, and
  the reason names the spot where it would pop on the shortest way. A bubble only pops where the
  player sends it.
- If a move is wrong in several ways, the reason is the first of these: the raft would come apart,
  the bubble has no room to roll, it can't get to that spot, or its pop would leave too few.
- Weed is still there, and as sharp, after a pop. The edge of the sea is like rock.
- The snail crawls to the bubble nearest the raft's middle, and never stops a bubble from moving.
- A bubble keeps its letter, and a popped bubble's letter isn't used again.
- Undo takes a move back whole, with its pop, its meals and its place in the count.
- A game whose moves have all been taken back has no move, so it isn't kept when it's left.
- A position is lost if no rolls and waits win from it. Whenever one is drawn, a warning gives the
  fewest undos that reach one that isn't, and rescue does just those. A losing move is still listed,
  allowed and counted, and so is play after it.
- Among equally good moves, a hint takes the first letter in the alphabet, and then its lowest spot.
  It names wait only if no roll is as good. In a lost position, it only repeats the warning.
- `hint b` names the lowest spot at which a roll of B starts a shortest win. There's no hint for B if
  it can't move, if all its rolls lose, or if another bubble or a wait wins sooner. Three answers
  come first, in this order: the level is won, there's no such bubble, and the position is lost.
- A hint counts if it names a move, and asking again, for any bubble or none, only counts once a move
  has been made or taken back. Taking moves back gives no hints back, and starting a level sets the
  count to zero. A win shows the count if it's above zero. Warnings and rescues are free.
- Leaving a game and bringing it back doesn't change whether asking for a hint again would count.
- In a roll's ending, `, and let it pop`, the comma has no space before it, and needs none after it.
  A full stop after a move isn't understood.
- Once a level is won, hint and rescue are refused as a move is.
- Counts have no commas, so a warning says "1200 moves".
- No reply takes over a second, and 1,000 moves, hints, undos, rescues and restarts on level 7 take
  under ten seconds in all.
- Any level can be chosen at any time, and nothing is saved between runs.
