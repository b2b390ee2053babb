# Notes

## Rules that must always hold
1. My raft is always in one piece, even while a bubble is rolling.
2. I only lose a bubble to a pop and only gain one by a meal, one for each.
3. My snail never sinks: a move that would leave too few bubbles is refused, and I'm told why.
4. Weed pops every bubble that touches it and no other, and no bubble goes through a rock.
5. A refused move costs me nothing, and every other move counts as exactly one.
6. The moves that are listed are exactly the moves that I can make.
7. Every level can be won, and its par is the fewest moves that do it.
8. I'm warned exactly when my level can't be won, and rescue puts me at the last position from which
   it could.
9. If I follow the hints, even by typing them back in their own words, none is refused, I win in
   just the number of moves promised, and no play is shorter. A hint changes nothing but my count of
   hints, and one for a bubble never names another bubble, or wait.
10. If I leave an unfinished game in which I've moved, undo brings it back exactly as it was, until I
    make another move.

## Other rules that a player would notice
These are the ones that neither SPEC.md nor README.md gives.

- Touching means being in neighboring cells, for weed and food just as for bubbles.
- The snail's bubbles are counted at a pop, so a meal in the same move doesn't pay for it.
- A new bubble that touches more food makes another meal in the same move.
- Pieces of food drift one after another, in the reading order of where they began.
- If a move is wrong in several ways, the reason is the first of these: the raft would come apart,
  the bubble has no room to roll, it can't get to that spot, or its pop would leave too few.
- Weed is still there, and as sharp, after a pop. The edge of the sea is like rock.
- The snail crawls to the bubble nearest the raft's middle, and never stops a bubble from moving.
- A bubble keeps its letter, and a popped bubble's letter isn't used again.
- A game whose moves have all been taken back has no move, so it isn't kept when it's left.
- Counts have no commas, so a warning says "1200 moves".
- Among equally good moves, a hint takes the first letter in the alphabet, and then its lowest spot.
  It names wait only if no roll is as good. Three answers come before any hint, in this order: the
  level is won, there's no such bubble, and the position is lost, which only repeats the warning.
- In a roll's ending, `, and let it pop`, the comma has no space before it, and needs none after it.
  A full stop after a move isn't understood.
- No reply takes over a second.
