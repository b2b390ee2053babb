# The Snail's Bubble Raft

A shape-shifting puzzle for the terminal, in seven levels. A violet snail hangs beneath a raft of
bubbles. Roll one bubble at a time around the rim, creep between the rocks, and bring the raft up
against all the drifting food in as few moves as you can.

    stet build
    tmp/main

```
 .   1   2   .   .   .   .   .

   3  @A@  4   .   .   .   *↙  .
      / \
 5  (B)-(C)  6   .   .   .   .

   7   8   9   .   .   .   .   .

Moves: 0 (par 3)   Bubbles: 3 (needs 3)   Food left: 1
Free to move:
  A rolls to 3-9
  B rolls to 1-4 6 8-9
  C rolls to 1-5 7-8
```

Type `b 6` to roll bubble B to spot 6. The spots are numbered afresh after each move, and `a 7` and
then `c 6` win this level. A letter by itself says where that bubble can go, or why it can't move.
The other commands are `wait`, `undo`, `restart`, `next`, `levels`, `level 3`, `look`, `help` and
`quit`.

| Symbol | What it is |
|-|-|
| `(B)`, `@A@` | A bubble, and the one that the snail hangs beneath. The snail needs three to float. |
| `*↙` | Food, and the way that it drifts. When it touches the raft, it becomes a new bubble. |
| `###` | Rock. |
| `\W/`, `!` | Weed, and the water where a bubble would touch it and pop. |

One move rolls a bubble any distance, as long as the others hold together without it. It can slide
along a rock, but can't squeeze between two bubbles. A terminal gets color, unless `NO_COLOR` is set.

## What's proved
These hold for any level and any sequence of rolls and waits (src/game.stet and src/raft.stet).
- The raft is in one piece, at rest and at every cell of a roll. Between two cells, the rolling
  bubble keeps hold of a neighbor. A bubble is refused for splitting the raft exactly when it would.
- A move loses a bubble only if that one pops, and gains one for each piece of food that goes. The
  other bubbles stay where they were.
- There are always at least three bubbles. A pop that would leave fewer is refused, and "too few" is
  never the reason for any other refusal.
- A bubble pops exactly when its roll ends touching weed, and it never rolls on after touching any.
  No bubble enters a rock or another bubble's cell.
- A refused roll changes nothing, and any other roll or wait counts as one move.

## What's only tested
- That every fair move is allowed, that no bubble squeezes between two others, and that the list has
  exactly the allowed moves. These are compared with a model that swings real discs about each other.
- That each level can be won, and in no fewer moves than its par. A solver tries every move.
- How food drifts and when it's eaten, the other reasons for a refusal, and all that's typed and
  printed, including the picture, undo and the choice of level.
