# The Snail's Bubble Raft

A shape-shifting puzzle for the terminal, in seven levels. A violet snail hangs beneath a raft of
bubbles. Roll one bubble at a time around the rim, creep between the rocks, and bring the raft up
against all the drifting food in as few moves as you can.

    stet build
    tmp/main

```
 .   1   2   .   .   .   .   .

   3  @A@  4   .   .   .   *↙  .
      / \
 5  (B)-(C)  6   .   .   .   .

   7   8   9   .   .   .   .   .

Moves: 0 (par 3)   Bubbles: 3 (needs 3)   Food left: 1
Free to move:
  A rolls to 3-9
  B rolls to 1-4 6 8-9
  C rolls to 1-5 7-8
```

Type `b 6` to roll bubble B to spot 6. The spots are numbered afresh after each move, and `a 7` and
then `c 6` win this level. A letter by itself says where that bubble can go, or why it can't move.
The other commands are `wait`, `undo`, `restart`, `next`, `levels`, `level 3`, `look`, `help` and
`quit`, and there's `hint` and `rescue` for when you're stuck.

| Symbol | What it is |
|-|-|
| `(B)`, `@A@` | A bubble, and the one that the snail hangs beneath. The snail needs three to float. |
| `*↙` | Food, and the way that it drifts. It becomes a new bubble if it touches the raft at rest. A bubble that only rolls past doesn't eat it. |
| `###` | Rock. |
| `\W/`, `!` | Weed, and the water where a bubble would touch it and pop. |

One move rolls a bubble any distance, as long as the others hold together without it. It can slide
along a rock, but can't squeeze between two bubbles. A terminal that can show color gets it, unless
`NO_COLOR` is set.

## If you're stuck
- **The warning.** Some moves leave no way to win. The game says so under each picture from then on,
  and lets you play on.
- **`rescue`** takes back just enough moves that the level can be won again.
- **`undo`** takes back a move, or brings back a game that you've just left. If `restart`, `next` or
  `level 3` leaves a game that has a move and isn't won, it's kept until your next counted roll or
  wait, and is then forgotten for good. It comes back exactly as it was, with its moves and its own
  count of hints. Hints that you asked for while you were away aren't added.
- **`hint`** names the first move of a shortest win, and doesn't make it:
  `Try a 6. You can win in 3 more moves, at par.`
- **`hint b`** does the same for the bubble that you choose, and takes the lowest of its best spots:
  `Try b 6. You can win in 3 more moves, at par.` A hint never sends you a longer way, so if B can't
  move, or no shortest win starts with it, you get `There's no hint for B. Try hint by itself.`

You can type a hint's move back in its own words. Any roll may end with `, and let it pop`, and then
does just what it does alone, so `b 1, and let it pop` is the same as `b 1`.

Warnings and rescues are free, but a win says how many hints you used, if any. A hint only counts if
it names a move. Asking again, for any bubble or none, only counts once you've made a move or taken
one back. Taking moves back gives no hints back, and starting a level sets the count to zero.

The first time that a level starts, the game works out every position that it can reach. That takes
about a quarter of a second on level 7.

## What's proved
These hold for any level and any sequence of rolls and waits. The claims are in src/game.stet, and
their terms are defined in raft.stet, rim.stet, food.stet and meal.stet.

**The raft**
- It's in one piece, at rest and at every cell of a roll. Between two cells, the rolling bubble
  keeps hold of a neighbor, and it never squeezes between two.
- A move loses a bubble only if that one pops, and gains one for each piece of food that goes. The
  other bubbles stay where they were. There are always at least three.
- A bubble pops exactly when its roll ends touching weed, and it never rolls on after touching any.
  No bubble enters a rock, or a cell that has food or another bubble.

**Moves and refusals**
- A move is fair if the other bubbles hold together, the bubble has a way there along their rim, and
  a pop would leave at least three. Every fair move is allowed, by a shortest way, and no other is.
- The moves that the game offers for a bubble are exactly its fair ones, each once.
- A pop that the bubble could make, but that would sink the snail, is refused as "too few", and no
  other move is. "It would come apart" and "no room to roll" are also given exactly when they're true.
- "The weed would pop it on the way" names the first cell that touches weed, on a shortest way to the
  spot. "No way there" is only said if there'd be none even if weed didn't pop bubbles.
- A refused roll changes nothing, and any other roll or wait counts as one move.
- Working out a roll, a wait or a bubble's moves always ends, and can't crash, short of running out
  of memory or counting 2^56 moves. For the rest of the program, such as drawing the sea, starting a
  level and giving a hint, that's only tested.

**Food**
- In each move, each piece in turn drifts one cell ahead if that's empty water clear of weed, and
  otherwise turns around. No two pieces share a cell.
- Once any roll has ended, the snail eats all that touches the raft, before the drift and again
  after it. Each new bubble stands where the food was eaten. The rest of the food stays where it
  drifted.

**Commands and undo** (src/session.stet)
- A typed roll is counted exactly when it's fair and the level isn't won yet. A wait is only refused
  once the level is won. Choosing a level is only refused if there's no such level.
- Any move that's counted can be taken back. Undo puts the raft, the food and the count of moves back
  as they were before that move.
- If you leave a game that has a move and isn't won, the next undo brings it back exactly as it was,
  with its level, its moves and its hints, whatever comes between other than a counted roll or wait.
- No other game is kept. Once a move is counted, or the game is brought back, it's no longer kept.
- A command that's refused changes nothing, and nor does a lone letter, look, levels or help.

**Hints and rescue** (src/session.stet and src/hint.stet)

The game marks each position as lost, or as so many moves from a win. It's only tested that the
marks are right, that a hint starts a shortest win, and that every bubble that can start one gets a
hint. These are proved:
- The move that's chosen for a plain hint is a wait or a fair roll. For a bubble's hint, it's a fair
  roll of that bubble.
- Asking for a hint changes nothing but the counting of hints. One that names a move adds one, and
  asking again adds no more until a move is made or taken back. Starting a level sets the count to
  zero, a game that's brought back has its own count, and nothing else changes it.
- A rescue does what some number of undos would. It stops at a position that isn't marked as lost,
  just before one that is.
- Rescue only acts in a position that's marked as lost, and hint only names a move in one that
  isn't. Both are refused once the level is won.

**What all the proofs leave out.** They don't cover reading a level's picture or a typed line,
numbering the spots, or anything that's printed, such as the list of moves, the words of a refusal,
or the letter and number in a hint. "Three" above is the constant `min_bubbles`, whose value is only
tested.

## What's only tested
- That the proved rules are the right ones. A model swings real discs about each other, and sails
  the food on compass bearings. It has to agree with the game all through random play.
- The screen. In random play, the picture, the spots' numbers, the list of moves, the counts and the
  words of each reason are read back and compared with the game, after moves and after undo.
- That a typed letter and number move that bubble to that spot, that no two bubbles share a letter,
  and that `min_bubbles` is three.
- That each command that the game suggests works, and that a hint's words are read back as the move
  that it names. That's tried for every move in every position, each with one set of letters.
- That each level can be won, and in no fewer moves than its par. A solver tries every move.
- That a position is marked as lost exactly when it can't be won, so that rescue finds the last one
  that can, and that a hint starts a shortest win, gives its length and breaks ties by letter and
  spot. The tests check all 46,964 positions of the seven levels, each with one set of letters, and
  ask for a plain hint and one for each bubble.
- The words of warnings, rescues and hints, and which answer comes first when a hint is refused. In
  random play, a rescue has to match that many undos, and typing a mix of plain and bubbles' hints
  has to win in just the moves that were promised.
- That no level takes a second to start, and that 1,000 commands on level 7 take under ten.
- Reading a level's picture, which sets each arrow's direction and the order in which food drifts.
- Reading what's typed, the choice of level, and color.

## What's checked as it runs
A level is checked as it starts. Its raft has to be in one piece, everything has to be in safe water
with a cell to itself, and no food may touch the raft. The tests start all seven.
