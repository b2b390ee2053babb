# The Snail's Bubble Raft

This is a shape-shifting puzzle for the terminal, in seven levels. A violet snail hangs beneath a
raft of bubbles, which you see from above. You roll one bubble at a time around the raft's rim, so
that the raft creeps between the rocks. You win a level by bringing the raft up against all the
drifting food. Each level has a par, which is the fewest moves that can win it.

## Build it and play
You need the Stet compiler, `stet`. Run these two commands in this folder to build the game and
start it:

    stet build
    tmp/main

The picture gives each bubble a letter, and each spot on the rim a number. Type a letter and a
number to roll that bubble there. The spots are numbered afresh after each move.

Here is the whole of level 1, with one move that's refused. You type what comes after each `>`. The
game doesn't print the `>` itself.

```
The Snail's Bubble Raft
Type a bubble's letter and a spot's number to roll it there, or type help.

Level 1 of 7: Open Water
Roll bubbles from the back of the raft to the front, and head the food off.

 .   1   2   .   .   .   .   .

   3  @A@  4   .   .   .   *↙  .
      / \
 5  (B)-(C)  6   .   .   .   .

   7   8   9   .   .   .   .   .

Moves: 0 (par 3)   Bubbles: 3 (needs 3)   Food left: 1
Free to move:
  A rolls to 3-9
  B rolls to 1-4 6 8-9
  C rolls to 1-5 7-8

> b 6
B rolls 3 cells.

 .   1   2   .   .   .   .   .

   3  (A)  4   5   .   .   .   .
        \
 .   6  @C@-(B)  7   .   *↙  .

   .   8   9  10   .   .   .   .

Moves: 1 (par 3)   Bubbles: 3 (needs 3)   Food left: 1
Free to move:
  A rolls to 4-10
  B rolls to 1-4 6 8-9

> c 4
C can't go to 4: the raft would come apart without it.

> a 7
A rolls 3 cells.

 .   .   .   .   .   .   .   .

   .   1   2   3   4   .   .   .

 .   5  (C)-@B@-(A)  6   .   .

   .   7   8   9  10   *↙  .   .

Moves: 2 (par 3)   Bubbles: 3 (needs 3)   Food left: 1
Free to move:
  A rolls to 1-3 5 7-9
  C rolls to 2-4 6 8-10

> c 6
C rolls 4 cells.
The snail eats, and blows bubble D.

 .   .   .   .   .   .   .   .

   .   .   1   2   3   4   .   .

 .   .   5  (B)-@A@-(C)  6   .
                      \
   .   .   7   8   9  (D) 10   .

Moves: 3 (par 3)   Bubbles: 4 (needs 3)   Food left: 0
The snail is fed, in 3 moves. It can't be done in fewer!
Type next to go on, or restart to try again.
```

| Symbol | What it shows |
|-|-|
| `(B)`, `@A@` | These are bubbles. The snail hangs beneath the one between `@` signs. |
| `7` | This is a spot on the rim. |
| `*↙` | This is food, and the way that it drifts. |
| `###` | This is rock. |
| `\W/`, `!` | This is weed, and the water where a bubble would touch it and pop. |

The picture is in color if your terminal can show it, unless `NO_COLOR` is set.

## The rules
- One move rolls one bubble any distance along the rim, as long as the others hold together without
  it. It can slide along a rock, but it can't squeeze between two bubbles.
- A bubble takes the shortest way that misses the weed, and the move is refused if there's none. So
  a bubble only pops if you send it to a spot that's marked with `!`.
- The snail needs three bubbles to float, so a pop that would leave fewer is refused.
- The snail eats all the food that touches the raft at rest, and blows a new bubble where each piece
  was. A bubble that only rolls past food doesn't eat it.
- After that, the food that's left drifts one cell in a straight line, and the snail eats again. A
  piece spends the move turning around if it meets a rock, the edge of the sea, other food or water
  that touches weed.
- A move that's refused costs nothing, and the game tells you why.

## The commands
| Type | What it does |
|-|-|
| `b 6` | It rolls bubble B to spot 6. |
| `b` | It says where B can go, or why it can't move. |
| `wait` | It lets the food drift, and counts as a move. |
| `undo` | It takes back your last move, with its pop, its meals and its place in the count. It can also bring back a game that you've just left. |
| `hint` | It names the first move of a shortest win, and doesn't make it. |
| `hint b` | It names a roll of bubble B that starts a shortest win, if there is one. |
| `rescue` | It takes back just enough moves that the level can be won again. |
| `restart` | It starts this level again. |
| `next` | It goes on to the next level. |
| `levels` | It lists the levels, with their pars. |
| `level 3` | It goes to level 3. You can choose any level at any time. |
| `look` | It draws the sea again. |
| `help` | It explains the symbols and the commands. |
| `quit` | It ends the game. Nothing is saved between runs. |

Once a level is won, a roll, a wait, a hint and a rescue are all refused. The first time that a
level starts, the game works out every position that it can reach, which takes about a quarter of a
second on level 7.

### If you leave a game by mistake
If `restart`, `next` or `level 3` leaves a game that has a move and isn't won, `undo` brings it back
exactly as it was, with its moves and its own count of hints. Hints that you asked for while you
were away aren't added. The game is kept until your next counted roll or wait, and is then
forgotten.

### If you're stuck
Some moves leave no way to win, however you roll and wait. The game then warns you under each
picture, and says how many moves `rescue` would take back. It still lets you play on.

At the start of level 1, `hint` says `Try a 6. You can win in 3 more moves, at par.` A hint never
sends you a longer way. So if B can't move, or no shortest win starts with it, `hint b` says
`There's no hint for B. Try hint by itself.`

You can type a hint's move back in its own words. Any roll may end with `, and let it pop`, and then
does just what it does alone, so `b 1, and let it pop` is the same as `b 1`.

Warnings and rescues are free, but a win says how many hints you used, if any. A hint only counts if
it names a move. Asking again, for any bubble or none, only counts once you've made a move or taken
one back. Taking moves back gives no hints back, and starting a level sets the count to zero.

## What's proved
The compiler proves these for any level and any play, when you run `stet prove`. The main claims are
in src/game.stet, src/session.stet and src/hint.stet.

- **The raft holds.** It's in one piece, even during a roll, and has at least three bubbles. A
  bubble is lost only by a pop, which happens exactly when it touches weed, and one is gained for
  each meal. No bubble enters a rock, food or another bubble.
- **Moves follow the rules.** Until a level is won, the game offers and allows exactly the rolls
  that the rules do, each by a shortest way. A roll or a wait counts as one move, and a command
  that's refused changes nothing. The reason that's chosen for an unfair roll is a true one.
- **Food drifts and is eaten as the rules say.**
- **Undo is exact.** Any counted move can be taken back, and a game that you left comes back as
  described above.
- **A hint is safe.** The move that's chosen for it is allowed, and for `hint b` it's a roll of B.
  Asking changes nothing but the counting of hints, which goes as described above.
- **A rescue does what some number of undos would.** It stops at a position that the game hasn't
  marked as lost, just before one that it has.
- **Working out a roll, a wait or a bubble's moves always ends, and can't crash,** short of running
  out of memory or counting 2^56 moves.

The proofs don't cover reading a level's picture or a typed line, numbering the spots, or anything
that's printed, such as the list of moves or the letter and number in a hint. They take the "three"
from a constant, whose value they don't check.

## What's only tested
Run `stet test --scripts` to test the rest.

- **The proved rules are the right ones.** A separate model swings real discs about each other and
  sails the food by compass. It has to agree with the game all through random play.
- **The game knows which positions are lost, and how far the others are from a win.** So each par,
  each warning, how far a rescue goes, and that hints give a shortest win are only tested. The tests
  try all 46,964 positions of the seven levels, each with one set of letters, and every hint in
  each.
- **The screen shows the game, and a typed line does what it says.** A random player reads each
  reply back and compares it with the game. Other tests cover color, the reading of levels'
  pictures, the example above, and that no two bubbles share a letter.
- **The rest of the program doesn't crash, and is quick.** No level takes a second to start, and
  1,000 commands on level 7 take under ten seconds in all.

One thing is checked as the game runs. When a level starts, its raft has to be in one piece,
everything has to be in safe water with a cell to itself, and no food may touch the raft. The tests
start all seven.
