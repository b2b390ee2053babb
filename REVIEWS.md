# Reviews

## 2027-01-07, at 2c7c225
No bug found.

**What was tried,** all on the built program:
- All 46,964 positions of the seven levels, against a separate model in Python. In each that isn't
  won, I typed every bubble with every spot, a wait, a plain hint and a hint for each bubble, and
  took each move back by undo or rescue. All 2,068,282 replies agreed: pictures, lists, reasons,
  warnings, hints, their count and par. Which bubble has the snail wasn't compared.
- A random mix of plain and bubbles' hints, which won each level at par, with one hint counted a
  move. In 700 random games, each of the 191 that ended lost was rescued to its last unwarned screen.
- Odd lines: huge numbers, tabs, CRLF, accents, broken UTF-8, a line of 10 MB, 300,000 lines of
  jumbled commands, 5 MB of random bytes, and the program's own output. Nothing crashed.
- A terminal, with and without `NO_COLOR`, and live pipes. The slowest level started in 0.12 s.
- A million waits on level 7 and then a rescue, which took 12 s in all, and 250 MB.

**For the owner to decide.** These look deliberate, but could trouble a player.
1. `hint a` gives no hint when A can win but another move wins sooner. This is the open question in
   NOTES.md. On level 1, `a 6` and then `hint a` says "There's no hint for A. Try hint by itself."
   The ticket's words would give "Try a 9. You can win in 3 more moves, 1 over par.", which rule 9
   forbids. It isn't rare: over all positions, it's 12,838 of the 54,038 bubbles that have a roll
   that can still win, or 24%. Should the slower roll be named?
2. `next`, `level 3` and `restart` drop the game in progress without asking, and undo can't bring it
   back. `a 6`, `next`, `undo` says "There's no move to take back." Should they be undoable?
3. A hint that pops can't be typed back whole. `level 5`, `a 3`, `hint b` says "Try b 1, and let it
   pop.", but `b 1, and let it pop` isn't understood. `b 1` works. Should the longer line work too?

## 2027-01-07, at ff9c050
No bug found. This review looked where the one above didn't.

**What was tried,** all on the built program:
- Long sessions, in which the bubbles' letters get shuffled. 500,000 random commands, with changes
  of level, undos, rescues and hints, met 76,501 lettered positions and 7,020 winning screens. Each
  reply matched a new Python model to the byte, with the snail's bubble and ties between hints.
- Rules that meet in one move: a pop with a meal, a pop beside food, a pop that wins, two meals, and
  a wait that wins, each followed by hint, undo and rescue. All 12 given cases pass too.
- The levels' advice. Level 5 does need a pop, and no bubble can roll from the near side of level 6
  through its gap. In every position that isn't won, some bubble is free to move.
- Color, over 20,000 commands. Each symbol keeps one color, and the text is the same as without it.
- Ctrl-C, Ctrl-D, half a line, a paste, stopping and resuming, two idle minutes, a hangup, a slow
  reader, a byte order mark, and no last newline. A closed input or a folder gives an error and exit 1.
- Single replies after 200,000 moves. Hint, undo, rescue and restart each took under 0.01 s.

**For the owner to decide.** The three questions above are still open, and here's one more.

4. A bubble that rolls past food doesn't eat it. NOTES.md says so, but help doesn't, and README.md's
   table of symbols says that food becomes a bubble "when it touches the raft". After `level 7`,
   `a 4` takes A through spot 5, which touches food. Nothing is eaten, though `a 5` does eat it.
   Should help and README.md say that the snail only eats once the bubble has stopped?
