#!/bin/sh
# Plays the built program, $PROGRAM.
set -e

expect_line() {
  grep -qxF -- "$1" out || { echo "expected the line '$1' in:"; tail -40 out; exit 1; }
}

# The game in README.md.
printf 'b 6\nc 4\na 7\nc 6\nquit\n' | "$PROGRAM" > out
expect_line "C can't go to 4: the raft would come apart without it."
expect_line "The snail eats, and blows bubble D."
expect_line "The snail is fed, in 3 moves. It can't be done in fewer!"

# A long game is counted, and can be taken back to its start.
{ yes wait | head -20000; yes undo | head -20001; } | "$PROGRAM" | grep -e Moves -e 'no move' > out
expect_line "Moves: 20000 (par 3)   Bubbles: 3 (needs 3)   Food left: 1"
test "$(tail -2 out)" = "Moves: 0 (par 3)   Bubbles: 3 (needs 3)   Food left: 1
There's no move to take back."

# A line of ten million bytes is just a line that isn't understood.
{ head -c 10000000 /dev/zero | tr '\0' a; printf '\nb 6\n'; } | "$PROGRAM" > out
expect_line "I don't understand. Type a letter and a number, such as a 7, or type help."
expect_line "B rolls 3 cells."

# A long game that was lost at its first move is rescued in one step.
{ echo level 7; yes wait | head -20000; echo rescue; } | "$PROGRAM" | grep -e back > out
expect_line "This level can't be won from here. Type rescue to take back 20000 moves."
expect_line "20000 moves are taken back."

# A long game can be left and brought back 500 times in ten seconds, and still has all its moves.
{
  echo level 7
  yes wait | head -20000
  for round in $(seq 500); do printf 'restart\nundo\n'; done
  echo rescue
} | (ulimit -t 10; exec "$PROGRAM") | grep -e 'left off' -e 'taken back' > out
test "$(grep -cxF "You're back in level 7, where you left off." out)" = 500
expect_line "20000 moves are taken back."

# The slowest reply is the one that starts a level. The limits are on processor time, so that a busy
# machine doesn't fail them.
for level in 1 2 3 4 5 6 7; do
  printf 'level %s\nhint\n' $level | (ulimit -t 1; exec "$PROGRAM") > out
  grep -q '^Try .*, at par\.$' out
done

# A level is surveyed once, however often it's started, so 1,000 commands take under ten seconds.
for again in 'restart' 'level 3\nlevel 7'; do
  {
    echo level 7
    for round in $(seq 125); do printf "hint\na 2\nhint\nundo\nwait\na 2\nrescue\n$again\n"; done
  } | (ulimit -t 10; exec "$PROGRAM") > out
  test "$(grep -cxF '2 moves are taken back.' out)" = 125
  test "$(grep -cxF 'Try a 2. You can win in 22 more moves, at par.' out)" = 125
done

# So do 1,000 hints for a bubble.
{ echo level 7; yes 'hint c' | head -1000; } | (ulimit -t 10; exec "$PROGRAM") > out
test "$(grep -cxF 'Try c 2. You can win in 22 more moves, at par.' out)" = 1000
