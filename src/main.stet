// The Snail's Bubble Raft: a puzzle that's played a line at a time.
import io
import terminal
import ./session { Session }

fn main() {
  has_color = terminal.palette(:output) is not :plain | :no_color
  var session = Session(1, has_color), input = io.stdin()
  Console.print("{session.greeting()}\n")
  while input.read_line() is some(line) {
    reply = session.answer(line.utf8_lossy()) else break
    Console.print("{reply}\n")
  }
}
