// antlers
//
// Plays Antlers for the Sky, a line at a time, on standard input and output.
import io
import ./game { Game }

fn main() -> u8 {
  var session = Game.new(), input = io.stdin()
  loop {
    next = input.read_line() catch error { return io.report(2, "antlers: {error}") }
    line = next else return 0
    Console.print("{session.answer(line.utf8_lossy())}\n")
  }
}
