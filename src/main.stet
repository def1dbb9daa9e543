// antlers
//
// Plays Antlers for the Sky, a line at a time, on standard input and output.
import cli
import io
import ./game { Game }
import ./grid { off_the_grid }

// A puzzle about how antlers branch. It explains itself when it starts.
data Options {}

Options is cli.Cli

fn main() -> u8 {
  claim never panics except [off_the_grid]

  // The game is never given more than 1000 bytes to carry out.
  claim before Game.answer(_, text) {
    any typed: List<u8> { typed.size <= 1000 and text == typed.utf8_lossy() }
  }

  _ = cli.read<Options>("antlers") catch error { return cli.report(error) }
  var session = Game.new(), input = io.stdin()
  Console.print("{session.welcome()}\n")
  while not session.is_over {
    next = input.read_line() catch error { return io.report(2, "antlers: {error}") }
    bytes = next else break
    line = bytes.utf8_lossy()
    if not line.is_blank() { Console.print("\n{session.answer(line)}\n") }
  }

  0
}
