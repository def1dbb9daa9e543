// antlers
//
// Plays Antlers for the Sky, a line at a time, on standard input and output.
import cli
import io
import streams { LineTooLong }
import ./game { Game }
import ./grid { off_the_grid }
import ./input { Input, max_line_bytes }
import ./refusal { with_rules_unchanged }

// A puzzle about how antlers branch. It explains itself when it starts.
data Options {}

Options is cli.Cli

fn say(answer: Str) { Console.print("\n{answer}\n") }

fn main() -> u8 {
  claim never panics except [off_the_grid]

  // The game is never given more than 1000 bytes to carry out.
  claim before Game.answer(_, text) {
    any typed: List<u8> { typed.size <= 1000 and text == typed.utf8_lossy() }
  }

  _ = cli.read<Options>("antlers") catch error { return cli.report(error) }
  var session = Game.new(), input = Input.new()
  Console.print("{session.welcome()}\n")
  while not session.is_over {
    next = input.read_line() catch error {
      match error {
        io.Error(problem) => return io.report(2, "antlers: {problem}")
        LineTooLong(_) => {
          say(with_rules_unchanged("That line is too long. The most is {max_line_bytes} bytes."))
          continue
        }
      }
    }

    line = next else break
    if not line.is_blank() { say(session.answer(line)) }
  }

  0
}
