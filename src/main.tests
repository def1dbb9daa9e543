// These tests run the real main on a simulated machine.
import server/scenarios { CommandResult, becomes_true, run_command, start_command }

test "each line is answered before the next is typed" with scenarios {
  scenarios.run(main, autostart: false, () => {
    process = start_command("")
    process.type_text("a = ^^a\n")
    expect becomes_true(1s, () => process.stdout().contains("a = ^^a"))
    process.close_input()
    expect process.wait_for_exit(1s) == 0
  })
}

test "nothing is read after quit" with scenarios {
  scenarios.run(main, autostart: false, () => {
    result = run_command("", input: "quit\nhelp\n")
    expect result.exit_code == 0 and result.stdout.ends_with("\nThe herd moves on.\n\n")
  })
}

test "a quit that's refused doesn't end the game" with scenarios {
  scenarios.run(main, autostart: false, () => {
    expect_answers("quit now\nquit\nrules\n", ["Type quit by itself.", "The herd moves on."])
  })
}

test "blank lines, CR LF and a missing last newline make no difference" with scenarios {
  scenarios.run(main, autostart: false, () => {
    plain = run_command("", input: "a = ^^a\ngrow\n")
    expect plain.stdout.contains("holds up every star")
    expect run_command("", input: "\r\na = ^^a\r\n  \ngrow") == plain
  })
}

const too_long = "That line is too long. The most is 1000 bytes.\nYour rules haven't changed."

// Plays the input to its end, and expects the welcome and then just these answers.
fn expect_answers(input: [u8], answers: [Text]) {
  stdout = "{([Game.new().welcome()] + answers).join("\n\n\n")}\n\n"
  expect run_command("", input: input) == CommandResult { stdout }
}

test "a line of 1000 bytes is carried out, and one of 1001 is refused" with scenarios {
  scenarios.run(main, autostart: false, () => {
    listed = "a = ^^a    (size 3 of 3)"
    input = "a = ^^{" ".repeat(993)}a\r\na = ^{" ".repeat(995)}a\nrules\n"
    expect_answers(input, [listed, too_long, listed])
  })
}

test "a long line is refused once, even if it's blank or has no ending" with scenarios {
  scenarios.run(main, autostart: false, () => {
    listed = "a = ^^a    (size 3 of 3)"
    input = "a = ^^a\n{" ".repeat(1001)}clear\n{" ".repeat(1200)}\nrules\n{"a=^a;".repeat(400)}"
    expect_answers(input, [listed, too_long, too_long, listed, too_long])
  })
}

// A line is a phrase, a filler that's repeated up to the line's size, and another phrase. So either
// end of it would get an answer of its own, if the line were ever cut in two.
table Phrase | text: Str {
  nothing    | ""
  rule       | "a = ^;"
  hint       | "hint"
  quit       | "quit"
  mark       | "\u{FEFF}"
}

table Filler      | bytes: [u8] {
  space           | " "
  carriage_return | "\r"
  wide_space      | "\u{2003}"
  not_utf8        | [255]
}

table Ending | text: Str {
  lf         | "\n"
  cr_lf      | "\r\n"
}

// Sizes gather around the limit, and around the size of the first read.
table Length | bytes: Int {
  short      | 20
  limit      | 1000
  one_read   | 4096
}

type Offset = Int where -6 <= it <= 6
data Typed { phrases: [Phrase; 2], filler: Filler, length: Length, offset: Offset, ending: Ending }

fn Typed.bytes(self) -> List<u8> {
  (first, last) = (@phrases[0].text, @phrases[1].text)
  room = @length.bytes + @offset - first.size - last.size
  filling = List.filled_by(room, at => @filler.bytes[at % @filler.bytes.size])
  concat([first, filling, last, @ending.text])
}

// A plain version of main, which holds all of the input at once.
fn plain_answers(input: [u8]) -> List<Text> {
  lines = (input.strip_prefix("\u{FEFF}") else input).replace("\r\n", "\n")
  var game = Game.new(), answers = List<Text>()
  for line in lines.split('\n') {
    if game.is_over { break }
    if line.size > 1000 {
      answers.push(too_long)
    } else if not line.utf8_lossy().is_blank() {
      answers.push(game.answer(line.utf8_lossy()))
    }
  }

  answers
}

test "whatever a line holds, it's carried out whole or refused whole, by its size in bytes" (
  lines: [Typed; 4],
  has_last_lf: Bool,
) with scenarios {
  var input = lines.flat_map(line => line.bytes())
  if not has_last_lf { _ = input.pop() }
  scenarios.run(main, autostart: false, () => expect_answers(input, plain_answers(input)))
}

test "a line's ending and the input's byte-order mark don't count toward the limit" with scenarios {
  scenarios.run(main, autostart: false, () => {
    for mark in ["", "\u{FEFF}"] {
      for ending in ["", "\n", "\r\n"] {
        expect_answers("{mark}{"quit".pad_end(1000)}{ending}", ["The herd moves on."])
        expect_answers("{mark}{"quit".pad_end(1001)}{ending}", [too_long])
      }
    }

    // A CR alone isn't an ending, and a mark on a later line is part of that line.
    expect_answers("{"quit".pad_end(1000)}\r", [too_long])
    expect_answers("{" ".repeat(2000)}\n\u{FEFF}{"quit".pad_end(998)}\n", [too_long, too_long])
  })
}

test "a line that arrives in pieces is measured whole, and answered before the next"
    with scenarios {
  scenarios.run(main, autostart: false, () => {
    process = start_command("")
    for piece in ["a = ^^a".pad_end(1000), "\r", "\n", " ".repeat(2000), "quit", "\r", "\n"] {
      process.type_text(piece)
      expect process.wait_for_exit(1s) is none
    }

    expect process.stdout().ends_with("commands.\n\n\na = ^^a    (size 3 of 3)\n\n\n{too_long}\n\n")
    process.close_input()
    expect process.wait_for_exit(1s) == 0
  })
}

test "the command takes no arguments but --help" with scenarios {
  scenarios.run(main, autostart: false, () => {
    expect run_command("--help").stdout.contains("usage")

    refused = run_command("3")
    expect refused.exit_code == 2 and refused.stdout == "" and refused.stderr.contains("operands")
  })
}
