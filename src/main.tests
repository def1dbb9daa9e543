// These tests run the real main on a simulated machine.
import server/scenarios { CommandResult, becomes_true, run_command, start_command }

test "each line is answered before the next is typed" with scenarios {
  scenarios.run(main, autostart: false, () => {
    process = start_command("")
    process.type_text("a = ^^a\n")
    expect becomes_true(1s, () => process.stdout().contains("a = ^^a"))
    process.close_input()
    expect process.wait_for_exit(1s) == 0
  })
}

test "nothing is read after quit" with scenarios {
  scenarios.run(main, autostart: false, () => {
    result = run_command("", input: "quit\nhelp\n")
    expect result.exit_code == 0 and result.stdout.ends_with("\nThe herd moves on.\n\n")
  })
}

test "blank lines, CR LF and a missing last newline make no difference" with scenarios {
  scenarios.run(main, autostart: false, () => {
    plain = run_command("", input: "a = ^^a\ngrow\n")
    expect plain.stdout.contains("holds up every star")
    expect run_command("", input: "\r\na = ^^a\r\n  \ngrow") == plain
  })
}

const refusal = "That line is too long. The most is 1000 bytes.\nYour rules haven't changed."

// Plays the input to its end, and expects the welcome and then just these answers.
fn expect_answers(input: [u8], answers: [Text]) {
  stdout = "{([Game.new().welcome()] + answers).join("\n\n\n")}\n\n"
  expect run_command("", input: input) == CommandResult { stdout }
}

test "a line of 1000 bytes is carried out, and one of 1001 is refused" with scenarios {
  scenarios.run(main, autostart: false, () => {
    listed = "a = ^^a    (size 3 of 3)"
    input = "a = ^^{" ".repeat(993)}a\r\na = ^{" ".repeat(995)}a\nrules\n"
    expect_answers(input, [listed, refusal, listed])
  })
}

test "a long line is refused once, even if it's blank or has no ending" with scenarios {
  scenarios.run(main, autostart: false, () => {
    listed = "a = ^^a    (size 3 of 3)"
    input = "a = ^^a\n{" ".repeat(1001)}clear\n{" ".repeat(1200)}\nrules\n{"a=^a;".repeat(400)}"
    expect_answers(input, [listed, refusal, refusal, listed, refusal])
  })
}

test "the command takes no arguments but --help" with scenarios {
  scenarios.run(main, autostart: false, () => {
    expect run_command("--help").stdout.contains("usage")
    expect run_command("3").exit_code == 2
  })
}
