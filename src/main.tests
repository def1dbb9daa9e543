// These tests run the real main on a simulated machine.
import server/scenarios { becomes_true, run_command, start_command }

test "each line is answered before the next is typed" with scenarios {
  scenarios.run(main, autostart: false, () => {
    process = start_command("")
    process.type_text("a = ^^a\n")
    expect becomes_true(1s, () => process.stdout().contains("a = ^^a"))
    process.close_input()
    expect process.wait_for_exit(1s) == 0
  })
}

test "nothing is read after quit" with scenarios {
  scenarios.run(main, autostart: false, () => {
    result = run_command("", input: "quit\nhelp\n")
    expect result.exit_code == 0 and result.stdout.ends_with("\nThe herd moves on.\n\n")
  })
}

test "blank lines, CR LF and a missing last newline make no difference" with scenarios {
  scenarios.run(main, autostart: false, () => {
    plain = run_command("", input: "a = ^^a\ngrow\n")
    expect plain.stdout.contains("holds up every star")
    expect run_command("", input: "\r\na = ^^a\r\n  \ngrow") == plain
  })
}

test "the command takes no arguments but --help" with scenarios {
  scenarios.run(main, autostart: false, () => {
    expect run_command("--help").stdout.contains("usage")
    expect run_command("3").exit_code == 2
  })
}
