// These tests run the real main on a simulated machine.
import server/scenarios { becomes_true, start_command }

test "each line is answered before the next is typed" with scenarios {
  scenarios.run(main, autostart: false, () => {
    process = start_command("")
    process.type_text("a = ^^a\n")
    expect becomes_true(1s, () => process.stdout().contains("a = ^^a"))
    process.close_input()
    expect process.wait_for_exit(1s) == 0
  })
}
