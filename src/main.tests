// These tests run the real main on a simulated machine.
import server/scenarios { becomes_true, run_command, start_command }

fn with_tool(scene: fn()) { scenarios.run(main, autostart: false, scene) }

test "it stops at quit, or at the end of its input" with scenarios {
  with_tool(() => {
    quit = run_command("", input: "AC\r\nquit\nnext\n")
    expect quit.exit_code == 0 and quit.stdout.ends_with("You raised 1 of the 12 kites.\n\n")

    ended = run_command("", input: "AC")
    expect ended.exit_code == 0 and ended.stdout.contains("up it goes!")
  })
}

test "it carries on after a line that isn't text" with scenarios {
  with_tool(() => {
    output = run_command("", input: [0xff, 0x1b, '\n', 'a', 'c']).stdout
    expect output.contains("I didn't follow that.") and output.contains("up it goes!")
  })
}

test "it answers each line before it reads the next" with scenarios {
  with_tool(() => {
    process = start_command("")
    process.type_text("AC\n")
    expect becomes_true(1s, () => process.stdout().contains("up it goes!"))
    process.close_input()
    expect process.wait_for_exit(1s) == 0
  })
}

test "it uses color only on a terminal" with scenarios {
  with_tool(() => {
    expect run_command("", input: "quit\n", has_terminal: true).stdout.has(0x1b)
    expect not run_command("--no-color", input: "quit\n", has_terminal: true).stdout.has(0x1b)
    expect not run_command("", input: "quit\n").stdout.has(0x1b)
  })
}
