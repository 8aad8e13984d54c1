// These tests run the real main on a simulated machine.
import server/scenarios { CommandResult, run_command, write_file }

fn with_tool(scene: fn()) {
  scenarios.run(main, autostart: false, files: [("book/master.txt", "## Halls\n- Mop.\n")], scene)
}

test "print shows the master" with scenarios {
  with_tool(() => {
    printed = run_command("print book")
    expect printed.exit_code == 0 and printed.stdout.contains("1.1    Mop.")
  })
}

test "a master that's missing or mistaken prints nothing" with scenarios {
  with_tool(() => {
    expect run_command("print x")
      == CommandResult { exit_code: 2, stderr: "x/master.txt: no such file or folder\n" }
    write_file("book/master.txt", "1.")
    expect run_command("print book")
      == CommandResult { exit_code: 2, stderr: "master.txt:1: some words have to follow this\n" }
  })
}
