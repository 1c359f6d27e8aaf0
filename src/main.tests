// These tests run the real main on a simulated machine.
import server/scenarios { CommandResult, run_command, write_file }

const one_road = "link a 10\nroute A B via a\n"

fn with_tool(scene: fn()) {
  scenarios.run(main, autostart: false, files: [("one-road", one_road)], scene)
}

test "reads a file or standard input" with scenarios {
  with_tool(() => {
    expected = CommandResult { stdout: "1 counted links, 1 routes\n" }
    expect run_command("one-road") == expected
    expect run_command("", input: one_road) == expected
    expect run_command("-", input: one_road) == expected
  })
}

test "input that can't be used exits with 2" with scenarios {
  with_tool(() => {
    expect run_command("x")
      == CommandResult { exit_code: 2, stderr: "odfit: \"x\": no such file or folder\n" }
    expect run_command("", input: "link a 1\nlink a 2\n")
      == CommandResult { exit_code: 2, stderr: "odfit: line 2: link a is declared twice\n" }

    write_file("latin-1", [u8(0xe9), 10])
    expect run_command("latin-1")
      == CommandResult { exit_code: 2, stderr: "odfit: the input isn't UTF-8\n" }
  })
}
