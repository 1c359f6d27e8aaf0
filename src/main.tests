// These tests run the real main on a simulated machine.
import server/scenarios { CommandResult, run_command, start_command, write_file }

const header = "origin,destination,flow,status\n"
const one_road = "link a 10\nroute A B via a\n"

fn with_tool(scene: fn()) {
  scenarios.run(main, autostart: false, files: [("one-road", one_road)], scene)
}

test "reads a file or standard input" with scenarios {
  with_tool(() => {
    expected = CommandResult {
      stdout: "{header}A,B,10,fitted\n",
      stderr: "Fitted after 1 sweep: every link is within 1e-8 of its count.\n",
    }

    expect run_command("one-road") == expected
    expect run_command("", input: one_road) == expected
    expect run_command("-", input: one_road) == expected
  })
}

test "input that can't be used exits with 2" with scenarios {
  with_tool(() => {
    expect run_command("x")
      == CommandResult { exit_code: 2, stderr: "odfit: \"x\": no such file or folder\n" }
    expect run_command("", input: "link a 1\nlink a 2\n")
      == CommandResult { exit_code: 2, stderr: "odfit: line 2: link a is declared twice\n" }

    write_file("latin-1", [u8(0xe9), 10])
    expect run_command("latin-1")
      == CommandResult { exit_code: 2, stderr: "odfit: the input isn't UTF-8\n" }
  })
}

test "a route that no counter sees keeps its guess, or is left blank" with scenarios {
  with_tool(() => {
    text = one_road + "link lane -\nroute A,1 C guess 2.5 via lane\nroute A A via\n"
    expect run_command("", input: text) == CommandResult {
      stdout: "{header}A,B,10,fitted\n\"A,1\",C,2.5,uncounted\nA,A,,uncounted\n",
      stderr: "Fitted after 1 sweep: every link is within 1e-8 of its count.\n"
        + "2 routes cross no counted link. Such a route is marked uncounted, and isn't estimated.\n",
    }
  })
}

test "a slow run exits with 3, and marks its flows as unfinished" with scenarios {
  with_tool(() => {
    text = "link a 10\nlink b 10\nroute A B via a b\nroute A C via a\n"
    expect run_command("--max-sweeps 1", input: text) == CommandResult {
      exit_code: 3,
      stdout: "{header}A,B,10,unfinished\nA,C,5,unfinished\n",
      stderr: "Unfinished after 1 sweep: these flows don't match the counts yet.\n"
        + "The furthest off is link a, which carries 15 and counted 10.\n",
    }

    expect run_command("--max-sweeps -1", input: text).exit_code == 2
  })
}

test "lost output exits with 4" with scenarios {
  with_tool(() => {
    process = start_command("one-road")
    process.close_output()
    expect process.wait_for_exit(1m) == 4
  })
}
