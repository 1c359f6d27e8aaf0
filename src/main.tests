// These tests run the real main on a simulated machine. So do tables.tests and summary.tests, which
// use the helpers here.
import server/scenarios { CommandResult, run_command, start_command, write_file }

pub const header = "origin,destination,flow,status\n"
pub const link_header = "link,count,margin,load,difference,status\n"
pub const one_road = "link a 10\nroute A B via a\n"
const full_link = "link a 500\nlink b 500\nroute A C via a b\nroute A B via a\n"

pub fn with_tool(scene: fn()) {
  scenarios.run(main, autostart: false, files: [("one-road", one_road)], scene)
}

pub fn expect_fitted(text: Str, rows: Str) {
  run = run_command("", input: text)
  expect run.exit_code == 0 and run.stdout == header + rows and run.stderr.starts_with("Fitted")
}

// Returns the run with --links, after checking that only its table differs from the run without.
pub fn run_for_links(options: Str, text: Str) -> CommandResult {
  run = run_command("--links {options}", input: text)
  expect CommandResult { ..run_command(options, input: text), stdout: run.stdout } == run
  run
}

pub fn expect_links(options: Str, text: Str, rows: [Str], exit_code: Int = 0) {
  run = run_for_links(options, text)
  expect run.exit_code == exit_code and run.stdout == "{link_header}{rows.join("\n")}\n"
  expect run.stderr.starts_with(if exit_code == 0 { "Fitted" } else { "Unfinished" })
}

// ---- Reading the input, and writing the output ----

test "reads a file or standard input" with scenarios {
  with_tool(() => {
    expected = CommandResult {
      stdout: "{header}A,B,10,fitted\n",
      stderr: "Fitted after 1 sweep: every link is within 1e-8 of its count.\n",
    }

    expect run_command("one-road") == expected
    expect run_command("", input: one_road) == expected
    expect run_command("-", input: one_road) == expected
  })
}

test "a file can have comments, CR LF endings, and commas and # in its names" with scenarios {
  with_tool(() => {
    write_file(
      "survey.txt",
      "# Morning peak\r\nroute Hill,East Port guess 3 via main#1 # by the bridge\r\n"
        + "route Hill,East Market guess 1 via main#1\r\n\r\nlink main#1 8e1\r\n",
    )
    expect run_command("survey.txt") == CommandResult {
      stdout: "{header}\"Hill,East\",Port,60,fitted\n\"Hill,East\",Market,20,fitted\n",
      stderr: "Fitted after 1 sweep: every link is within 1e-8 of its count.\n",
    }
  })
}

test "a file with CR line endings isn't taken for one long comment" with scenarios {
  with_tool(() => {
    run = run_command("", input: "# A survey\rlink a 5\rlink b 7\rroute A B via a b\r")
    expect run.exit_code == 2 and run.stdout == ""
  })
}

test "input that can't be used exits with 2" with scenarios {
  with_tool(() => {
    expect run_command("x")
      == CommandResult { exit_code: 2, stderr: "odfit: \"x\": no such file or folder\n" }
    expect run_command("", input: "link a 1\nlink a 2\n")
      == CommandResult { exit_code: 2, stderr: "odfit: line 2: link a is declared twice\n" }

    write_file("latin-1", [u8(0xe9), 10])
    expect run_command("latin-1")
      == CommandResult { exit_code: 2, stderr: "odfit: the input isn't UTF-8\n" }
  })
}

test "a route that passes a counter twice exits with 2" with scenarios {
  with_tool(() => {
    expect run_command("", input: "link a 1\nlink b 1\nroute A B via a b a\n") == CommandResult {
      exit_code: 2,
      stderr: "odfit: line 3: the route crosses counted link a twice\n",
    }
  })
}

test "a bad margin exits with 2" with scenarios {
  with_tool(() => {
    for margin in ["-1", "101%", "wide"] {
      expect run_command("--margin {margin} one-road").exit_code == 2
    }

    expect run_command("", input: "link a 100\nlink lane - within 5%\nroute A B via a lane\n")
      == CommandResult {
        exit_code: 2,
        stderr: "odfit: line 2: link lane has no count, so it can't have a margin\n",
      }
  })
}

test "lost output exits with 4" with scenarios {
  with_tool(() => {
    process = start_command("one-road")
    process.close_output()
    expect process.wait_for_exit(1m) == 4
  })
}

// ---- Success isn't left to rounding ----

// The guesses are just over 1e-8 from the count, by less than rounding can see. The first count is
// read as 1, and in the second case the small flow is lost from the sum.
test "guesses that only fit by rounding are scaled" with scenarios {
  with_tool(() => {
    text = each(
      "link a 0.99999999999999999\nroute A B guess 1.00000001 via a\n",
      "link a 1\nroute A B guess 1.00000001 via a\nroute A C guess 1e-20 via a\n",
    )
    run = run_command("", input: text)
    expect run.stdout.starts_with("{header}A,B,1,fitted\n")
    expect run.stderr.starts_with("Fitted after 1 sweep:")
  })
}

// The margin is read as 1e10, and the guess pushes the load to its edge.
test "flows that are only within a margin by rounding aren't a fit" with scenarios {
  with_tool(() => {
    text = "link a 1 within 9999999999.9999999\nroute A B guess 1e30 via a\n"
    run = run_command("", input: text)
    flow = run.stdout.split(',').get(5)?.to_float() else panic("there's one row")
    expect run.exit_code == 0 and 9999999990.0 < flow < 10000000001.0
  })
}

// ---- Routes with no room ----

test "a route with no room prints as 0, and as fitted" with scenarios {
  with_tool(() => {
    expect_fitted(full_link, "A,C,500,fitted\nA,B,0,fitted\n")
    expect_fitted(
      full_link + "route B C guess 0 via b",
      "A,C,500,fitted\nA,B,0,fitted\nB,C,0,fitted\n",
    )
  })
}

test "a route with no room is emptied whatever its guess" with scenarios {
  with_tool(() => {
    text = """
      link a 600
      link b 600
      link lane -
      route A B guess 900 via a
      route A C guess 8 via a b
      route A D guess 8 via a b lane
      route C D guess 25 via lane
      """
    expect_fitted(text, "A,B,0,fitted\nA,C,300,fitted\nA,D,300,fitted\nC,D,25,uncounted\n")
  })
}

test "several links can leave no room between them" with scenarios {
  with_tool(() => {
    text = """
      link south 1000
      link north 300
      link west 700
      route Hill Port via north south
      route Hill Market via north
      route Suburb Port via west south
      route Suburb Market via west
      """
    expect_fitted(
      text,
      "Hill,Port,300,fitted\nHill,Market,0,fitted\nSuburb,Port,700,fitted\nSuburb,Market,0,fitted\n",
    )
  })
}

test "0.1 and 0.2 fill a link of 0.3" with scenarios {
  with_tool(() => {
    text = """
      link c 0.3
      link a 0.1
      link b 0.2
      route P X via a c
      route Q X via b c
      route R X via c
      """
    expect_fitted(text, "P,X,0.1,fitted\nQ,X,0.2,fitted\nR,X,0,fitted\n")
  })
}

test "exact counts leave a route no room beside a link with a margin" with scenarios {
  with_tool(() => {
    text = "link c 480 within 10%\nlink a 500\nlink b 500\nroute A C via c a b\nroute A B via a\n"
    expect_fitted(text, "A,C,500,fitted\nA,B,0,fitted\n")
  })
}

test "a route with any room at all is merely slow" with scenarios {
  with_tool(() => {
    routes = "route A C via a b\nroute A B via a\n"
    run = run_command("", input: "link a 20000\nlink b 19999\n{routes}")
    expect run.exit_code == 3 and run.stderr.starts_with("Unfinished")
    expect run.stdout == "{header}A,C,19999,unfinished\nA,B,1.006782459765497,unfinished\n"

    // Both of these counts are read as the same float.
    close = run_command("", input: "link a 9007199254740993\nlink b 9007199254740992\n{routes}")
    expect close.exit_code == 3 and not close.stdout.contains("A,B,0,")
  })
}

test "a route with no room doesn't hide a conflict, or get the blame" with scenarios {
  with_tool(() => {
    run = run_command("", input: full_link + "link c 5\nlink d 7\nroute D E via c d\n")
    expect run.exit_code == 1 and run.stdout == ""
    expect run.stderr.contains("Conflicting links: c d\n") and not run.stderr.contains("guess")
  })
}

// ---- Margins ----

test "a count keeps pulling inside its margin" with scenarios {
  with_tool(() => {
    expect run_command("", input: "link a 100 within 30\nroute A B guess 220 via a\n")
      == CommandResult {
        stdout: "{header}A,B,110,fitted\n",
        stderr: "Fitted after 1 sweep: every link is within its margin.\n"
          + "Link a uses the largest share of its margin: it carries 110 and counted 100 within 30.\n",
      }
  })
}

test "--margin serves every counted link without its own" with scenarios {
  with_tool(() => {
    exact =
      run_command("--margin 10%", input: "link a 100\nlink b 105 within 0\nroute A B via a b\n")
    expect exact.exit_code == 0 and exact.stdout == "{header}A,B,105,fitted\n"
    expect exact.stderr.contains("every link is within its margin.")

    text = "link a 4\nlink lane -\nroute A B guess 16 via a\nroute C D guess 25 via lane\n"
    wide = run_command("--margin 12", input: text)
    expect wide.exit_code == 0 and wide.stdout == "{header}A,B,8,fitted\nC,D,25,uncounted\n"

    expect run_command("--margin {each("0", "0%")} one-road") == run_command("one-road")
  })
}

// ---- Margins without guesses ----

test "a margin loses no traffic when there are no guesses" with scenarios {
  with_tool(() => {
    lone = run_command("", input: "link a 1000 within 10%\nroute A B via a\n")
    expect lone.exit_code == 0 and lone.stdout == "{header}A,B,1000,fitted\n"
    expect lone.stderr.contains("every link is within its margin.")

    text = "link a 600\nlink b 300\nroute A B via a\nroute A C via a b\n"
    pair = run_for_links("--margin 5%", text)
    expect pair.exit_code == 0 and pair.stderr.starts_with("Fitted")
    expect pair.stdout == "{link_header}a,600,30,600,0,fitted\nb,300,15,300,0,fitted\n"
  })
}

test "the level leaves out closed routes, and links that no open route crosses" with scenarios {
  with_tool(() => {
    text = """
      link a 900
      link shut 0
      link spur 3 within 5
      link lane -
      route A B via a
      route A C via a lane
      route A D guess 0 via a
      route A E via a shut
      route C D via lane
      """
    run = run_command("--margin 10%", input: text)
    expect run.exit_code == 0 and run.stderr.starts_with("Fitted")
    expect run.stdout
      == "{header}A,B,450,fitted\nA,C,450,fitted\nA,D,0,fitted\nA,E,0,fitted\nC,D,,uncounted\n"
  })
}

test "the level takes in guessed routes, exact counts and routes with no room" with scenarios {
  with_tool(() => {
    expect_fitted(
      "link a 100 within 30\nroute A B guess 170 via a\nroute A C via a\n",
      "A,B,85,fitted\nA,C,25,fitted\n",
    )
    expect_fitted(
      "link a 100 within 30\nlink b 340\nroute A B via a\nroute C D via b\n",
      "A,B,110,fitted\nC,D,340,fitted\n",
    )
    expect_fitted(
      "link a 390\nlink b 390\nlink c 100 within 30\n"
        + "route A C via a b\nroute A B via a\nroute D E via c\n",
      "A,C,390,fitted\nA,B,0,fitted\nD,E,110,fitted\n",
    )
  })
}

test "if --margin leaves every count exact, a route with no guess starts at 1" with scenarios {
  with_tool(() => {
    text = "link a 100 within 0\nroute A B guess 3 via a\nroute A C via a\n"
    run = run_command("--margin 10%", input: text)
    expect run.exit_code == 0 and run.stdout == "{header}A,B,75,fitted\nA,C,25,fitted\n"
    expect run.stderr.contains("within 1e-8 of its count")
  })
}
