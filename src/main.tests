// These tests run the real main on a simulated machine.
import server/scenarios { CommandResult, run_command, start_command, write_file }
import ./samples { undecidable_chain }

const header = "origin,destination,flow,status\n"
const one_road = "link a 10\nroute A B via a\n"

fn with_tool(scene: fn()) {
  scenarios.run(main, autostart: false, files: [("one-road", one_road)], scene)
}

test "reads a file or standard input" with scenarios {
  with_tool(() => {
    expected = CommandResult {
      stdout: "{header}A,B,10,fitted\n",
      stderr: "Fitted after 1 sweep: every link is within 1e-8 of its count.\n",
    }

    expect run_command("one-road") == expected
    expect run_command("", input: one_road) == expected
    expect run_command("-", input: one_road) == expected
  })
}

test "input that can't be used exits with 2" with scenarios {
  with_tool(() => {
    expect run_command("x")
      == CommandResult { exit_code: 2, stderr: "odfit: \"x\": no such file or folder\n" }
    expect run_command("", input: "link a 1\nlink a 2\n")
      == CommandResult { exit_code: 2, stderr: "odfit: line 2: link a is declared twice\n" }

    write_file("latin-1", [u8(0xe9), 10])
    expect run_command("latin-1")
      == CommandResult { exit_code: 2, stderr: "odfit: the input isn't UTF-8\n" }
  })
}

test "a file with CR line endings isn't taken for one long comment" with scenarios {
  with_tool(() => {
    run = run_command("", input: "# A survey\rlink a 5\rlink b 7\rroute A B via a b\r")
    expect run.exit_code == 2 and run.stdout == ""
  })
}

test "a route that no counter sees keeps its guess, or is left blank" with scenarios {
  with_tool(() => {
    text = one_road + "link lane -\nroute A,1 C guess 2.5 via lane\nroute A A via\n"
    expect run_command("", input: text) == CommandResult {
      stdout: "{header}A,B,10,fitted\n\"A,1\",C,2.5,uncounted\nA,A,,uncounted\n",
      stderr: "Fitted after 1 sweep: every link is within 1e-8 of its count.\n"
        + "2 routes cross no counted link. Such a route is marked uncounted, and isn't estimated.\n",
    }
  })
}

test "a slow run exits with 3, and marks its flows as unfinished" with scenarios {
  with_tool(() => {
    text = "link a 10\nlink b 10\nroute A B via a b\nroute A C via a\n"
    expect run_command("--max-sweeps 1", input: text) == CommandResult {
      exit_code: 3,
      stdout: "{header}A,B,10,unfinished\nA,C,5,unfinished\n",
      stderr: "Unfinished after 1 sweep: these flows don't match the counts yet.\n"
        + "The furthest off is link a, which carries 15 and counted 10.\n"
        + "No conflict was found. To go further, raise --max-sweeps.\n",
    }

    expect run_command("--max-sweeps -1", input: text).exit_code == 2
  })
}

test "an unfinished run doesn't pass off a route that no counter sees either" with scenarios {
  with_tool(() => {
    run = run_command("--max-sweeps 0", input: one_road + "route A C via\n")
    expect run.stdout == "{header}A,B,1,unfinished\nA,C,,uncounted\n"
    expect run.stderr.contains("\n1 route crosses no counted link.")
  })
}

test "lost output exits with 4" with scenarios {
  with_tool(() => {
    process = start_command("one-road")
    process.close_output()
    expect process.wait_for_exit(1m) == 4
  })
}

test "a conflict exits with 1, prints no flows, and gives evidence for each group" with scenarios {
  with_tool(() => {
    text = """
      link a 10
      link b 10
      link c 10
      link gate 16
      link shut 4
      route A B via a b gate
      route B C via b c gate
      route C A via c a gate
      route D E guess 0 via shut
      """
    report = """
      Conflict: no traffic gives all of these counts.

      Conflicting links: a b c gate
        the routes require  a + b + c >= 2 * gate
        but the counts are  10 + 10 + 10 < 2 * 16

      Conflicting links: shut
        the routes require  0 >= shut
        but the counts are  0 < 4
        given the guess of 0 for route D E

      No conflict was found among the other links.
      """
    expect run_command("", input: text) == CommandResult { exit_code: 1, stderr: "{report}\n" }
  })
}

test "an unfinished run says what may be in its way" with scenarios {
  with_tool(() => {
    text = "link a 100\nlink b 100.0000015\nroute A B via a b\n"
    slight = run_command("--max-sweeps 9", input: text)
    expect slight.exit_code == 3 and slight.stderr.contains("only by about the tolerance")
    expect slight.stderr.contains("Conflicting links: a b\n")

    partial = run_command("--max-sweeps 9 --max-search-links 1", input: text)
    expect partial.exit_code == 3 and partial.stderr.contains("Only some links were searched")
  })
}

// Each pair of links counts the same traffic.
const plain_pair = "link a 5\nlink b 7\nroute A B via a b\n"
const slight_pair = "link a 100\nlink b 100.0000015\nroute A B via a b\n"
const good_pair = "link c 3\nlink d 3\nroute C D via c d\n"

// Returns the exit code and the summary's last line.
fn ending(options: Str, text: Str) -> (Int, Text) {
  run = run_command("--max-sweeps 9 {options}", input: text)
  expect not run.stderr.contains("No conflict was found")
  (run.exit_code, run.stderr.lines().last() else panic("there's always a summary"))
}

test "a search of only some links doesn't clear the others" with scenarios {
  with_tool(() => {
    advice = "There may be more conflicts. To search more links, raise --max-search-links."
    expect ending("--max-search-links 3", plain_pair + good_pair) == (1, advice)
    expect ending("--max-search-links 3", slight_pair + good_pair) == (3, advice)
    expect ending("--max-search-links 1", plain_pair)
      == (
        3,
        "Only some links were searched for a conflict. Raise --max-sweeps or --max-search-links.",
      )
  })
}

test "a search that rounding defeated doesn't clear any links" with scenarios {
  with_tool(() => {
    expect ending("", plain_pair + undecidable_chain())
      == (1, "There may be more conflicts, since rounding defeated part of the search.")
    expect ending("", undecidable_chain())
      == (3, "Rounding defeated the search for a conflict, so there may be one.")
  })
}

// The guesses are just over 1e-8 from the count, by less than rounding can see. The first count is
// read as 1, and in the second case the small flow is lost from the sum.
test "guesses that only fit by rounding are scaled" with scenarios {
  with_tool(() => {
    text = each(
      "link a 0.99999999999999999\nroute A B guess 1.00000001 via a\n",
      "link a 1\nroute A B guess 1.00000001 via a\nroute A C guess 1e-20 via a\n",
    )
    run = run_command("", input: text)
    expect run.stdout.starts_with("{header}A,B,1,fitted\n")
    expect run.stderr.starts_with("Fitted after 1 sweep:")
  })
}

fn expect_fitted(text: Str, rows: Str) {
  run = run_command("", input: text)
  expect run.exit_code == 0 and run.stdout == header + rows and run.stderr.starts_with("Fitted")
}

const full_link = "link a 500\nlink b 500\nroute A C via a b\nroute A B via a\n"

test "a route with no room prints as 0, and as fitted" with scenarios {
  with_tool(() => {
    expect_fitted(full_link, "A,C,500,fitted\nA,B,0,fitted\n")
    expect_fitted(
      full_link + "route B C guess 0 via b",
      "A,C,500,fitted\nA,B,0,fitted\nB,C,0,fitted\n",
    )
  })
}

test "a route with no room is emptied whatever its guess" with scenarios {
  with_tool(() => {
    text = """
      link a 600
      link b 600
      link lane -
      route A B guess 900 via a
      route A C guess 8 via a b
      route A D guess 8 via a b lane
      route C D guess 25 via lane
      """
    expect_fitted(text, "A,B,0,fitted\nA,C,300,fitted\nA,D,300,fitted\nC,D,25,uncounted\n")
  })
}

test "several links can leave no room between them" with scenarios {
  with_tool(() => {
    text = """
      link south 1000
      link north 300
      link west 700
      route Hill Port via north south
      route Hill Market via north
      route Suburb Port via west south
      route Suburb Market via west
      """
    expect_fitted(
      text,
      "Hill,Port,300,fitted\nHill,Market,0,fitted\nSuburb,Port,700,fitted\nSuburb,Market,0,fitted\n",
    )
  })
}

test "0.1 and 0.2 fill a link of 0.3" with scenarios {
  with_tool(() => {
    text = """
      link c 0.3
      link a 0.1
      link b 0.2
      route P X via a c
      route Q X via b c
      route R X via c
      """
    expect_fitted(text, "P,X,0.1,fitted\nQ,X,0.2,fitted\nR,X,0,fitted\n")
  })
}

test "a route with any room at all is merely slow" with scenarios {
  with_tool(() => {
    routes = "route A C via a b\nroute A B via a\n"
    run = run_command("", input: "link a 20000\nlink b 19999\n{routes}")
    expect run.exit_code == 3 and run.stderr.starts_with("Unfinished")
    expect run.stdout == "{header}A,C,19999,unfinished\nA,B,1.006782459765497,unfinished\n"

    // Both of these counts are read as the same float.
    close = run_command("", input: "link a 9007199254740993\nlink b 9007199254740992\n{routes}")
    expect close.exit_code == 3 and not close.stdout.contains("A,B,0,")
  })
}

test "a route with no room doesn't hide a conflict, or get the blame" with scenarios {
  with_tool(() => {
    run = run_command("", input: full_link + "link c 5\nlink d 7\nroute D E via c d\n")
    expect run.exit_code == 1 and run.stdout == ""
    expect run.stderr.contains("Conflicting links: c d\n") and not run.stderr.contains("guess")
  })
}

test "a count keeps pulling inside its margin" with scenarios {
  with_tool(() => {
    expect run_command("", input: "link a 100 within 30\nroute A B guess 220 via a\n")
      == CommandResult {
        stdout: "{header}A,B,110,fitted\n",
        stderr: "Fitted after 1 sweep: every link is within its margin.\n"
          + "Link a uses the largest share of its margin: it carries 110 and counted 100 within 30.\n",
      }
  })
}

test "--margin serves every counted link without its own" with scenarios {
  with_tool(() => {
    exact =
      run_command("--margin 10%", input: "link a 100\nlink b 105 within 0\nroute A B via a b\n")
    expect exact.exit_code == 0 and exact.stdout == "{header}A,B,105,fitted\n"
    expect exact.stderr.contains("every link is within its margin.")

    text = "link a 4\nlink lane -\nroute A B guess 16 via a\nroute C D guess 25 via lane\n"
    wide = run_command("--margin 12", input: text)
    expect wide.exit_code == 0 and wide.stdout == "{header}A,B,8,fitted\nC,D,25,uncounted\n"

    expect run_command("--margin {each("0", "0%")} one-road") == run_command("one-road")
  })
}

test "a bad margin exits with 2" with scenarios {
  with_tool(() => {
    for margin in ["-1", "101%", "wide"] {
      expect run_command("--margin {margin} one-road").exit_code == 2
    }

    expect run_command("", input: "link a 100\nlink lane - within 5%\nroute A B via a lane\n")
      == CommandResult {
        exit_code: 2,
        stderr: "odfit: line 2: link lane has no count, so it can't have a margin\n",
      }
  })
}

test "exact counts leave a route no room beside a link with a margin" with scenarios {
  with_tool(() => {
    text = "link c 480 within 10%\nlink a 500\nlink b 500\nroute A C via c a b\nroute A B via a\n"
    expect_fitted(text, "A,C,500,fitted\nA,B,0,fitted\n")
  })
}

// In floating point, 0.1 / 0.3 is more than 1 / 3.
test "of the links that use the largest share of their margins, the first is named" with scenarios {
  with_tool(() => {
    run = run_command("", input: "link a 20 within 100\nlink b 1 within 3\nlink c 0.1 within 0.3\n")
    expect run.stderr.contains("\nLink b uses the largest share")
  })
}

test "a conflict moves each count to its margin, in the groups that have one" with scenarios {
  with_tool(() => {
    text = """
      link a 100
      link b 200
      link c 50
      link d 53
      link e 0.1 within 0.2
      link f 7 within 0
      link g 5 within 0
      route A B via a b
      route C D via c d
      route E F via e f
      """
    run = run_command("--margin 10%", input: text)
    expect run.exit_code == 1 and run.stdout == "" and run.stderr.count("Conflicting links") == 3
    expect run.stderr.contains("a >= b\n  but even at their margins  110 < 180\n")
    expect run.stderr.contains("e >= f\n  but even at their margins  0.3 < 7\n")
    expect run.stderr.contains("0 >= g\n  but the counts are  0 < 5\n")
  })
}

test "an unfinished run doesn't blame a link for a difference that its margin allows"
    with scenarios {
  with_tool(() => {
    text = "link a 100 within 30\nroute A B guess {each(120, 130)} via a\n"
    unsettled = run_command("--max-sweeps 0", input: text)
    expect unsettled.exit_code == 3
      and unsettled.stderr
        == "Unfinished after 0 sweeps: these flows haven't settled yet.\n"
          + "No conflict was found. To go further, raise --max-sweeps.\n{widen}"

    off = run_command(
      "--max-sweeps 0",
      input: text + "link b 100 within 1\nroute C D guess 102 via b",
    )
    expect off.stderr.contains("off is link b, which carries 102 and counted 100 within 1.\n")
  })
}

const link_header = "link,count,margin,load,difference,status\n"

// Returns the run with --links, after checking that only its table differs from the run without.
fn run_for_links(options: Str, text: Str) -> CommandResult {
  run = run_command("--links {options}", input: text)
  expect CommandResult { ..run_command(options, input: text), stdout: run.stdout } == run
  run
}

test "--links prints a row for each declared link" with scenarios {
  with_tool(() => {
    pair = run_for_links("", "link a 100 within 10%\nlink b 105\nroute A B via a b\n")
    expect pair.exit_code == 0
    expect pair.stdout == "{link_header}a,100,10,105,5,fitted\nb,105,0,105,0,fitted\n"

    text = """
      link west 700
      link lane -
      link north 300 within 20
      link spur 3 within 5
      link shut 0 within 10
      route A B guess 300 via north
      route C B guess 700 via west lane
      route C D guess 50 via west shut
      """
    rows = """
      west,700,35,700,0,fitted
      lane,,,700,,fitted
      north,300,20,300,0,fitted
      spur,3,5,0,-3,fitted
      shut,0,0,0,0,fitted
      """
    run = run_for_links("--margin 5%", text)
    expect run.exit_code == 0 and run.stdout == "{link_header}{rows}\n"
    expect run.stderr.contains("\nLink spur uses the largest share")
  })
}

test "--links adds up the printed flows, even if they're unfinished and have no margins"
    with scenarios {
  with_tool(() => {
    text = "link a,1 0.4\nroute A B guess 0.1 via a,1\nroute A C guess 0.2 via a,1\n"
    run = run_for_links("--max-sweeps 0", text)
    expect run.exit_code == 3 and run.stdout == "{link_header}\"a,1\",0.4,0,0.3,-0.1,unfinished\n"
  })
}

test "--links prints no table for a conflict" with scenarios {
  with_tool(() => {
    text = "link a 100\nlink b 200\nlink c 50\nlink d 53\nroute A B via a b\nroute C D via c d\n"
    run = run_for_links("--margin 10%", text)
    expect run.exit_code == 1 and run.stdout == ""
    expect run.stderr.contains("but even at their margins  110 < 180")
  })
}

fn expect_links(options: Str, text: Str, rows: [Str], exit_code: Int = 0) {
  run = run_for_links(options, text)
  expect run.exit_code == exit_code and run.stdout == "{link_header}{rows.join("\n")}\n"
  expect run.stderr.starts_with(if exit_code == 0 { "Fitted" } else { "Unfinished" })
}

test "a link with no count carries the flows that pass it" with scenarios {
  with_tool(() => {
    text = """
      link north 300
      link bridge -
      link west 700
      link south 400
      link east 600
      route Hill Port via north south
      route Hill Market via north bridge east
      route Suburb Port via west bridge south
      route Suburb Market via west east
      """
    expect_links("", text, [
      "north,300,0,300,0,fitted",
      "bridge,,,460,,fitted",
      "west,700,0,700,0,fitted",
      "south,400,0,400,0,fitted",
      "east,600,0,600,0,fitted",
    ])
  })
}

test "a link with no count adds a flow for each pass, and carries 0 with none" with scenarios {
  with_tool(() => {
    text = "route A B via ring a ring\nroute A C via a ring\nlink spare -\nlink a 40\nlink ring -\n"
    expect_links("", text, ["spare,,,0,,fitted", "a,40,0,40,0,fitted", "ring,,,60,,fitted"])
  })
}

test "--margin gives no margin to a link with no count" with scenarios {
  with_tool(() => {
    text = "link lane -\nlink a 100\nroute A B guess 220 via a lane\n"
    expect_links("--margin 30", text, ["lane,,,110,,fitted", "a,100,30,110,10,fitted"])
    expect run_for_links("--margin 30", text).stderr.contains("every link is within its margin.")
  })
}

test "0.1 and 0.2 put 0.3 on a link with no count" with scenarios {
  with_tool(() => {
    text = "link a 0.1\nlink b 0.2\nlink c -\nroute P X via a c\nroute Q X via b c\n"
    expect_links("", text, ["a,0.1,0,0.1,0,fitted", "b,0.2,0,0.2,0,fitted", "c,,,0.3,,fitted"])
  })
}

test "a route that's closed or has no room adds nothing to a link with no count" with scenarios {
  with_tool(() => {
    text = """
      link a 500
      link b 500
      link shut 0
      link exit -
      link main -
      route A C via a main b
      route A B guess 90 via a exit
      route A D guess 70 via shut main
      """
    expect_links("", text, [
      "a,500,0,500,0,fitted",
      "b,500,0,500,0,fitted",
      "shut,0,0,0,0,fitted",
      "exit,,,0,,fitted",
      "main,,,500,,fitted",
    ])
  })
}

test "a link with no count is unfinished if the run is" with scenarios {
  with_tool(() => {
    text = "link a 600\nlink b 500\nlink lane -\nroute A C via a b\nroute A B via a lane\n"
    rows = ["a,600,0,800,200,unfinished", "b,500,0,500,0,unfinished", "lane,,,300,,unfinished"]
    expect_links("--max-sweeps 1", text, rows, exit_code: 3)
  })
}

test "a link with no count isn't named in a conflict" with scenarios {
  with_tool(() => {
    run = run_for_links("", "link a 100\nlink lane -\nlink b 200\nroute A B via a lane b\n")
    expect run.exit_code == 1 and run.stdout == ""
    expect run.stderr.contains("Conflicting links: a b\n") and not run.stderr.contains("lane")
  })
}

const shared_lane = "link lane -\nlink a 10\nroute A B via a lane\n"

test "a load doesn't pass off a route that no counter sees as an estimate" with scenarios {
  with_tool(() => {
    (routes, row) = each(
      ("route C D guess 2.5 via lane", "lane,,,12.5,,uncounted"),
      ("route C D guess 2.5 via lane lane", "lane,,,15,,uncounted"),
      ("route C D guess 1e-30 via lane", "lane,,,10,,uncounted"),
      ("route C D via lane", "lane,,,,,uncounted"),
      ("route C D guess 2.5 via lane\nroute C E via lane", "lane,,,,,uncounted"),
      ("route C D guess 0 via lane", "lane,,,10,,fitted"),
      ("route C D via", "lane,,,10,,fitted"),
    )
    expect_links("", shared_lane + routes, [row, "a,10,0,10,0,fitted"])
    expect_links("--margin 2", shared_lane + routes, [row, "a,10,2,10,0,fitted"])
  })
}

test "an unfinished load doesn't pass off a route that no counter sees either" with scenarios {
  with_tool(() => {
    (guess, row) = each(
      ("guess 2.5", "lane,,,3.5,,uncounted"),
      ("", "lane,,,,,uncounted"),
      ("guess 0", "lane,,,1,,unfinished"),
    )
    text = "{shared_lane}route C D {guess} via lane"
    expect_links("--max-sweeps 0", text, [row, "a,10,0,1,-9,unfinished"], exit_code: 3)
  })
}

// The margin is read as 1e10, and the guess pushes the load to its edge.
test "flows that are only within a margin by rounding aren't a fit" with scenarios {
  with_tool(() => {
    text = "link a 1 within 9999999999.9999999\nroute A B guess 1e30 via a\n"
    run = run_command("", input: text)
    flow = run.stdout.split(',').get(5)?.to_float() else panic("there's one row")
    expect run.exit_code == 0 and 9999999990.0 < flow < 10000000001.0
  })
}

test "a margin loses no traffic when there are no guesses" with scenarios {
  with_tool(() => {
    lone = run_command("", input: "link a 1000 within 10%\nroute A B via a\n")
    expect lone.exit_code == 0 and lone.stdout == "{header}A,B,1000,fitted\n"
    expect lone.stderr.contains("every link is within its margin.")

    text = "link a 600\nlink b 300\nroute A B via a\nroute A C via a b\n"
    pair = run_for_links("--margin 5%", text)
    expect pair.exit_code == 0 and pair.stderr.starts_with("Fitted")
    expect pair.stdout == "{link_header}a,600,30,600,0,fitted\nb,300,15,300,0,fitted\n"
  })
}

test "the level leaves out closed routes, and links that no open route crosses" with scenarios {
  with_tool(() => {
    text = """
      link a 900
      link shut 0
      link spur 3 within 5
      link lane -
      route A B via a
      route A C via a lane
      route A D guess 0 via a
      route A E via a shut
      route C D via lane
      """
    run = run_command("--margin 10%", input: text)
    expect run.exit_code == 0 and run.stderr.starts_with("Fitted")
    expect run.stdout
      == "{header}A,B,450,fitted\nA,C,450,fitted\nA,D,0,fitted\nA,E,0,fitted\nC,D,,uncounted\n"
  })
}

test "the level takes in guessed routes, exact counts and routes with no room" with scenarios {
  with_tool(() => {
    expect_fitted(
      "link a 100 within 30\nroute A B guess 170 via a\nroute A C via a\n",
      "A,B,85,fitted\nA,C,25,fitted\n",
    )
    expect_fitted(
      "link a 100 within 30\nlink b 340\nroute A B via a\nroute C D via b\n",
      "A,B,110,fitted\nC,D,340,fitted\n",
    )
    expect_fitted(
      "link a 390\nlink b 390\nlink c 100 within 30\n"
        + "route A C via a b\nroute A B via a\nroute D E via c\n",
      "A,C,390,fitted\nA,B,0,fitted\nD,E,110,fitted\n",
    )
  })
}

test "if --margin leaves every count exact, a route with no guess starts at 1" with scenarios {
  with_tool(() => {
    text = "link a 100 within 0\nroute A B guess 3 via a\nroute A C via a\n"
    run = run_command("--margin 10%", input: text)
    expect run.exit_code == 0 and run.stdout == "{header}A,B,75,fitted\nA,C,25,fitted\n"
    expect run.stderr.contains("within 1e-8 of its count")
  })
}

// Returns the summary's line about missing guesses, if it has one.
fn missing_guesses(options: Str, text: Str) -> Text? {
  summary = run_command(options, input: text).stderr
  try summary.lines().first_where(line => line.contains("no guess"))
}

test "the summary says that a guess was filled in beside given ones" with scenarios {
  with_tool(() => {
    expect run_command("", input: "link a 1000\nroute A B guess 499 via a\nroute A C via a\n")
      == CommandResult {
        stdout: "{header}A,B,998,fitted\nA,C,2,fitted\n",
        stderr: "Fitted after 1 sweep: every link is within 1e-8 of its count.\n"
          + "1 route has no guess, and started at 1.\n",
      }

    text = "link a 1000\nroute A B guess 500 via a\nroute A C via a\nroute A D via a\n"
    expect_links("--max-sweeps 0", text, ["a,1000,0,502,-498,unfinished"], exit_code: 3)
    expect missing_guesses("--max-sweeps 0 --links", text)
      == "2 routes have no guess, and started at 1."
  })
}

test "the summary says that the level served as a guess" with scenarios {
  with_tool(() => {
    roads = "link lane 100\nlink main 50000\nroute A B via lane\nroute C D via main\n"
    expect missing_guesses("--margin 50", roads) == "2 routes have no guess, and started at 25050."

    text = """
      link lane 100 within 30
      link main 560
      link shut 0
      link path -
      route A B via lane
      route C D via main
      route C E via main path
      route C F via main shut
      route E F via path
      """
    expect_fitted(
      text,
      "A,B,110,fitted\nC,D,280,fitted\nC,E,280,fitted\nC,F,0,fitted\nE,F,,uncounted\n",
    )
    expect missing_guesses("", text) == "3 routes have no guess, and started at 220."
  })
}

test "only open routes that a counter sees bring up missing guesses, and no conflict does"
    with scenarios {
  with_tool(() => {
    text = each(
      one_road + "route A C via a",
      one_road + "route A C guess 0 via a",
      one_road + "route A C guess 5 via",
      one_road + "link shut 0 within 5\nroute A C guess 5 via a shut",
      "link a 10 within 2\nlink shut 0\nroute A B guess 5 via a\nroute A C via shut\nroute A D via",
      plain_pair + "route A C guess 5 via a",
    )
    expect missing_guesses("", text) is none
  })
}

const widen = "If a margin is very narrow, or can only be met at its edge, widen the margins.\n"

test "a run that's held at a margin's edge is told to widen the margins" with scenarios {
  with_tool(() => {
    run = run_command("", input: "link a 100 within 10%\nlink b 110\nroute A B via a b\n")
    expect run.exit_code == 3 and run.stdout == "{header}A,B,110,unfinished\n"
    expect run.stderr.ends_with("raise --max-sweeps.\n{widen}")

    wider = run_command("", input: "link a 100 within 11%\nlink b 110\nroute A B via a b\n")
    expect wider.exit_code == 0 and not wider.stderr.contains(widen)
  })
}

test "that advice follows every outlook, just when some link has a margin" with scenarios {
  with_tool(() => {
    (options, text) = each(
      ("", one_road),
      ("", slight_pair),
      ("", undecidable_chain()),
      ("--max-search-links 1", plain_pair),
    )
    (link, has_margin) =
      each(("link spur 3 within 5", true), ("link spur 0 within 5", false), ("link spur -", false))
    unfitted = "link far 10\nroute X Y guess 1 via far\n"
    run = run_command("--max-sweeps 0 {options}", input: text + unfitted + link)
    expect run.exit_code == 3 and run.stderr.ends_with(widen) == has_margin
  })
}

test "a conflict says that a margin on a count of 0 was ignored" with scenarios {
  with_tool(() => {
    run = run_command("", input: "link a 0 within 10\nlink b 3 within 1\nroute A B via a b\n")
    expect run.exit_code == 1 and run.stdout == ""
    expect run.stderr.contains(
      "  but even at their margins  0 < 2\n  link a counted 0, so its margin is ignored\n\n"
    )

    text = "link main 15 within 0\nlink shut 0\nroute A B via main shut\n"
    by_option = run_command("--margin 20", input: text)
    expect by_option.exit_code == 1 and by_option.stdout == ""
    expect by_option.stderr.contains("0 < 15\n  link shut counted 0, so its margin is ignored\n\n")
  })
}

test "each ignored margin of more than 0 vehicles is named, ahead of any guesses" with scenarios {
  with_tool(() => {
    text = """
      link z 0 within 1e-30
      link main 15 within 0
      link percent 0 within 10%
      link exact 0 within 0
      link a 0
      link bystander 0
      route A Z via main z
      route A P via main percent
      route A E via main exact
      route A A via main a
      route A G guess 0 via main
      """
    lines = """
        but the counts are  0 + 0 + 0 + 0 < 15
        link z counted 0, so its margin is ignored
        link a counted 0, so its margin is ignored
        given the guess of 0 for route A G
      """
    expect run_command("--margin 20", input: text).stderr.contains("\n{lines}\n\n")
    expect run_command("--margin 20%", input: text).stderr.count("is ignored") == 1
  })
}

test "a file can have comments, CR LF endings, and commas and # in its names" with scenarios {
  with_tool(() => {
    write_file(
      "survey.txt",
      "# Morning peak\r\nroute Hill,East Port guess 3 via main#1 # by the bridge\r\n"
        + "route Hill,East Market guess 1 via main#1\r\n\r\nlink main#1 8e1\r\n",
    )
    expect run_command("survey.txt") == CommandResult {
      stdout: "{header}\"Hill,East\",Port,60,fitted\n\"Hill,East\",Market,20,fitted\n",
      stderr: "Fitted after 1 sweep: every link is within 1e-8 of its count.\n",
    }
  })
}

test "a route that passes a counter twice exits with 2" with scenarios {
  with_tool(() => {
    expect run_command("", input: "link a 1\nlink b 1\nroute A B via a b a\n") == CommandResult {
      exit_code: 2,
      stderr: "odfit: line 3: the route crosses counted link a twice\n",
    }
  })
}

test "a conflict's evidence shows the weights and the guesses of 0 that it needs" with scenarios {
  with_tool(() => {
    (text, evidence) = each(
      (
        "link a 10\nlink b 10\nlink c 10\nlink gate 16\n"
          + "route A B via a b gate\nroute B C via b c gate\nroute C A via c a gate\n",
        "but the counts are  10 + 10 + 10 < 2 * 16\n",
      ),
      (
        "link a 40\nlink b 60\nroute A B via a b\nroute C B guess 0 via b\n",
        "given the guess of 0 for route C B\n",
      ),
    )
    run = run_command("", input: text)
    expect run.exit_code == 1 and run.stdout == "" and run.stderr.contains(evidence)
  })
}

test "each link with no count is marked by its own routes" with scenarios {
  with_tool(() => {
    text = """
      link a 10
      link lane -
      link path -
      link yard -
      route A B via a lane path yard
      route C D guess 2.5 via lane
      route C E via path
      route C F guess 0 via yard
      """
    expect_links("", text, [
      "a,10,0,10,0,fitted",
      "lane,,,12.5,,uncounted",
      "path,,,,,uncounted",
      "yard,,,10,,fitted",
    ])
    expect run_for_links("", text).stderr.contains("\n3 routes cross no counted link.")
  })
}

test "an unfinished run prints its flows so far, whatever is in its way" with scenarios {
  with_tool(() => {
    (options, text, flow, reason) = each(
      (
        "--max-sweeps 9",
        slight_pair,
        "100.0000015",
        "Some counts disagree, though only by about the tolerance.",
      ),
      (
        "--max-sweeps 9 --max-search-links 1",
        plain_pair,
        "7",
        "Only some links were searched for a conflict.",
      ),
      (
        "--max-sweeps 0",
        "link a 100 within 30\nroute A B guess 120 via a\n",
        "120",
        "Unfinished after 0 sweeps: these flows haven't settled yet.",
      ),
    )
    run = run_command(options, input: text)
    expect run.exit_code == 3 and run.stdout == "{header}A,B,{flow},unfinished\n"
    expect run.stderr.contains(reason)
  })
}

test "a summary adds up a load in floating point, unless the link has a margin" with scenarios {
  with_tool(() => {
    routes = "route A B guess 0.1 via a\nroute A C guess 0.2 via a\n"
    exact = run_command("--max-sweeps 0", input: "link a 1\n{routes}")
    expect exact.stderr.contains("carries 0.30000000000000004 and counted 1.\n")
    loose = run_command("--max-sweeps 0", input: "link a 1 within 0.5\n{routes}")
    expect loose.stderr.contains("carries 0.3 and counted 1 within 0.5.\n")
  })
}
