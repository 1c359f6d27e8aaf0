// The summaries, as the real main prints them.
import server/scenarios { CommandResult, run_command }
import ./main { expect_fitted, expect_links, header, one_road, with_tool }
import ./samples { undecidable_chain }

// Each pair of links counts the same traffic.
const plain_pair = "link a 5\nlink b 7\nroute A B via a b\n"
const slight_pair = "link a 100\nlink b 100.0000015\nroute A B via a b\n"
const good_pair = "link c 3\nlink d 3\nroute C D via c d\n"

// ---- Fits ----

// In floating point, 0.1 / 0.3 is more than 1 / 3.
test "of the links that use the largest share of their margins, the first is named" with scenarios {
  with_tool(() => {
    run = run_command("", input: "link a 20 within 100\nlink b 1 within 3\nlink c 0.1 within 0.3\n")
    expect run.stderr.contains("\nLink b uses the largest share")
  })
}

// ---- Conflicts ----

test "a conflict exits with 1, prints no flows, and gives evidence for each group" with scenarios {
  with_tool(() => {
    text = """
      link a 10
      link b 10
      link c 10
      link gate 16
      link shut 4
      route A B via a b gate
      route B C via b c gate
      route C A via c a gate
      route D E guess 0 via shut
      """
    report = """
      Conflict: no traffic gives all of these counts.

      Conflicting links: a b c gate
        the routes require  a + b + c >= 2 * gate
        but the counts are  10 + 10 + 10 < 2 * 16

      Conflicting links: shut
        the routes require  0 >= shut
        but the counts are  0 < 4
        given the guess of 0 for route D E

      No conflict was found among the other links.
      """
    expect run_command("", input: text) == CommandResult { exit_code: 1, stderr: "{report}\n" }
  })
}

test "a conflict's evidence shows the weights and the guesses of 0 that it needs" with scenarios {
  with_tool(() => {
    (text, evidence) = each(
      (
        "link a 10\nlink b 10\nlink c 10\nlink gate 16\n"
          + "route A B via a b gate\nroute B C via b c gate\nroute C A via c a gate\n",
        "but the counts are  10 + 10 + 10 < 2 * 16\n",
      ),
      (
        "link a 40\nlink b 60\nroute A B via a b\nroute C B guess 0 via b\n",
        "given the guess of 0 for route C B\n",
      ),
    )
    run = run_command("", input: text)
    expect run.exit_code == 1 and run.stdout == "" and run.stderr.contains(evidence)
  })
}

test "a conflict moves each count to its margin, in the groups that have one" with scenarios {
  with_tool(() => {
    text = """
      link a 100
      link b 200
      link c 50
      link d 53
      link e 0.1 within 0.2
      link f 7 within 0
      link g 5 within 0
      route A B via a b
      route C D via c d
      route E F via e f
      """
    run = run_command("--margin 10%", input: text)
    expect run.exit_code == 1 and run.stdout == "" and run.stderr.count("Conflicting links") == 3
    expect run.stderr.contains("a >= b\n  but even at their margins  110 < 180\n")
    expect run.stderr.contains("e >= f\n  but even at their margins  0.3 < 7\n")
    expect run.stderr.contains("0 >= g\n  but the counts are  0 < 5\n")
  })
}

test "a conflict says that a margin on a count of 0 was ignored" with scenarios {
  with_tool(() => {
    run = run_command("", input: "link a 0 within 10\nlink b 3 within 1\nroute A B via a b\n")
    expect run.exit_code == 1 and run.stdout == ""
    expect run.stderr.contains(
      "  but even at their margins  0 < 2\n  link a counted 0, so its margin is ignored\n\n"
    )

    text = "link main 15 within 0\nlink shut 0\nroute A B via main shut\n"
    by_option = run_command("--margin 20", input: text)
    expect by_option.exit_code == 1 and by_option.stdout == ""
    expect by_option.stderr.contains("0 < 15\n  link shut counted 0, so its margin is ignored\n\n")
  })
}

test "each ignored margin of more than 0 vehicles is named, ahead of any guesses" with scenarios {
  with_tool(() => {
    text = """
      link z 0 within 1e-30
      link main 15 within 0
      link percent 0 within 10%
      link exact 0 within 0
      link a 0
      link bystander 0
      route A Z via main z
      route A P via main percent
      route A E via main exact
      route A A via main a
      route A G guess 0 via main
      """
    lines = """
        but the counts are  0 + 0 + 0 + 0 < 15
        link z counted 0, so its margin is ignored
        link a counted 0, so its margin is ignored
        given the guess of 0 for route A G
      """
    expect run_command("--margin 20", input: text).stderr.contains("\n{lines}\n\n")
    expect run_command("--margin 20%", input: text).stderr.count("is ignored") == 1
  })
}

// ---- Unfinished runs ----

const widen = "If a margin is very narrow, or can only be met at its edge, widen the margins.\n"

test "a slow run exits with 3, and marks its flows as unfinished" with scenarios {
  with_tool(() => {
    text = "link a 10\nlink b 10\nroute A B via a b\nroute A C via a\n"
    expect run_command("--max-sweeps 1", input: text) == CommandResult {
      exit_code: 3,
      stdout: "{header}A,B,10,unfinished\nA,C,5,unfinished\n",
      stderr: "Unfinished after 1 sweep: these flows don't match the counts yet.\n"
        + "The furthest off is link a, which carries 15 and counted 10.\n"
        + "No conflict was found. To go further, raise --max-sweeps.\n",
    }

    expect run_command("--max-sweeps -1", input: text).exit_code == 2
  })
}

test "an unfinished run says what may be in its way" with scenarios {
  with_tool(() => {
    text = "link a 100\nlink b 100.0000015\nroute A B via a b\n"
    slight = run_command("--max-sweeps 9", input: text)
    expect slight.exit_code == 3 and slight.stderr.contains("only by about the tolerance")
    expect slight.stderr.contains("Conflicting links: a b\n")

    partial = run_command("--max-sweeps 9 --max-search-links 1", input: text)
    expect partial.exit_code == 3 and partial.stderr.contains("Only some links were searched")
  })
}

test "an unfinished run prints its flows so far, whatever is in its way" with scenarios {
  with_tool(() => {
    (options, text, flow, reason) = each(
      (
        "--max-sweeps 9",
        slight_pair,
        "100.0000015",
        "Some counts disagree, though only by about the tolerance.",
      ),
      (
        "--max-sweeps 9 --max-search-links 1",
        plain_pair,
        "7",
        "Only some links were searched for a conflict.",
      ),
      (
        "--max-sweeps 0",
        "link a 100 within 30\nroute A B guess 120 via a\n",
        "120",
        "Unfinished after 0 sweeps: these flows haven't settled yet.",
      ),
    )
    run = run_command(options, input: text)
    expect run.exit_code == 3 and run.stdout == "{header}A,B,{flow},unfinished\n"
    expect run.stderr.contains(reason)
  })
}

test "an unfinished run doesn't blame a link for a difference that its margin allows"
    with scenarios {
  with_tool(() => {
    text = "link a 100 within 30\nroute A B guess {each(120, 130)} via a\n"
    unsettled = run_command("--max-sweeps 0", input: text)
    expect unsettled.exit_code == 3
      and unsettled.stderr
        == "Unfinished after 0 sweeps: these flows haven't settled yet.\n"
          + "No conflict was found. To go further, raise --max-sweeps.\n{widen}"

    off = run_command(
      "--max-sweeps 0",
      input: text + "link b 100 within 1\nroute C D guess 102 via b",
    )
    expect off.stderr.contains("off is link b, which carries 102 and counted 100 within 1.\n")
  })
}

test "a summary adds up a load in floating point, unless the link has a margin" with scenarios {
  with_tool(() => {
    routes = "route A B guess 0.1 via a\nroute A C guess 0.2 via a\n"
    exact = run_command("--max-sweeps 0", input: "link a 1\n{routes}")
    expect exact.stderr.contains("carries 0.30000000000000004 and counted 1.\n")
    loose = run_command("--max-sweeps 0", input: "link a 1 within 0.5\n{routes}")
    expect loose.stderr.contains("carries 0.3 and counted 1 within 0.5.\n")
  })
}

test "a run that's held at a margin's edge is told to widen the margins" with scenarios {
  with_tool(() => {
    run = run_command("", input: "link a 100 within 10%\nlink b 110\nroute A B via a b\n")
    expect run.exit_code == 3 and run.stdout == "{header}A,B,110,unfinished\n"
    expect run.stderr.ends_with("raise --max-sweeps.\n{widen}")

    wider = run_command("", input: "link a 100 within 11%\nlink b 110\nroute A B via a b\n")
    expect wider.exit_code == 0 and not wider.stderr.contains(widen)
  })
}

test "that advice follows every outlook, just when some link has a margin" with scenarios {
  with_tool(() => {
    (options, text) = each(
      ("", one_road),
      ("", slight_pair),
      ("", undecidable_chain()),
      ("--max-search-links 1", plain_pair),
    )
    (link, has_margin) =
      each(("link spur 3 within 5", true), ("link spur 0 within 5", false), ("link spur -", false))
    unfitted = "link far 10\nroute X Y guess 1 via far\n"
    run = run_command("--max-sweeps 0 {options}", input: text + unfitted + link)
    expect run.exit_code == 3 and run.stderr.ends_with(widen) == has_margin
  })
}

// ---- Searches that didn't cover every link ----

// Returns the exit code and the summary's last line.
fn ending(options: Str, text: Str) -> (Int, Text) {
  run = run_command("--max-sweeps 9 {options}", input: text)
  expect not run.stderr.contains("No conflict was found")
  (run.exit_code, run.stderr.lines().last() else panic("there's always a summary"))
}

test "a search of only some links doesn't clear the others" with scenarios {
  with_tool(() => {
    advice = "There may be more conflicts. To search more links, raise --max-search-links."
    expect ending("--max-search-links 3", plain_pair + good_pair) == (1, advice)
    expect ending("--max-search-links 3", slight_pair + good_pair) == (3, advice)
    expect ending("--max-search-links 1", plain_pair)
      == (
        3,
        "Only some links were searched for a conflict. Raise --max-sweeps or --max-search-links.",
      )
  })
}

test "a search that rounding defeated doesn't clear any links" with scenarios {
  with_tool(() => {
    expect ending("", plain_pair + undecidable_chain())
      == (1, "There may be more conflicts, since rounding defeated part of the search.")
    expect ending("", undecidable_chain())
      == (3, "Rounding defeated the search for a conflict, so there may be one.")
  })
}

// ---- Missing guesses ----

// Returns the summary's line about missing guesses, if it has one.
fn missing_guesses(options: Str, text: Str) -> Text? {
  summary = run_command(options, input: text).stderr
  try summary.lines().first_where(line => line.contains("no guess"))
}

test "the summary says that a guess was filled in beside given ones" with scenarios {
  with_tool(() => {
    expect run_command("", input: "link a 1000\nroute A B guess 499 via a\nroute A C via a\n")
      == CommandResult {
        stdout: "{header}A,B,998,fitted\nA,C,2,fitted\n",
        stderr: "Fitted after 1 sweep: every link is within 1e-8 of its count.\n"
          + "1 route has no guess, and started at 1.\n",
      }

    text = "link a 1000\nroute A B guess 500 via a\nroute A C via a\nroute A D via a\n"
    expect_links("--max-sweeps 0", text, ["a,1000,0,502,-498,unfinished"], exit_code: 3)
    expect missing_guesses("--max-sweeps 0 --links", text)
      == "2 routes have no guess, and started at 1."
  })
}

test "the summary says that the level served as a guess" with scenarios {
  with_tool(() => {
    roads = "link lane 100\nlink main 50000\nroute A B via lane\nroute C D via main\n"
    expect missing_guesses("--margin 50", roads) == "2 routes have no guess, and started at 25050."

    text = """
      link lane 100 within 30
      link main 560
      link shut 0
      link path -
      route A B via lane
      route C D via main
      route C E via main path
      route C F via main shut
      route E F via path
      """
    expect_fitted(
      text,
      "A,B,110,fitted\nC,D,280,fitted\nC,E,280,fitted\nC,F,0,fitted\nE,F,,uncounted\n",
    )
    expect missing_guesses("", text) == "3 routes have no guess, and started at 220."
  })
}

test "only open routes that a counter sees bring up missing guesses, and no conflict does"
    with scenarios {
  with_tool(() => {
    text = each(
      one_road + "route A C via a",
      one_road + "route A C guess 0 via a",
      one_road + "route A C guess 5 via",
      one_road + "link shut 0 within 5\nroute A C guess 5 via a shut",
      "link a 10 within 2\nlink shut 0\nroute A B guess 5 via a\nroute A C via shut\nroute A D via",
      plain_pair + "route A C guess 5 via a",
    )
    expect missing_guesses("", text) is none
  })
}
