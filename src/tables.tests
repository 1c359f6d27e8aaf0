// The tables, as the real main prints them.
import server/scenarios { CommandResult, run_command }
import ./main { expect_links, header, link_header, one_road, run_for_links, with_tool }

// ---- Flows that no counter sees ----

test "a route that no counter sees keeps its guess, or is left blank" with scenarios {
  with_tool(() => {
    text = one_road + "link lane -\nroute A,1 C guess 2.5 via lane\nroute A A via\n"
    expect run_command("", input: text) == CommandResult {
      stdout: "{header}A,B,10,fitted\n\"A,1\",C,2.5,uncounted\nA,A,,uncounted\n",
      stderr: "Fitted after 1 sweep: every link is within 1e-8 of its count.\n"
        + "2 routes cross no counted link. Such a route is marked uncounted, and isn't estimated.\n",
    }
  })
}

test "an unfinished run doesn't pass off a route that no counter sees either" with scenarios {
  with_tool(() => {
    run = run_command("--max-sweeps 0", input: one_road + "route A C via\n")
    expect run.stdout == "{header}A,B,1,unfinished\nA,C,,uncounted\n"
    expect run.stderr.contains("\n1 route crosses no counted link.")
  })
}

// ---- --links ----

test "--links prints a row for each declared link" with scenarios {
  with_tool(() => {
    pair = run_for_links("", "link a 100 within 10%\nlink b 105\nroute A B via a b\n")
    expect pair.exit_code == 0
    expect pair.stdout == "{link_header}a,100,10,105,5,fitted\nb,105,0,105,0,fitted\n"

    text = """
      link west 700
      link lane -
      link north 300 within 20
      link spur 3 within 5
      link shut 0 within 10
      route A B guess 300 via north
      route C B guess 700 via west lane
      route C D guess 50 via west shut
      """
    rows = """
      west,700,35,700,0,fitted
      lane,,,700,,fitted
      north,300,20,300,0,fitted
      spur,3,5,0,-3,fitted
      shut,0,0,0,0,fitted
      """
    run = run_for_links("--margin 5%", text)
    expect run.exit_code == 0 and run.stdout == "{link_header}{rows}\n"
    expect run.stderr.contains("\nLink spur uses the largest share")
  })
}

test "--links adds up the printed flows, even if they're unfinished and have no margins"
    with scenarios {
  with_tool(() => {
    text = "link a,1 0.4\nroute A B guess 0.1 via a,1\nroute A C guess 0.2 via a,1\n"
    run = run_for_links("--max-sweeps 0", text)
    expect run.exit_code == 3 and run.stdout == "{link_header}\"a,1\",0.4,0,0.3,-0.1,unfinished\n"
  })
}

test "--links prints no table for a conflict" with scenarios {
  with_tool(() => {
    text = "link a 100\nlink b 200\nlink c 50\nlink d 53\nroute A B via a b\nroute C D via c d\n"
    run = run_for_links("--margin 10%", text)
    expect run.exit_code == 1 and run.stdout == ""
    expect run.stderr.contains("but even at their margins  110 < 180")
  })
}

// ---- Links with no count ----

test "a link with no count carries the flows that pass it" with scenarios {
  with_tool(() => {
    text = """
      link north 300
      link bridge -
      link west 700
      link south 400
      link east 600
      route Hill Port via north south
      route Hill Market via north bridge east
      route Suburb Port via west bridge south
      route Suburb Market via west east
      """
    expect_links("", text, [
      "north,300,0,300,0,fitted",
      "bridge,,,460,,fitted",
      "west,700,0,700,0,fitted",
      "south,400,0,400,0,fitted",
      "east,600,0,600,0,fitted",
    ])
  })
}

test "a link with no count adds a flow for each pass, and carries 0 with none" with scenarios {
  with_tool(() => {
    text = "route A B via ring a ring\nroute A C via a ring\nlink spare -\nlink a 40\nlink ring -\n"
    expect_links("", text, ["spare,,,0,,fitted", "a,40,0,40,0,fitted", "ring,,,60,,fitted"])
  })
}

test "--margin gives no margin to a link with no count" with scenarios {
  with_tool(() => {
    text = "link lane -\nlink a 100\nroute A B guess 220 via a lane\n"
    expect_links("--margin 30", text, ["lane,,,110,,fitted", "a,100,30,110,10,fitted"])
    expect run_for_links("--margin 30", text).stderr.contains("every link is within its margin.")
  })
}

test "0.1 and 0.2 put 0.3 on a link with no count" with scenarios {
  with_tool(() => {
    text = "link a 0.1\nlink b 0.2\nlink c -\nroute P X via a c\nroute Q X via b c\n"
    expect_links("", text, ["a,0.1,0,0.1,0,fitted", "b,0.2,0,0.2,0,fitted", "c,,,0.3,,fitted"])
  })
}

test "a route that's closed or has no room adds nothing to a link with no count" with scenarios {
  with_tool(() => {
    text = """
      link a 500
      link b 500
      link shut 0
      link exit -
      link main -
      route A C via a main b
      route A B guess 90 via a exit
      route A D guess 70 via shut main
      """
    expect_links("", text, [
      "a,500,0,500,0,fitted",
      "b,500,0,500,0,fitted",
      "shut,0,0,0,0,fitted",
      "exit,,,0,,fitted",
      "main,,,500,,fitted",
    ])
  })
}

test "a link with no count is unfinished if the run is" with scenarios {
  with_tool(() => {
    text = "link a 600\nlink b 500\nlink lane -\nroute A C via a b\nroute A B via a lane\n"
    rows = ["a,600,0,800,200,unfinished", "b,500,0,500,0,unfinished", "lane,,,300,,unfinished"]
    expect_links("--max-sweeps 1", text, rows, exit_code: 3)
  })
}

test "a link with no count isn't named in a conflict" with scenarios {
  with_tool(() => {
    run = run_for_links("", "link a 100\nlink lane -\nlink b 200\nroute A B via a lane b\n")
    expect run.exit_code == 1 and run.stdout == ""
    expect run.stderr.contains("Conflicting links: a b\n") and not run.stderr.contains("lane")
  })
}

// ---- Loads that include traffic that no counter sees ----

const shared_lane = "link lane -\nlink a 10\nroute A B via a lane\n"

test "a load doesn't pass off a route that no counter sees as an estimate" with scenarios {
  with_tool(() => {
    (routes, row) = each(
      ("route C D guess 2.5 via lane", "lane,,,12.5,,uncounted"),
      ("route C D guess 2.5 via lane lane", "lane,,,15,,uncounted"),
      ("route C D guess 1e-30 via lane", "lane,,,10,,uncounted"),
      ("route C D via lane", "lane,,,,,uncounted"),
      ("route C D guess 2.5 via lane\nroute C E via lane", "lane,,,,,uncounted"),
      ("route C D guess 0 via lane", "lane,,,10,,fitted"),
      ("route C D via", "lane,,,10,,fitted"),
    )
    expect_links("", shared_lane + routes, [row, "a,10,0,10,0,fitted"])
    expect_links("--margin 2", shared_lane + routes, [row, "a,10,2,10,0,fitted"])
  })
}

test "an unfinished load doesn't pass off a route that no counter sees either" with scenarios {
  with_tool(() => {
    (guess, row) = each(
      ("guess 2.5", "lane,,,3.5,,uncounted"),
      ("", "lane,,,,,uncounted"),
      ("guess 0", "lane,,,1,,unfinished"),
    )
    text = "{shared_lane}route C D {guess} via lane"
    expect_links("--max-sweeps 0", text, [row, "a,10,0,1,-9,unfinished"], exit_code: 3)
  })
}

test "each link with no count is marked by its own routes" with scenarios {
  with_tool(() => {
    text = """
      link a 10
      link lane -
      link path -
      link yard -
      route A B via a lane path yard
      route C D guess 2.5 via lane
      route C E via path
      route C F guess 0 via yard
      """
    expect_links("", text, [
      "a,10,0,10,0,fitted",
      "lane,,,12.5,,uncounted",
      "path,,,,,uncounted",
      "yard,,,10,,fitted",
    ])
    expect run_for_links("", text).stderr.contains("\n3 routes cross no counted link.")
  })
}
