import ./samples { network_from }

fn level_for(text: Str) -> Level { level_of(network_from(text)) }

test "the counts' decimal digits are added up and divided" {
  text = "link a 0.1 within 5%\nlink b 0.2\nroute A B via a b\nroute A C via b"
  expect level_for(text) == 0.1
}

test "a level can be below the smallest guess, and its counts can add up to more than the largest" {
  routes = "route A B via a b\nroute A C via a b"
  expect level_for("link a 1e-30 within 5%\nlink b 1e-30\n{routes}") == 5e-31
  expect level_for("link a 1e30 within 5%\nlink b 1e30\n{routes}") == 5e29
}

test "there's a level even if no open route crosses a counted link" {
  routes = each("", "route A B via", "route A B guess 0 via a", "route A B via a shut")
  expect level_for("link a 3 within 5\nlink shut 0\n{routes}") == 1.0
}

test "a margin on any link brings in the level, unless that link counted 0" {
  road = "link a 40\nroute A B via a\n"
  expect level_for(road + "link spur 3 within 5") == 40.0
  expect level_for(road + "link shut 0 within 5") == 1.0
}
