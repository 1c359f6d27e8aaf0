// Notices and sheds the rounding that pivots leave in the solver's inverse.
part of simplex

const max_drift = 1e-9  // The inverse is rebuilt when its error is larger.

// Without rounding, the slopes of the other rows' routes would all be zero.
fn Solver.has_drifted(self, at: Size, slopes: [F64]) -> Bool {
  var drift = 0.0
  for other, row in @rows {
    if other != at and row.variable is :flow(route) { drift = max(drift, slopes[route].abs()) }
  }

  drift > max_drift
}

// Returns the row's evidence, if it still shows a conflict once it's refined. If its real weights
// are on zero counts, its whole mismatch may be rounding.
fn Solver.refined_evidence(edit self, at: Size) -> List<F64>? {
  @refine(at)
  if @shows_conflict(@rows[at], @slopes(@rows[at])) { @rows[at].evidence() } else { none }
}

// A dead end's mismatch may be such rounding too. Returns whether refining put the row in bounds.
//
// This is only tried on a sample of the routes, which leaves such rows more often. The search for
// room never has one, and carrying on there could change the routes that it finds, and so the fit.
fn Solver.clear_dead_end(edit self, at: Size) -> Bool {
  if @waiting.is_empty() { return false }
  @refine(at)
  not (@excess(@rows[at]) > 0.0)
}

// Sheds the rounding in one row. Its weights should add up to 1 over its own variable's links, and
// to 0 over those of each other row's, so each of those rows can take back one error.
fn Solver.refine(edit self, at: Size) {
  weights = @rows[at].weights
  var correction = List.filled(weights.size, 0.0)
  for other, row in @rows {
    total = match row.variable {
      :flow(route) => math.sum_of(@paths[route], link => weights[link])
      :slack(link) => weights[link]
    }

    error = if other == at { total - 1.0 } else { total }
    if error == 0.0 { continue }
    for link, edit entry in correction { entry += error * row.weights[link] }
  }

  subtract_multiple(edit @rows[at].weights, 1.0, correction)
  @rows[at].measure(@targets)
}

// Inverts the same basis again, to shed the rounding that earlier pivots have left.
fn Solver.rebuild(edit self) {
  basis = Set.of(@rows.map(row => row.variable))
  @rows = slack_rows(@targets)
  for variable in basis {
    if variable is :slack(_) { continue }
    column = @column(variable)
    @pivot(@largest_entry(column, held => not basis.has(held)), variable, column)
  }
}
