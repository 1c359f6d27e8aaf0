// Asks whether any flows of zero or more give a set of counts, by the dual simplex method.
//
// Each link has the equation: its routes' flows + its slack = its count. The slack has to be zero,
// unless the link is ignored. This works in floating point, so its weights are only a proposal.
import math
import random

pub type Answer =
  | consistent
  | conflicting(weights: List<F64>)  // One for each link, as conflict.stet describes.
  | stuck                            // Rounding has kept the method from ending.

// The matrix is all zeros and ones whatever the counts are, so these needn't scale with them.
const rounding_noise = 1e-12  // A smaller entry of the inverse is taken as zero.
const max_drift = 1e-9        // The inverse is rebuilt when its error is larger.
const min_pivot = 1e-7

// How far rounding may have moved a row's value, as a fraction of its magnitude.
const sum_rounding = 1e-15

// How far a cost may be shifted, for the sake of a larger pivot. The costs are arbitrary, so this
// can be generous, which keeps rounding low and rebuilds rare.
const cost_slack = 0.3

// The method usually ends within a few pivots for each link.
const max_pivots_per_link = 100

type Variable = flow(Size) | slack(Size)

// A row of the basis's inverse. Its variable's value is the weighted sum of the counts.
type Row {
  variable: Variable,
  weights: List<F64>,
  value: F64 = 0.0,
  magnitude: F64 = 0.0,  // The same sum, with no signs.
  squared_length: F64 = 0.0,
}

pub type Solver {
  counts: List<F64>,
  paths: List<List<Size>>,      // For each route, the links that it crosses.
  crossings: List<List<Size>>,  // For each link, the routes that cross it.
  is_ignored: List<Bool>,
  rows: List<Row>,
}

pub fn Solver.new(take counts: List<F64>, take paths: List<List<Size>>) -> Solver {
  var crossings = List.filled(counts.size, List<Size>())
  for route, path in paths {
    for link in path { crossings[link].push(route) }
  }

  is_ignored = List.filled(counts.size, false)
  rows = slack_rows(counts)
  Solver { counts, paths, crossings, is_ignored, rows }
}

fn slack_rows(counts: [F64]) -> List<Row> {
  List.filled_by(counts.size, link => {
    var row = Row { variable: :slack(link), weights: List.filled(counts.size, 0.0) }
    row.weights[link] = 1.0
    row.measure(counts)
    row
  })
}

// Leaves the link's count out of later answers.
pub fn Solver.ignore(edit self, link: Size) {
  if not @rows.any(row => row.variable == :slack(link)) {
    column = @column([link])
    at = @largest_entry(column, variable => not @is_free(variable))
    @pivot(at, :slack(link), column)
  }

  @is_ignored[link] = true
}

pub fn Solver.heed(edit self, link: Size) { @is_ignored[link] = false }

// Carries on from the last call's basis. A mismatch is overlooked if it's at most `margin` times
// the counts that it comes from.
pub fn Solver.solve(edit self, margin: F64) -> Answer {
  // Any flows will do, so the costs only serve to keep the method from going in circles.
  var rng = random.new(1)
  var costs = List.filled_by(@paths.size, _ => 1.0 + rng.float())
  for row in @rows {
    if row.variable is :flow(route) { costs[route] = 0.0 }
  }

  var is_fresh = false
  for _ in 0..=max_pivots_per_link * (@rows.size + 1) {
    at = @worst_row(margin) else {
      (hiding, link) = @hidden_mismatch(margin) else return :consistent
      @pivot(hiding, :slack(link), @column([link]))
      is_fresh = false
      continue
    }

    direction = @rows[at].value.sign()
    slopes = @slopes(@rows[at], direction)
    if not is_fresh and @drift(at, slopes) > max_drift {
      @rebuild()
      is_fresh = true
      continue
    }

    route = entering_route(slopes, costs) else {
      // If the row's real weights are on zero counts, its whole mismatch may be rounding.
      @refine(at)
      if not @shows_conflict(@rows[at], margin) { continue }
      return :conflicting(@rows[at].evidence())
    }

    step = costs[route] / slopes[route]
    for other, edit cost in costs { cost = max(cost - step * slopes[other], 0.0) }
    @pivot(at, :flow(route), @column(@paths[route]))
    is_fresh = false
  }

  :stuck
}

fn Solver.is_free(self, variable: Variable) -> Bool {
  variable is :slack(link) and @is_ignored[link]
}

// Returns how far the row's variable is out of bounds, which is zero or less if it isn't.
fn Row.excess(self) -> F64 {
  if @variable is :flow(_) { -@value } else { @value.abs() }
}

// Returns the row whose variable is furthest out of bounds, by the steepest-edge rule.
fn Solver.worst_row(self, margin: F64) -> Size? {
  var worst: Size? = none, worst_score = 0.0
  for at, row in @rows {
    excess = row.excess()
    if @is_free(row.variable) or excess <= margin * row.magnitude { continue }
    score = excess * excess / row.squared_length
    if score > worst_score { (worst, worst_score) = (at, score) }
  }

  worst
}

// A mismatch that's slight beside a row's largest count can still be all of a small count that the
// row's variable belongs to, and so hide a conflict. Returns such a row, and the link with that
// largest count, whose slack should take the mismatch instead.
fn Solver.hidden_mismatch(self, margin: F64) -> (Size, Size)? {
  for at, row in @rows {
    // Large counts that cancel can round a mismatch away, so a value that looks right may not be.
    mismatch = row.excess() + sum_rounding * row.magnitude
    if @is_free(row.variable) or mismatch <= margin * @smallest_count(row.variable) { continue }
    links = List.filled_by(@counts.size, link => Size(link))
    largest = links
        .filter(link => row.weights[link].abs() > min_pivot)
        .max_by(link => row.weights[link].abs() * @counts[link])
      else panic("a row's weights add up to 1 over its variable's links")
    if row.variable != :slack(largest) { return (at, largest) }
  }

  none
}

fn Solver.smallest_count(self, variable: Variable) -> F64 {
  match variable {
    :slack(link) => @counts[link]
    :flow(route) => @paths[route].map(link => @counts[link]).min() else panic("its column isn't 0")
  }
}

// Returns how fast each route's flow would bring the row's variable toward zero.
fn Solver.slopes(self, row: Row, direction: F64) -> List<F64> {
  var slopes = List.filled(@paths.size, 0.0)
  for link, weight in row.weights {
    if weight == 0.0 { continue }
    for route in @crossings[link] { slopes[route] += direction * weight }
  }

  slopes
}

// No route can help this row, and its mismatch is too large to overlook.
fn Solver.shows_conflict(self, row: Row, margin: F64) -> Bool {
  row.excess() > margin * row.magnitude
    and @slopes(row, row.value.sign()).all(slope => slope <= min_pivot)
}

// Returns the weights, with the sign that makes the weighted sum of the counts negative.
fn Row.evidence(self) -> List<F64> { @weights.map(weight => -@value.sign() * weight) }

// Returns the largest slope of another row's route. Without rounding, they would all be zero.
fn Solver.drift(self, at: Size, slopes: [F64]) -> F64 {
  var drift = 0.0
  for other, row in @rows {
    if other != at and row.variable is :flow(route) { drift = max(drift, slopes[route].abs()) }
  }

  drift
}

// Harris's ratio test: of the routes whose costs would reach zero first, or nearly, it takes the
// steepest. Returns none if no route can help.
fn entering_route(slopes: [F64], costs: [F64]) -> Size? {
  var max_step = F64.infinity()
  for route, slope in slopes {
    if slope > min_pivot {
      max_step = min(max_step, (costs[route] + cost_slack) / slope)
    }
  }

  var best: Size? = none, best_slope = min_pivot
  for route, slope in slopes {
    if slope > best_slope and costs[route] <= max_step * slope {
      (best, best_slope) = (route, slope)
    }
  }

  best
}

// Returns the inverse times the column of a variable that's in these links' equations.
fn Solver.column(self, links: [Size]) -> List<F64> {
  @rows.map(row => without_noise(math.sum_of(links, link => row.weights[link])))
}

inline fn without_noise(entry: F64) -> F64 {
  if entry.abs() < rounding_noise { 0.0 } else { entry }
}

// Returns the row with the column's largest entry, among those whose variable can leave the basis.
fn Solver.largest_entry(self, column: [F64], can_leave: fn(Variable) -> Bool) -> Size {
  var best: Size? = none, best_entry = 0.0
  for at, entry in column {
    if entry.abs() > best_entry and can_leave(@rows[at].variable) {
      (best, best_entry) = (at, entry.abs())
    }
  }

  best else panic("the columns of a basis are independent")
}

// Makes `variable`, which has this column, the variable of row `at`.
fn Solver.pivot(edit self, at: Size, variable: Variable, column: [F64]) {
  weights = @rows[at].weights.map(weight => weight / column[at])
  for other, edit row in @rows {
    if other == at or column[other] == 0.0 { continue }
    subtract_multiple(edit row.weights, column[other], weights)
    row.measure(@counts)
  }

  @rows[at] = Row { variable, weights }
  @rows[at].measure(@counts)
}

simd fn subtract_multiple(edit weights: [F64], factor: F64, other: [F64]) {
  require weights.size == other.size

  for i in 0..weights.size { weights[i] = without_noise(weights[i] - factor * other[i]) }
}

// Works the sums out afresh. Updating them would leave a large count's rounding in a small value.
simd fn Row.measure(edit self, counts: [F64]) {
  @value = math.dot(@weights, counts)
  @magnitude = math.sum_of_pairs(@weights, counts, (weight, count) => weight.abs() * count)
  @squared_length = math.dot(@weights, @weights)
}

// Sheds the rounding in one row. Its weights should add up to 1 over its own variable's links, and
// to 0 over those of each other row's, so each of those rows can take back one error.
fn Solver.refine(edit self, at: Size) {
  weights = @rows[at].weights
  var correction = List.filled(weights.size, 0.0)
  for other, row in @rows {
    total = match row.variable {
      :flow(route) => math.sum_of(@paths[route], link => weights[link])
      :slack(link) => weights[link]
    }

    error = if other == at { total - 1.0 } else { total }
    if error == 0.0 { continue }
    for link, edit entry in correction { entry += error * row.weights[link] }
  }

  subtract_multiple(edit @rows[at].weights, 1.0, correction)
  @rows[at].measure(@counts)
}

// Inverts the same basis again, to shed the rounding that earlier pivots have left.
fn Solver.rebuild(edit self) {
  basis = Set.of(@rows.map(row => row.variable))
  @rows = slack_rows(@counts)
  for variable in basis {
    :flow(route) = variable else continue
    column = @column(@paths[route])
    @pivot(@largest_entry(column, held => not basis.has(held)), variable, column)
  }
}
