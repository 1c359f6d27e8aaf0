// Asks whether any flows of zero or more come near a set of counts, by the dual simplex method.
//
// Each link has the equation: its routes' flows + its slack = its count. The slack has to be within
// the link's leeway of zero, unless the link is ignored. This works in floating point, so its
// weights are only a proposal.
part basis, rounding

import big
import math
import random
import ./equations

pub type Answer =
  | consistent
  | conflicting(weights: List<F64>)  // One for each link, as conflict.stet describes.
  | stuck                            // Rounding has kept the method from ending.

// The matrix is all zeros and ones whatever the counts are, so these needn't scale with them.
const rounding_noise = 1e-12  // A smaller entry of the inverse is taken as zero.
const min_pivot = 1e-7

// Each leeway is widened at random, by one to two times this fraction of its count and margin. That
// keeps large counts from canceling to within rounding, which could hide a conflict between small
// ones. It also leaves a conflict's evidence some room to pass the exact check.
const blur = 1e-10

// How far a cost may be shifted, for the sake of a larger pivot. The costs are arbitrary, so this
// can be generous, which keeps rounding low and rebuilds rare.
const cost_slack = 0.3

// The method usually ends within a few pivots for each link.
const max_pivots_per_link = 100

// Routes join the solver in batches, of one for this many links.
const links_per_admitted_route = 4

// Any seeds would do, and none has to match another. They're fixed so that a run repeats, since
// other numbers can lead to another group of links.
const cost_seed = 1
const leeway_seed = 2  // Each draw replaces all of the leeways, so it needn't repeat the last.

type Variable = flow(Size) | slack(Size)

// A row of the basis's inverse. Its variable's value is the weighted sum of the targets.
type Row { variable: Variable, weights: List<F64>, value: F64 = 0.0, squared_length: F64 = 0.0 }

pub type Solver {
  counts: List<F64>,
  leeways: List<F64>,           // How far each link's load may be from its count.
  targets: List<F64>,           // Each count, less its slack if that's held at a bound.
  paths: List<List<Size>>,      // For each route, the links that it crosses.
  crossings: List<List<Size>>,  // For each link, the routes that cross it.
  waiting: List<List<Size>>,    // The paths of other routes, which no answer has needed yet.
  is_ignored: List<Bool>,
  is_route_free: List<Bool>,  // A free route stays in the basis, and its flow may go below zero.
  rows: List<Row>,
}

// What the pivots keep between halts, on the way to one answer.
type Pass { costs: List<F64>, steps_left: Int, is_just_rebuilt: Bool = false }

// Why the pivots stopped.
type Halt =
  | in_bounds
  | out_of_steps
  | drifted  // The inverse has too much rounding to go on with.
  | conflict(row: Size)
  | dead_end(row: Size)  // It's out of bounds and no variable can help, yet it shows no conflict.

// A link's load may be off by its margin, plus `tolerance` times its count. Each pivot takes time
// for every route in `paths`, but none for those that are `waiting`.
pub fn Solver.new(
  take counts: List<F64>,
  margins: [F64],
  take paths: List<List<Size>>,
  tolerance: F64,
  take waiting: List<List<Size>> = [],
) -> Solver {
  var crossings = List.filled(counts.size, List<Size>())
  for route, path in paths {
    for link in path { crossings[link].push(route) }
  }

  var rng = random.new(leeway_seed)
  leeways = List.filled_by(counts.size, link => {
    widening = blur * (1.0 + rng.float())
    counts[link] * (tolerance + widening) + margins[link] * (1.0 + widening)
  })

  is_ignored = List.filled(counts.size, false)
  is_route_free = List.filled(paths.size, false)
  rows = slack_rows(counts)
  Solver {
    counts,
    leeways,
    targets: counts,
    paths,
    crossings,
    waiting,
    is_ignored,
    is_route_free,
    rows,
  }
}

fn slack_rows(targets: [F64]) -> List<Row> {
  List.filled_by(targets.size, link => {
    var row = Row { variable: :slack(link), weights: List.filled(targets.size, 0.0) }
    row.weights[link] = 1.0
    row.measure(targets)
    row
  })
}

// Leaves the link's count out of later answers.
pub fn Solver.ignore(edit self, link: Size) {
  if not @rows.any(row => row.variable == :slack(link)) {
    column = @column(:slack(link))
    at = @largest_entry(column, variable => not @is_free(variable))
    @exchange(at, :slack(link), column)
  }

  @is_ignored[link] = true
}

pub fn Solver.heed(edit self, link: Size) { @is_ignored[link] = false }

// Carries on from the last call's basis.
pub fn Solver.solve(edit self) -> Answer {
  loop {
    answer = @solve_with_admitted_routes()
    if answer is :conflicting(weights) and @admit_routes_against(weights) { continue }
    return answer
  }
}

// Takes in some of the waiting routes that break this evidence, and returns whether there were any.
fn Solver.admit_routes_against(edit self, weights: [F64]) -> Bool {
  var against = List<Size>()
  for at, path in @waiting {
    if math.sum_of(path, link => weights[link]) < -min_pivot { against.push(at) }
  }

  var rng = random.new(u64(@paths.size))  // This gives each batch its own seed.
  rng.shuffle(edit against)
  batch = against.first_items(@counts.size.ceil_div(links_per_admitted_route)).sorted()
  for at in reverse batch {
    path = @waiting.swap_remove(at)
    for link in path { @crossings[link].push(@paths.size) }
    @paths.push(path)
    @is_route_free.push(false)
  }

  not against.is_empty()
}

// Answers for the routes in `paths`. Rounding can bring the pivots to a false halt, so it's shed
// before a conflict or a dead end is believed.
fn Solver.solve_with_admitted_routes(edit self) -> Answer {
  var pass = @start_pass()
  loop {
    match @pivot_until_halt(edit pass) {
      :in_bounds => return :consistent
      :out_of_steps => return :stuck
      :drifted => {
        @rebuild()
        pass.is_just_rebuilt = true
      }
      :conflict(at) => if @refined_evidence(at) is some(weights) { return :conflicting(weights) }
      :dead_end(at) => if not @clear_dead_end(at) { return :stuck }
    }
  }
}

fn Solver.start_pass(self) -> Pass {
  // Any flows will do, so the costs only serve to keep the method from going in circles.
  var rng = random.new(cost_seed)
  var costs = List.filled_by(@paths.size + @counts.size, _ => 1.0 + rng.float())
  for row in @rows { costs[@position_of(row.variable)] = 0.0 }
  Pass { costs, steps_left: max_pivots_per_link * (@rows.size + 1) + 1 }
}

// The dual simplex method itself.
fn Solver.pivot_until_halt(edit self, edit pass: Pass) -> Halt {
  while pass.steps_left > 0 {
    pass.steps_left -= 1
    at = @worst_row() else return :in_bounds
    slopes = @slopes(@rows[at])
    if not pass.is_just_rebuilt and @has_drifted(at, slopes) { return :drifted }
    if @shows_conflict(@rows[at], slopes) { return :conflict(at) }
    entering = entering_position(slopes, pass.costs) else return :dead_end(at)

    step = pass.costs[entering] / slopes[entering]
    for other, edit cost in pass.costs { cost = max(cost - step * slopes[other], 0.0) }
    pass.costs[@position_of(@rows[at].variable)] = step
    variable = @variable_at(entering)
    @exchange(at, variable, @column(variable))
    pass.is_just_rebuilt = false
  }

  :out_of_steps
}

// Zeroes each of a conflict's negative weights that its mismatch can spare. That only raises the
// sums along the routes, so the rest is still a conflict.
pub fn Solver.trim(self, edit weights: [F64]) {
  for link in reverse 0..weights.size {
    if weights[link] >= 0.0 { continue }
    weight = replace(edit weights[link], 0.0)
    if not @is_beyond_leeways(weights) { weights[link] = weight }
  }
}

// Returns the link that passes the test and is nearest to `start`, along the routes of the basis.
pub fn Solver.nearest_link(self, start: Size, test: fn(Size) -> Bool) -> Size? {
  var can_follow = List.filled(@paths.size, false)
  for row in @rows {
    if row.variable is :flow(route) { can_follow[route] = true }
  }

  var queue = Deque<Size>()
  queue.push_back(start)
  while queue.pop_front() is some(link) {
    if test(link) { return link }
    for route in @crossings[link] {
      if not can_follow[route] { continue }
      can_follow[route] = false
      for next in @paths[route] { queue.push_back(next) }
    }
  }

  none
}

// A list of costs or slopes has the flows first, and then the slacks.
fn Solver.position_of(self, variable: Variable) -> Int {
  match variable {
    :flow(route) => route
    :slack(link) => @paths.size + link
  }
}

fn Solver.variable_at(self, position: Size) -> Variable {
  if position < @paths.size { :flow(position) } else { :slack(position - @paths.size) }
}

fn Solver.is_free(self, variable: Variable) -> Bool {
  match variable {
    :flow(route) => @is_route_free[route]
    :slack(link) => @is_ignored[link]
  }
}

// Returns how far the row's variable is out of bounds, which is zero or less if it isn't.
fn Solver.excess(self, row: Row) -> F64 {
  match row.variable {
    :flow(_) => -row.value
    :slack(link) => row.value.abs() - @leeways[link]
  }
}

// Returns the row whose variable is furthest out of bounds, by the steepest-edge rule.
fn Solver.worst_row(self) -> Size? {
  var worst: Size? = none, worst_score = 0.0
  for at, row in @rows {
    excess = @excess(row)
    if @is_free(row.variable) or excess <= 0.0 { continue }
    score = excess * excess / row.squared_length
    if score > worst_score { (worst, worst_score) = (at, score) }
  }

  worst
}

// Returns how fast each variable would bring the row's toward zero, as it moves off its own bound.
fn Solver.slopes(self, row: Row) -> List<F64> {
  direction = row.value.sign()
  var slopes = List.filled(@paths.size + @counts.size, 0.0)
  for link, weight in row.weights {
    if weight == 0.0 { continue }
    for route in @crossings[link] { slopes[route] += direction * weight }
    inward = (@targets[link] - @counts[link]).sign()
    slopes[@position_of(:slack(link))] = inward * direction * weight
  }

  slopes
}

// No route can help this row, and its mismatch is more than all of its links' leeways could cover.
fn Solver.shows_conflict(self, row: Row, slopes: [F64]) -> Bool {
  slopes[..@paths.size].all(slope => slope <= min_pivot) and @is_beyond_leeways(row.evidence())
}

fn Solver.is_beyond_leeways(self, weights: [F64]) -> Bool {
  -math.dot(weights, @counts)
    > math.sum_of_pairs(weights, @leeways, (weight, leeway) => weight.abs() * leeway)
}

// Returns the weights, with the sign that makes the weighted sum of the targets negative.
fn Row.evidence(self) -> List<F64> { @weights.map(weight => -@value.sign() * weight) }

// Harris's ratio test: of the variables whose costs would reach zero first, or nearly, it takes the
// steepest. Returns none if no variable can help.
fn entering_position(slopes: [F64], costs: [F64]) -> Size? {
  var max_step = F64.infinity()
  for variable, slope in slopes {
    if slope > min_pivot {
      max_step = min(max_step, (costs[variable] + cost_slack) / slope)
    }
  }

  var best: Size? = none, best_slope = min_pivot
  for variable, slope in slopes {
    if slope > best_slope and costs[variable] <= max_step * slope {
      (best, best_slope) = (variable, slope)
    }
  }

  best
}

// Returns the inverse times the variable's column.
fn Solver.column(self, variable: Variable) -> List<F64> {
  match variable {
    :flow(route) =>
      @rows.map(row => without_noise(math.sum_of(@paths[route], link => row.weights[link])))
    :slack(link) => @rows.map(row => row.weights[link])
  }
}

inline fn without_noise(entry: F64) -> F64 {
  if entry.abs() < rounding_noise { 0.0 } else { entry }
}

// Returns the row with the column's largest entry, among those whose variable can leave the basis.
fn Solver.largest_entry(self, column: [F64], can_leave: fn(Variable) -> Bool) -> Size {
  var best: Size? = none, best_entry = 0.0
  for at, entry in column {
    if entry.abs() > best_entry and can_leave(@rows[at].variable) {
      (best, best_entry) = (at, entry.abs())
    }
  }

  best else panic("the columns of a basis are independent")
}

// Brings `variable` into the basis, and leaves the variable of row `at` at its nearer bound.
fn Solver.exchange(edit self, at: Size, variable: Variable, column: [F64]) {
  if @rows[at].variable is :slack(link) {
    slack = if @rows[at].value < 0.0 { -@leeways[link] } else { @leeways[link] }
    @targets[link] = @counts[link] - slack
  }

  if variable is :slack(link) { @targets[link] = @counts[link] }

  // This measures every row that has a weight for either of those links.
  @pivot(at, variable, column)
}

// Makes `variable`, which has this column, the variable of row `at`.
fn Solver.pivot(edit self, at: Size, variable: Variable, column: [F64]) {
  weights = @rows[at].weights.map(weight => weight / column[at])
  for other, edit row in @rows {
    if other == at or column[other] == 0.0 { continue }
    subtract_multiple(edit row.weights, column[other], weights)
    row.measure(@targets)
  }

  @rows[at] = Row { variable, weights }
  @rows[at].measure(@targets)
}

simd fn subtract_multiple(edit weights: [F64], factor: F64, other: [F64]) {
  require weights.size == other.size

  for i in 0..weights.size { weights[i] = without_noise(weights[i] - factor * other[i]) }
}

// Works the sums out afresh. Updating them would leave a large count's rounding in a small value.
simd fn Row.measure(edit self, targets: [F64]) {
  @value = math.dot(@weights, targets)
  @squared_length = math.dot(@weights, @weights)
}
