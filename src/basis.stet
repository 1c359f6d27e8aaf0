// Exact answers from the solver's basis. Floats can't tell a flow of zero from a very small one, so
// the basis's own equations are solved exactly, and its inverse only serves as a guide.
part of simplex

// Each zoom usually gains five digits or more, and counts seldom span as many as 60.
const max_zooms = 30

// A flow that's this many times the largest error is assumed to stay above zero as that's put
// right.
const ample_flow = 1e5

// Looks for flows that give exactly these counts, which are the solver's own in any unit. If it
// finds some, it frees the routes that they use, since those have room to carry more or less.
pub fn Solver.find_traffic(edit self, counts: [big.Integer]) -> Bool {
  for _ in 0..max_zooms {
    if @solve() is not :consistent { return false }
    values = @exact_values(counts) else return false
    error = @largest_error(values)
    if error.is_zero() {
      @free_routes(at => not values[at].is_zero())
      return true
    }

    @zoom(values.map(value => value.divide_to_float(error) else F64.infinity()))
  }

  false
}

// After `find_traffic`, asks whether its routes can make way for new traffic with these loads. If
// they can't, it returns a weight for each link, as room.stet describes. Whether there's any room
// doesn't depend on how large the flows are, so the counts play no part in this.
pub fn Solver.find_obstacle(edit self, loads: [F64]) -> List<big.Integer>? {
  @recount(loads.map(load => -load))
  :conflicting(weights) = @solve() else return none

  // The weights are a row of the inverse, so they add up to a whole number along each column.
  columns = @rows.map(row => @links_of(row.variable))
  var totals = List<big.Integer>()
  for links in columns {
    totals.push(try big.Integer.from_float(math.sum_of(links, link => weights[link]).round()))
  }

  equations.solve(columns, totals, rough => @sum_of_rows(rough))?.numerators
}

fn Solver.sum_of_rows(self, factors: [F64]) -> List<F64> {
  var sum = List.filled(@counts.size, 0.0)
  for at, factor in factors {
    if factor != 0.0 { subtract_multiple(edit sum, -factor, @rows[at].weights) }
  }

  sum
}

fn Solver.links_of(self, variable: Variable) -> List<Size> {
  match variable {
    :flow(route) => @paths[route]
    :slack(link) => [link]
  }
}

// Returns each row's value for these counts, all multiplied by the same number above zero.
fn Solver.exact_values(self, counts: [big.Integer]) -> List<big.Integer>? {
  var rows_by_link = List.filled(counts.size, List<Size>())
  for at, row in @rows {
    for link in @links_of(row.variable) { rows_by_link[link].push(at) }
  }

  equations.solve(
    rows_by_link,
    counts,
    rough => @rows.map(row => math.dot(row.weights, rough)),
  )?.numerators
}

// Returns the furthest that a flow is below zero, or that a slack is from it.
fn Solver.largest_error(self, values: [big.Integer]) -> big.Integer {
  var largest = big.Integer.from_int(0)
  for at, row in @rows {
    error = if row.variable is :flow(_) { values[at].neg() } else { values[at].abs() }
    if error.compare(largest) > 0 { largest = error }
  }

  largest
}

// Frees the routes of the rows that pass the test, and no others.
fn Solver.free_routes(edit self, test: fn(Int) -> Bool) {
  @is_route_free = List.filled(@paths.size, false)
  for at, row in @rows {
    if row.variable is :flow(route) { @is_route_free[route] = test(at) }
  }
}

// Magnifies errors that were within the leeways. The rows' values are in multiples of the largest
// error, and ample flows are left out of the new counts, where they would hide it again.
fn Solver.zoom(edit self, values: [F64]) {
  @free_routes(at => values[at] > ample_flow)
  var counts = List.filled(@counts.size, 0.0)
  for at, row in @rows {
    if @is_free(row.variable) { continue }
    for link in @links_of(row.variable) { counts[link] += values[at] }
  }

  @recount(counts)
}

// Keeps the basis, and each slack on its own side. The new counts may be below zero.
fn Solver.recount(edit self, counts: [F64]) {
  var rng = random.new(leeway_seed)
  for link, count in counts {
    side = (@targets[link] - @counts[link]).sign()
    @counts[link] = count
    @leeways[link] = (count.abs() + 1.0) * blur * (1.0 + rng.float())
    @targets[link] = count + side * @leeways[link]
  }

  for edit row in @rows { row.measure(@targets) }
}
