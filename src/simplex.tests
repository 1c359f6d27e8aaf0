import ./samples { Bits, SmallCount, can_be_counted, counts_of, crosses }

// The last `waiting_count` routes wait until they're needed.
fn solver_of(counts: [F64], paths: [Int], tolerance: F64 = 1e-8, waiting_count: Int = 0) -> Solver {
  var link_lists = List.filled(paths.size, List<Size>())
  for route, path in paths {
    for link in 0..counts.size {
      if crosses(path, link) { link_lists[route].push(link) }
    }
  }

  waiting = link_lists.split_off(paths.size - waiting_count)
  Solver(copy counts, List.filled(counts.size, 0.0), link_lists, tolerance, waiting)
}

test "gives the weights of a fork whose counts don't add up" {
  var solver = solver_of([100.0, 60.0, 50.0], [0b011, 0b101])
  expect solver.solve() == :conflicting([1.0, -1.0, -1.0])
  solver = solver_of([100.0, 60.0, 50.0], [0b011, 0b101], tolerance: 0.05)
  expect solver.solve() == :consistent
}

test "a large count doesn't hide a conflict between small ones" {
  var solver = solver_of([1e30, 1e-30, 2e-30], [0b001, 0b111])
  expect solver.solve() == :conflicting([0.0, 1.0, -1.0])
}

test "trims only the links that a mismatch can spare" {
  solver = solver_of([100.0, 60.0, 50.0, 30.0, 10.0], [0b00011, 0b00101, 0b01001, 0b10001])
  var weights: List<F64> = [1.0, -1.0, -1.0, -1.0, -1.0]
  solver.trim(edit weights)
  expect weights == [1.0, -1.0, -1.0, 0.0, 0.0]

  // Without the 30, these would agree exactly.
  tie = solver_of([100.0, 60.0, 40.0, 30.0], [0b0011, 0b0101, 0b1001], tolerance: 0.0)
  weights = [1.0, -1.0, -1.0, -1.0]
  tie.trim(edit weights)
  expect weights == [1.0, -1.0, -1.0, -1.0]
}

test "a waiting route only joins the solver if it's needed" {
  var solver = solver_of([100.0, 60.0], [0b11, 0b10, 0b01], waiting_count: 2)
  expect solver.solve() == :consistent and solver.waiting == [[1]]
}

type Position = Int where 0 <= it <= 3
type Step = ignore(Position) | heed(Position) | rebuild

test "agrees with a model as links come and go" (
  counts: [SmallCount; 4],
  paths: [Bits; 6],
  steps: List<Step>,
) {
  whole_counts = counts.map(count => Int(count))
  bits = paths.map(path => Int(path))
  var solver = solver_of(counts.map(count => F64(count)), bits, waiting_count: each(0, 3, 6))
  var heeded = 0b1111
  for step in [Step.rebuild] + steps.first_items(8).map(step => step) {
    match step {
      :ignore(link) => {
        solver.ignore(link)
        heeded &= ~(1 << link)
      }
      :heed(link) => {
        solver.heed(link)
        heeded |= 1 << link
      }
      :rebuild => solver.rebuild()
    }

    answer = solver.solve()
    expect answer is not :stuck
    expect (answer is :consistent) == can_be_counted(whole_counts, bits, heeded)
  }
}

test "the counts of real traffic are consistent" (seed: u8) {
  var rng = random.new(seed)
  paths = List.filled_by(60, _ => rng.below(1 << 30))
  flows = List.filled_by(60, _ => F64(rng.below(3) * rng.below(1000)))
  var solver = solver_of(counts_of(30, paths, flows), paths, tolerance: 0.0)
  expect solver.solve() == :consistent
}

type Places = Int where 0 <= it <= 60

// Each count is `coarse` times a power of ten, plus `fine`, which floats may not even see.
test "finds exact traffic just when a model does, however small the deciding digits" (
  coarse: [SmallCount; 4],
  fine: [SmallCount; 4],
  paths: [Bits; 6],
  places: Places,
) {
  bits = paths.map(path => Int(path))
  scale = big.Integer.from_int(10).pow(places)
  counts = List.filled_by(4, link => scale.mul_int(coarse[link]).add_int(fine[link]))
  var solver = solver_of(
    counts.map(count => count.to_float() else panic("it's in range")),
    bits,
    tolerance: 0.0,
  )

  // The model's weights add up the fine counts to 40 at most, so 100 is as good as any more.
  like_counts = List.filled_by(4, link => coarse[link] * 10.pow(min(places, 2)) + fine[link])
  expect solver.find_traffic(counts) == can_be_counted(like_counts, bits, 0b1111)
}
