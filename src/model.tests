// A slow, exact model of whether any traffic gives some counts, for any number of links.
//
// It shares nothing with simplex.stet. This is the first phase of the primal simplex method, on a
// full tableau of whole numbers, with Bland's rule.
import ./samples { Bits, SmallCount, can_be_counted, crosses }

// Only the links whose bits are set in `links` have to get their counts.
pub fn has_traffic(counts: [Int], paths: [Int], links: Int) -> Bool {
  // A row has a column for each route, and then the count.
  var rows = List<List<Int>>()
  for link, count in counts {
    if crosses(links, link) {
      rows.push(paths.map(path => if crosses(path, link) { 1 } else { 0 }) + [count])
    }
  }

  // The last row is the traffic that's still unexplained. Every entry is a multiple of 1 / divisor.
  goal = rows.size
  last = paths.size
  rows.push(List.filled_by(last + 1, column => rows.sum(row => row[column])))
  var basis = List.filled_by(goal, at => last + at), divisor = 1
  while rows[goal][last] > 0 {
    entering = rows[goal][..last].find_where(entry => entry > 0) else return false
    leaving = leaving_row(rows[..goal], basis, entering)
    pivot(edit rows, leaving, entering, divisor)
    basis[leaving] = entering
    divisor = rows[leaving][entering]
  }

  true
}

// Each link becomes two exact ones. A spare route fills the first up to count + margin, and also
// crosses the second, which keeps it to twice the margin. Another fills the second.
pub fn has_traffic_within(counts: [Int], margins: [Int], paths: [Int], links: Int) -> Bool {
  size = counts.size
  highest = List.filled_by(size, link => counts[link] + margins[link])
  var all_paths = copy paths
  for link in 0..size {
    all_paths += [(1 << link) | (1 << (size + link)), 1 << (size + link)]
  }

  has_traffic(highest + margins.map(margin => 2 * margin), all_paths, links | (links << size))
}

// Returns the row whose value would reach zero first. A tie goes to the earliest variable.
fn leaving_row(rows: [List<Int>], basis: [Int], entering: Int) -> Int {
  var best: Int? = none
  for at, row in rows {
    if row[entering] <= 0 { continue }
    if best is some(other) {
      last = row.size - 1
      lead = i128(rows[other][last]) * row[entering] - i128(row[last]) * rows[other][entering]
      if lead < 0 or (lead == 0 and basis[other] < basis[at]) { continue }
    }

    best = at
  }

  best else panic("the unexplained traffic can't fall below zero")
}

// The division is exact, since every entry is a determinant of the first tableau.
fn pivot(edit rows: [List<Int>], leaving: Int, entering: Int, divisor: Int) {
  chosen = copy rows[leaving]
  for at, edit row in rows {
    if at == leaving { continue }
    factor = row[entering]
    for column, edit entry in row {
      entry = Int((i128(entry) * chosen[entering] - i128(factor) * chosen[column]) / divisor)
    }
  }
}

test "agrees with brute force on four links" (
  counts: [SmallCount; 4],
  routes: [Bits; 6],
  links: Bits,
) {
  whole_counts = counts.map(count => Int(count))
  paths = routes.map(path => Int(path))
  expect has_traffic(whole_counts, paths, links) == can_be_counted(whole_counts, paths, links)
}
