// Finds groups of links that conflict. The simplex method proposes each, and conflict.stet decides.
import random
import ./conflict { Allowance, Conflict }
import ./network { Network }
import ./question { Question }
import ./simplex { Solver }
import ./weighting { Weighted, weighted }

// No two conflicts share a link.
pub data Findings { conflicts: List<Conflict> = [], rest: Rest = :consistent }

// What's known of the links that aren't in those conflicts.
pub type Rest =
  | consistent
  | partly_searched  // Only some of them were suspects.
  | undecided        // Rounding defeated the search.

const first_round_size = 32
const max_small_group = 32

const crowded_paths_per_link = 32
const sampled_paths_per_link = 4
const sample_seed = 3  // Any would do, as with the seeds in simplex.stet.

// Searches the suspects, which are positions of links, with the likeliest first.
pub fn find(network: Network, suspects: [Size], allowance: Allowance) -> Findings {
  claim result.conflicts.all(found => found.allowance == allowance)
  claim result.conflicts.all(found => conflict.is_in(found, network))

  // It's undecided just when the solver gave up on a question, or its evidence didn't hold.
  claim (result.rest is :undecided) == (Solver.solve returned :stuck or confirm returned none)

  // It only clears the other links if it had them all, and the solver's last answer cleared them.
  claim if result.rest is :consistent { suspects.size >= network.links.size }
  claim if result.rest is :consistent { last Solver.solve returned :consistent }

  var findings = Findings {}, left = copy suspects
  if suspects.size < network.links.size { findings.rest = :partly_searched }

  // A guess is only blamed once the counts have been tried by themselves.
  for obeys_zero_guesses in [false, true] {
    invariant (findings.rest is :undecided)
      == (Solver.solve returned :stuck or confirm returned none)

    if obeys_zero_guesses and not network.routes.any(route => route.guess == 0.0) { break }
    question = Question { allowance, obeys_zero_guesses }

    // Small rounds cost little, and find small conflicts, which are the easiest to follow up.
    var round_size = first_round_size
    loop {
      is_last = round_size >= left.size
      set_aside = search_round(network, left.first_items(round_size), question, edit findings)
      left.retain(link => not set_aside.has(link))
      if is_last { break }
      round_size *= 2
    }
  }

  findings
}

// Adds the conflicts among these links to the findings, and returns the links that it set aside to
// leave the others consistent.
fn search_round(
  network: Network,
  links: [Size],
  question: Question,
  edit findings: Findings,
) -> Set<Size> {
  claim if (old findings).conflicts.all(found => found.allowance == question.allowance) {
    findings.conflicts.all(found => found.allowance == question.allowance)
  }

  claim findings.rest
    == if Solver.solve returned :stuck or confirm returned none {
      :undecided
    } else {
      old findings.rest
    }

  var solver = solver_for(network, links, question), set_aside = Set<Size>()
  loop {
    weights = ask(edit solver, edit findings.rest) else return set_aside
    group = narrow(network, group_of(links, weights), question, edit findings.rest)
    match confirm(network, group, question) {
      some(found) => findings.conflicts.push(found)
      none => findings.rest = :undecided
    }

    for member in group {
      set_aside.add(member.link)
      solver.ignore(links.find(member.link) else panic("a group is made of the round's links"))
    }
  }
}

// Returns the weights of a conflict, if the solver finds one. If it gives up, `rest` records that.
fn ask(edit solver: Solver, edit rest: Rest) -> List<F64>? {
  match solver.solve() {
    :conflicting(weights) => weights
    :consistent => none
    :stuck => {
      rest = :undecided
      none
    }
  }
}

// An answer needs at most one route for each link, and a table of zones has hundreds. So where it's
// crowded, the solver starts with a sample of them, and the others wait until they're needed.
fn solver_for(network: Network, links: [Size], question: Question) -> Solver {
  var paths = question.paths(network, links), waiting = List<List<Size>>()
  if paths.size > crowded_paths_per_link * links.size {
    var rng = random.new(sample_seed)
    rng.shuffle(edit paths)
    waiting = paths.split_off(sampled_paths_per_link * links.size)
  }

  question.solver(network, links, paths, waiting)
}

fn group_of(links: [Size], weights: [F64]) -> List<Weighted<F64>> {
  weighted(links, weights).filter(member => member.weight != 0.0)
}

// Tries the group without each link in turn, and drops those that the conflict doesn't need.
fn narrow(
  network: Network,
  group: [Weighted<F64>],
  question: Question,
  edit rest: Rest,
) -> List<Weighted<F64>> {
  claim rest == if Solver.solve returned :stuck { :undecided } else { old rest }

  members = group.sorted_by(member => member.link)
  links = members.map(member => member.link)
  var solver = solver_for(network, links, question)

  // A new solver may overlook a mismatch that's right at the margin. Each link is still tried.
  var weights = ask(edit solver, edit rest) else members.map(member => member.weight)
  if links.size <= max_small_group {
    narrow_small_group(edit solver, edit weights, edit rest)
  } else {
    narrow_large_group(edit solver, edit weights, edit rest)
  }

  group_of(links, weights)
}

fn narrow_small_group(edit solver: Solver, edit weights: List<F64>, edit rest: Rest) {
  for candidate, weight in copy weights {
    if weight != 0.0 { try_without(candidate, edit solver, edit weights, edit rest) }
  }
}

// Each try moves the whole mismatch to the candidate, which can take hundreds of pivots in a large
// group. So the mismatch is first made small, and then only moved a short way each time.
fn narrow_large_group(edit solver: Solver, edit weights: List<F64>, edit rest: Rest) {
  solver.trim(edit weights)
  var is_untried = weights.map(weight => weight != 0.0), candidate: Size = 0
  while is_untried.find(true) is some(first) {
    candidate = solver.nearest_link(candidate, at => is_untried[at]) else first
    is_untried[candidate] = false
    try_without(candidate, edit solver, edit weights, edit rest)
  }
}

// If the group's other links conflict without the candidate, this replaces the weights with theirs.
fn try_without(candidate: Size, edit solver: Solver, edit weights: List<F64>, edit rest: Rest) {
  if weights[candidate] == 0.0 { return }  // An earlier try has dropped it.
  for at, weight in weights {
    if weight == 0.0 or at == candidate { solver.ignore(at) }
  }

  if ask(edit solver, edit rest) is some(fewer) { weights = fewer } else { solver.heed(candidate) }
}

// Makes whole numbers of the weights, and has them checked.
fn confirm(network: Network, group: [Weighted<F64>], question: Question) -> Conflict? {
  claim if result is some(found) {
    found.allowance == question.allowance and conflict.is_in(found, network)
  }

  links = group.map(member => member.link)
  weights = group.map(member => member.weight)
  if small_multiples(weights) is some(whole)
      and conflict.check(network, weighted(links, whole), question.allowance) is some(found) {
    return found
  }

  rounded = rounded_up(weights, question.paths(network, links))
  conflict.check(network, weighted(links, rounded), question.allowance)
}

// Returns small whole numbers in the same proportions, which a person can check by hand.
fn small_multiples(weights: [F64]) -> List<Int>? {
  smallest = try weights.map(weight => weight.abs()).min()
  for multiple in 1..=1000 {
    scaled = weights.map(weight => weight / smallest * F64(multiple))
    if scaled.all(weight => weight.abs() < 1e9 and (weight - weight.round()).abs() < 1e-6) {
      return scaled.map(nearest_int)
    }
  }

  none
}

// Rounds the weights to 14 digits, and then raises them all until no path's sum is negative.
fn rounded_up(weights: [F64], paths: [List<Size>]) -> List<Int> {
  largest = weights.map(weight => weight.abs()).max() else panic("a group has a link")
  rounded = weights.map(weight => nearest_int(weight / largest * 1e14))
  var shortfall = 0
  for path in paths { shortfall = max(shortfall, -path.sum(at => rounded[at])) }
  rounded.map(weight => weight + shortfall)
}

fn nearest_int(weight: F64) -> Int {
  weight.round().to_int() else panic("a weight is at most 1e14")
}
