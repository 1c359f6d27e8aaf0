// Small networks for the other tests to use, and the ranges that they draw from.
import ./input
import ./network { Amount, Link, Network, Route }

pub type Bits = Int where 0 <= it <= 15  // A set of up to four links, with a bit for each.
pub type SmallCount = Int where 0 <= it <= 5
pub type SmallFactor = Int where 1 <= it <= 4
pub type LinkCount = Int where 1 <= it <= 16
pub type LargerLinkCount = Int where 5 <= it <= 16  // This is more than `can_be_counted` takes.

pub fn network_from(text: Str) -> Network {
  survey = input.parse(text) catch _ { panic("a sample is valid") }
  survey.network
}

// One route crosses both links, and another crosses only the first.
pub fn two_links(first: Str, second: Str) -> Network {
  network_from("link a {first}\nlink b {second}\nroute A C via a b\nroute A B via a")
}

// True counts that defeat the search. Each route overlaps the next few, so the weights shrink along
// the chain, until the solver takes the last route for rounding and proposes a false conflict.
pub fn undecidable_chain() -> Text {
  length = 39
  offsets = [0, 1, 3, 5]
  var text = ""
  for at in 0..length {
    text.add("link {at} {10 * offsets.count(offset => offset <= at)}\n")
    path = offsets.map(offset => at + offset).filter(link => link < length)
    text.add("route {at} d via {path.map(link => "{link}").join(" ")}\n")
  }

  text
}

// Zone i has the links 2i and 2i + 1, for what leaves it and what enters, and a route to each
// other.
pub fn zone_table(outs: [Int], ins: [Int]) -> Network {
  var text = ""
  for i, out in outs {
    text.add("link link{2 * i} {out}\nlink link{2 * i + 1} {ins[i]}\n")
    for j in 0..outs.size {
      if j != i { text.add("route {i} {j} via link{2 * i} link{2 * j + 1}\n") }
    }
  }

  network_from(text)
}

// Route r crosses link i if bit i of `paths[r]` is set.
pub fn network_of(counts: [F64], paths: [Int], guesses: [F64]) -> Network {
  var links = List<Link>(), routes = List<Route>()
  for i, count in counts {
    links.push(Link { name: "link{i}", count: amount(count) })
    for r, path in paths {
      if crosses(path, i) { links[i].routes.push(r) }
    }
  }

  for r, guess in guesses {
    routes.push(Route { origin: "from{r}", destination: "to{r}", guess: amount(guess) })
  }

  Network { links, routes }
}

// A count of zero stays exact.
pub fn with_margins(take network: Network, margins: [F64]) -> Network {
  for at, margin in margins {
    if network.links[at].count != 0.0 { network.links[at].margin = margin }
  }

  network
}

// Two links leave no room for the route that's added last.
pub fn with_full_link(take network: Network) -> Network {
  first = network.routes.size
  network.routes += [
    Route { origin: "A", destination: "C" },
    Route { origin: "A", destination: "B" },
  ]
  network.links.push(Link { name: "a", count: 500.0, routes: [first, first + 1] })
  network.links.push(Link { name: "b", count: 500.0, routes: [first] })
  network
}

fn amount(number: F64) -> Amount { Amount.of(number) else panic("a sample is in range") }

pub fn crosses(path: Int, link: Int) -> Bool { ((path >> link) & 1) == 1 }

// Returns what counters on the first `link_count` links would read.
pub fn counts_of(link_count: Int, paths: [Int], flows: [F64]) -> List<F64> {
  var counts = List.filled(link_count, 0.0)
  for i in 0..link_count {
    for r, path in paths {
      if crosses(path, i) { counts[i] += flows[r] }
    }
  }

  counts
}

// A slow model of whether any traffic gives the counts of the links whose bits are set in `links`,
// out of four. It tries all weights from -2 to 2, which is enough for Farkas' lemma: the weights of
// an extreme ray are determinants of three rows of zeros and ones.
pub fn can_be_counted(counts: [Int], paths: [Int], links: Int) -> Bool {
  for choice in 0..625 {
    weights = [choice % 5 - 2, choice / 5 % 5 - 2, choice / 25 % 5 - 2, choice / 125 - 2]
    var total = 0
    for i, weight in weights {
      if crosses(links, i) { total += weight * counts[i] }
    }

    if total < 0 and paths.all(path => weight_along(path & links, weights) >= 0) { return false }
  }

  true
}

fn weight_along(path: Int, weights: [Int]) -> Int {
  var total = 0
  for i, weight in weights {
    if crosses(path, i) { total += weight }
  }

  total
}
