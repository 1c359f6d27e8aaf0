// Sweeps until there's a verdict.
import ./fit { Flow }
import ./network { Network }
import ./scaling
import ./search { Findings }

pub data Limits { max_sweeps: Int, max_search_links: Size }

// Flows are in the order of the network's routes.
pub type Verdict =
  | fitted(flows: List<Flow>)
  | conflict(Findings)
  | unfinished(flows: List<Flow>, Findings)  // Any conflicts are too slight to rule out a fit.

pub data Estimate { verdict: Verdict, sweeps: Int }

// A quick search is made at this sweep and at each doubling, so that a plain conflict is reported
// without waiting for the last sweep.
const first_quick_search = 64
const quick_search_links = 64

pub fn estimate(network: Network, limits: Limits) -> Estimate {
  // Success means that every link is within 1e-8 of its count.
  claim if result.verdict is :fitted(flows) {
    every link in network.links {
      link.count == 0.0 or (fit.load(link, flows) - link.count).abs() / link.count <= 1e-8
    }
  }

  // Finished or not, no flow is negative, and nothing crosses a link that counted zero.
  claim if result.verdict is :fitted(flows) | :unfinished(flows, _) {
    flows.size == network.routes.size
      and flows.all(flow => flow >= 0.0)
      and fit.obeys_zero_counts(network.links, flows)
  }

  // A run is never called a conflict without evidence that rules out every fit.
  claim if result.verdict is :conflict(findings) {
    findings.conflicts.size > 0 and findings.conflicts.all(found => found.allowance is :tolerance)
  }

  // It only gives up once it has used all of its sweeps.
  claim if result.verdict is :unfinished(_, _) { result.sweeps >= limits.max_sweeps }

  var flows = scaling.starting_flows(network), sweeps = 0, next_search = first_quick_search
  while not fit.is_fit(network, flows) {
    if sweeps >= limits.max_sweeps {
      return Estimate { verdict: diagnose(network, flows, limits), sweeps }
    }

    if sweeps == next_search {
      if quick_search(network, flows, limits) is some(findings) {
        return Estimate { verdict: :conflict(findings), sweeps }
      }

      next_search *= 2
    }

    scaling.sweep(network, edit flows)
    sweeps += 1
  }

  Estimate { verdict: :fitted(flows), sweeps }
}

// If a few of the most strained links conflict, returns the findings of a full search.
fn quick_search(network: Network, flows: [Flow], limits: Limits) -> Findings? {
  suspects = most_strained(network, flows, limits.max_search_links)
  quick = search.find(network, suspects.first_items(quick_search_links), :tolerance)
  if quick.conflicts.is_empty() { return none }
  full = search.find(network, suspects, :tolerance)
  if full.conflicts.is_empty() { quick } else { full }
}

// Tells a conflict from a slow run, once the sweeps have run out.
fn diagnose(network: Network, take flows: List<Flow>, limits: Limits) -> Verdict {
  suspects = most_strained(network, flows, limits.max_search_links)
  findings = search.find(network, suspects, :tolerance)
  if not findings.conflicts.is_empty() { return :conflict(findings) }
  if findings.rest is :undecided { return :unfinished(flows, findings) }
  :unfinished(flows, search.find(network, suspects, :exact))
}

fn most_strained(network: Network, flows: [Flow], count: Size) -> List<Size> {
  strains = scaling.strains(network, flows)
  var links = List.filled_by(strains.size, link => Size(link))
  links.sort_by(link => -strains[link])
  links.truncate(count)
  links
}
