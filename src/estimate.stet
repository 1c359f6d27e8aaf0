// Sweeps until there's a verdict.
import ./fit { Flow }
import ./network { Network }
import ./scaling

pub type Verdict = fitted | unfinished

// `flows` has one flow for each of the network's routes.
pub data Estimate { verdict: Verdict, flows: List<Flow>, sweeps: Int }

pub fn estimate(network: Network, max_sweeps: Int) -> Estimate {
  var flows = scaling.starting_flows(network), sweeps = 0
  while not fit.is_fit(network, flows) {
    if sweeps >= max_sweeps { return Estimate { verdict: :unfinished, flows, sweeps } }
    scaling.sweep(network, edit flows)
    sweeps += 1
  }

  Estimate { verdict: :fitted, flows, sweeps }
}
