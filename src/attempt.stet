// One attempt to scale the guesses until they fit.
import ./fit { Flow }
import ./level { Level }
import ./network { Network }
import ./scaling { State }

// Once a flow has underflowed, a fit may not be the maximum-entropy one, so the attempt has to
// start again in logarithms. This says when. Those sweeps are much slower, and conflicts often make
// flows underflow, so it only pays to do so at once if some traffic is known to give the counts.
pub type Restart = at_once | once_it_fits

pub type Attempt {
  pub readonly network: read Network,
  pub readonly level: Level,
  pub readonly state: State,
  restart: Restart,
}
  claim @state.flows.size == @network.routes.size
  claim fit.obeys_zero_counts(@network.links, @state.flows)
  claim scaling.keeps_zero_guesses(@network, @state)

// The flows match the counts, obey the zeros, and were the last to pass the test for settling.
pub spec fn is_settled_fit(network: Network, flows: [Flow]) -> Bool {
  network.links.all(link => fit.is_matched(link, flows) and fit.meets_count(link, flows))
    and flows.size == network.routes.size
    and fit.obeys_zero_counts(network.links, flows)
    and fit.obeys_zero_guesses(network.routes, flows)
    and last scaling.is_settled(scaled, settled) returned true
    and identical(scaled.links, network.links)
    and identical(settled.flows, flows)
}

pub fn Attempt.new(network: Network, level: Level, restart: Restart) -> Attempt {
  Attempt { network, level, state: scaling.start(network, level), restart }
}

// Sweeps until the flows fit, and returns them, or until `sweeps` has counted up to `last_sweep`.
pub fn Attempt.sweep_until(edit self, last_sweep: Int, edit sweeps: Int) -> List<Flow>? {
  claim identical(@network, old @network)
  claim before scaling.sweep(scaled, _) { identical(scaled, old @network) }
  claim if result is some(flows) { is_settled_fit(@network, flows) }
  claim if result is none { sweeps >= last_sweep }
  claim sweeps == old sweeps + scaling.sweep.calls.size and sweeps <= max(last_sweep, old sweeps)

  loop {
    if @is_restart_due() { @restart_if_underflowed() }
    if @has_fitted() { return @state.flows }
    if sweeps >= last_sweep { return none }
    scaling.sweep(@network, edit @state)
    sweeps += 1
  }
}

fn Attempt.is_restart_due(self) -> Bool {
  @state.method is :underflowed and (@restart is :at_once or fit.is_fit(@network, @state.flows))
}

fn Attempt.has_fitted(self) -> Bool {
  @state.method is not :underflowed
    and scaling.is_settled(@network, @state)
    and fit.is_fit(@network, @state.flows)
}

pub fn Attempt.restart_if_underflowed(edit self) {
  if @state.method is :underflowed { @state = scaling.restart(@network, @level) }
}
