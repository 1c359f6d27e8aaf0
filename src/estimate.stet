// Sweeps until there's a verdict.
import ./attempt { Attempt }
import ./conflict
import ./fit { Flow }
import ./level { Level, level_of }
import ./network { Network }
import ./room
import ./room_search
import ./scaling { State }
import ./search { Findings }
import ./strain { is_deadlocked, most_strained }

pub data Limits { max_sweeps: Int, max_search_links: Size }

// Flows are in the order of the network's routes.
pub type Verdict =
  | fitted(flows: List<Flow>)
  | conflict(Findings)
  | unfinished(flows: List<Flow>, Findings)  // Any conflicts are too slight to rule out a fit.

// `level` is where the routes with no guess started.
pub data Estimate { verdict: Verdict, sweeps: Int, level: Level }

// So that a conflict needn't wait for the last sweep, a search is made at this sweep and at each
// doubling. Each takes in one link for every few sweeps so far.
const first_early_search = 64
const sweeps_per_searched_link = 8

pub fn estimate(network: Network, limits: Limits) -> Estimate {
  // Success means that every link is within its margin, plus 1e-8 of its count.
  claim if result.verdict is :fitted(flows) {
    every link in network.links {
      link.count == 0.0
        or ((fit.load(link, flows) - link.count).abs() - link.margin) / link.count <= 1e-8
    }
  }

  // That's also true of the printed digits, when they're added up exactly.
  claim if result.verdict is :fitted(flows) {
    every link in network.links { fit.meets_count(link, flows) }
  }

  // Those same flows were found to have settled.
  claim if result.verdict is :fitted(flows) {
    last scaling.is_settled(scaled, settled) returned true
      and identical(scaled.links, network.links)
      and identical(settled.flows, flows)
  }

  // Finished or not, no flow is negative, and nothing crosses a link that counted zero.
  claim if result.verdict is :fitted(flows) | :unfinished(flows, _) {
    flows.size == network.routes.size
      and flows.all(flow => flow >= 0.0)
      and fit.obeys_zero_counts(network.links, flows)
  }

  // Finished or not, a route whose guess is 0 carries nothing.
  claim if result.verdict is :fitted(flows) | :unfinished(flows, _) {
    fit.obeys_zero_guesses(network.routes, flows)
  }

  // A run is never called a conflict without evidence that rules out every fit.
  claim if result.verdict is :conflict(findings) {
    findings.conflicts.size > 0 and findings.conflicts.all(found => found.allowance is :tolerance)
  }

  // The links and guesses that it blames are the network's own.
  claim if result.verdict is :conflict(findings) | :unfinished(_, findings) {
    findings.conflicts.all(found => conflict.is_in(found, network))
  }

  // So counts that some traffic could give are never called a conflict, however slow the run is.
  claim if result.verdict is :conflict(_) { conflict.has_no_fit(network) } by {
    if result.verdict is :conflict(findings) {
      conflict.rules_out_a_fit(findings.conflicts[0], network)
    }
  }

  // The other links are never cleared when the limit kept some out of the search.
  claim if result.verdict is :conflict(findings) | :unfinished(_, findings) {
    findings.rest is not :consistent or limits.max_search_links >= network.links.size
  }

  // It only gives up once it has used all of its sweeps, and it reports how many it really made.
  claim if result.verdict is :unfinished(_, _) { result.sweeps >= limits.max_sweeps }
  claim result.sweeps == scaling.sweep.calls.size and result.sweeps <= max(limits.max_sweeps, 0)

  level = level_of(network)
  var run = Run { limits, first: Attempt(network, level, :once_it_fits) }
  verdict = run.sweep_between_searches() else run.search_in_full() else run.sweep_to_the_end()
  Estimate { verdict, sweeps: run.sweeps, level }
}

// A run goes through the three stages below, in order, until one of them returns a verdict.
// `sweeps` counts those of any second attempt too.
type Run { limits: Limits, first: Attempt, sweeps: Int = 0 }

// It's the same run, and has counted each sweep that it has made since, within the limit.
spec fn Run.follows(self, earlier: Run) -> Bool {
  identical(@first.network, earlier.first.network)
    and identical(@limits, earlier.limits)
    and @sweeps == earlier.sweeps + scaling.sweep.calls.size
    and @sweeps <= max(@limits.max_sweeps, earlier.sweeps)
}

// What each stage has to show of its verdict, so that `estimate` can make its claims.
spec fn Run.supports(self, verdict: Verdict) -> Bool {
  match verdict {
    :fitted(flows) => attempt.is_settled_fit(@first.network, flows)
    :conflict(findings) => @has_found(findings)
      and findings.conflicts.size > 0
      and findings.conflicts.all(found => found.allowance is :tolerance)
    :unfinished(flows, findings) => @has_found(findings)
      and identical(flows, @first.state.flows)
      and @sweeps >= @limits.max_sweeps
  }
}

spec fn Run.has_found(self, findings: Findings) -> Bool {
  findings.conflicts.all(found => conflict.is_in(found, @first.network))
    and (findings.rest is not :consistent or @limits.max_search_links >= @first.network.links.size)
}

// Sweeps, with pauses to search more and more of the links, until it's time to search them all.
fn Run.sweep_between_searches(edit self) -> Verdict? {
  claim @follows(old self) and if result is some(verdict) { @supports(verdict) }

  searchable_links = min(@first.network.links.size, @limits.max_search_links)
  var was_deadlocked = false, pause = first_early_search
  loop {
    if @sweep_until(pause) is some(verdict) { return verdict }
    var link_count = pause / sweeps_per_searched_link
    if link_count >= searchable_links { return none }

    // In a deadlock more sweeps would be wasted, so the first one brings a search of every link.
    if not was_deadlocked and is_deadlocked(@first.network, @first.state) {
      (link_count, was_deadlocked) = (searchable_links, true)
    }

    if @find_conflicts(link_count) is some(findings) { return :conflict(findings) }
    pause *= 2
  }
}

// Looks for conflicts and for routes with no room, among as many links as the limit allows.
fn Run.search_in_full(edit self) -> Verdict? {
  claim @follows(old self) and if result is some(verdict) { @supports(verdict) }

  network = @first.network
  emptied = empty_routes(network, @first.state, @limits)

  // If there's traffic that gives the counts, it would be a waste of time to look for a conflict.
  // But traffic that gives the exact ones may break a margin.
  if (emptied is none or network.has_margins())
      and @find_conflicts(@limits.max_search_links) is some(findings) {
    return :conflict(findings)
  }

  if emptied is some(is_empty) and is_empty != network.closed_routes() {
    // Either attempt may be the one that fits, so each gets half of the sweeps that are left.
    half = (@limits.max_sweeps - @sweeps).ceil_div(2)
    (fitted, more) = fit_without(network, @first.level, is_empty, half)
    @sweeps += more
    if fitted is some(flows) { return :fitted(flows) }
  }

  // The restart was put off in case of a conflict, so it needn't wait once all links are searched.
  if network.links.size <= @limits.max_search_links { @first.restart_if_underflowed() }
  none
}

fn Run.sweep_to_the_end(edit self) -> Verdict {
  claim @follows(old self) and @supports(result)

  if @first.sweep_until(@limits.max_sweeps, edit @sweeps) is some(flows) { return :fitted(flows) }
  diagnose(@first.network, @first.state, @limits)
}

// Returns none if the run reaches the pause without a fit, and has sweeps left.
fn Run.sweep_until(edit self, pause: Int) -> Verdict? {
  claim @follows(old self) and if result is some(verdict) { @supports(verdict) }

  if pause >= @limits.max_sweeps { return @sweep_to_the_end() }
  :fitted(try @first.sweep_until(pause, edit @sweeps))
}

// If the `link_count` most strained links have a conflict, returns the findings of a full search.
fn Run.find_conflicts(self, link_count: Size) -> Findings? {
  claim if result is some(findings) { @supports(:conflict(findings)) }

  network = @first.network
  suspects = most_strained(network, @first.state, @limits.max_search_links)
  early = search.find(network, suspects.first_items(link_count), :tolerance)
  if early.conflicts.is_empty() { return none }
  if link_count >= suspects.size { return early }
  full = search.find(network, suspects, :tolerance)
  if full.conflicts.is_empty() { early } else { full }
}

// Only exact counts are asked. A route that they leave room for can also be used within the
// margins, unless some link has to be at the very edge of its own.
fn empty_routes(network: Network, state: State, limits: Limits) -> List<Bool>? {
  links = most_strained(network, state, network.links.size)
  exact_links = links.filter(link => not network.links[link].has_margin())
  room_search.find_empty_routes(network, exact_links.first_items(limits.max_search_links))
}

// Scales the guesses again with these routes empty, and returns any fit, and the sweeps it made.
//
// This is a separate attempt, since it can be the slower way: a trace on a route with no room may
// fit within the tolerance of large counts, and still be a great help to small ones.
fn fit_without(
  network: Network,
  level: Level,
  is_empty: [Bool],
  max_sweeps: Size,
) -> (List<Flow>?, Size) {
  // A route is only emptied if no traffic that gives the counts could use it.
  proved require is_empty.size == network.routes.size and room.stay_empty(network, is_empty)
  claim before scaling.sweep(scaled, _) { identical(scaled, network.without(is_empty)) }

  claim scaling.sweep.calls.size == result.1 and result.1 <= max_sweeps
  claim if result.0 is some(flows) { attempt.is_settled_fit(network, flows) }

  rest = network.without(is_empty)
  var second = Attempt(rest, level, :at_once), sweeps = 0
  fitted = second.sweep_until(max_sweeps, edit sweeps)
  (fitted, sweeps)
}

// Tells a conflict from a slow run, once the sweeps have run out.
fn diagnose(network: Network, state: State, limits: Limits) -> Verdict {
  // A second search never covers up for one that gave up.
  claim if result is :conflict(findings) | :unfinished(_, findings) {
    findings.rest is :undecided
      or every search.find(_, _, _) returned found { found.rest is not :undecided }
  }

  suspects = most_strained(network, state, limits.max_search_links)
  findings = search.find(network, suspects, :tolerance)
  if not findings.conflicts.is_empty() { return :conflict(findings) }
  if findings.rest is :undecided { return :unfinished(state.flows, findings) }
  :unfinished(state.flows, search.find(network, suspects, :exact))
}
