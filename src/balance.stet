// Where scaling takes the load of a link that has a margin.
//
// Its *base* is the load that it would have without its own factor. Scaling finds the load that is
// the base times (margin - difference) / (margin + difference).
import ./network { Link }

// The formula can't overflow or underflow between these bases, and has reached its limits by then.
const smallest_base = 1e-200
const largest_base = 1e100

// Returns the load that scaling gives the link, from its load and its factor's logarithm so far.
pub fn target(link: Link, load: F64, log_factor: F64) -> F64 {
  if not link.has_margin() { return link.count }
  if load == 0.0 { return max(link.count - link.margin, 0.0) }
  base = load * (-log_factor).exp()
  if base < smallest_base { return log_target(link, load.ln(), log_factor).exp() }
  load_for(link, base)
}

// The same for a link with a margin, with both loads as logarithms.
pub fn log_target(link: Link, log_load: F64, log_factor: F64) -> F64 {
  log_base = log_load - log_factor
  if log_base >= smallest_base.ln() { return load_for(link, log_base.exp()).ln() }

  // Below that, the load follows a power of the base.
  power = if link.margin < link.count { 0.0 } else if link.margin == link.count { 0.5 } else { 1.0 }
  load_for(link, smallest_base).ln() + power * (log_base - smallest_base.ln())
}

// Solves load * (load - low) = base * (high - load).
fn load_for(link: Link, any_base: F64) -> F64 {
  base = min(any_base, largest_base)
  low = link.count - link.margin
  high = link.count + link.margin

  // Of the two forms of the quadratic formula, this takes the one in which nothing cancels.
  lead = base - low
  root = (lead * lead + 4.0 * base * high).sqrt()
  load = if lead > 0.0 { 2.0 * base * high / (root + lead) } else { (root - lead) / 2.0 }

  // If the margin dwarfs the count, rounding at its edge is more than the tolerance. So stop short.
  min(load, high * (1.0 - 1e-10) + 5e-9 * link.count)
}
