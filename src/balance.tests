expect target(Link { name: "a", count: 100.0, margin: 30.0 }, 220.0, 0.0) == 110.0
expect target(Link { name: "a", count: 4.0, margin: 12.0 }, 16.0, 0.0) == 8.0

// A slow model, which bisects on the logarithm of the load until the factor is the one it asks for.
fn bisected(link: Link, log_base: F64) -> F64 {
  lowest = link.count - link.margin
  highest = link.count + link.margin
  var below = -5000.0, above = highest.ln()
  for _ in 0..100 {
    middle = (below + above) / 2.0
    load = middle.exp()
    log_factor = (highest - load).ln() - if lowest == 0.0 { middle } else { (load - lowest).ln() }
    if load < lowest or middle < log_base + log_factor { below = middle } else { above = middle }
  }

  above
}

test "agrees with bisection, however far apart the count, the margin and the base are" {
  count = each(1e-30, 3.0, 1e20)
  link = Link { name: "a", count, margin: count * each(1e-32, 1e-6, 0.2, 1.0, 1.5, 1e9) }
  load = each(1e-250, 2.0, 1e34)
  log_factor = each(-3000.0, -50.0, 0.0, 1.0, 50.0, 600.0, 3000.0)
  expected = bisected(link, load.ln() - log_factor)
  expect (log_target(link, load.ln(), log_factor) - expected).abs() <= 2e-10
  expect (target(link, load, log_factor) - expected.exp()).abs() <= 2e-10 * expected.exp()
}
