// Which links are searched, when the limit leaves some out.
import ./estimate { Limits, estimate }
import ./samples { network_of, with_full_link, with_margins }

test "the links that conflict are searched first" {
  counts = [5.0, 6.0, 7.0, each(0.0, 3.0), 8.0, 9.0]
  network = network_of(counts, [0b000001, 0b000010, 0b000100, 0b101000, 0b010000], [1.0; 5])
  expect estimate(network, Limits { max_sweeps: 10, max_search_links: 2 }).verdict
      is :conflict(findings)
    and findings.rest is :partly_searched
}

test "a link that has settled far from its count isn't searched ahead of a conflict" {
  network = network_of([5.0, 3.0, 100.0, 103.0], [0b0001, 0b1100], [1000.0, 1.0])
  limits = Limits { max_sweeps: 100, max_search_links: 2 }
  expect estimate(with_margins(network, [50.0, 5.0, 1.0, 1.0]), limits).verdict is :conflict(_)
}

// The first two links are still pulling hard when the search is made.
test "links with margins don't crowd exact ones out of the search for room" {
  loose = with_margins(network_of([100.0, 100.0], [0b11], [1e-30]), [10.0, 5.0])
  found = estimate(with_full_link(loose), Limits { max_sweeps: 10_000, max_search_links: 2 })
  expect found.verdict is :fitted(flows) and flows[2] == 0.0
}
