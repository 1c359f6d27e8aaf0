#!/usr/bin/env python3
"""Runs the built program on a city of 22,350 routes and up to 1,000 counted links.

What it prints is checked in exact fractions, with none of the program's own arithmetic.
"""
import csv
import heapq
import math
import random
import sys
from fractions import Fraction

sys.dont_write_bytecode = True
from fraction_model import has_spare_link
from program import check_evidence, conflicts_in, run

SIDE, ZONES, COUNTERS = 20, 150, 1000
rng = random.Random(1)


def street_grid():
    """Maps each junction to its neighbors, with the time that it takes to reach each."""
    junctions = [(x, y) for x in range(SIDE) for y in range(SIDE)]
    return {
        (x, y): [
            (neighbor, rng.uniform(1, 2))
            for neighbor in [(x + 1, y), (x - 1, y), (x, y + 1), (x, y - 1)]
            if 0 <= min(neighbor) and max(neighbor) < SIDE
        ]
        for x, y in junctions
    }


def name(junction):
    return "%d.%d" % junction


def quickest_paths(grid, origin):
    paths, queue = {}, [(0, origin, [])]
    while queue:
        time, junction, path = heapq.heappop(queue)
        if junction in paths:
            continue
        paths[junction] = path
        for neighbor, delay in grid[junction]:
            link = f"{name(junction)}-{name(neighbor)}"
            heapq.heappush(queue, (time + delay, neighbor, path + [link]))
    return paths


def city_routes():
    grid = street_grid()
    zones = rng.sample(sorted(grid), ZONES)
    routes = {}
    for origin in zones:
        paths = quickest_paths(grid, origin)
        for destination in zones:
            if destination != origin:
                routes[name(origin), name(destination)] = paths[destination]
    return routes


def loads(routes, flows):
    totals = {}
    for pair, path in routes.items():
        for link in path:
            totals[link] = totals.get(link, 0) + flows[pair]
    return totals


def survey_text(routes, counts, percents={}):
    """`percents` has the margin of each link that has one."""
    counts = counts | {link: f"{counts[link]} within {percents[link]}%" for link in percents}
    links = sorted({link for path in routes.values() for link in path})
    lines = [f"link {link} {counts.get(link, '-')}" for link in links]
    lines += [f"route {' '.join(pair)} via {' '.join(path)}" for pair, path in routes.items()]
    return "\n".join(lines)


def margins_of(counts, percents):
    return {link: Fraction(count * percents.get(link, 0), 100) for link, count in counts.items()}


def check_fit(routes, counts, percents={}):
    """Returns the flows."""
    result = run(survey_text(routes, counts, percents))
    assert result.returncode == 0, result.stderr
    rows = list(csv.DictReader(result.stdout.splitlines()))
    flows = {(row["origin"], row["destination"]): Fraction(row["flow"] or 0) for row in rows}
    assert list(flows) == list(routes) and min(flows.values()) >= 0
    for row, path in zip(rows, routes.values()):
        assert row["status"] == ("fitted" if counts.keys() & path else "uncounted"), row
    totals, margins = loads(routes, flows), margins_of(counts, percents)
    for link, count in counts.items():
        assert abs(totals[link] - count) <= margins[link] + Fraction(count, 10**8), link
    return flows


def check_quiet_hour(routes):
    """With one pair in fifty in use, the counts leave no room for thousands of routes."""
    trips = {pair: rng.randint(1, 100) if rng.randrange(50) == 0 else 0 for pair in routes}
    traffic = loads(routes, trips)
    counts = {link: traffic[link] for link in rng.sample(sorted(traffic), 800)}
    noisy = with_noise({link: counts[link] for link in rng.sample(sorted(counts), 200)})
    for flows in [
        check_fit(routes, counts),
        check_fit(routes, counts | noisy, dict.fromkeys(noisy, 30)),
    ]:
        for pair, path in routes.items():
            assert flows[pair] > 0 or trips[pair] == 0 or not counts.keys() & path, pair


def with_noise(counts):
    return {link: round(count * rng.gauss(1, 0.05)) for link, count in counts.items()}


def check_noisy_counts(routes, traffic):
    """Counts that are 5% off fit within 20%, with the factors that their differences ask for.

    In total, the loads are within 2.1% of the counts.
    """
    counts = with_noise({link: traffic[link] for link in rng.sample(sorted(traffic), 800)})
    flows = check_fit(routes, counts, dict.fromkeys(counts, 20))
    totals = loads(routes, flows)
    shares = {link: float((totals[link] - count) * 5 / count) for link, count in counts.items()}
    level = sum(counts.values()) / sum(link in counts for path in routes.values() for link in path)
    for pair, path in routes.items():
        factors = [(1 - shares[link]) / (1 + shares[link]) for link in path if link in counts]
        expected = level * math.prod(factors)
        assert not factors or math.isclose(flows[pair], expected, rel_tol=1e-5), pair
    assert math.isclose(sum(totals[link] for link in counts), sum(counts.values()), rel_tol=0.021)

    miscounted = {link for link in counts if abs(traffic[link] - counts[link]) * 20 > counts[link]}
    check_conflicts(routes, counts, miscounted, dict.fromkeys(counts, 5))


def check_slow_run(routes, counts):
    result = run(survey_text(routes, counts), "--max-sweeps", "100")
    assert result.returncode == 3 and "No conflict was found." in result.stderr, result.stderr


def check_conflicts(routes, counts, miscounted, percents={}):
    result, margins = run(survey_text(routes, counts, percents)), margins_of(counts, percents)
    assert result.returncode == 1 and result.stdout == "", result.stderr
    conflicts = conflicts_in(result.stderr)
    assert conflicts
    for conflict in conflicts:
        check_evidence(conflict, routes.values(), counts, margins)
        assert miscounted & set(conflict.names)
        group = {link: counts[link] for link in conflict.names}
        assert not has_spare_link(group, routes.values(), 0, margins)


def main():
    routes = city_routes()
    traffic = loads(routes, {pair: rng.randint(1, 100) for pair in routes})
    counts = {link: traffic[link] for link in rng.sample(sorted(traffic), COUNTERS)}
    check_fit(routes, counts)
    check_slow_run(routes, counts)

    miscounted = set(rng.sample(sorted(counts), 20))
    check_conflicts(routes, counts | {link: 3 * counts[link] for link in miscounted}, miscounted)
    check_quiet_hour(routes)
    check_noisy_counts(routes, traffic)


main()
