#!/usr/bin/env python3
"""Draws tables of zones, and checks that each gets its answer in the time of 25 plain fits."""
import math
import random
import sys

sys.dont_write_bytecode = True
from zone_tables import Table, check_conflict, check_unfinished, time_limit

ZONES = int(sys.argv[1]) if sys.argv[1:] else 400
SECONDS = time_limit(ZONES)


def true_table(rng):
    """Returns the totals of some real traffic, and the routes that it uses, unless it uses all."""
    zones = range(ZONES)
    sizes = rng.choice([[1] * ZONES, [rng.randint(1, 9) for _ in zones]])
    pattern = rng.choice(["all", "all", "scattered", "neighbors"])
    outs, ins, in_use = [0] * ZONES, [0] * ZONES, set()
    for origin in zones:
        steps = range(1, 9 if pattern == "neighbors" else ZONES)
        for step in rng.sample(steps, 8) if pattern == "scattered" else steps:
            destination = (origin + step) % ZONES
            flow = sizes[origin] * sizes[destination] * (2 if pattern == "all" else 100)
            outs[origin] += flow
            ins[destination] += flow
            in_use.add((origin, destination))
    return outs, ins, None if pattern == "all" else in_use


def stopped_early(rng):
    check_unfinished(Table(*true_table(rng)), SECONDS, "--max-sweeps", "0")


def with_stray_links(rng):
    strays = rng.randint(1, 5)
    options = rng.choice([[], ["--max-sweeps", "1"], ["--max-sweeps", "5"]])
    groups = check_conflict(Table(*true_table(rng), strays), SECONDS, *options)
    assert [len(group) for group in groups] == [1] * strays


def with_totals_that_disagree(rng):
    """One count is off, by a little or a lot, or all on one side are."""
    outs, ins, in_use = true_table(rng)
    wrong = rng.choice([outs, ins])
    if rng.random() < 0.5:
        wrong[rng.randrange(ZONES)] += rng.choice([5, 50, 50000])
    else:
        growth = rng.choice([1.003, 1.1, 2])
        wrong[:] = [math.ceil(count * growth) for count in wrong]
    assert check_conflict(Table(outs, ins, in_use), SECONDS)


for check, draws in [(stopped_early, 6), (with_stray_links, 6), (with_totals_that_disagree, 16)]:
    for seed in range(draws):
        print(check.__name__, seed, flush=True)
        check(random.Random(f"{check.__name__} {seed}"))
