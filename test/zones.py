#!/usr/bin/env python3
"""Runs the built program on tables of 1,000 zones, which have 2,000 links and 999,000 routes."""
import random
import sys

sys.dont_write_bytecode = True
from zone_tables import Table, check_conflict, check_unfinished, ramp, time_limit

ZONES = 1000
SECONDS = time_limit(ZONES)
rng = random.Random(1)


def check_totals_that_disagree():
    table = Table([1050] + [1000] * (ZONES - 1), [1000] * ZONES)
    assert check_conflict(table, SECONDS) == [list(table.counts)]

    uneven = [rng.randint(100, 10000) for _ in range(ZONES)]
    table = Table(uneven, [count + count // 10 for count in reversed(uneven)])
    assert len(check_conflict(table, SECONDS)) == 1


def check_stopped_early():
    for sweeps in ["1", "5"]:
        check_unfinished(Table(ramp(ZONES), ramp(ZONES)), SECONDS, "--max-sweeps", sweeps)


def check_stray_link():
    assert check_conflict(Table(ramp(ZONES), ramp(ZONES), strays=1), SECONDS) == [["stray"]]


def check_few_routes_in_use():
    """Each zone sends 100 vehicles to each of 8 others. Two counts are too high by the same."""
    outs, ins, in_use = [800] * ZONES, [0] * ZONES, set()
    for origin in range(ZONES):
        for step in rng.sample(range(1, ZONES), 8):
            in_use.add((origin, (origin + step) % ZONES))
            ins[(origin + step) % ZONES] += 100
    outs[0] += 20000
    ins[500] += 20000
    groups = check_conflict(Table(outs, ins, in_use), SECONDS)
    assert groups and all({"out0", "in500"} & set(group) for group in groups)


check_totals_that_disagree()
check_stopped_early()
check_stray_link()
check_few_routes_in_use()
