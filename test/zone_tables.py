"""Tables of zones for the scripts to run, and checks of what the built program says about them."""
import math
import os
import re

from fraction_model import has_spare_link
from program import conflicts_in, run

# A run may take as much processor time as this many plain fits of a table of its size. The slowest
# answers take about 10, and the rest allows for a busy machine.
MAX_FITS = 25


class Table:
    """Every two zones have a route. If `in_use` is given, those not in it have a guess of 0."""

    def __init__(self, outs, ins, in_use=None, strays=0):
        self.zones, self.in_use, self.counts = range(len(outs)), in_use, {}
        for zone in self.zones:
            self.counts |= {f"out{zone}": outs[zone], f"in{zone}": ins[zone]}
        self.counts |= {f"stray{at or ''}": 40 for at in range(strays)}

    def has_zero_guess(self, origin, destination):
        return self.in_use is not None and (origin, destination) not in self.in_use

    def text(self):
        lines = [f"link {link} {count}" for link, count in self.counts.items()]
        lines += [
            f"route {i} {j} {'guess 0 ' if self.has_zero_guess(i, j) else ''}via out{i} in{j}"
            for i in self.zones
            for j in self.zones
            if i != j
        ]
        return "\n".join(lines)

    def far_ends(self, link, obeys_guesses):
        """Returns the links at the other ends of this link's routes."""
        side, number = re.fullmatch(r"(\D+)(\d*)", link).groups()
        if side == "stray":
            return set()
        zone = int(number)
        others = [other for other in self.zones if other != zone]

        def is_usable(origin, destination):
            return not (obeys_guesses and self.has_zero_guess(origin, destination))

        if side == "out":
            return {f"in{j}" for j in others if is_usable(zone, j)}
        return {f"out{i}" for i in others if is_usable(i, zone)}


def ramp(zone_count):
    return [1000 + zone for zone in range(zone_count)]


def time_limit(zone_count):
    """Returns the seconds that any answer about this many zones may take."""
    before = os.times()
    assert run(Table(ramp(zone_count), ramp(zone_count)).text(), max_seconds=60).returncode == 0
    after = os.times()
    seconds = sum(after[2:4]) - sum(before[2:4])
    return math.ceil(MAX_FITS * seconds)


def check_unfinished(table, max_seconds, *options):
    result = run(table.text(), *options, max_seconds=max_seconds)
    assert result.returncode == 3 and "No conflict was found." in result.stderr, result.stderr


def check_group(table, conflict):
    """Every conflict in a table is some links that counted more than all of their far ends."""
    names = conflict.names
    more, less = ({link for link in names if conflict.weights[link] == sign} for sign in [1, -1])
    assert sorted(names) == sorted(more | less)
    ends = {link: table.far_ends(link, bool(conflict.blamed_routes)) for link in less}
    assert more == set().union(*ends.values())

    # It's more than the tolerance, and wouldn't be without any one of those links.
    def excess(links):
        return sum(table.counts[link] for link in links) * (1 - 1e-8) - room

    room = sum(table.counts[link] for link in more) * (1 + 1e-8)
    assert excess(less) > 0 >= excess(less - {min(less, key=table.counts.get)})
    if len(names) <= 16:
        paths = [{link, end} for link in less for end in ends[link]] + [{link} for link in more]
        assert not has_spare_link({link: table.counts[link] for link in names}, paths)


def check_conflict(table, max_seconds, *options):
    """Returns the links of each group."""
    result = run(table.text(), *options, max_seconds=max_seconds)
    assert result.returncode == 1 and result.stdout == "", result.stderr
    _, *paragraphs, rest = result.stderr.split("\n\n")
    assert rest == "No conflict was found among the other links.\n"
    conflicts = conflicts_in(result.stderr)
    assert len(conflicts) == len(paragraphs)
    for conflict in conflicts:
        check_group(table, conflict)
    return [conflict.names for conflict in conflicts]
