"""Runs the built program for the other scripts, and reads the conflicts that it reports."""
import os
import re
import resource
import subprocess


def run(text, *options, max_seconds=None):
    """`text` is the input, and `max_seconds` limits the processor time."""

    def limit():
        resource.setrlimit(resource.RLIMIT_CPU, (max_seconds, max_seconds))

    result = subprocess.run(
        [os.environ["PROGRAM"], *map(str, options)],
        input=text,
        text=True,
        capture_output=True,
        preexec_fn=None if max_seconds is None else limit,
    )
    assert result.returncode >= 0, f"killed by signal {-result.returncode} ({max_seconds=})"
    return result


class Conflict:
    """One group's paragraph of a summary."""

    def __init__(self, paragraph):
        self.lines = paragraph.splitlines()
        self.names = re.fullmatch(r"Conflicting links: (.*)", self.lines[0])[1].split()

        # The inequality is given once with the links' names, and once with their counts.
        required = re.fullmatch(r"  the routes require  (.*) >= (.*)", self.lines[1])
        broken = re.fullmatch(r"  but (.*?)  (.*) < (.*)", self.lines[2])
        self.link_terms = signed_terms(required[1], required[2])
        self.wording, self.count_terms = broken[1], signed_terms(broken[2], broken[3])
        self.weights = {link: weight for weight, link in self.link_terms if link != "0"}
        assert sorted(self.weights) == sorted(self.names), paragraph

        self.blamed_routes = re.findall(r"given the guess of 0 for route (\S+) (\S+)", paragraph)


def signed_terms(more, less):
    """Returns the weight and the name or count of each term, with the lesser side's negated."""
    return [
        (sign * int(weight or 1), word)
        for sign, side in [(1, more), (-1, less)]
        for weight, _, word in (term.rpartition(" * ") for term in side.split(" + "))
    ]


def conflicts_in(summary):
    return [Conflict(part) for part in summary.split("\n\n") if "Conflicting links" in part]


def check_evidence(conflict, paths, counts, margins):
    """Any traffic on these paths obeys the inequality, and all loads in the margins break it."""
    weights = conflict.weights
    for path in paths:
        assert sum(weights.get(link, 0) for link in path) >= 0, path
    assert sum(w * counts[link] + abs(w) * margins[link] for link, w in weights.items()) < 0
