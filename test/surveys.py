#!/usr/bin/env python3
"""Runs the built program on small random surveys, whose counts span up to 20 orders of magnitude.

All that it prints is checked in exact fractions, against the numbers as the input wrote them.
"""
import collections
import csv
import random
import re
import sys
from fractions import Fraction

sys.dont_write_bytecode = True
from fraction_model import has_room, has_spare_link, has_traffic
from program import check_evidence, conflicts_in, run

SURVEYS = int(sys.argv[1]) if sys.argv[1:] else 1000
TOLERANCE = Fraction(1, 10**8)
ROUNDING = Fraction(1, 10**15)
MAX_SWEEPS = 200
SWEEPS_BEFORE_SEARCH = 128  # Routes with no room have been looked for by then, on up to 16 links.

# The search allows each link up to 1.02e-8, so it only has to find what's further off than this.
PLAINLY_OFF = Fraction(103, 100) * TOLERANCE


class Survey:
    """Counts some real traffic, gets a few counts wrong, and gives a few routes a guess of 0."""

    def __init__(self, seed, has_margins):
        rng = random.Random(seed)
        span, density = rng.choice([0, 3, 6, 12, 20]), rng.choice([0.2, 0.35, 0.5])
        links = [f"l{at}" for at in range(rng.randint(1, 12))]
        self.paths = {
            f"o{at}": [link for link in links if rng.random() < density]
            for at in range(rng.randint(1, 18))
        }
        guesses = [None] * 6 + ["0", "0.5", "40"]
        self.guesses = {origin: rng.choice(guesses) for origin in self.paths}
        flows = {origin: rng.randint(0, 9) * 10 ** rng.randint(0, span) for origin in self.paths}
        tenths = {link: self.load(link, flows) for link in links if rng.random() < 0.9}
        for link in rng.sample(sorted(tenths), min(rng.randint(0, 2), len(tenths))):
            tenths[link] = abs(tenths[link] + rng.randint(-9, 9) * 10 ** rng.randint(0, span))
        self.counts = {link: Fraction(count, 10) for link, count in tenths.items()}
        self.margins, self.written_margins = dict.fromkeys(tenths, 0), {}
        within = {link: self.pick_margin(link, rng, span) if has_margins else "" for link in tenths}

        lines = [f"link {link} {tenths[link]}e-1{within[link]}" for link in tenths]
        lines += [f"link {link} -" for link in links if link not in tenths]
        for origin, path in self.paths.items():
            guess = f"guess {self.guesses[origin]}" if self.guesses[origin] else ""
            lines.append(f"route {origin} d {guess} via {' '.join(path)}")
        rng.shuffle(lines)
        self.text = "\n".join(lines)
        self.origins = re.findall(r"route (\S+)", self.text)
        self.zero_guesses = {origin for origin, guess in self.guesses.items() if guess == "0"}

    def pick_margin(self, link, rng, span):
        """Returns the end of the link's line."""
        count, kind = self.counts[link], rng.choice(["exact", "percent", "vehicles"])
        if kind == "percent":
            percent = rng.choice(["0.5", "7.5", "20", "100"])
            self.margins[link] = count * Fraction(percent) / 100
            return f" within {percent}%"
        if kind == "vehicles":
            tenths = rng.randint(0, 9 * 10 ** rng.randint(0, span))
            self.written_margins[link] = Fraction(tenths, 10)
            self.margins[link] = Fraction(tenths, 10) if count else 0
            return f" within {tenths}e-1"
        return ""

    def load(self, link, flows):
        return sum(flows[origin] for origin, path in self.paths.items() if link in path)

    def paths_without(self, origins):
        return [path for origin, path in self.paths.items() if origin not in origins]

    def open_paths(self):
        shut = {link for link, count in self.counts.items() if count == 0}
        return {
            origin: path
            for origin, path in self.paths.items()
            if origin not in self.zero_guesses and not shut & set(path)
        }

    def level(self):
        """Returns where a route with no guess starts."""
        paths = self.open_paths().values()
        crossed = [link for path in paths for link in path if link in self.counts]
        if not any(self.margins.values()) or not crossed:
            return 1
        return float(sum(self.counts[link] for link in set(crossed)) / len(crossed))

    def has_room_for(self, origin):
        usable = self.paths_without(self.zero_guesses)
        return has_room(self.counts, usable, self.paths[origin], self.margins)


def check_flows(survey, output, status):
    rows = list(csv.DictReader(output.splitlines()))
    assert [row["origin"] for row in rows] == survey.origins
    flows = {}
    for row in rows:
        origin = row["origin"]
        if survey.counts.keys() & survey.paths[origin]:
            flows[origin] = Fraction(row["flow"])
            assert row["status"] == status and not row["flow"].startswith("-"), row
            assert flows[origin] == 0 or origin not in survey.zero_guesses, row
            if flows[origin] == 0:
                assert origin in survey.zero_guesses or not survey.has_room_for(origin), row
        else:
            assert (row["status"], row["flow"]) == ("uncounted", survey.guesses[origin] or ""), row
    for link, count in survey.counts.items():
        if status == "fitted" or count == 0:
            leeway = survey.margins[link] + TOLERANCE * count
            assert abs(survey.load(link, flows) - count) <= leeway, link
    return flows


def check_link_without_count(survey, flows, status, row):
    """`flows` has the routes that some counter sees. The others printed their guesses."""
    passes = [origin for origin, path in survey.paths.items() for at in path if at == row["link"]]
    guesses = [survey.guesses[origin] for origin in passes if origin not in flows]
    assert row["count"] == row["margin"] == row["difference"] == "", row
    assert row["status"] == (status if set(guesses) <= {"0"} else "uncounted"), row
    if None in guesses:
        assert row["load"] == "", row
    else:
        seen = sum(flows[origin] for origin in passes if origin in flows)
        assert float(row["load"]) == float(seen + sum(map(Fraction, guesses))), row


def check_links(survey, flows, status, summary):
    """Checks the table of links, and any link that the summary names."""
    result = run(survey.text, "--max-sweeps", MAX_SWEEPS, "--links")
    rows = list(csv.DictReader(result.stdout.splitlines()))
    assert result.stderr == summary
    assert [row["link"] for row in rows] == re.findall(r"link (\S+)", survey.text)
    shares = {}
    for row in rows:
        link = row["link"]
        if link not in survey.counts:
            check_link_without_count(survey, flows, status, row)
            continue
        count, margin, load = survey.counts[link], survey.margins[link], survey.load(link, flows)
        assert (float(row["count"]), float(row["load"])) == (float(count), float(load)), row
        assert abs(Fraction(row["margin"]) - margin) <= ROUNDING * margin, row
        assert abs(Fraction(row["difference"]) - (load - count)) <= ROUNDING * (load + count), row
        assert row["status"] == status
        if margin:
            shares[link] = float(abs(Fraction(row["difference"])) / Fraction(row["margin"]))
        if f"furthest off is link {link}," in summary:
            assert abs(load - count) > margin, row
    if status == "fitted" and shares:
        assert summary.splitlines()[1].startswith(f"Link {max(shares, key=shares.get)} uses")


def check_group(survey, conflict, is_slight):
    names, margins = conflict.names, survey.margins
    has_margins = any(margins[link] for link in names)
    assert conflict.wording == ("even at their margins" if has_margins else "the counts are")
    blamed = {origin for origin, _ in conflict.blamed_routes}
    assert blamed <= survey.zero_guesses
    assert all(destination == "d" for _, destination in conflict.blamed_routes)
    terms = zip(conflict.link_terms, conflict.count_terms, strict=True)
    for (weight, link), (shown_weight, count) in terms:
        assert weight == shown_weight, link
        if margins.get(link):
            edge = survey.counts[link] + (margins[link] if weight > 0 else -margins[link])
            assert abs(Fraction(count) - edge) <= ROUNDING * (survey.counts[link] + margins[link])
        else:
            assert float(count) == float(survey.counts.get(link, 0)), link

    # Wherever the evidence doesn't use the margin that was written, it says why.
    dropped = [link for link in names if survey.written_margins.get(link, 0) > margins[link]]
    notes = [line for line in conflict.lines if "margin is ignored" in line]
    assert notes == [f"  link {link} counted 0, so its margin is ignored" for link in dropped]
    assert notes == conflict.lines[3 : 3 + len(notes)]

    counts = {link: survey.counts[link] for link in names}
    check_evidence(conflict, survey.paths_without(blamed), counts, margins)

    usable = survey.paths_without(survey.zero_guesses if blamed else ())
    if is_slight:
        assert has_traffic(counts, usable, PLAINLY_OFF, margins)
    else:
        assert not has_traffic(counts, usable, TOLERANCE, margins)
        assert not has_spare_link(counts, usable, PLAINLY_OFF, margins)


def check_is_merely_slow(survey):
    """Checks that a guess of 0 for each route with no room wouldn't have brought a quick fit."""
    # The level is written out, since those guesses would change it.
    text = re.sub(" d +via", f" d guess {survey.level()} via", survey.text)
    for origin in survey.paths:
        if not survey.has_room_for(origin):
            text = re.sub(f"route {origin} d .*via", f"route {origin} d guess 0 via", text)
    assert run(text, "--max-sweeps", (MAX_SWEEPS - SWEEPS_BEFORE_SEARCH) // 2).returncode == 3


def check_missing_guesses(survey, result):
    """A guess is only filled in silently if it's 1, and so are all that it competes with."""
    seen = [origin for origin, path in survey.open_paths().items() if survey.counts.keys() & path]
    missing = [origin for origin in seen if not survey.guesses[origin]]
    is_plain = missing == seen and not any(survey.margins.values())
    said = re.findall(r"^(\d+) routes? ha\w+ no guess, and started at (.*)\.$", result.stderr, re.M)
    if not missing or is_plain or result.returncode == 1:
        assert "no guess" not in result.stderr
        return
    assert [int(count) for count, _ in said] == [len(missing)], result.stderr

    # The number is right if giving it as those routes' guess changes nothing.
    text = survey.text
    for origin in missing:
        text = re.sub(f"route {origin} d +via", f"route {origin} d guess {said[0][1]} via", text)
    again = run(text, "--max-sweeps", MAX_SWEEPS)
    assert again.stdout == result.stdout and "no guess" not in again.stderr


def check(survey):
    """Returns how the run ended."""
    result = run(survey.text, "--max-sweeps", MAX_SWEEPS)
    verdict = {0: "fitted", 1: "conflict", 3: "unfinished"}[result.returncode]
    if verdict == "conflict":
        assert result.stdout == ""
    else:
        flows = check_flows(survey, result.stdout, verdict)
        check_links(survey, flows, verdict, result.stderr)
    check_missing_guesses(survey, result)
    needs_advice = verdict == "unfinished" and any(survey.margins.values())
    assert ("widen the margins" in result.stderr) == needs_advice

    usable = survey.paths_without(survey.zero_guesses)
    short_of_edges = {link: margin * Fraction(99, 100) for link, margin in survey.margins.items()}
    if verdict == "unfinished" and has_traffic(survey.counts, usable, 0, short_of_edges):
        check_is_merely_slow(survey)

    conflicts = conflicts_in(result.stderr)
    assert conflicts or verdict != "conflict"
    for conflict in conflicts:
        check_group(survey, conflict, is_slight=verdict != "conflict")
    named = [link for conflict in conflicts for link in conflict.names]
    assert len(named) == len(set(named))
    assert "ounding defeated" not in result.stderr

    others = {link: count for link, count in survey.counts.items() if link not in named}
    assert has_traffic(others, usable, PLAINLY_OFF, survey.margins)
    return verdict


def check_surveys(count, has_margins):
    endings = collections.Counter()
    for seed in range(count):
        survey = Survey(seed, has_margins)
        try:
            endings[check(survey)] += 1
        except Exception:
            print(f"Survey {seed} failed:\n{survey.text}", file=sys.stderr)
            raise
    assert min(endings[verdict] for verdict in ["fitted", "conflict", "unfinished"]) > count / 10


check_surveys(SURVEYS, has_margins=False)
check_surveys(SURVEYS // 2, has_margins=True)
