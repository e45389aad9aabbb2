#!/usr/bin/env python3
"""Runs the built program, $PROGRAM, on large seasons, and checks its output by plain arithmetic.

The other tests run vector code a lane at a time, so only this one tries the real instructions.
"""
import collections
import csv
import datetime
import math
import os
import random
import subprocess

VERSIONS = "ABCDEFGH"
SPRING = datetime.date(2027, 3, 20)

Parent = collections.namedtuple("Parent", "first last blooms pollen_days genotype")


def write_csv(name, header, rows):
    with open(name, "w", newline="") as file:
        csv.writer(file).writerows([header, *rows])


def run(*arguments):
    command = [os.environ["PROGRAM"], *arguments, "."]
    return subprocess.run(command, check=True, stdout=subprocess.PIPE, text=True).stdout


class Season:
    """A random season, which is written to the working folder."""

    def __init__(self, parent_count, segment_count, largest_effect):
        rng = random.Random(parent_count + largest_effect)
        cells = [f"{left}/{right}" for left in VERSIONS for right in VERSIONS]
        self.effects = [
            {version: rng.randint(-largest_effect, largest_effect) for version in VERSIONS}
            for _ in range(segment_count)
        ]
        self.parents = {}
        for index in range(parent_count):
            first = SPRING + datetime.timedelta(rng.randrange(50))
            last = first + datetime.timedelta(rng.randrange(14))
            genotype = rng.choices(cells, k=segment_count)
            self.parents[f"P{index}"] = Parent(first, last, rng.randrange(6), rng.randrange(21), genotype)
        names = list(self.parents)
        self.marks = {tuple(rng.sample(names, 2)) for _ in range(20 * parent_count)}

        segments = [f"s{index}" for index in range(segment_count)]
        write_csv("parents.csv", ["parent", "first_flower", "last_flower", "blooms", "pollen_days"],
                  ([name, *parent[:4]] for name, parent in self.parents.items()))
        write_csv("genotypes.csv", ["parent", *segments],
                  ([name, *parent.genotype] for name, parent in self.parents.items()))
        write_csv("effects.csv", ["segment", "version", "color"],
                  ([segment, *effect] for segment, effects in zip(segments, self.effects)
                   for effect in effects.items()))
        write_csv("incompatible.csv", ["parent", "partner"], sorted(self.marks))

    def check_scores(self, a, b, printed):
        total = best = potential = variance_times_64 = 0
        for effects, cell_a, cell_b in zip(self.effects, self.parents[a].genotype, self.parents[b].genotype):
            from_a = [effects[version] for version in cell_a.split("/")]
            from_b = [effects[version] for version in cell_b.split("/")]
            seedlings = [x + y for x in from_a for y in from_b]
            total += sum(seedlings)
            variance_times_64 += sum((4 * value - sum(seedlings)) ** 2 for value in seedlings)
            best += max(seedlings)
            potential += 2 * max(from_a + from_b)
        spread_in_hundredths = (math.isqrt(625 * variance_times_64) + 1) // 2
        expected = [25 * total, spread_in_hundredths, best, potential]
        assert [int(score.replace(".", "")) for score in printed] == expected, (a, b, printed, expected)


def check_plan(season):
    _, crossing_list, calendar, _ = run("plan").split("\n\n")
    crosses = [line.split() for line in crossing_list.splitlines()[1:]]
    pollen = {row[2]: row for row in map(str.split, calendar.splitlines()[1:])}
    used = collections.Counter()
    for number, seed, donor, pollinate, *_ in crosses:
        collect_on, use_on = (datetime.date.fromisoformat(day) for day in (pollen[number][0], pollinate))
        assert (pollen[number][1], pollen[number][3]) == (donor, pollinate)
        assert (seed, donor) not in season.marks and (donor, seed) not in season.marks
        assert season.parents[donor].first <= collect_on <= season.parents[donor].last
        assert season.parents[seed].first <= use_on <= season.parents[seed].last
        assert 0 <= (use_on - collect_on).days <= season.parents[donor].pollen_days
        used.update([seed, donor])

    assert all(used[name] <= parent.blooms for name, parent in season.parents.items())
    assert len({frozenset(cross[1:3]) for cross in crosses}) == len(crosses) > len(season.parents)
    for cross in crosses[::50]:
        season.check_scores(cross[1], cross[2], cross[4:])


def check_pairs(season):
    rows = list(csv.reader(run("pairs").splitlines()))[1:]
    count = len(season.parents)
    assert len({frozenset(row[1:3]) for row in rows}) == len(rows) == count * (count - 1) // 2
    potentials = [int(row[6]) for row in rows]
    assert potentials == sorted(potentials, reverse=True)
    for row in rows:
        season.check_scores(row[1], row[2], row[3:7])


check_plan(Season(5000, 2000, 500))

# These give one long run in 16-bit lanes, short runs, and values that need wide lanes.
for largest_effect in (100, 30_000, 2**31 - 1):
    check_pairs(Season(70, 101, largest_effect))
