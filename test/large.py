#!/usr/bin/env python3
"""Runs the built program, $PROGRAM, on large seasons, and checks its output by plain arithmetic.

The other tests run vector code a lane at a time, so only this one tries the real instructions.
"""
import collections
import csv
import datetime
import itertools
import math
import os
import random
import subprocess
import time

VERSIONS = "ABCDEFGH"
SPRING = datetime.date(2027, 3, 20)
WEEK = ["monday", "tuesday", "wednesday", "thursday", "friday", "saturday", "sunday"]
WEEKENDS_AND_EASTER = ["saturday", "sunday", "2027-03-26", "2027-03-29"]
PARENT_COLUMNS = ["parent", "first_flower", "last_flower", "blooms", "pollen_days"]

Parent = collections.namedtuple("Parent", "first last blooms pollen_days genotype")


def write_csv(name, header, rows):
    with open(name, "w", newline="") as file:
        csv.writer(file).writerows([header, *rows])


def command(*arguments):
    return [os.environ["PROGRAM"], *arguments, "."]


def run(*arguments):
    return subprocess.run(command(*arguments), check=True, stdout=subprocess.PIPE, text=True).stdout


class Season:
    """A random season, which is written to the working folder."""

    def __init__(self, parent_count, segment_count, largest_effect, families=0):
        rng = random.Random(parent_count + largest_effect)
        cells = [f"{left}/{right}" for left in VERSIONS for right in VERSIONS]
        self.effects = [
            {version: rng.randint(-largest_effect, largest_effect) for version in VERSIONS}
            for _ in range(segment_count)
        ]
        self.parents = {}
        for index in range(parent_count):
            first = SPRING + datetime.timedelta(rng.randrange(50))
            last = first + datetime.timedelta(rng.randrange(14))
            genotype = rng.choices(cells, k=segment_count)
            if index >= families > 0:
                founder = self.parents[f"P{rng.randrange(families)}"].genotype
                genotype = [own if rng.random() < 0.1 else cell for own, cell in zip(genotype, founder)]
            self.parents[f"P{index}"] = Parent(first, last, rng.randrange(6), rng.randrange(21), genotype)
        names = list(self.parents)
        self.marks = {tuple(rng.sample(names, 2)) for _ in range(20 * parent_count)}
        self.pollen_per_bloom, self.seedless, self.one_way = {}, set(), set()
        self.days_off = []

        segments = [f"s{index}" for index in range(segment_count)]
        write_csv("parents.csv", PARENT_COLUMNS,
                  ([name, *parent[:4]] for name, parent in self.parents.items()))
        write_csv("genotypes.csv", ["parent", *segments],
                  ([name, *parent.genotype] for name, parent in self.parents.items()))
        write_csv("effects.csv", ["segment", "version", "color"],
                  ([segment, *effect] for segment, effects in zip(segments, self.effects)
                   for effect in effects.items()))
        write_csv("incompatible.csv", ["parent", "partner"], sorted(self.marks))

    def give_roles(self, pollen_choices, seedless_share):
        """Adds the optional columns. Half of the marks become one-way."""
        rng = random.Random(len(self.parents))
        self.pollen_per_bloom = {name: rng.choice(pollen_choices) for name in self.parents}
        self.seedless = {name for name in self.parents if rng.random() < seedless_share}
        self.one_way = {mark for mark in sorted(self.marks) if rng.random() < 0.5}
        write_csv("parents.csv", [*PARENT_COLUMNS, "pollen_per_bloom", "sets_seed"],
                  ([name, *parent[:4], self.pollen_per_bloom[name], "no" if name in self.seedless else ""]
                   for name, parent in self.parents.items()))
        write_csv("incompatible.csv", ["parent", "partner", "one_way"],
                  ([*mark, "yes" if mark in self.one_way else "no"] for mark in sorted(self.marks)))

    def is_marked(self, seed, donor):
        return (seed, donor) in self.marks or ((donor, seed) in self.marks and (donor, seed) not in self.one_way)

    def allows(self, seed, donor):
        return seed not in self.seedless and self.pollen_per_bloom.get(donor) != 0 and not self.is_marked(seed, donor)

    def has_enough(self, name, borne, sired):
        blooms, each = self.parents[name].blooms, self.pollen_per_bloom.get(name)
        return borne + sired <= blooms if each is None else borne <= blooms and sired <= blooms * each

    def timely_ways(self, a, b):
        """Yields each seed parent and donor that the dates allow, with the usual way first."""
        late, early = (b, a) if self.parents[b].first > self.parents[a].first else (a, b)
        wait = (self.parents[late].first - self.parents[early].last).days
        if wait <= self.parents[early].pollen_days:
            yield late, early
        if wait <= 0:
            yield early, late

    def working_days(self, name):
        first, last, *_ = self.parents[name]
        days = (first + datetime.timedelta(n) for n in range((last - first).days + 1))
        return [day for day in days if str(day) not in self.days_off and WEEK[day.weekday()] not in self.days_off]

    def dates(self, seed, donor):
        """Returns the days to collect and to pollinate, or None if no working days will do."""
        life, latest_first = self.parents[donor].pollen_days, self.working_days(donor)[::-1]
        return next(((collect, use) for use in self.working_days(seed) for collect in latest_first
                     if 0 <= (use - collect).days <= life), None)

    def status(self, a, b):
        ways = list(self.timely_ways(a, b))
        if self.is_marked(a, b) and self.is_marked(b, a):
            return "incompatible"
        if not ways:
            return "pollen expires"
        if self.parents[a].blooms == 0 or self.parents[b].blooms == 0:
            return "no blooms"
        return "possible" if any(self.allows(*way) for way in ways) else "neither way"

    def check_scores(self, a, b, printed):
        total = best = potential = variance_times_64 = 0
        for effects, cell_a, cell_b in zip(self.effects, self.parents[a].genotype, self.parents[b].genotype):
            from_a = [effects[version] for version in cell_a.split("/")]
            from_b = [effects[version] for version in cell_b.split("/")]
            seedlings = [x + y for x in from_a for y in from_b]
            total += sum(seedlings)
            variance_times_64 += sum((4 * value - sum(seedlings)) ** 2 for value in seedlings)
            best += max(seedlings)
            potential += 2 * max(from_a + from_b)
        spread_in_hundredths = (math.isqrt(625 * variance_times_64) + 1) // 2
        expected = [25 * total, spread_in_hundredths, best, potential]
        assert [int(score.replace(".", "")) for score in printed] == expected, (a, b, printed, expected)

    def check_lead(self, parent, partner, printed):
        found = []
        for index, effects in enumerate(self.effects):
            own, other = (max(self.parents[name].genotype[index].split("/"), key=effects.get)
                          for name in (parent, partner))
            if effects[own] > effects[other]:
                found.append((effects[own] - effects[other], index, own))
        found.sort(key=lambda advantage: -advantage[0])
        named = ", ".join(f"s{index} ({version}) +{margin}" for margin, index, version in found[:5])
        expected = (f"   {parent} is better by {sum(margin for margin, *_ in found)} "
                    f"at {len(found)} segments: {named}, and {len(found) - 5} more")
        assert printed == expected, (printed, expected)


def crosses_in(plan):
    return [line.split() for line in plan.split("\n\n")[1].splitlines()[1:]]


def plan_options(season, cap):
    return [f"--day-off={day}" for day in season.days_off] + ([] if cap is None else ["--per-parent", str(cap)])


def check_plan(season, cap=None):
    start = time.monotonic()
    plan = run("plan", *plan_options(season, cap))

    # It takes a second or two. This leaves room for a slow, busy machine.
    assert time.monotonic() - start < 20
    _, _, calendar, complements = plan.split("\n\n")
    crosses = crosses_in(plan)
    pollen = {row[2]: row for row in map(str.split, calendar.splitlines()[1:])}
    borne, sired = collections.Counter(), collections.Counter()
    for number, seed, donor, pollinate, *_ in crosses:
        collect_on, use_on = (datetime.date.fromisoformat(day) for day in (pollen[number][0], pollinate))
        assert (pollen[number][1], pollen[number][3]) == (donor, pollinate)
        assert season.allows(seed, donor)
        assert season.parents[donor].first <= collect_on <= season.parents[donor].last
        assert season.parents[seed].first <= use_on <= season.parents[seed].last
        assert 0 <= (use_on - collect_on).days <= season.parents[donor].pollen_days
        assert (collect_on, use_on) == season.dates(seed, donor)
        borne[seed] += 1
        sired[donor] += 1

    assert all(season.has_enough(name, borne[name], sired[name]) for name in season.parents)
    assert cap is None or max((borne + sired).values()) == cap
    assert len({frozenset(cross[1:3]) for cross in crosses}) == len(crosses) > len(season.parents)
    leads = complements.splitlines()
    for number, seed, donor, _, *scores in crosses[::50]:
        season.check_scores(seed, donor, scores)
        season.check_lead(seed, donor, leads[3 * int(number) - 1])
        season.check_lead(donor, seed, leads[3 * int(number)])


def going_down(season, rows, cap):
    """Yields the seed parent and donor of each cross that a plan should take from those rows of `pairs`."""
    borne, sired = (dict.fromkeys(season.parents, 0) for _ in range(2))
    spent = set()
    for _, a, b, *_, status in rows:
        if status != "possible" or a in spent or b in spent:
            continue
        for seed, donor in season.timely_ways(a, b):
            if (season.has_enough(seed, borne[seed] + 1, sired[seed])
                    and season.has_enough(donor, borne[donor], sired[donor] + 1) and season.allows(seed, donor)
                    and season.dates(seed, donor)):
                borne[seed] += 1
                sired[donor] += 1
                spent.update(name for name in (a, b) if borne[name] + sired[name] == cap
                             or not (season.has_enough(name, borne[name] + 1, sired[name])
                                     or season.has_enough(name, borne[name], sired[name] + 1)))
                yield seed, donor
                break


def check_no_pair_is_missed(season, criterion, limit=None, cap=None):
    """`plan` looks at few pairs, and `pairs` ranks them all, by other code."""
    with subprocess.Popen(command("pairs", "--rank-by", criterion), stdout=subprocess.PIPE, text=True) as pairs:
        expected = list(itertools.islice(going_down(season, csv.reader(pairs.stdout), cap), limit))

    # With a limit, the table's reader stops early.
    assert pairs.returncode == (141 if limit else 0)
    plan = run("plan", "--rank-by", criterion, *(["--crosses", str(limit)] if limit else []),
               *plan_options(season, cap))
    assert [tuple(cross[1:3]) for cross in crosses_in(plan)] == expected


def check_pairs(season):
    rows = list(csv.reader(run("pairs").splitlines()))[1:]
    count = len(season.parents)
    assert len({frozenset(row[1:3]) for row in rows}) == len(rows) == count * (count - 1) // 2
    potentials = [int(row[6]) for row in rows]
    assert potentials == sorted(potentials, reverse=True)
    for row in rows:
        season.check_scores(row[1], row[2], row[3:7])
        assert row[7] == season.status(row[1], row[2]), row


largest = Season(10_000, 2000, 500)
check_plan(largest)
for criterion in ("potential", "upside"):
    check_no_pair_is_missed(largest, criterion, 300)

# Most parents are left with pollen that nobody needs.
largest.give_roles([None, 0, 2, 6, 6, 1000], 0.15)
check_plan(largest)
check_plan(largest, cap=20)
check_no_pair_is_missed(largest, "potential", 300, cap=20)

largest.days_off = WEEKENDS_AND_EASTER
check_plan(largest)
check_no_pair_is_missed(largest, "potential", 300)

middling = Season(1000, 400, 500)
for criterion in ("potential", "best", "upside", "expected"):
    check_no_pair_is_missed(middling, criterion)

middling.give_roles([None, 0, 2, 6, 6, 1000], 0.15)
for criterion, cap in (("potential", None), ("upside", None), ("best", 7)):
    check_no_pair_is_missed(middling, criterion, cap=cap)

middling.days_off = WEEKENDS_AND_EASTER
for criterion in ("potential", "upside"):
    check_no_pair_is_missed(middling, criterion)

# In a few families, the search's guesses at each parent's partners are often wrong.
related = Season(2500, 1000, 500, families=7)
check_no_pair_is_missed(related, "potential")
check_no_pair_is_missed(related, "potential", 200)

# With a few segments most pairs tie, and many floors are lowered while those wait.
check_no_pair_is_missed(Season(2000, 2, 500), "potential")

# In turn, a step between versions fits in a byte, a height only just fits in a 16-bit lane, a step
# takes several bytes, and values are too far apart for counting bits.
for largest_effect in (100, 8000, 30_000, 2**31 - 1):
    check_pairs(Season(70, 101, largest_effect))

small = Season(70, 101, 500)
small.give_roles([None, 0, 6], 0.3)
check_pairs(small)
