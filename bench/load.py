"""Times a build on a large breeding program's season: python3 bench/load.py tmp/tulip-cross

The seasons are written to tmp/ on the first run, which takes a few seconds.
"""
import datetime
import os
import random
import statistics
import subprocess
import sys
import time

SEGMENTS = [f"c{index // 167 + 1}_{index % 167 + 1}" for index in range(2000)]
SPRING = datetime.date(2027, 3, 25)

# Each has a count of parents, and says whether the season uses the optional columns.
LOADS = [
    (10_000, False, "plan --crosses 300"),
    (10_000, False, "plan --crosses 300 --rank-by upside"),
    (10_000, False, "plan"),
    (10_000, False, "plan --day-off saturday --day-off sunday"),
    (5_000, False, "pairs"),
    (10_000, True, "plan"),
    (10_000, True, "plan --per-parent 20"),
    (10_000, True, "plan --rank-by upside"),
]


def write_csv(path, header, rows):
    with open(path, "w") as file:
        file.writelines(",".join(map(str, row)) + "\n" for row in [header, *rows])


def write_season(folder, parent_count):
    rng = random.Random(parent_count)
    names = [f"Tulip {index:05}" for index in range(parent_count)]
    versions = [[f"h{number + 1}" for number in range(rng.randint(2, 6))] for _ in SEGMENTS]
    columns = [rng.choices([f"{a}/{b}" for a in some for b in some], k=parent_count) for some in versions]

    def parent(name):
        first = SPRING + datetime.timedelta(rng.randrange(45))
        return name, first, first + datetime.timedelta(rng.randint(7, 14)), rng.randint(0, 12), rng.randint(7, 28)

    os.makedirs(folder)
    write_csv(f"{folder}/parents.csv", ["parent", "first_flower", "last_flower", "blooms", "pollen_days"],
              map(parent, names))
    write_csv(f"{folder}/genotypes.csv", ["parent", *SEGMENTS], zip(names, *columns))
    write_csv(f"{folder}/effects.csv", ["segment", "version", "color", "height", "vigor", "vase_life"],
              ([segment, version, *(rng.randint(-100, 100) for _ in range(4))]
               for segment, some in zip(SEGMENTS, versions) for version in some))
    write_csv(f"{folder}/incompatible.csv", ["parent", "partner"],
              (rng.sample(names, 2) for _ in range(parent_count ** 2 // 2500)))


def add_column(path, name, cells):
    rng = random.Random(name)
    with open(path) as file:
        header, *rows = file.read().splitlines()
    write_csv(path, [header, name], ([row, rng.choice(cells)] for row in rows))


def add_roles(folder):
    add_column(f"{folder}/parents.csv", "pollen_per_bloom", ["", 0, 2, 6, 6, 12])
    add_column(f"{folder}/parents.csv", "sets_seed", ["yes"] * 6 + ["no"])
    add_column(f"{folder}/incompatible.csv", "one_way", ["yes", "no"])


def seconds(command):
    start = time.perf_counter()
    subprocess.run(command, check=True, stdout=subprocess.DEVNULL)
    return time.perf_counter() - start


def peak_megabytes(command):
    # GNU time starts the program, or its peak would include this script's own memory.
    report = subprocess.run(["time", "-f", "%M", *command], check=True, stdout=subprocess.DEVNULL,
                            stderr=subprocess.PIPE)
    return int(report.stderr) / 1024


for parent_count, has_roles, arguments in LOADS:
    folder = f"tmp/season-{parent_count}{'-roles' * has_roles}"
    if not os.path.exists(folder):
        write_season(folder, parent_count)
        if has_roles:
            add_roles(folder)
    command = [sys.argv[1], *arguments.split(), folder]
    times = [seconds(command) for _ in range(3)]
    while sum(times) < 1:
        times.append(seconds(command))
    print(f"{arguments + ', with roles' * has_roles:42}{1000 * statistics.median(times):7.1f} ms{peak_megabytes(command):6.0f} MB")
