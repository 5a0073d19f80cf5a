#!/usr/bin/env python3
# Runs the built program on series of charts, and checks the key's rules on the files that it leaves.
import csv
import os
import random
import subprocess

from charts import (
    PATTERN_COUNT, check_pixels, check_rules, dark_dots, patches, printed_tiles, rule_options,
    scattered, write_grid,
)


def read_key(name):
    if not os.path.exists(name):
        return {}
    with open(name) as file:
        return {row["label"]: int(row["tile"], 16) for row in csv.DictReader(file)}


def command(grid, key):
    return [os.environ["PROGRAM"], grid, "-o", f"{grid}.png", "--key", key, "--cell=12", "--zoom=1"]


def check(key, grid, others=(), orders=(), max_dark=None):
    drawn = write_grid("grid.csv", grid)
    labels = list(drawn)
    arguments = command("grid.csv", key) + [f"--seed={random.randrange(100)}"]
    arguments += rule_options(orders, max_dark)
    for i, other in enumerate(others):
        labels += write_grid(f"other{i}.csv", other)
        arguments.append(f"--with=other{i}.csv")

    def run():
        legend = subprocess.run(arguments, stdout=subprocess.PIPE, text=True, check=True).stdout
        with open("grid.csv.png", "rb") as file:
            return legend, file.read(), os.stat(key).st_ino, os.stat(key).st_mtime_ns

    before = read_key(key)
    legend, file, *saved = run()
    assert run() == (legend, file, *saved), "a repeat gives the same picture, and leaves the key"

    after = read_key(key)
    ordered = [label for order in orders for label in order]
    assert list(after.items())[: len(before)] == list(before.items()), "old rows stay as they were"
    assert list(after) == list(dict.fromkeys([*before, *ordered, *labels]))
    check_rules(after, orders, max_dark, may_be_darker=set(before) - set(drawn))

    tiles = {label: after[label] for label in [*ordered, *after] if label in drawn}
    assert list(printed_tiles(legend).items()) == list(tiles.items())
    check_pixels(file, grid, tiles, cell=12, zoom=1)


random.seed(1)
labels = [f"c{i}" for i in range(PATTERN_COUNT)]

# A key grows until it has every pattern, and an order gains labels between its kept ones.
check("key.csv", scattered(labels[:5], 4), [scattered(labels[3:9], 5)], [labels[0:9:2]])
check("key.csv", scattered(labels[4:30], 9), [], [[labels[0], labels[20], labels[21], labels[2]]])
check("key.csv", patches(labels[:120], 1000), [scattered(labels[100:585], 60), patches(labels[:9], 99)])
check("key.csv", scattered(labels[300:], 40), [scattered(labels, 245)])
check("key.csv", [[labels[8], labels[0]]], [], [labels[0:9:2]])

# The longest order is drawn a part at a time.
check("long.csv", [labels[:63:9]], [[labels[:63]]], [labels[:63]])
check("long.csv", [labels[30:70]], [], [labels[:63]])

# A key that began with no limit is used with one, until it has every pattern that's light enough.
check("light.csv", scattered(labels[:40], 9))
light = [label for label, tile in read_key("light.csv").items() if dark_dots(tile) <= 32]
assert 0 < len(light) < 40
new = labels[40 : 40 + 341 - len(light)]
check("light.csv", scattered(light + new[:9], 9), [scattered(labels[:60], 20)], [new[:7]], max_dark=32)
check("light.csv", scattered(light + new, 40), max_dark=32)

# Of many runs at once, each has its tiles in the key or else has saved nothing.
for i in range(12):
    write_grid(f"{i}.csv", [["shared", f"own{i}"]])
pipes = {"stdout": subprocess.PIPE, "stderr": subprocess.PIPE, "text": True}
runs = [subprocess.Popen(command(f"{i}.csv", "busy.csv"), **pipes) for i in range(12)]
outputs = [run.communicate() for run in runs]
key = read_key("busy.csv")
assert key, "one of them gets through"
for i, (run, (legend, error)) in enumerate(zip(runs, outputs)):
    if run.returncode == 0:
        assert printed_tiles(legend) == {label: key[label] for label in ["shared", f"own{i}"]}
    else:
        assert run.returncode == 2 and "the key changed" in error, error
        assert f"own{i}" not in key and not os.path.exists(f"{i}.csv.png")
