#!/usr/bin/env python3
# Runs the built program on small and large charts, and checks its rules on the PNG's own pixels.
import os
import random
import re
import subprocess

from charts import (
    PATTERN_COUNT, check_pixels, check_rules, patches, printed_tiles, rule_options,
    scattered, write_grid,
)


def run(arguments, **settings):
    command = [os.environ["PROGRAM"], "grid.csv", "-o", "out.png", "--stats", *arguments]
    env = os.environ | settings
    done = subprocess.run(command, capture_output=True, text=True, check=True, env=env)
    pairs, micros = re.match(r"compared (\d+) pairs of tiles in (\d+) us", done.stderr).groups()
    with open("out.png", "rb") as file:
        return done.stdout, file.read(), int(pairs) / int(micros)


# Returns how many million pairs of tiles the program compared in a second.
def check(grid, orders, cell, zoom, max_dark=None):
    drawn = write_grid("grid.csv", grid)
    arguments = [f"--cell={cell}", f"--zoom={zoom}"] + rule_options(orders, max_dark)
    printed, file, speed = run(arguments)
    assert run(arguments)[:2] == (printed, file), "a second run gives the same picture"
    assert run(arguments, STET_CORES="1")[:2] == (printed, file), "and so does one core alone"

    tiles = printed_tiles(printed)
    assert set(tiles) == set(drawn)
    check_rules(tiles, orders, max_dark)
    check_pixels(file, grid, tiles, cell, zoom)
    return speed


random.seed(1)
labels = [f"c{i}" for i in range(PATTERN_COUNT)]
speeds = [
    check([["only"]], [], cell=11, zoom=1),
    check(scattered(labels[:9], 5), [labels[:4], labels[3:6]], cell=21, zoom=3),
    check(scattered(labels[:100], 20), [labels[:40], labels[40:90]], cell=16, zoom=2),
    # Every pattern is used, nearly every two labels touch, and the order is as long as can be.
    check(scattered(labels, 700), [labels[:63]], cell=12, zoom=1),
    # Half of the pairs touch, which is the most work for the search.
    check(scattered(labels, 245), [], cell=12, zoom=1),
    check(scattered(labels[:9], 5), [labels[:4]], cell=21, zoom=3, max_dark=12),
    # Every pattern that's light enough is used, and so is every darkness by the order.
    check(scattered(labels[:341], 141), [labels[:32]], cell=12, zoom=1, max_dark=32),
    # This is read in parts, and written as it's compressed.
    check(patches(labels[:120], 2000), [labels[:7]], cell=12, zoom=2),
]
assert max(speeds) > 2, "it compares millions of pairs a second"
