#!/usr/bin/env python3
# Runs the built program on small and large charts, and checks its rules on the PNG's own pixels.
import os
import random
import re
import struct
import subprocess
import zlib

PATTERN_COUNT = 590
MARGIN = 16


class Picture:
    def __init__(self, file, zoom):
        assert file[:8] == b"\x89PNG\r\n\x1a\n"
        at, chunks = 8, {}
        while at < len(file):
            (size,) = struct.unpack_from(">I", file, at)
            body = file[at + 4 : at + 8 + size]
            assert struct.unpack_from(">I", file, at + 8 + size) == (zlib.crc32(body),)
            chunks[body[:4]] = chunks.get(body[:4], b"") + body[4:]
            at += size + 12

        assert list(chunks) == [b"IHDR", b"IDAT", b"IEND"]
        width, height, *kind = struct.unpack(">IIBBBBB", chunks[b"IHDR"])
        assert kind == [1, 0, 0, 0, 0], "it has only black and white"
        self.lines = zlib.decompress(chunks[b"IDAT"])
        self.line_size = 1 + (width + 7) // 8
        assert len(self.lines) == self.line_size * height
        assert not any(self.lines[:: self.line_size])
        self.zoom, self.width, self.height = zoom, width // zoom, height // zoom

    def is_dark(self, x, y):
        x, y = x * self.zoom, y * self.zoom
        return not self.lines[y * self.line_size + 1 + x // 8] >> (7 - x % 8) & 1

    # Reads any 8 by 8 dots as a tile that's laid from the picture's corner.
    def tile_at(self, left, top):
        dots = [(x, y) for y in range(top, top + 8) for x in range(left, left + 8)]
        return sum(self.is_dark(x, y) << (63 - y % 8 * 8 - x % 8) for x, y in dots)

    # Finds each swatch by the top of its outline, a column at a time.
    def swatches(self, legend_left):
        for x in range(legend_left, self.width - 40, 8):
            for y in range(MARGIN, self.height - 24, 32):
                if all(self.is_dark(x + i, y - 2) for i in range(-2, 42)):
                    yield {self.tile_at(x + i, y + j) for i in (0, 13, 32) for j in (0, 16)}


def shifts(tile):
    rows = re.findall("." * 8, f"{tile:064b}")
    for right in range(8):
        moved = [row[right:] + row[:right] for row in rows]
        for down in range(8):
            yield int("".join(moved[down:] + moved[:down]), 2)


def run(arguments, **settings):
    command = [os.environ["PROGRAM"], "grid.csv", "-o", "out.png", "--stats", *arguments]
    env = os.environ | settings
    done = subprocess.run(command, capture_output=True, text=True, check=True, env=env)
    pairs, micros = re.match(r"compared (\d+) pairs of tiles in (\d+) us", done.stderr).groups()
    with open("out.png", "rb") as file:
        return done.stdout, file.read(), int(pairs) / int(micros)


# Returns how many million pairs of tiles the program compared in a second.
def check(grid, orders, cell, zoom):
    with open("grid.csv", "w") as file:
        file.writelines(",".join(row) + "\n" for row in grid)
    arguments = [f"--cell={cell}", f"--zoom={zoom}"] + ["--order=" + ",".join(o) for o in orders]
    printed, file, speed = run(arguments)
    assert run(arguments)[:2] == (printed, file), "a second run gives the same picture"
    assert run(arguments, STET_CORES="1")[:2] == (printed, file), "and so does one core alone"

    tiles = {row[1]: int(row[2], 16) for row in map(str.split, printed.splitlines()[1:])}
    assert set(tiles) == {label for row in grid for label in row} - {"."}
    assert len({min(shifts(tile)) for tile in tiles.values()}) == len(tiles), "no shifted copies"
    for order in orders:
        dots = [bin(tiles[label]).count("1") for label in order]
        assert dots == sorted(set(dots)), "each step is darker"

    picture = Picture(file, zoom)
    legend_left = (len(grid[0]) * cell + 2 * MARGIN + 7) // 8 * 8
    assert list(picture.swatches(legend_left)) == [{tile} for tile in tiles.values()]
    for _ in range(5000):
        x, y = random.randrange(len(grid[0])), random.randrange(len(grid))
        drawn = picture.tile_at(MARGIN + x * cell + 2, MARGIN + y * cell + 2)
        assert drawn == tiles.get(grid[y][x], 0), "a cell has its label's tile"
    return speed


def scattered(labels, side):
    cells = labels + random.choices(labels + ["."], k=side * side - len(labels))
    random.shuffle(cells)
    return [cells[at : at + side] for at in range(0, len(cells), side)]


# Patches about 30 cells across, with ragged sides.
def patches(labels, side):
    grid = []
    for y in range(side):
        if y % 30 == 0:
            band = random.choices(labels, k=side // 20 + 1)
        grid.append([label for label in band for _ in range(random.randint(28, 32))][:side])
    return grid


random.seed(1)
labels = [f"c{i}" for i in range(PATTERN_COUNT)]
speeds = [
    check([["only"]], [], cell=11, zoom=1),
    check(scattered(labels[:9], 5), [labels[:4], labels[3:6]], cell=21, zoom=3),
    check(scattered(labels[:100], 20), [labels[:40], labels[40:90]], cell=16, zoom=2),
    # Every pattern is used, nearly every two labels touch, and the order is as long as can be.
    check(scattered(labels, 700), [labels[:63]], cell=12, zoom=1),
    # Half of the pairs touch, which is the most work for the search.
    check(scattered(labels, 245), [], cell=12, zoom=1),
    # This is read in parts, and written as it's compressed.
    check(patches(labels[:120], 2000), [labels[:7]], cell=12, zoom=2),
]
assert max(speeds) > 2, "it compares millions of pairs a second"
