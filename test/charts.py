# Makes grids, reads tiles back from a legend or a picture, and checks the rules on them, for the
# scripts in this folder.
import random
import re
import struct
import zlib

PATTERN_COUNT = 590
MARGIN = 16


class Picture:
    def __init__(self, file, zoom):
        assert file[:8] == b"\x89PNG\r\n\x1a\n"
        at, chunks = 8, {}
        while at < len(file):
            (size,) = struct.unpack_from(">I", file, at)
            body = file[at + 4 : at + 8 + size]
            assert struct.unpack_from(">I", file, at + 8 + size) == (zlib.crc32(body),)
            chunks[body[:4]] = chunks.get(body[:4], b"") + body[4:]
            at += size + 12

        assert list(chunks) == [b"IHDR", b"IDAT", b"IEND"]
        width, height, *kind = struct.unpack(">IIBBBBB", chunks[b"IHDR"])
        assert kind == [1, 0, 0, 0, 0], "it has only black and white"
        self.lines = zlib.decompress(chunks[b"IDAT"])
        self.line_size = 1 + (width + 7) // 8
        assert len(self.lines) == self.line_size * height
        assert not any(self.lines[:: self.line_size])
        self.zoom, self.width, self.height = zoom, width // zoom, height // zoom

    def is_dark(self, x, y):
        x, y = x * self.zoom, y * self.zoom
        return not self.lines[y * self.line_size + 1 + x // 8] >> (7 - x % 8) & 1

    # Reads any 8 by 8 dots as a tile that's laid from the picture's corner.
    def tile_at(self, left, top):
        dots = [(x, y) for y in range(top, top + 8) for x in range(left, left + 8)]
        return sum(self.is_dark(x, y) << (63 - y % 8 * 8 - x % 8) for x, y in dots)

    # Finds each swatch by the top of its outline, a column at a time.
    def swatches(self, legend_left):
        for x in range(legend_left, self.width - 40, 8):
            for y in range(MARGIN, self.height - 24, 32):
                if all(self.is_dark(x + i, y - 2) for i in range(-2, 42)):
                    yield {self.tile_at(x + i, y + j) for i in (0, 13, 32) for j in (0, 16)}


def shifts(tile):
    rows = re.findall("." * 8, f"{tile:064b}")
    for right in range(8):
        moved = [row[right:] + row[:right] for row in rows]
        for down in range(8):
            yield int("".join(moved[down:] + moved[:down]), 2)


def dark_dots(tile):
    return bin(tile).count("1")


# Returns each label's tile, in the order of the legend.
def printed_tiles(legend):
    return {row[1]: int(row[2], 16) for row in map(str.split, legend.splitlines()[1:])}


def rule_options(orders, max_dark):
    limit = [f"--max-dark={max_dark}"] if max_dark else []
    return ["--order=" + ",".join(order) for order in orders] + limit


# The tiles are by label. Only a label in `may_be_darker` is let off the limit, if there is one.
def check_rules(tiles, orders, max_dark, may_be_darker=frozenset()):
    assert len({min(shifts(tile)) for tile in tiles.values()}) == len(tiles), "no shifted copies"
    for order in orders:
        dots = [dark_dots(tiles[label]) for label in order]
        assert dots == sorted(set(dots)), "each step is darker"

    if max_dark:
        darker = {label for label, tile in tiles.items() if dark_dots(tile) > max_dark}
        assert darker <= may_be_darker, "no tile that's new or drawn is too dark"


# The tiles are by label, in the order of the legend.
def check_pixels(file, grid, tiles, cell, zoom):
    picture = Picture(file, zoom)
    legend_left = (len(grid[0]) * cell + 2 * MARGIN + 7) // 8 * 8
    assert list(picture.swatches(legend_left)) == [{tile} for tile in tiles.values()]
    for _ in range(5000):
        x, y = random.randrange(len(grid[0])), random.randrange(len(grid))
        drawn = picture.tile_at(MARGIN + x * cell + 2, MARGIN + y * cell + 2)
        assert drawn == tiles.get(grid[y][x], 0), "a cell has its label's tile"


# Returns the grid's labels, in the order that they first appear.
def write_grid(name, grid):
    with open(name, "w") as file:
        file.writelines(",".join(row) + "\n" for row in grid)
    return list(dict.fromkeys(label for row in grid for label in row if label != "."))


def scattered(labels, side):
    cells = labels + random.choices(labels + ["."], k=side * side - len(labels))
    random.shuffle(cells)
    return [cells[at : at + side] for at in range(0, len(cells), side)]


# Patches about 30 cells across, with ragged sides.
def patches(labels, side):
    grid = []
    for y in range(side):
        if y % 30 == 0:
            band = random.choices(labels, k=side // 20 + 1)
        grid.append([label for label in band for _ in range(random.randint(28, 32))][:side])
    return grid
