# Writes 60 charts for timing into a folder, each as NAME.csv with its options in NAME.args.
#
#     python3 slow/atlas.py FOLDER
import os
import random
import sys

COVERS = "forest meadow tundra swamp desert urban crops water scrub glacier".split()


def stacked_bars(width, height, labels):
    columns = []
    while len(columns) < width:
        sizes = [random.randint(1, height // len(labels)) for _ in labels]
        bar = [label for label, size in zip(labels, sizes) for _ in range(size)]
        columns += [["."] * (height - len(bar)) + bar[::-1]] * 3 + [["."] * height]
    return list(zip(*columns[:width]))


def heat_map(width, height, labels):
    peaks = [(random.uniform(0, width), random.uniform(0, height)) for _ in range(4)]
    cells = [(x, y) for y in range(height) for x in range(width)]
    cells.sort(key=lambda c: min(abs(complex(*c) - complex(*p)) for p in peaks) + random.gauss(0, 1))
    grid = [[None] * width for _ in range(height)]
    for rank, (x, y) in enumerate(cells):
        grid[y][x] = labels[rank * len(labels) // len(cells)]
    return grid


# Each patch grows from a point, a cell at a time and at random, until the patches meet.
def ragged_patches(width, height, patch_labels):
    cells = [None] * (width * height)
    frontier = list(zip(random.sample(range(len(cells)), len(patch_labels)), patch_labels))
    while frontier:
        pick = random.randrange(len(frontier))
        frontier[pick], frontier[-1] = frontier[-1], frontier[pick]
        at, label = frontier.pop()
        if cells[at] is None:
            cells[at] = label
            sides = [at - width, at + width] + [at - 1] * (at % width > 0)
            sides += [at + 1] * (at % width < width - 1)
            frontier += [(to, label) for to in sides if 0 <= to < len(cells) and not cells[to]]
    return [cells[at : at + width] for at in range(0, len(cells), width)]


def write(name, grid, order):
    path = os.path.join(sys.argv[1], name)
    with open(path + ".csv", "w") as file:
        file.writelines(",".join(row) + "\n" for row in grid)
    with open(path + ".args", "w") as file:
        file.write("--order " + ",".join(order) if order else "")


random.seed(1)
os.makedirs(sys.argv[1], exist_ok=True)
for i in range(40):
    labels = [f"{COVERS[n % 10]}{n}" for n in range(5 + i // 4 * 7 // 9)]
    draw = heat_map if i % 2 else stacked_bars
    grid = draw(random.randint(20, 60), random.randint(20, 60), labels)
    write(f"small{i:02}", grid, labels if i % 4 < 2 else [])

for i in range(16):
    labels = [f"D{n}" for n in range(50 + i * 200 // 15)]
    grid = ragged_patches(random.randint(200, 500), random.randint(200, 500), labels)
    write(f"district{i:02}", grid, [])

for i, count in enumerate([40, 66, 93, 120]):
    labels = [f"{COVERS[n % 10][:5]}{n // 10:02}" for n in range(count)]
    grid = ragged_patches(2000, 2000, labels + random.choices(labels, k=5000 - count))
    write(f"cover{i}", grid, labels[:7])
