#!/usr/bin/env python3
"""Checks the built program on tangled, slanted polygons, with geometry that shares no code with it.

The plane is cut into slabs at every corner and crossing, and each slab into trapezoids. All that
matters is the same throughout a trapezoid, so testing each one's middle is exact.
"""
import itertools
import json
import math
import os
import random
import subprocess
import sys
from collections import Counter, namedtuple
from fractions import Fraction

Cell = namedtuple("Cell", "middle area bottom top")


def edges(ring):
    return zip(ring, ring[1:] + ring[:1])


def x_at(edge, y):
    (x0, y0), (x1, y1) = edge
    return x0 + (x1 - x0) * (y - y0) / (y1 - y0)


def spans(edge, y):
    return (edge[0][1] < y) != (edge[1][1] < y)


def winding(ring, point):
    x, y = point
    return sum(1 if e[0][1] < y else -1 for e in edges(ring) if spans(e, y) and x_at(e, y) > x)


def cut_into_slabs(rings):
    walls = [e for ring in rings for e in edges(ring) if e[0][1] != e[1][1]]
    heights = {y for ring in rings for _, y in ring}
    for a, b in itertools.combinations(walls, 2):
        at_0, at_1 = x_at(a, 0) - x_at(b, 0), x_at(a, 1) - x_at(b, 1)
        if at_0 != at_1 and spans(a, y := at_0 / (at_0 - at_1)) and spans(b, y):
            heights.add(y)

    for low, high in itertools.pairwise(sorted(heights)):
        y = (low + high) / 2
        sides = sorted({(x_at(e, low), x_at(e, high)) for e in walls if spans(e, y)})
        yield [
            Cell(((a + b + c + d) / 4, y), (c - a + d - b) * (high - low) / 2, (a, c), (b, d))
            for (a, b), (c, d) in itertools.pairwise(sides)
        ]


def number_pieces(slabs, solid):
    """Maps each solid cell to its piece, counting from the bottom left."""
    neighbors = {cell: [] for slab in slabs for cell in slab if cell in solid}
    pairs = [pair for slab in slabs for pair in itertools.pairwise(slab)]
    for below, above in itertools.pairwise(slabs):
        for a, b in itertools.product(below, above):
            if max(a.top[0], b.bottom[0]) < min(a.top[1], b.bottom[1]):
                pairs.append((a, b))
    for a, b in pairs:
        if a in solid and b in solid:
            neighbors[a].append(b)
            neighbors[b].append(a)

    pieces, numbers = {}, itertools.count()
    for start in neighbors:
        if start not in pieces:
            number, waiting = next(numbers), [start]
            while waiting:
                if (cell := waiting.pop()) not in pieces:
                    pieces[cell] = number
                    waiting += neighbors[cell]
    return pieces


def check(job, plan, direction):
    """Checks the plan, with the stencil turned so that bridges in this direction are level."""

    def read(ring):
        points = [(Fraction(x), Fraction(y)) for x, y in ring]
        return points if direction == "horizontal" else [(y, x) for x, y in reversed(points)]

    def inside(ring):
        points = read(ring)
        return {cell for cell in cells if winding(points, cell.middle)}

    def fill(shapes):
        return set().union(*(inside(s["outline"]).difference(*map(inside, s["holes"])) for s in shapes))

    def area(some):
        return sum(cell.area for cell in some)

    far = 10**8
    rings = [[(-far, -far), (far, -far), (far, far), (-far, far)], *plan["outlines"]]
    for shape in job["openings"] + job["protected"] + plan["bridges"]:
        rings += [shape["outline"], *shape.get("holes", [])]
    slabs = list(cut_into_slabs([read(ring) for ring in rings]))
    cells = {cell for slab in slabs for cell in slab}
    opened, protected = fill(job["openings"]), fill(job["protected"])
    pieces = number_pieces(slabs, cells - opened)

    # Turning the stencil renumbers its pieces, so they're told apart by area. The frame has none.
    areas = [None] + [area(c for c in pieces if pieces[c] == n + 1) for n in range(max(pieces.values()))]
    reported = [None] + [Fraction(island["area"]) for island in plan["islands"]]
    assert Counter(areas) == Counter(reported), "wrong islands"

    added = set()
    for bridge in plan["bridges"]:
        covered = inside(bridge["outline"])
        added |= covered
        assert covered <= opened - protected, "a bridge covers material or a detail"
        if bridge["direction"] != direction:
            continue
        heights = [y for _, y in read(bridge["outline"])]
        assert max(heights) - min(heights) == job["bridge_width"], "wrong width"
        length = 0
        for slab in slabs:
            if min(heights) < slab[0].middle[1] < max(heights):
                run = [i for i, cell in enumerate(slab) if cell in covered]
                assert run == list(range(run[0], run[-1] + 1)), "a bridge is broken"
                ends = {areas[pieces[slab[i]]] for i in (run[0] - 1, run[-1] + 1)}
                assert ends == {reported[bridge["island"]], reported[bridge["to"]]}, "wrong ends"
                first, last = slab[run[0]], slab[run[-1]]
                length = max(length, last.top[1] - first.top[0], last.bottom[1] - first.bottom[0])
        assert bridge["length"] == math.ceil(length), "wrong length"

    outlines, still_open = [read(ring) for ring in plan["outlines"]], opened - added
    for cell in cells:
        assert sum(winding(r, cell.middle) for r in outlines) == (cell in still_open), "wrong outlines"
    for name, expected in ("before", opened), ("after", still_open), ("lost", added):
        assert Fraction(plan["open_area"][name]) == area(expected), "wrong area"


def random_job(rng):
    """A small grid makes edges touch and overlap. The largest one strains the arithmetic."""
    reach = rng.choice([3, 6, 10**7])

    def tangle(corners):
        while True:
            ring = [[rng.randint(-reach, reach) for _ in "xy"] for _ in range(corners)]
            if sum(x0 * y1 - x1 * y0 for (x0, y0), (x1, y1) in edges(ring)):
                return ring

    openings = [{"outline": tangle(rng.randint(3, 5)), "holes": []} for _ in range(rng.randint(0, 3))]
    if len(openings) < 3:
        square = [[-reach, -reach], [reach, -reach], [reach, reach], [-reach, reach]]
        openings.append({"outline": square, "holes": [tangle(4), tangle(3)]})
    return {
        "bridge_width": rng.randint(1, max(reach // 5, 2)),
        "large_island_area": reach**2 // 9,
        "openings": openings,
        "protected": [{"outline": tangle(3), "holes": []} for _ in range(rng.randint(0, 1))],
    }


def main(job_count):
    bridge_count = 0
    for seed in range(job_count):
        job = random_job(random.Random(seed))
        print(json.dumps(job))
        command = [os.environ["PROGRAM"], "--format", "json"]
        run = subprocess.run(command, input=json.dumps(job), capture_output=True, text=True)
        assert run.stdout, run.stderr
        plan = json.loads(run.stdout)
        assert run.returncode == any(island["status"] == "unsupported" for island in plan["islands"])
        check(job, plan, "horizontal")
        check(job, plan, "vertical")
        bridge_count += len(plan["bridges"])
    assert bridge_count >= job_count, "the jobs are too plain to show much"


main(int(sys.argv[1]) if len(sys.argv) > 1 else 30)
