"""Finds the bridges that a job allows, from the rules in NOTES.md and without seeing a plan."""
import bisect
import itertools
import math
from collections import namedtuple

from polygons import edges
from slabs import Cell, Sheet

# Each of its `parts` is the corners of a trapezoid.
Bridge = namedtuple("Bridge", "pieces direction low length parts")

# All the open cells between two solid ones in a slab, as one cell.
Run = namedtuple("Run", "cell pieces is_protected")

# In a stack with more places for a bridge than this, only the likely ones are tried.
MAX_PLACES = 64


def find_runs(sheet, slab):
    solid = [i for i, cell in enumerate(slab) if cell in sheet.solid]
    for start, end in itertools.pairwise(solid):
        if end > start + 1:
            a, b = slab[start], slab[end]
            yield Run(
                Cell(a.low, a.high, (a.bottom[1], b.bottom[0]), (a.top[1], b.top[0])),
                frozenset((sheet.pieces[a], sheet.pieces[b])),
                not sheet.protected.isdisjoint(slab[start + 1 : end]),
            )


def touching_groups(below, above):
    """Groups the runs of two slabs by the unbroken stretches that they cover between the slabs."""
    ends = [(run.cell.top, run) for run in below] + [(run.cell.bottom, run) for run in above]
    groups, reached = [], -math.inf
    for (left, right), run in sorted(ends, key=lambda end: end[0]):
        if left > reached:
            groups.append([])
        groups[-1].append(run)
        reached = max(reached, right)
    return [sorted(group, key=lambda run: run.cell.low) for group in groups]


def find_stacks(sheet):
    """Both walls go on unbroken from one run to the next if the two touch, and touch no other."""
    stacks, below, stack_below = [], [], {}
    for slab in sheet.slabs:
        runs, stack_of = list(find_runs(sheet, slab)), {}
        under = {group[1]: group[0] for group in touching_groups(below, runs) if len(group) == 2}
        for run in runs:
            if not run.is_protected and len(run.pieces) == 2:
                stack = stack_of[run] = stack_below.get(under.get(run), [])
                if not stack:
                    stacks.append((run.pieces, stack))
                stack.append(run.cell)
        below, stack_below = runs, stack_of
    return stacks


def lowest(convex, start, end):
    def stops_falling(at):
        return convex(at + 1) >= convex(at)

    if stops_falling(start):
        return start
    if not stops_falling(end - 1):
        return end
    return start + bisect.bisect_left(range(start, end), True, key=stops_falling)


def bridges_across(stack, pieces, direction, width):
    def place(low):
        cuts = [(cell, max(cell.low, low), min(cell.high, low + width)) for cell in stack]
        cells = [Cell(a, b, cell.across(a), cell.across(b)) for cell, a, b in cuts if a < b]
        parts = [[(x, c.low) for x in c.bottom] + [(x, c.high) for x in c.top[::-1]] for c in cells]
        if direction == "vertical":
            parts = [[(y, x) for x, y in part] for part in parts]
        return Bridge(pieces, direction, low, max(max(cell.lengths()) for cell in cells), parts)

    places = range(math.ceil(stack[0].low), math.floor(stack[-1].high) - width + 1)
    if len(places) <= MAX_PLACES:
        return map(place, places)

    # Until one of its sides passes a corner, a bridge's length is a convex function of its place.
    # So these places include the shortest.
    corners = {to_whole(y) for c in stack for y in (c.low, c.high) for to_whole in (math.floor, math.ceil)}
    stops = sorted(low for low in corners | {y - width for y in corners} if low in places)
    dips = [lowest(lambda low: place(low).length, a, b) for a, b in itertools.pairwise(stops)]
    return map(place, sorted({*stops, *dips}))


def possible_bridges(job):
    """This takes no notice of the job's limit on length."""
    return [
        bridge._replace(length=math.ceil(bridge.length))
        for direction in ("horizontal", "vertical")
        for pieces, stack in find_stacks(Sheet(job, direction))
        for bridge in bridges_across(stack, pieces, direction, job["bridge_width"])
    ]


def reach(links):
    """Given (pieces, length) pairs, returns what they tie to the frame, and the least total length."""
    held, total = {0}, 0
    while leaving := [(pieces, length) for pieces, length in links if len(pieces & held) == 1]:
        pieces, length = min(leaving, key=lambda link: link[1])
        held |= pieces
        total += length
    return held, total


def is_apart(parts, obstacles, x, y):
    """Whether convex parts stay out of convex obstacles that are grown by x and y on each side."""

    def is_separated(a, b, nx, ny):
        on_a, on_b = ([nx * px + ny * py for px, py in corners] for corners in (a, b))
        return max(min(on_a) - max(on_b), min(on_b) - max(on_a)) >= abs(nx) * x + abs(ny) * y

    def normals(corners):
        return [(q[1] - p[1], p[0] - q[0]) for p, q in edges(corners) if p != q]

    return all(
        any(is_separated(a, b, *normal) for normal in [(1, 0), (0, 1), *normals(a), *normals(b)])
        for a, b in itertools.product(parts, obstacles)
    )
