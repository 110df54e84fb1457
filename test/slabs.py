"""Exact geometry that shares no code with the program.

The plane is cut into slabs at every corner and crossing, and each slab into trapezoids. All that
matters is the same throughout a trapezoid, so testing each one's middle is exact.
"""
import itertools
from fractions import Fraction

from polygons import edges

FAR = 10**8


class Cell:
    """A trapezoid between two heights. Its bottom and its top each run between two values of x."""

    def __init__(self, low, high, bottom, top):
        self.low, self.high, self.bottom, self.top = low, high, bottom, top
        self.middle = (sum(bottom) + sum(top)) / 4, (low + high) / 2

    def across(self, y):
        share = (y - self.low) / (self.high - self.low)
        return tuple(a + (b - a) * share for a, b in zip(self.bottom, self.top))

    def has(self, x, y):
        return self.low <= y <= self.high and self.across(y)[0] <= x <= self.across(y)[1]

    def lengths(self):
        return self.bottom[1] - self.bottom[0], self.top[1] - self.top[0]


def area(cells):
    return sum(sum(cell.lengths()) * (cell.high - cell.low) / 2 for cell in cells)


def x_at(edge, y):
    (x0, y0), (x1, y1) = edge
    return x0 + (x1 - x0) * (y - y0) / (y1 - y0)


def spans(edge, y):
    return (edge[0][1] < y) != (edge[1][1] < y)


def cut_into_slabs(rings):
    walls = [e for ring in rings for e in edges(ring) if e[0][1] != e[1][1]]
    heights = {y for ring in rings for _, y in ring}
    extents = {e: sorted(y for _, y in e) for e in walls}
    for (a, (a_low, a_high)), (b, (b_low, b_high)) in itertools.combinations(extents.items(), 2):
        if a_high <= b_low or b_high <= a_low:
            continue
        at_0, at_1 = x_at(a, 0) - x_at(b, 0), x_at(a, 1) - x_at(b, 1)
        if at_0 != at_1 and spans(a, y := at_0 / (at_0 - at_1)) and spans(b, y):
            heights.add(y)

    for low, high in itertools.pairwise(sorted(heights)):
        y = (low + high) / 2
        sides = sorted({(x_at(e, low), x_at(e, high)) for e in walls if spans(e, y)})
        yield [Cell(low, high, (a, c), (b, d)) for (a, b), (c, d) in itertools.pairwise(sides)]


def find_neighbors(slabs):
    pairs = [pair for slab in slabs for pair in itertools.pairwise(slab)]
    for below, above in itertools.pairwise(slabs):
        for a, b in itertools.product(below, above):
            if max(a.top[0], b.bottom[0]) < min(a.top[1], b.bottom[1]):
                pairs.append((a, b))

    neighbors = {cell: [] for slab in slabs for cell in slab}
    for a, b in pairs:
        neighbors[a].append(b)
        neighbors[b].append(a)
    return neighbors


class Sheet:
    """A job's stencil, turned so that bridges in one direction are level.

    It's also cut along the extra rings, so that each of those surrounds whole cells.
    """

    def __init__(self, job, direction, extra_rings=()):
        self.direction = direction
        rings = [[(-FAR, -FAR), (FAR, -FAR), (FAR, FAR), (-FAR, FAR)], *extra_rings]
        for shape in job["openings"] + job["protected"]:
            rings += [shape["outline"], *shape["holes"]]
        self.slabs = list(cut_into_slabs([self.read(ring) for ring in rings]))
        self.neighbors = find_neighbors(self.slabs)
        self.open, self.protected = self.fill(job["openings"]), self.fill(job["protected"])
        self.solid = set(self.neighbors) - self.open
        self.pieces = self.number_pieces(self.solid)
        if direction == "vertical":
            self.renumber_like(Sheet(job, "horizontal"))

    def read(self, ring):
        points = [(Fraction(x), Fraction(y)) for x, y in ring]
        return points if self.direction == "horizontal" else [(y, x) for x, y in reversed(points)]

    def windings(self, rings):
        """Maps each cell that the rings wind around to how many times they do."""
        walls, found = [e for ring in rings for e in edges(self.read(ring))], {}
        for slab in self.slabs:
            y = slab[0].middle[1]
            crossings = [(x_at(e, y), 1 if e[0][1] < y else -1) for e in walls if spans(e, y)]
            for cell in slab:
                if turns := sum(sign for x, sign in crossings if x > cell.middle[0]):
                    found[cell] = turns
        return found

    def inside(self, ring):
        return set(self.windings([ring]))

    def fill(self, shapes):
        filled = (self.inside(s["outline"]).difference(*map(self.inside, s["holes"])) for s in shapes)
        return set().union(*filled)

    def number_pieces(self, solid):
        """Maps each solid cell to its piece, counting from the bottom left."""
        pieces, numbers = {}, itertools.count()
        for start in self.neighbors:
            if start in solid and start not in pieces:
                number, waiting = next(numbers), [start]
                while waiting:
                    if (cell := waiting.pop()) in solid and cell not in pieces:
                        pieces[cell] = number
                        waiting += self.neighbors[cell]
        return pieces

    def renumber_like(self, upright):
        samples = {number: cell.middle for cell, number in self.pieces.items()}
        numbers = {
            number: next(piece for cell, piece in upright.pieces.items() if cell.has(y, x))
            for number, (x, y) in samples.items()
        }
        self.pieces = {cell: numbers[number] for cell, number in self.pieces.items()}

    def fallen(self, bridges):
        """The islands that fall out if just these bridges are left uncut."""
        after = self.number_pieces(self.solid | set(self.windings(b["outline"] for b in bridges)))
        return {piece for cell, piece in self.pieces.items() if after[cell] != 0}
