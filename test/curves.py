"""Compares a cutting file with the curves that were drawn. Points are complex numbers, in mm."""
import cmath
import re

from polygons import edges

ALLOWED = 0.02
FINE = 0.0005  # The flattened polygons are about this near to the true curves.


def flatten(curve, low=0.0, high=1.0):
    a, b = curve(low), curve(high)
    if high - low < 0.2 and all(abs(curve(low + (high - low) * s) - (a + (b - a) * s)) < FINE for s in (0.25, 0.5)):
        return [a, b]
    middle = (low + high) / 2
    return flatten(curve, low, middle) + flatten(curve, middle, high)[1:]


def fills(rings, rule, p):
    winding = 0
    for ring in rings:
        for a, b in edges(ring):
            if (a.imag < p.imag) != (b.imag < p.imag):
                if (a + (b - a) * (p.imag - a.imag) / (b.imag - a.imag)).real < p.real:
                    winding += 1 if a.imag < b.imag else -1
    return winding % 2 == 1 if rule == "evenodd" else winding != 0


def is_near(rings, p, distance):
    for ring in rings:
        for a, b in edges(ring):
            if a != b and abs(a + (b - a) * min(max(((p - a) / (b - a)).real, 0), 1) - p) <= distance:
                return True
    return False


def read_rings(svg):
    rings = re.findall("M([^Z]*) Z", svg)
    return [[complex(*map(float, corner.split(","))) for corner in ring.split(" L")] for ring in rings]


def on_edge(rng, rings):
    """Returns a point on one of the rings, and the direction straight out from it."""
    ring = rng.choice(rings)
    at = rng.randrange(len(ring))
    step = ring[at] - ring[at - 1]
    return ring[at] - step * rng.random(), cmath.rect(1, cmath.phase(step)) * rng.choice([1j, -1j])
