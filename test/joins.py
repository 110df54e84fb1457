#!/usr/bin/env python3
"""Checks that artwork has just the islands that are drawn, at any angle and scale.

Each scene's parts touch, overlap a little, or keep 0.04 mm or a little more apart. It's known how many
islands that makes, and which seams are wholly black. An argument sets the number of drawings.
"""
import cmath
import json
import math
import random
import sys
from dataclasses import dataclass

import program
import sketches
from curves import ALLOWED, FINE, fills, flatten, is_near, on_edge, read_rings
from polygons import edges

KEPT_SEEDS = [3699, 5719, 6969, 7639, 8149, 23609]  # In these, two corners on a seam nearly coincide.


@dataclass
class Scene:
    parts: list  # Each is a list of loops, and a loop is its path data and its curves.
    islands: int
    seam: object = None  # No cut runs along this curve.
    rule: str = "nonzero"


def polygon(*corners):
    return "M" + "L".join(map(sketches.pair, corners)) + "Z", [sketches.bezier(*side) for side in edges(corners)]


def box(left, top, right, bottom):
    return polygon(complex(left, top), complex(right, top), complex(right, bottom), complex(left, bottom))


def circle(rng, center, radius, way=1):
    start = rng.uniform(0, math.tau)
    first, *rest = (sketches.pair(center + cmath.rect(radius, start + way * math.tau * i / 3)) for i in range(4))
    data = f"M{first}" + "".join(f"A{radius} {radius} 0 0 {int(way > 0)} {end}" for end in rest) + "Z"
    return data, [sketches.ellipse(center, radius, radius, start, way * math.tau)]


# Each scene is given a size and the gap between its parts, in mm. A negative gap is an overlap.


def letter_p(rng, s, gap):
    corners = [(0, 0), (3, 0), (3, 4), (0, 4), (0, 3), (2, 3), (2, 1), (0, 1)]
    bowl = polygon(*(complex(x, y) * s + gap for x, y in corners))
    return Scene([[box(-s, -s * rng.randint(0, 1), 0, 7 * s)], [bowl]], gap <= 0, sketches.bezier(0, s * 1j))


def frame_and_slab(rng, s, gap):
    frame = [box(gap, 0, 4 * s, 6 * s), box(3 * s, s, s, 5 * s)]
    return Scene([frame, [box(-s, s, 0, rng.uniform(3, 8) * s)]], 1, sketches.bezier(s * 1j, s * 3j))


def closed_c(rng, s, gap):
    """One outline, whose tip comes back to its own side."""
    corners = [complex(x, y) * s for x, y in [(-1, -1), (0, -1), (0, 3), (2, 3), (2, 1), (3, -1), (3, 4), (-1, 4)]]
    return Scene([[polygon(*corners[:5], complex(gap), *corners[5:])]], gap <= 0)


def dot_in_frame(rng, s, gap):
    sides = rng.randint(3, 6)
    inner = [cmath.rect(3 * s / math.cos(math.pi / sides), math.tau * i / sides) for i in range(sides)]
    frame = [polygon(*(1.2 * corner for corner in inner)), polygon(*inner[::-1])]
    return Scene([frame, [circle(rng, 0j, 3 * s - gap)]], sides if gap <= 0 else 1)


def beads(rng, s, gap):
    count = rng.randint(3, 20)
    radius = 4 * s * math.sin(math.pi / count) - gap / 2
    return Scene([[circle(rng, cmath.rect(4 * s, math.tau * i / count), radius)] for i in range(count)], gap <= 0)


def plugged_ring(rng, s, gap):
    ring, plug = [circle(rng, 0j, 3 * s), circle(rng, 0j, 2 * s, -1)], circle(rng, 0j, 2 * s - gap)
    return Scene([ring, [plug]], gap > 0, plug[1][0])


def wave(rng, s, gap):
    """Two shapes that share a cubic, which one of them follows for only part of the way."""
    p, q, r, end = 0j, complex(2, rng.uniform(-3, 3)) * s, complex(4, rng.uniform(-3, 3)) * s, complex(6 * s)
    t = rng.uniform(0.5, 1)
    part = [sketches.bezier(*[p, q, r, end][:count])(t) for count in (1, 2, 3, 4)]

    def shape(controls, tip):
        a, b, c, d = map(sketches.pair, controls)
        sides = [sketches.bezier(*controls), sketches.bezier(controls[3], tip), sketches.bezier(tip, controls[0])]
        return [(f"M{a}C{b} {c} {d}L{sketches.pair(tip)}Z", sides)]

    above = shape([z - gap * 1j for z in part[::-1]], complex(3 * t, -8) * s)
    return Scene([shape([p, q, r, end], complex(3, 8) * s), above], 0, sketches.bezier(*part))


def crescent(rng, s, gap):
    """The black itself narrows to nothing, or nearly."""
    radius = rng.uniform(1, 2.9) * s
    hole = circle(rng, complex(3 * s - radius - abs(gap)), radius, -1)
    return Scene([[circle(rng, 0j, 3 * s), hole]], 1, rule=rng.choice(["nonzero", "evenodd"]))


def thin_wall(rng, s, gap):
    """A wall of no thickness leaves the hole open to the outside."""
    loops, mouth = [box(0, 0, 3 * s, 3 * s), box(2 * s, s, abs(gap), 2 * s)], sketches.bezier(s * 1j, s * 2j)
    return Scene([loops], gap != 0, None if gap else mouth, rng.choice(["nonzero", "evenodd"]))


def notched_disc(rng, s, _):
    """The same, where the hole follows part of a curve."""
    start, sweep = rng.uniform(0, math.tau), rng.uniform(0.5, 3)
    mouth = sketches.ellipse(0j, 3 * s, 3 * s, start, -sweep)
    data = f"M0 0L{sketches.pair(mouth(0))}A{3 * s} {3 * s} 0 0 0 {sketches.pair(mouth(1))}Z"
    notch = data, [sketches.bezier(0j, mouth(0)), mouth, sketches.bezier(mouth(1), 0j)]
    return Scene([[circle(rng, 0j, 3 * s), notch]], 0, mouth, rng.choice(["nonzero", "evenodd"]))


SCENES = [letter_p, frame_and_slab, closed_c, dot_in_frame, beads, plugged_ring, wave, crescent, thin_wall, notched_disc]


def output_for(markup, bridge_width, output_format):
    result = program.run(markup, "--bridge-width", f"{bridge_width:.2f}", "-f", output_format)
    assert result.returncode == ("UNSUPPORTED" in result.stderr), (markup, result.stderr)
    return result.stdout


def check(seed):
    rng = random.Random(seed)
    size = 10 ** rng.uniform(-0.3, 2)
    gap = rng.choice([0, 0, 0, -rng.uniform(0.0001, 0.01), -rng.uniform(0.005, 0.035), 0.04, rng.uniform(0.04, 0.05)])
    draw = SCENES[seed % len(SCENES)]
    scene = draw(rng, size, gap)

    # A skew would narrow a gap.
    degrees = rng.choice([0, 45, 90, rng.uniform(-1, 1)] + [rng.uniform(0, 360)] * 6)
    skew = rng.choice([0, rng.uniform(-30, 30)]) if gap <= 0 else 0
    center = complex(rng.uniform(14, 16), rng.uniform(14, 16)) * size
    turn, slope = cmath.rect(1, math.radians(degrees)), math.tan(math.radians(skew))

    def place(z):
        return center + turn * (z + slope * z.imag)

    data = rng.choice([" ", "'/><path d='"]).join(" ".join(text for text, _ in part) for part in scene.parts)
    markup = f"<svg width='{30 * size}mm' height='{30 * size}mm' viewBox='0 0 {30 * size} {30 * size}'>"
    markup += f"<g transform='translate({sketches.pair(center)}) rotate({degrees}) skewX({skew})'"
    markup += f" fill-rule='{scene.rule}'><path d='{data}'/></g></svg>"
    label = f"seed {seed}, {draw.__name__} with a gap of {gap}"

    islands = json.loads(output_for(markup, size / 5, "json"))["islands"]
    assert len(islands) == scene.islands, f"{label}: {len(islands)} islands, not {scene.islands:d}"

    # No bridge this wide fits, so these are the outlines of the black alone.
    outlines = read_rings(output_for(markup, 30 * size, "svg"))
    if scene.seam and gap <= 0:
        for tenths in range(2, 9):
            assert not is_near(outlines, place(scene.seam(tenths / 10)), ALLOWED), f"{label}: a seam is cut"

    shapes = [
        [[p for curve in curves for p in flatten(lambda t: place(curve(t)))] for _, curves in part]
        for part in scene.parts
    ]
    true_edges = [ring for rings in shapes for ring in rings]
    for _ in range(10):
        assert is_near(true_edges, on_edge(rng, outlines)[0], ALLOWED), f"{label}: a cut strays"
        p, outward = on_edge(rng, true_edges)
        p += outward * (ALLOWED + 2 * FINE)
        if not is_near(true_edges, p, ALLOWED + FINE):
            is_black = any(fills(rings, scene.rule, p) for rings in shapes)
            assert is_black == fills(outlines, "evenodd", p), f"{label}: {p} is cut wrongly"


if __name__ == "__main__":
    for seed in [*range(int(sys.argv[1]) if sys.argv[1:] else 500), *KEPT_SEEDS]:
        check(seed)
