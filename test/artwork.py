#!/usr/bin/env python3
"""Checks that random artwork is cut as it's drawn, and that bridges keep out of its red shapes.

It tries points just over 0.02 mm from the true edges, where a fault would first show, on pages from
a few mm to several metres, in user units of any size. An argument sets the number of drawings.
"""
import collections
import random
import re
import sys

import program
import sketches
from curves import ALLOWED, FINE, fills, flatten, is_near, on_edge, read_rings


def draw(rng):
    """Returns the markup, the page's width, and the rings and the fill rule of each shape by color."""
    zoom, unit = 10 ** rng.uniform(-1.5, 1.2), 10 ** rng.uniform(-6, 6)
    markup, shapes = "", {"black": [], "red": []}
    for color in ["black"] + rng.choices(["black", "red"], k=rng.randint(0, 3)):
        element, loops = sketches.shape(rng)
        (outer_text, outer), (inner_text, inner) = sketches.transform(rng), sketches.transform(rng)
        rule = rng.choice(["nonzero", "evenodd"])
        markup += f"<g transform='{outer_text}' style='fill-rule:{rule}'>"
        markup += f"<{element} transform='{inner_text}' fill='{color}'/></g>"

        def on_page(curve):
            return flatten(lambda t: (outer(inner(curve(t))) + complex(200, 150)) * zoom)

        shapes[color].append(([[p for curve in loop for p in on_page(curve)] for loop in loops], rule))
    box = " ".join(str(n * unit) for n in (-150, -150, 300, 300))
    page = f"width='{40 * zoom}cm' height='{300 * zoom / 25.4}in' viewBox='{box}'"
    return f"<svg {page}><g transform='scale({unit})'>{markup}</g></svg>", 400 * zoom, shapes


def check(seed, tally):
    rng = random.Random(seed)
    markup, width, shapes = draw(rng)
    options = "--bridge-width", f"{width / 1500:.2f}"
    cut, preview = (program.run(markup, *options, "-f", name) for name in ("svg", "preview"))
    if cut.returncode == 2 and "lies inside" in cut.stderr:
        black = shapes["black"]
        assert any(a is not b and fills(*b, a[0][0][0]) for a in black for b in black), (seed, cut.stderr)
        tally["nested"] += 1
        return
    assert cut.returncode == ("UNSUPPORTED" in cut.stderr), (seed, cut.stderr)
    assert abs(float(re.search(" width='(.*?)mm'", cut.stdout)[1]) - width) <= 0.005, seed
    outlines, bridges = read_rings(cut.stdout), read_rings(re.search("id='bridges'.*", preview.stdout)[0])

    true_edges = [ring for rings, _ in shapes["black"] for ring in rings]
    for _ in range(60):
        p, outward = on_edge(rng, rng.choice([true_edges, outlines]))
        p += outward * rng.choice([ALLOWED + 2 * FINE] * 3 + [rng.uniform(0, width / 50)])
        # A bridge's end and the edge that it meets are each printed to a thousandth.
        if not is_near(true_edges, p, ALLOWED + FINE) and not is_near(bridges, p, 0.001):
            is_black = any(fills(*shape, p) for shape in shapes["black"])
            assert is_black == (fills(outlines, "evenodd", p) or fills(bridges, "nonzero", p)), (seed, p)
            tally["black" if is_black else "blank"] += 1

    for bridge in bridges:
        for rings, rule in shapes["red"]:
            for p in rng.sample(bridge, 3) + [on_edge(rng, [bridge])[0] for _ in range(5)]:
                assert not fills(rings, rule, p) or is_near(rings, p, ALLOWED), (seed, p)
            tally["bridges by red shapes"] += 1


def main():
    count, tally = int(sys.argv[1]) if sys.argv[1:] else 80, collections.Counter()
    for seed in range(count):
        check(seed, tally)
    print(dict(tally))
    assert min(tally["black"], tally["blank"]) > 10 * count and tally["bridges by red shapes"] > count


if __name__ == "__main__":
    main()
