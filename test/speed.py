#!/usr/bin/env python3
"""Checks that neither exact areas nor the search for nested openings make a large job crawl.

Each slanted crossing can bring a new denominator, so an area or a load may run to a million digits.
A page has too many letters to try each against the others, or against a long border. A job's CPU time
for each corner that it cuts is compared with a square lattice's, so as not to depend on the machine.
"""
import json
import math
import random

import program
from polygons import edges

MAX_SLOWDOWN = 15


def lattice(rng, strokes, wobble):
    def stroke(at):
        end = strokes * 10_000
        corners = [(at, -5000), (at + 3000, -5000), (at + 3000, end), (at, end)]
        return [[x + rng.randint(-wobble, wobble), y] for x, y in corners]

    places = range(0, strokes * 10_000, 10_000)
    outlines = [stroke(at) for at in places] + [[[y, x] for x, y in stroke(at)] for at in places]
    return [{"outline": outline} for outline in outlines]


def rings(rng, rows, pitch, radius, corners):
    """Rings that are each turned at random. They overlap if the pitch is under twice the radius."""

    def circle(x, y, size):
        start = rng.uniform(0, math.tau)
        angles = [start + math.tau * i / corners for i in range(corners)]
        return [[round(x + size * math.cos(a)), round(y + size * math.sin(a))] for a in angles]

    middles = [(x * pitch, y * pitch) for x in range(rows) for y in range(rows)]
    return [{"outline": circle(x, y, radius), "holes": [circle(x, y, 0.7 * radius)]} for x, y in middles]


def within_one_island(rng, rows):
    """Pairs of triangles that cross. Each pair is a term in the area of the island around them."""

    def triangle(x, y):
        corners = [(0, 0), (20_000, 0), (10_000, 20_000)]
        return [[x + dx + rng.randint(0, 6000), y + dy + rng.randint(0, 6000)] for dx, dy in corners]

    def is_inside(inner, outer):
        return all(
            (x1 - x0) * (y - y0) > (y1 - y0) * (x - x0) for x, y in inner for (x0, y0), (x1, y1) in edges(outer)
        )

    def pair(x, y):
        """If one lies inside the other, it would be refused, and adds nothing to what's cut."""
        a, b = triangle(x, y), triangle(x, y)
        return [one for one, other in ((a, b), (b, a)) if not is_inside(one, other)]

    def square(margin):
        low, high = -margin, rows * 30_000 + margin
        return [[low, low], [high, low], [high, high], [low, high]]

    places = range(0, rows * 30_000, 30_000)
    shapes = [{"outline": outline} for x in places for y in places for outline in pair(x, y)]
    return [{"outline": square(2000), "holes": [square(1000)]}, *shapes]


def page(rng, rows, has_border):
    """Letters that are apart, and perhaps a round border with thousands of corners."""
    letters = rings(rng, rows, pitch=50_000, radius=20_000, corners=5)
    [border] = rings(rng, 1, pitch=0, radius=rows * 110_000, corners=2000)
    return letters + [border] * has_border


def seconds_per_corner(openings, **options):
    result, seconds = program.run_timed({"bridge_width": 300, "openings": openings, **options}, "-f", "json")
    plan = json.loads(result.stdout)
    assert result.returncode == any(island["status"] == "unsupported" for island in plan["islands"])
    return seconds / sum(map(len, plan["outlines"]))


def main():
    rng = random.Random(1)
    usual = seconds_per_corner(lattice(rng, 120, wobble=0))
    jobs = {
        "slanted lattice": lattice(rng, 120, wobble=1000),
        "overlapping rings": rings(rng, 40, pitch=30_000, radius=20_000, corners=8),
        "shapes within one island": within_one_island(rng, rows=80),
        "page": page(rng, rows=80, has_border=False),
        "page with a border": page(rng, rows=80, has_border=True),
    }
    slowdowns = {name: round(seconds_per_corner(job) / usual, 1) for name, job in jobs.items()}
    never_large = seconds_per_corner(jobs["slanted lattice"], large_island_area=10**15)
    slowdowns["slanted lattice whose loads are all small"] = round(never_large / usual, 1)
    print(slowdowns)
    assert max(slowdowns.values()) <= MAX_SLOWDOWN, "a job is far slower than a square lattice"


if __name__ == "__main__":
    main()
