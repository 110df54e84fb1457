#!/usr/bin/env python3
"""Checks that exact areas don't make a job with many slanted crossings crawl.

Each crossing can bring a new denominator, so an area may run to a million digits. A job's CPU time
for each corner that it cuts is compared with a square lattice's, so as not to depend on the machine.
"""
import json
import os
import random
import subprocess

MAX_SLOWDOWN = 15


def lattice(rng, strokes, wobble):
    def stroke(at):
        end = strokes * 10_000
        corners = [(at, -5000), (at + 3000, -5000), (at + 3000, end), (at, end)]
        return [[x + rng.randint(-wobble, wobble), y] for x, y in corners]

    places = range(0, strokes * 10_000, 10_000)
    rings = [stroke(at) for at in places] + [[[y, x] for x, y in stroke(at)] for at in places]
    return [{"outline": ring} for ring in rings]


def seconds_per_corner(openings):
    job = json.dumps({"bridge_width": 300, "openings": openings})
    started = os.times().children_user
    output = subprocess.check_output([os.environ["PROGRAM"], "-f", "json"], input=job, text=True)
    seconds = os.times().children_user - started
    return seconds / sum(map(len, json.loads(output)["outlines"]))


def main():
    rng = random.Random(1)
    usual = seconds_per_corner(lattice(rng, 120, wobble=0))
    jobs = {"slanted lattice": lattice(rng, 120, wobble=1000)}
    slowdowns = {name: round(seconds_per_corner(job) / usual, 1) for name, job in jobs.items()}
    print(slowdowns)
    assert max(slowdowns.values()) <= MAX_SLOWDOWN, "a slanted job is far slower than a square one"


if __name__ == "__main__":
    main()
