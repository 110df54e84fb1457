#!/usr/bin/env python3
"""Checks the built program on tangled, slanted polygons."""
import json
import math
import os
import random
import subprocess
import sys
from fractions import Fraction

from slabs import Sheet, area, edges


def islands_with(plan, status):
    return {island["number"] for island in plan["islands"] if island["status"] == status}


def check_islands(plan, sheet):
    numbers = range(1, max(sheet.pieces.values()) + 1)
    found = [(n, area(cell for cell in sheet.solid if sheet.pieces[cell] == n)) for n in numbers]
    assert found == [(i["number"], Fraction(i["area"])) for i in plan["islands"]], "wrong islands"


def check_bridge(job, bridge, sheet):
    covered = sheet.inside(bridge["outline"])
    assert covered <= sheet.open - sheet.protected, "a bridge covers material or a detail"
    heights = [y for _, y in sheet.read(bridge["outline"])]
    assert max(heights) - min(heights) == job["bridge_width"], "wrong width"
    length = 0
    for slab in sheet.slabs:
        if min(heights) < slab[0].middle[1] < max(heights):
            run = [i for i, cell in enumerate(slab) if cell in covered]
            assert run == list(range(run[0], run[-1] + 1)), "a bridge is broken"
            ends = {sheet.pieces.get(slab[i]) for i in (run[0] - 1, run[-1] + 1)}
            assert ends == {bridge["island"], bridge["to"]}, "wrong ends"
            first, last = slab[run[0]], slab[run[-1]]
            length = max(length, last.top[1] - first.top[0], last.bottom[1] - first.bottom[0])
    assert bridge["length"] == math.ceil(length), "wrong length"


def check_outlines(plan, sheet):
    added = set().union(*(sheet.inside(bridge["outline"]) for bridge in plan["bridges"]))
    still_open = sheet.open - added
    assert sheet.windings(plan["outlines"]) == dict.fromkeys(still_open, 1), "wrong outlines"
    for name, expected in ("before", sheet.open), ("after", still_open), ("lost", added):
        assert Fraction(plan["open_area"][name]) == area(expected), "wrong area"


def check_what_falls(job, plan, sheet):
    """Floods the material, and so takes no bridge's word for which pieces it joins."""
    assert sheet.fallen(plan["bridges"]) <= islands_with(plan, "unsupported"), "an island falls out"
    large = {i["number"] for i in plan["islands"] if Fraction(i["area"]) >= job["large_island_area"]}
    doubled = {bridge["island"] for bridge in plan["bridges"] if bridge["is_second"]}
    assert islands_with(plan, "no_second_bridge") <= large, "a small island needs no warning"
    assert doubled <= large & islands_with(plan, "supported"), "a needless second bridge"
    for island in large & islands_with(plan, "supported"):
        whole = [b for b in plan["bridges"] if b["island"] != island or b["is_second"]]
        assert island not in sheet.fallen(whole), "a large island falls if its first bridge tears"


def check_plan(job, plan):
    rings = plan["outlines"] + [bridge["outline"] for bridge in plan["bridges"]]
    sheets = {direction: Sheet(job, direction, rings) for direction in ("horizontal", "vertical")}
    for sheet in sheets.values():
        check_islands(plan, sheet)
        check_outlines(plan, sheet)
    for bridge in plan["bridges"]:
        check_bridge(job, bridge, sheets[bridge["direction"]])
    check_what_falls(job, plan, sheets["horizontal"])


def random_job(rng):
    """A small grid makes edges touch and overlap. The largest one strains the arithmetic."""
    reach = rng.choice([3, 6, 10**7])

    def tangle(corners):
        while True:
            ring = [[rng.randint(-reach, reach) for _ in "xy"] for _ in range(corners)]
            if sum(x0 * y1 - x1 * y0 for (x0, y0), (x1, y1) in edges(ring)):
                return ring

    openings = [{"outline": tangle(rng.randint(3, 5)), "holes": []} for _ in range(rng.randint(0, 3))]
    if len(openings) < 3:
        square = [[-reach, -reach], [reach, -reach], [reach, reach], [-reach, reach]]
        openings.append({"outline": square, "holes": [tangle(4), tangle(3)]})
    return {
        "bridge_width": rng.randint(1, max(reach // 5, 2)),
        "large_island_area": reach**2 // 9,
        "openings": openings,
        "protected": [{"outline": tangle(3), "holes": []} for _ in range(rng.randint(0, 1))],
    }


def main(job_count):
    bridge_count = 0
    for seed in range(job_count):
        job = random_job(random.Random(seed))
        print(json.dumps(job))
        command = [os.environ["PROGRAM"], "--format", "json"]
        run = subprocess.run(command, input=json.dumps(job), capture_output=True, text=True)
        assert run.stdout, run.stderr
        plan = json.loads(run.stdout)
        assert run.returncode == any(island["status"] == "unsupported" for island in plan["islands"])
        check_plan(job, plan)
        bridge_count += len(plan["bridges"])
    assert bridge_count >= job_count, "the jobs are too plain to show much"


main(int(sys.argv[1]) if len(sys.argv) > 1 else 30)
