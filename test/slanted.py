#!/usr/bin/env python3
"""Checks the built program on slanted lettering, tangled polygons and crowded openings."""
import json
import math
import random
import sys
from collections import Counter
from fractions import Fraction

import nested
import outputs
import program
from polygons import edges, tangle
from search import is_apart, possible_bridges, reach
from slabs import Sheet, area

# In these jobs, a wall passes from one piece to another at a point.
KEPT_SEEDS = [534, 1370]


def islands_with(plan, status):
    return {island["number"] for island in plan["islands"] if island["status"] == status}


def total_area(plan, numbers):
    return sum(Fraction(island["area"]) for island in plan["islands"] if island["number"] in numbers)


def large_islands(job, plan):
    """An island's load is all that its first bridge would drop if there were no second bridges."""
    firsts = first_bridges(plan)
    held, _ = reach(links_of(firsts))

    def load(first):
        return total_area(plan, held - reach(links_of(b for b in firsts if b is not first))[0])

    return {first["island"] for first in firsts if load(first) >= job["large_island_area"]}


def check_islands(plan, sheet):
    numbers = range(1, max(sheet.pieces.values()) + 1)
    found = [(n, area(cell for cell in sheet.solid if sheet.pieces[cell] == n)) for n in numbers]
    assert found == [(i["number"], Fraction(i["area"])) for i in plan["islands"]], "wrong islands"


def check_bridge(job, bridge, sheet):
    covered = sheet.inside(bridge["outline"])
    assert covered <= sheet.open - sheet.protected, "a bridge covers material or a detail"
    heights = [y for _, y in sheet.read(bridge["outline"])]
    assert max(heights) - min(heights) == job["bridge_width"], "wrong width"
    length = 0
    for slab in sheet.slabs:
        if min(heights) < slab[0].middle[1] < max(heights):
            run = [i for i, cell in enumerate(slab) if cell in covered]
            assert run == list(range(run[0], run[-1] + 1)), "a bridge is broken"
            ends = {sheet.pieces.get(slab[i]) for i in (run[0] - 1, run[-1] + 1)}
            assert ends == {bridge["island"], bridge["to"]}, "wrong ends"
            first, last = slab[run[0]], slab[run[-1]]
            length = max(length, last.top[1] - first.top[0], last.bottom[1] - first.bottom[0])
    assert bridge["length"] == math.ceil(length), "wrong length"
    assert length <= job.get("max_bridge_length", math.inf), "a bridge is over the limit"


def check_outlines(plan, sheet):
    added = set().union(*(sheet.inside(bridge["outline"]) for bridge in plan["bridges"]))
    still_open = sheet.open - added
    assert sheet.windings(plan["outlines"]) == dict.fromkeys(still_open, 1), "wrong outlines"
    for name, expected in ("before", sheet.open), ("after", still_open), ("lost", added):
        assert Fraction(plan["open_area"][name]) == area(expected), "wrong area"


def check_what_falls(job, plan, sheet):
    """Floods the material, and so takes no bridge's word for which pieces it joins."""
    assert sheet.fallen(plan["bridges"]) <= islands_with(plan, "unsupported"), "an island falls out"
    large = large_islands(job, plan)
    doubled = {bridge["island"] for bridge in plan["bridges"] if bridge["is_second"]}
    assert islands_with(plan, "no_second_bridge") <= large, "a small island needs no warning"
    assert doubled <= large & islands_with(plan, "supported"), "a needless second bridge"
    for island in large & islands_with(plan, "supported"):
        whole = [b for b in plan["bridges"] if b["island"] != island or b["is_second"]]
        assert island not in sheet.fallen(whole), "a large island falls if its first bridge tears"


def check_tears(job, plan, sheet):
    """Whichever bridge tears, little comes loose, or else the island that it holds has a warning."""
    for torn in plan["bridges"]:
        loose = sheet.fallen(b for b in plan["bridges"] if b is not torn) - islands_with(plan, "unsupported")
        if loose and total_area(plan, loose) >= job["large_island_area"]:
            assert torn["island"] in islands_with(plan, "no_second_bridge"), "one tear drops a large area"


def links_of(bridges):
    return [({bridge["island"], bridge["to"]}, bridge["length"]) for bridge in bridges]


def first_bridges(plan):
    return [bridge for bridge in plan["bridges"] if not bridge["is_second"]]


def is_against(job, direction):
    return job.get("bridge_direction", "any") not in ("any", direction)


def check_first_bridges(job, plan, possible):
    def cost(direction, length):
        """No saving in length makes up for one more bridge against the chosen direction."""
        return length + 10**12 * is_against(job, direction)

    held, least = reach({(b.pieces, cost(b.direction, b.length)) for b in possible})
    out_of_reach = {island["number"] for island in plan["islands"]} - held
    assert islands_with(plan, "unsupported") == out_of_reach, "the wrong islands are given up"
    assert sorted(b["island"] for b in first_bridges(plan)) == sorted(held - {0}), "not one each"
    assert sum(cost(b["direction"], b["length"]) for b in first_bridges(plan)) == least, "not the best set"


def box_around(points):
    xs, ys = zip(*points)
    return math.floor(min(xs)), math.floor(min(ys)), math.ceil(max(xs)), math.ceil(max(ys))


def spacings(island_cells, first):
    """What a second bridge might keep clear of and by how much, from the best choice to the last."""
    corners = [(x, y) for c in island_cells for x in c.bottom + c.top for y in (c.low, c.high)]
    left, bottom, right, top = box_around(corners)
    x, y = right - left, top - bottom
    left, bottom, right, top = box_around(first)
    while True:
        x, y = (x + 1) // 2, (y + 1) // 2
        yield [[(left, bottom), (right, bottom), (right, top), (left, top)]], x, y
        if x == y == 1:
            break
    yield [list(edge) for edge in edges(first)], 1, 1


def backups_of(plan, first):
    """The other bridges on an island that lead to the frame, by first bridges and one second bridge."""
    for second in (bridge for bridge in plan["bridges"] if bridge["is_second"]):
        route = [bridge for bridge in first_bridges(plan) if bridge is not first] + [second]
        on_island = [b for b in route if first["island"] in (b["island"], b["to"])]
        anchors, _ = reach(links_of(bridge for bridge in route if bridge not in on_island))
        yield from (b for b in on_island if {b["island"], b["to"]} & anchors)


def sides_of(bridge, sheet):
    return [list(edge) for edge in edges(sheet.read(bridge["outline"]))]


def open_choices(plan, possible, island, anchors, sheet):
    """A second bridge needn't go beside a neighbor's that already ties the island to an anchor."""
    lent = [b for b in plan["bridges"] if b["to"] == island and b["island"] in anchors]
    taken = [side for bridge in lent for side in sides_of(bridge, sheet)]
    return [b for b in possible if island in b.pieces and b.pieces & anchors and is_apart(b.parts, taken, 1, 1)]


def check_spacing(backups, choices, ladder):
    for spacing in ladder:
        if any(is_apart(sides, *spacing) for sides in backups):
            return
        assert not any(is_apart(b.parts, *spacing) for b in choices), "supports could be further apart"
    raise AssertionError("a large island is held at just one spot, with no warning")


def check_second_bridge(job, plan, first, possible, sheet):
    island = first["island"]
    seconds = [b for b in plan["bridges"] if b["is_second"] and b["island"] == island]
    anchors, _ = reach(links_of(bridge for bridge in first_bridges(plan) if bridge is not first))
    choices = open_choices(plan, possible, island, anchors, sheet)
    matching = [bridge for bridge in choices if not is_against(job, bridge.direction)]
    cells = [cell for cell in sheet.solid if sheet.pieces[cell] == island]
    ladder = list(spacings(cells, sheet.read(first["outline"])))
    backups = [sides_of(bridge, sheet) for bridge in backups_of(plan, first)]
    if island in islands_with(plan, "no_second_bridge"):
        assert not any(is_apart(b.parts, *ladder[-1]) for b in choices), "a second bridge does fit"
        assert not any(is_apart(sides, *ladder[-1]) for sides in backups), "a needless warning"
    elif island in large_islands(job, plan):
        check_spacing(backups, matching, ladder)
    if not seconds:
        return

    [second] = seconds
    assert second["to"] in anchors, "a second bridge leads to an island that hangs from its own"
    if is_against(job, second["direction"]):
        earlier = {"bridges": plan["bridges"][: plan["bridges"].index(second)]}
        others = [b.parts for b in matching] + [sides_of(b, sheet) for b in backups_of(earlier, first)]
        assert not any(is_apart(parts, *ladder[-1]) for parts in others), "a second bridge needlessly runs against the direction"
    else:
        choices = matching
    sides = sides_of(second, sheet)
    for spacing in ladder:
        lengths = [bridge.length for bridge in choices if is_apart(bridge.parts, *spacing)]
        if is_apart(sides, *spacing):
            assert all(second["length"] <= length for length in lengths), "a second bridge is too long"
            return
        assert not lengths, "a second bridge could be further from the first"
    raise AssertionError("a second bridge is within a unit of the first")


def check_plan(job, plan, sheets, possible):
    for sheet in sheets.values():
        check_islands(plan, sheet)
        check_outlines(plan, sheet)
        parallel = [sheet.inside(b["outline"]) for b in plan["bridges"] if b["direction"] == sheet.direction]
        assert sum(map(len, parallel)) == len(set().union(*parallel)), "parallel bridges overlap"
    for bridge in plan["bridges"]:
        check_bridge(job, bridge, sheets[bridge["direction"]])
    check_what_falls(job, plan, sheets["horizontal"])
    check_tears(job, plan, sheets["horizontal"])

    possible = [bridge for bridge in possible if bridge.length <= job.get("max_bridge_length", math.inf)]
    check_first_bridges(job, plan, possible)
    for first in first_bridges(plan):
        check_second_bridge(job, plan, first, possible, sheets["horizontal"])


def tangled_job(rng):
    """A small grid makes edges touch and overlap. The largest one strains the arithmetic."""
    reach = rng.choice([3, 6, 10**7])
    openings = [{"outline": tangle(rng, reach, rng.randint(3, 5)), "holes": []} for _ in range(rng.randint(0, 3))]
    if len(openings) < 3:
        square = [[-reach, -reach], [reach, -reach], [reach, reach], [-reach, reach]]
        openings.append({"outline": square, "holes": [tangle(rng, reach, 4), tangle(rng, reach, 3)]})
    return {
        "bridge_width": rng.randint(1, max(reach // 5, 2)),
        "large_island_area": reach**2 // 9,
        "openings": openings,
        "protected": [{"outline": tangle(rng, reach, 3), "holes": []} for _ in range(rng.randint(0, 1))],
    }


def lettering_job(rng):
    """A leaning letter with one or two counters, like an O or a B. A counter may hold a small O."""
    unit, lean = rng.choice([1, 1, 1, 200_000]), rng.choice([0, 0.2, -0.4, 1])

    def oval(x, y, rx, ry, corners):
        start = rng.uniform(0, math.tau)
        angles = [start + math.tau * i / corners for i in range(corners)]
        points = [(x + rx * math.cos(angle), y + ry * math.sin(angle)) for angle in angles]
        return [[round((px + lean * py) * unit), round(py * unit)] for px, py in points]

    openings = [{"outline": oval(0, 0, 20, 28, rng.randint(8, 12)), "holes": []}]
    if rng.random() < 0.3:
        openings[0]["holes"].append(oval(0, 0, 14, 20, 7))
        openings.append({"outline": oval(0, 0, 9, 12, 6), "holes": [oval(0, 0, 4, 6, 4)]})
    else:
        for y in rng.choice([[0], [-9, 9]]):
            counter = oval(rng.randint(-2, 2), y, rng.randint(3, 10), rng.randint(3, 8), rng.randint(3, 7))
            openings[0]["holes"].append(counter)

    details = [
        oval(rng.randint(-18, 18), rng.randint(-14, 14), rng.randint(3, 9), rng.randint(3, 9), 4)
        for _ in range(rng.randint(0, 5))
    ]
    return {
        "bridge_width": rng.randint(unit, 9 * unit),
        "large_island_area": rng.choice([0, 60]) * unit**2,
        "openings": openings,
        "protected": [{"outline": detail, "holes": []} for detail in details],
    }


def crowded_job(rng):
    """Large islands that share one opening, and so hang from one another."""

    def triangle():
        x, y = rng.randint(0, 8), rng.randint(0, 8)
        return [[x, y + rng.randint(0, 3)], [x + 4, y + rng.randint(0, 3)], [x + rng.randint(0, 4), y + 4]]

    square = [[0, 0], [12, 0], [12, 12], [0, 12]]
    return {
        "bridge_width": rng.randint(1, 2),
        "large_island_area": 3,
        "openings": [{"outline": square, "holes": [triangle() for _ in range(4)]}],
        "protected": [],
    }


def check_job(job, possible):
    try:
        results = {name: program.run(job, "--format", name) for name in ("json", "svg", "preview", "report")}
        assert results["json"].stdout, results["json"].stderr
        plan = json.loads(results["json"].stdout)
        rings = plan["outlines"] + [bridge["outline"] for bridge in plan["bridges"]]
        sheets = {way: Sheet(job, way, rings) for way in ("horizontal", "vertical")}
        check_plan(job, plan, sheets, possible)

        outputs.check_cutting_file(results["svg"].stdout, plan, sheets["horizontal"])
        outputs.check_preview(results["preview"].stdout, plan)
        outputs.check_report(results["report"].stdout, plan)
        for result in results.values():
            outputs.check_warnings(result, plan)
        return plan
    except Exception:
        print(json.dumps(job))
        raise


def plans_for(draw_job, seed, **fields):
    """Checks a job with no limit on length, and then with one at or just under a bridge's."""
    rng = random.Random(seed)
    job = {**draw_job(rng), **fields}
    # An opening or a hole that lies inside another is refused. The job cuts just the same without it.
    while refusal := nested.first_refusal(job):
        nested.check_refusal(job)
        _, shapes, position = refusal
        del shapes[position]
    possible = possible_bridges(job)
    plans = [check_job(job, possible)]
    if bridges := plans[0]["bridges"]:
        limit = max(rng.choice(bridges)["length"] - rng.randint(0, 1), 1)
        plans.append(check_job({**job, "max_bridge_length": limit}, possible))
    return plans


def main(job_count):
    draws = [(lettering_job if n % 2 else tangled_job, n // 2) for n in [*range(job_count), *KEPT_SEEDS]]
    draws += [(crowded_job, seed) for seed in range(job_count // 4)]
    seen = Counter()
    for draw_job, seed in draws:
        for plan in plans_for(draw_job, seed):
            seen.update(island["status"] for island in plan["islands"])
            seen.update("second" if bridge["is_second"] else "first" for bridge in plan["bridges"])
    print(dict(seen))
    rarest = min(seen[kind] for kind in ("unsupported", "no_second_bridge", "second"))
    assert seen["first"] >= job_count and rarest >= job_count / 5, "the jobs are too plain to show much"


if __name__ == "__main__":
    main(int(sys.argv[1]) if len(sys.argv) > 1 else 60)
