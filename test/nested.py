#!/usr/bin/env python3
"""Checks which slanted and tangled jobs the built program refuses for an opening or a hole inside another."""
import itertools
import json
import random
import sys

import program
from polygons import tangle
from slabs import Sheet


def touches(a, b):
    """Cells are cut at every crossing, so two that share a point share one on a top or a bottom."""
    ends = itertools.product([(a.low, a.bottom), (a.high, a.top)], [(b.low, b.bottom), (b.high, b.top)])
    return any(y == v and max(xs[0], us[0]) <= min(xs[1], us[1]) for (y, xs), (v, us) in ends)


def lies_inside(inner, outer):
    sheet = Sheet({"openings": [outer], "protected": [inner]}, "horizontal")
    cut = sheet.protected
    return cut <= sheet.open and not any(touches(a, b) for a in cut for b in sheet.solid)


def first_nested(openings):
    pairs = itertools.permutations(range(len(openings)), 2)
    return next(((i, j) for i, j in pairs if lies_inside(openings[i], openings[j])), None)


def first_refusal(job):
    """Returns the message, and the list and the position of what it's about."""
    for field in ("openings", "protected"):
        for i, shape in enumerate(job.get(field, [])):
            if pair := first_nested([{"outline": hole, "holes": []} for hole in shape["holes"]]):
                message = f'"{field}[{i}].holes[%d]": lies inside holes[%d]; list it as a shape of its own, or remove it'
                return message % pair, shape["holes"], pair[0]
    if pair := first_nested(job["openings"]):
        message = '"openings[%d]": lies inside openings[%d]; list it in that shape\'s holes, or remove it'
        return message % pair, job["openings"], pair[0]


def check_refusal(job):
    """Returns whether the job is refused."""
    result = program.run(job)
    if refusal := first_refusal(job):
        expected = 2, "", f"stencil-bridges: {refusal[0]}\n"
        assert (result.returncode, result.stdout, result.stderr) == expected, json.dumps(job)
    else:
        assert result.returncode in (0, 1), json.dumps(job)
    return bool(refusal)


def random_job(rng):
    """Shapes of several sizes around one spot. On the small grid, they often touch at a point."""
    unit = rng.choice([1, 1, 1, 999_983])

    def ring(reach):
        return tangle(rng, reach * unit, rng.randint(3, 5))

    def shape(reach):
        if reach < 3 or rng.random() < 0.4:
            return {"outline": ring(reach), "holes": []}
        far = reach * unit
        holes = [ring(rng.randint(1, reach // 2)) for _ in range(rng.randint(0, 1))]
        return {"outline": [[far, 0], [0, far], [-far, 0], [0, -far]][:: rng.choice([1, -1])], "holes": holes}

    return {"bridge_width": unit, "openings": [shape(rng.randint(1, 7)) for _ in range(rng.randint(2, 3))]}


def holed_job(rng):
    """The same outlines, as the holes of one opening or detail."""
    job, far = random_job(rng), 10**7
    holes = [shape["outline"] for shape in job["openings"]]
    plate = {"outline": [[-far, -far], [far, -far], [far, far], [-far, far]], "holes": holes}
    return {**job, "openings": [], rng.choice(["openings", "protected"]): [plate]}


def main(job_count):
    for draw_job in (random_job, holed_job):
        refused = sum(check_refusal(draw_job(random.Random(seed))) for seed in range(job_count))
        print(f"{refused} of {job_count} refused")
        assert job_count / 5 <= refused <= job_count * 4 / 5, "the jobs are too alike to show much"


if __name__ == "__main__":
    main(int(sys.argv[1]) if len(sys.argv) > 1 else 200)
