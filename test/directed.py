#!/usr/bin/env python3
"""Runs the checks of slanted.py on jobs that choose a direction for their bridges."""
import sys
from collections import Counter

from slanted import crowded_job, lettering_job, plans_for, tangled_job


def main(job_count):
    seen = Counter()
    for seed in range(job_count):
        draw_job = (lettering_job, tangled_job, crowded_job)[seed % 3]
        chosen = ("vertical", "horizontal")[seed % 2]
        for plan in plans_for(draw_job, seed, bridge_direction=chosen):
            for bridge in plan["bridges"]:
                way = "matching" if bridge["direction"] == chosen else "against"
                seen[way, "second" if bridge["is_second"] else "first"] += 1
    print(dict(seen))
    assert len(seen) == 4 and min(seen.values()) >= job_count / 5, "the jobs are too plain to show much"


if __name__ == "__main__":
    main(int(sys.argv[1]) if len(sys.argv) > 1 else 60)
