#!/usr/bin/env python3
"""Plans a page of 2,000 curved letters, 20 mm high, as a path each and as one path.

CPU time is compared with a page a tenth the size, so as not to depend on the machine.
"""
import json

import program

MAX_SLOWDOWN = 6

# An O and a B, which have three islands between them.
LETTERS = [
    "m0 10a8 10 0 0 0 16 0a8 10 0 0 0-16 0z m3 0a5 7.5 0 0 1 10 0a5 7.5 0 0 1-10 0z",
    "h8c7 0 8 7 3 9.5c6 2 5 10.5-3 10.5h-8z m3 2.5v6h4q4 0 4-3t-4-3z m0 8.5v6.5h4q5 0 5-3.25t-5-3.25z",
]


def plan(count, columns, separator):
    paths = [f"M{5 + i % columns * 18.137} {5 + i // columns * 24.013}{LETTERS[i % 2]}" for i in range(count)]
    width, height = 19 * columns + 10, 25 * count // columns + 10
    page = f"<svg width='{width}mm' height='{height}mm' viewBox='0 0 {width} {height}'>"
    markup = f"{page}<path d='{separator.join(paths)}'/></svg>"
    run, seconds = program.run_timed(markup, "--bridge-width", "1", "--large-island-area", "20", "-f", "json")
    assert run.returncode == 0, run.stderr
    result = json.loads(run.stdout)
    assert [island["status"] for island in result["islands"]] == ["supported"] * (count * 3 // 2)
    return result["outlines"], seconds


def main():
    _, small = plan(200, 50, " ")
    apart, apart_seconds = plan(2000, 50, "'/><path d='")
    joined, joined_seconds = plan(2000, 50, " ")
    _, row_seconds = plan(2000, 2000, " ")
    print(f"apart {apart_seconds:.1f} s, as one path {joined_seconds:.1f} s, in one row {row_seconds:.1f} s")
    assert apart == joined
    assert max(apart_seconds, joined_seconds, row_seconds) <= 10 * small * MAX_SLOWDOWN


if __name__ == "__main__":
    main()
