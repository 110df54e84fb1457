"""Compares the rounded outputs with the exact plan that the JSON gives."""
import re
from fractions import Fraction
from xml.etree import ElementTree

from polygons import doubled_area

NUMBER = r"-?\d+(?:\.\d+)?"
STATUS_WORDS = {
    "supported": "supported",
    "no_second_bridge": "supported, but a second bridge doesn't fit",
    "unsupported": "UNSUPPORTED",
}


def rounded(ring):
    return [(round(Fraction(x), 3), round(Fraction(y), 3)) for x, y in ring]


def read_svg(text):
    """Returns the id and the rings of each path, with y pointing up again."""
    root = ElementTree.fromstring(text)
    assert all("transform" not in element.attrib for element in root.iter()), "a path is moved"
    left, top, width, height = map(Fraction, root.get("viewBox").split())
    point = f"{NUMBER},{NUMBER}"
    paths = []
    for path in root.iter("{http://www.w3.org/2000/svg}path"):
        assert re.fullmatch(f"(M{point}( L{point})+ Z ?)*", path.get("d")), "a path isn't closed"
        rings = [
            [(Fraction(x), -Fraction(y)) for x, y in re.findall(f"({NUMBER}),({NUMBER})", part)]
            for part in path.get("d").split("Z")[:-1]
        ]
        for x, y in (corner for ring in rings for corner in ring):
            in_view = left < x < left + width and top < -y < top + height
            assert in_view or path.get("id") == "protected", "a corner is out of view"
        paths.append((path.get("id"), rings))
    return paths


def check_cutting_file(text, plan, sheet):
    cut = [ring for _, rings in read_svg(text) for ring in rings]
    assert sorted(cut) == sorted(map(rounded, plan["outlines"])), "the wrong paths are cut"

    inside = {tuple(rounded(ring)): sheet.inside(ring) for ring in plan["outlines"]}
    freed = set()
    for ring in cut:
        assert not inside[tuple(ring)] <= freed, "a path is cut after what it's in has come loose"
        freed |= inside[tuple(ring)]


def is_clockwise(ring):
    return doubled_area([(Fraction(x), Fraction(y)) for x, y in ring]) < 0


def check_preview(text, plan):
    layers = dict(read_svg(text))
    assert layers["open"] == [rounded(ring) for ring in plan["outlines"]], "wrong openings shown"
    assert layers["bridges"] == [rounded(b["outline"]) for b in plan["bridges"]], "wrong bridges shown"

    red = layers["unsupported"]
    corners = [i["lowest_corner"] for i in plan["islands"] if i["status"] == "unsupported"]
    assert [ring[0] for ring in red] == rounded(corners), "the wrong islands are red"
    assert all(rounded(r) in red for r in plan["outlines"] if is_clockwise(r)), "a loose piece isn't red"


def check_report(text, plan):
    outlines, islands, bridges, areas = (
        [line.strip() for line in section.splitlines()[1:] if line != "  none"]
        for section in text.split("\n\n")
    )

    def points(line):
        return [(Fraction(x), Fraction(y)) for x, y in re.findall(rf"\(({NUMBER}), ({NUMBER})\)", line)]

    assert list(map(points, outlines)) == list(map(rounded, plan["outlines"])), "wrong outlines listed"
    check_island_lines(islands, plan["islands"])
    for line, bridge in zip(bridges, plan["bridges"], strict=True):
        anchor = f"island {bridge['to']}" if bridge["to"] else "the frame"
        role = " (second bridge)" * bridge["is_second"]
        size = f"{bridge['direction']}, length {bridge['length']},"
        assert line.startswith(f"island {bridge['island']} to {anchor}{role}: {size}"), line

    expected = [(f"{name}:", round(Fraction(area), 3)) for name, area in plan["open_area"].items()]
    assert [(line.split()[0], Fraction(line.split()[-1])) for line in areas] == expected, "wrong areas"


def check_island_lines(lines, islands):
    pattern = rf"island (\d+) in \S+ at \(({NUMBER}), ({NUMBER})\), area (?:about )?({NUMBER}): (.*)"
    assert len(lines) == len(islands), "the wrong islands are named"
    for line, island in zip(lines, islands):
        *numbers, words = re.fullmatch(pattern, line).groups()
        exact = island["number"], *island["lowest_corner"], island["area"]
        assert [Fraction(n) for n in numbers] == [round(Fraction(n), 3) for n in exact], line
        assert words == STATUS_WORDS[island["status"]], line


def check_warnings(result, plan):
    lines = [line.removeprefix("stencil-bridges: ") for line in result.stderr.splitlines()]
    check_island_lines(lines, [island for island in plan["islands"] if island["status"] != "supported"])
    has_unsupported = any(island["status"] == "unsupported" for island in plan["islands"])
    assert result.returncode == has_unsupported, "wrong exit code"
