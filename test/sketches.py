"""Random SVG shapes and transforms, each with its meaning worked out apart from the program.

Points are complex numbers. A shape is a list of loops, and a loop is a list of curves, each of which
is a function from 0..1 to points.
"""
import cmath
import math


def bezier(*points):
    degree = len(points) - 1
    return lambda t: sum(math.comb(degree, i) * t**i * (1 - t) ** (degree - i) * p for i, p in enumerate(points))


def ellipse(center, rx, ry, start=0, sweep=math.tau, tilt=1):
    return lambda t: center + tilt * complex(rx * math.cos(start + sweep * t), ry * math.sin(start + sweep * t))


def arc(start, rx, ry, degrees, large, clockwise, end):
    """As in appendix F.6 of SVG 1.1."""
    tilt = cmath.rect(1, math.radians(degrees))
    half = (start - end) / 2 / tilt
    excess = (half.real / rx) ** 2 + (half.imag / ry) ** 2
    rx, ry = (radius * math.sqrt(max(excess, 1)) for radius in (rx, ry))
    factor = math.sqrt(max(1 / excess - 1, 0)) * (-1 if large == clockwise else 1)
    center = factor * complex(rx * half.imag / ry, -ry * half.real / rx)
    first, last = (math.atan2(p.imag / ry, p.real / rx) for p in (half - center, -half - center))
    sweep = (last - first) % (math.tau if clockwise else -math.tau)
    return ellipse(center * tilt + (start + end) / 2, rx, ry, first, sweep, tilt)


def point(rng):
    return complex(rng.uniform(-10, 10), rng.uniform(-10, 10))


def pair(p):
    return f"{p.real},{p.imag}"


def path(rng):
    words, loops, here = [], [], 0j
    for _ in range(rng.randint(1, 3)):
        loop, last, control = [], "M", None
        for letter in "M" + rng.choice("CQA") + "".join(rng.choices("LHVCSQTA", k=rng.randint(1, 4))):
            relative = rng.random() < 0.5
            origin = here if relative else 0j
            points = [point(rng) for _ in range({"C": 3, "S": 2, "Q": 2}.get(letter, 1))]
            arguments = [pair(p - origin) for p in points]
            if letter == "H":
                points, arguments = [complex(points[0].real, here.imag)], [(points[0] - origin).real]
            if letter == "V":
                points, arguments = [complex(here.real, points[0].imag)], [(points[0] - origin).imag]
            if letter in "ST":
                points.insert(0, 2 * here - control if last + letter in ("CS", "SS", "QT", "TT") else here)
            if letter == "M":
                start = points[0]
            elif letter == "A":
                form = [rng.uniform(4, 12), rng.uniform(4, 12), rng.uniform(-400, 400), *rng.choices((0, 1), k=2)]
                arguments = form + arguments
                loop.append(arc(here, *form, points[0]))
            else:
                loop.append(bezier(here, *points))
            words += [letter.lower() if relative else letter, *map(str, arguments)]
            last, control, here = letter, [here, *points][-2], points[-1]
        loops.append(loop + [bezier(here, start)])
        if rng.random() < 0.5:
            words.append("z")
            here = start
    return f"path d='{' '.join(words)}'", loops


def polygon(rng):
    corners = [point(rng) for _ in range(rng.randint(3, 9))]
    sides = [bezier(a, b) for a, b in zip(corners, corners[1:] + corners[:1])]
    return f"{rng.choice(['polygon', 'polyline'])} points='{' '.join(map(pair, corners))}'", [sides]


def oval(rng):
    center, rx, ry = point(rng), rng.uniform(1, 9), rng.uniform(1, 9)
    place = f"cx='{center.real}' cy='{center.imag}'"
    if rng.random() < 0.5:
        return f"circle {place} r='{rx}'", [[ellipse(center, rx, rx)]]
    return f"ellipse {place} rx='{rx}' ry='{ry}'", [[ellipse(center, rx, ry)]]


def rect(rng):
    corner, width, height, radius = point(rng), rng.uniform(1, 15), rng.uniform(1, 15), rng.uniform(0, 5)
    rx, ry = min(radius, width / 2), min(radius, height / 2)
    centers = [(width - rx, height - ry), (rx, height - ry), (rx, ry), (width - rx, ry)]
    loop = [ellipse(corner + complex(*c), rx, ry, i * math.pi / 2, math.pi / 2) for i, c in enumerate(centers)]
    return f"rect x='{corner.real}' y='{corner.imag}' width='{width}' height='{height}' rx='{radius}'", [loop]


def shape(rng):
    return rng.choice([path, path, path, polygon, oval, rect])(rng)


def transform(rng):
    p, degrees = point(rng), rng.uniform(-40, 40)
    a, d = (rng.uniform(0.5, 1.5) * rng.choice([-1, 1]) for _ in "ad")
    slope = math.tan(math.radians(degrees))
    return rng.choice(
        [
            (f"translate({pair(p)})", lambda z: z + p),
            (f"scale({a} {d})", lambda z: complex(a * z.real, d * z.imag)),
            (f"rotate({9 * degrees} {pair(p)})", lambda z: p + (z - p) * cmath.rect(1, math.radians(9 * degrees))),
            (f"skewX({degrees})", lambda z: z + slope * z.imag),
            (f"skewY({degrees})", lambda z: z + 1j * slope * z.real),
            (f"matrix({a} .2 -.3 {d} {pair(p)})", lambda z: z.real * complex(a, 0.2) + z.imag * complex(-0.3, d) + p),
        ]
    )
