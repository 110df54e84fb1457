"""Rings of corners, as a JSON job has them."""


def edges(ring):
    return zip(ring, ring[1:] + ring[:1])


def doubled_area(ring):
    """This is negative if the ring goes clockwise."""
    return sum(x0 * y1 - x1 * y0 for (x0, y0), (x1, y1) in edges(ring))


def tangle(rng, reach, corners):
    """A random ring that has some area, and may cross itself."""
    while True:
        ring = [[rng.randint(-reach, reach) for _ in "xy"] for _ in range(corners)]
        if doubled_area(ring):
            return ring
