# Notes

## Open questions about the spec
- **May a bridge run along the edge of a protected detail?** The spec says both "untouched" and "never covers". Here a bridge may share a border with a detail, but no area. Draw the detail larger to get a clearance.
- **How large is a "large" island?** The job can say. If it doesn't, it's the area of a square ten bridge widths across.
- **Where is the frame?** The spec gives no sheet size, so the frame is all the material around the openings, without end.
- **How large may a coordinate be?** The spec gives no limit. Here it's ±10,000,000, so that exact crossings fit in 128 bits.
- **What does a tear take with it?** Rule 6 supposes that one bridge tears and the others stay whole. An island's two supports never touch, but a bridge further along its second route may cross its first, and a tear right there would cut both. Ruling that out would take longer bridges or more warnings.
- **How thin may material be?** The spec gives no minimum, so any thickness holds. A piece that hangs by a hairline isn't an island, and a bridge may land on a sliver. A real cutter would go through those, and the SVG's rounding can close a neck of under a thousandth. The job could give a minimum thickness.
- **Is a polygon inside another a hole?** Here it's only a hole if it's listed in `holes`. An O that's given as two openings loses its middle, with no warning. It could be refused, or read as a hole.
- **How hard should it try for a second bridge?** It doesn't move the first to make room, or add a bridge from a small island that hangs from the large one. Either would sometimes spare a warning.
- **Should what an island carries count toward its size?** Here it doesn't, so a thin ring gets one bridge even if a large island hangs inside it.
- **May a speck be held by the side of another island's bridge?** Here it's named as unsupported, and the exit code is 1, though it would stay in.

## Rules that must always hold
1. Nothing falls out unannounced: every island is tied to the frame, or is named as unsupported.
2. An island is given up only if no chain of bridges could reach it.
3. A bridge meets solid material across its full width at both ends.
4. A bridge never covers any of a protected detail.
5. The old and new open areas differ by exactly the material added.
6. A large island with no warning has a real second support: another bridge on it, clear of its first, that keeps it in if the first tears.

## Other rules
- Material that's held only by a corner is an island.
- A polygon that crosses itself covers all that it winds around. One with no area is refused, and so are holes that stick out of their outline or leave nothing of it.
- Islands are numbered by their lowest corners, from bottom to top and then from left to right. An island's area leaves out the openings in it.
- A bridge's sides are at whole numbers. Its length is the longest line along it, rounded up.
- Each end of a bridge lies on one unbroken stretch of edge, which may slant, bend or step, but not double back. The material behind it may be of any thickness, but another opening mustn't touch it.
- Of bridges that are equally short, the one in the middle of the widest room is chosen.
- An island may hang from other islands. Islands that can't reach the frame get no bridges, even to each other.
- A horizontal and a vertical bridge may cross, and the area that they share counts once.
- A second bridge never leads to an island that hangs from the one it's for.
- A second bridge keeps half the island's width or height from the box around the first if it can, or else a quarter, and so on down to one unit. Failing that, it keeps one unit, along x or y, from the first bridge itself.
- A neighbor's bridge stands in for an island's second if it leads to the frame another way, and keeps the widest of those spacings that a new bridge could. Two second bridges across the same corridor keep a unit apart.
- A large island with no room for a second bridge, and none to stand in, gets a warning, and the exit code stays 0.
