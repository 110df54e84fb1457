# Notes

## Open questions about the spec
- **May a bridge run along the edge of a protected detail?** The spec says both "untouched" and "never covers". Here a bridge may share a border with a detail, but no area. Draw the detail larger to get a clearance.
- **How large is a "large" island?** The job can say. If it doesn't, it's the area of a square ten bridge widths across.
- **Where is the frame?** The spec gives no sheet size, so the frame is all the material around the openings, without end.
- **How large may a coordinate be?** The spec gives no limit. Here it's ±10,000,000, so that exact crossings fit in 128 bits.
- **What does a tear take with it?** Rule 6 supposes that one bridge tears and the others stay whole. Bridges may cross, and a tear right at a crossing would cut two.

## Rules that must always hold
1. Nothing falls out unannounced: every island is tied to the frame, or is named as unsupported.
2. An island is given up only if no chain of bridges could reach it.
3. A bridge meets solid material across its full width at both ends.
4. A bridge never covers any of a protected detail.
5. The old and new open areas differ by exactly the material added.
6. A large island with no warning has a real second support: another bridge on it, clear of its first, that keeps it in if the first tears.

## Other rules
- Material that's held only by a corner is an island.
- A polygon that crosses itself covers all that it winds around. One with no area is refused, and so are holes that stick out of their outline or leave nothing of it.
- Islands are numbered by their lowest corners, from bottom to top and then from left to right. An island's area leaves out the openings in it.
- A bridge's sides are at whole numbers. Its length is the longest line along it, rounded up.
- Each end of a bridge lies on one unbroken stretch of edge, which may slant, bend or step, but not double back. The material behind it may be of any thickness, but another opening mustn't touch it.
- Of bridges that are equally short, the one in the middle of the widest room is chosen.
- An island may hang from other islands. Islands that can't reach the frame get no bridges, even to each other.
- An island that only lies against the side of another's bridge is still named as unsupported.
- A horizontal and a vertical bridge may cross, and the area that they share counts once.
- A second bridge never leads to an island that hangs from the one it's for.
- A second bridge keeps half the island's width or height from the box around the first if it can, or else a quarter, and so on down to one unit. Failing that, it keeps one unit, along x or y, from the first bridge itself. The first isn't moved to make room.
- A neighbor's bridge stands in for an island's second if it leads to the frame another way, and keeps the widest of those spacings that a new bridge could. Two second bridges across the same corridor keep a unit apart.
- A large island with no room for a second bridge, and none to stand in, gets a warning, and the exit code stays 0.
