# Notes

## Open questions about the spec
None.

## Rules that must always hold
1. Nothing falls out unannounced: every island is tied to the frame, or is named as unsupported.
2. An island is given up only if no chain of bridges could reach it.
3. A bridge meets solid material across its full width at both ends.
4. A bridge never covers any of a protected detail.
5. The old and new open areas differ by exactly the material added.
6. A large island with no warning has a real second support: another bridge on it, clear of its first, that keeps it in if the first tears.
7. If any one bridge tears, the islands that come loose total less than `large_island_area`, or none come loose, or a warning names the island that this bridge holds.
8. A job is refused for an opening inside another exactly when it has one.

## Other rules
- The frame is all the material around the openings, without end.
- A bridge may share a border with a protected detail, but no area.
- A speck that's held only by the side of a bridge is unsupported.
- Material that's held only by a corner is an island.
- A polygon that crosses itself covers all that it winds around. One with no area is refused, and so are holes that stick out of their outline or leave nothing of it.
- The refusal of an opening inside another comes after all the others. It names the first such opening and the first that it lies inside, by position even if they have names.
- Islands are numbered by their lowest corners, from bottom to top and then from left to right. An island's area leaves out the openings in it.
- A bridge's sides are at whole numbers. Its length is the longest line along it, rounded up.
- Each end of a bridge lies on one unbroken stretch of edge, which may slant, bend or step, but not double back. The material behind it may be of any thickness, but another opening mustn't touch it.
- Of bridges that are equally short, the one in the middle of the widest room is chosen.
- An island may hang from other islands. Islands that can't reach the frame get no bridges, even to each other.
- A horizontal and a vertical bridge may cross, and the area that they share counts once.
- A tear takes one bridge, and leaves the others whole, even one that crosses it.
- No first bridge is moved, and no bridge is added to a small island, to make room for a second or to spare a warning.
- A second bridge never leads to an island that hangs from the one it's for.
- A second bridge keeps half the island's width or height from the box around the first if it can, or else a quarter, and so on down to one unit. Failing that, it keeps one unit, along x or y, from the first bridge itself.
- A neighbor's bridge stands in for an island's second if it leads to the frame another way, and keeps the widest of those spacings that a new bridge could. Two second bridges across the same corridor keep a unit apart.
- A large island with no room for a second bridge, and none to stand in, gets a warning, and the exit code stays 0.
