# Notes

## Open questions about the spec
- A neck that's drawn between 0.005 and 0.04 mm thick may be cut away, but usually stays, and then holds with no warning. Would you rather it were always cut, so that what hangs by it gets a bridge?

## Rules that must always hold
1. Nothing falls out unannounced: every island is tied to the frame, or is named as unsupported.
2. An island is given up only if no chain of bridges could reach it.
3. A bridge meets solid material across its full width at both ends.
4. A bridge never covers any of a protected detail.
5. The old and new open areas differ by exactly the material added.
6. A large island with no warning has a real second support: another bridge on it, clear of its first, that keeps it in if the first tears.
7. If any one bridge tears, the islands that come loose total less than `large_island_area`, or none come loose, or a warning names the island that this bridge holds.
8. A job is refused for an opening inside another, or a hole inside another of its shape, exactly when it has one.
9. Artwork is cut as it's drawn, or is refused. Every point that's over 0.02 mm from the black shapes' true edges is open or bridged in the cutting file exactly when it's black, at any scale.
10. No bridge reaches over 0.02 mm into a red shape as it's drawn.
11. No bridge runs against the chosen direction merely to be shorter or better spaced.
12. With the direction `any`, or none given, neither direction is favored over length, spacing or room.
13. Material that black surrounds in the drawing is bridged or named, at any angle or scale, unless it's under 0.04 mm thick. Nothing hangs by, and no bridge ends on, a hairline that wasn't drawn.
14. Material that's drawn 0.04 mm thick or more is never cut through.

## Other rules
- The frame is all the material around the openings, without end.
- A bridge may share a border with a protected detail, but no area.
- A speck that's held only by the side of a bridge is unsupported.
- Material that's held only by a corner is an island.
- A polygon that crosses itself covers all that it winds around. One with no area is refused, and so are holes that stick out of their outline or leave nothing of it.
- The refusal of an opening inside another comes after all the others. It names the first such opening and the first that it lies inside, in a JSON job by position even if they have names.
- The refusal of a hole inside another comes just before that. It names the first such hole, taking openings before details, and the first that it lies inside.
- Islands are numbered by their lowest corners, from bottom to top and then from left to right. An island's area leaves out the openings in it.
- A bridge's sides are at whole numbers. Its length is the longest line along it, rounded up.
- Each end of a bridge lies on one unbroken stretch of edge, which may slant, bend or step, but not double back. The material behind it may be of any thickness, but another opening mustn't touch it.
- Of bridges that are equally short, the one in the middle of the widest room is chosen.
- Where the chosen direction has no room, a first or second bridge runs the other way, with no warning of its own.
- As few first bridges as possible run against the chosen direction, and of such sets the shortest is chosen.
- An island may hang from other islands. Islands that can't reach the frame get no bridges, even to each other.
- A horizontal and a vertical bridge may cross, and the area that they share counts once.
- A tear takes one bridge, and leaves the others whole, even one that crosses it.
- No first bridge is moved, and no bridge is added to a small island, to make room for a second, to spare a warning or to keep a second in the chosen direction.
- A second bridge never leads to an island that hangs from the one it's for.
- A second bridge keeps half the island's width or height from the box around the first if it can, or else a quarter, and so on down to one unit. Failing that, it keeps one unit, along x or y, from the first bridge itself.
- A neighbor's bridge stands in for an island's second if it leads to the frame another way, and keeps the widest of those spacings that a new bridge could. Two second bridges across the same corridor keep a unit apart.
- A second bridge runs against the chosen direction only if its island would otherwise get a warning. Islands are taken in turn, from the furthest, so these may not be the fewest possible. A neighbor's bridge may stand in whichever way it runs.
- A large island with no room for a second bridge either way, and none to stand in, gets a warning, and the exit code stays 0.

## Other rules for artwork
- A unit in the rules above is a hundredth of a mm. Corners are rounded from the page's top left, with halves going right and down, and then y is turned up.
- A curve has a corner wherever it reaches furthest along x or y, so one that only grazes the page's edge is refused.
- Black outlines are joined wherever they're drawn within 0.005 mm of one another, by a corner that they share. A shape that comes that near the border of the one around it touches it, so it isn't refused for lying inside.
- An island is cut away if it's nowhere drawn over about 0.036 mm thick, going by the largest circle that fits in it. Thin material that's part of a thicker piece stays, as a sharp corner does.
- Where rounding would leave nothing of a thin part of a black shape, a sliver up to 0.01 mm wide is cut. Sides enclose nothing if they're on one line or one ellipse, or are the same curve, to 0.00001 mm.
- A fill in `rgb()` has just the numbers that README.md lists, with commas between them, so `rgb(0,0%,0)`, `rgb(0.0,0,0)` and `rgb(0 0 0)` are refused. Tabs and line breaks count as spaces.
- A size in an option is plain digits with at most two after the point, so `2.500` and `1e1` are refused.
- A file may be in UTF-8, in UTF-16 with a byte-order mark, or in ISO-8859-1 if it says so. It needn't name SVG's namespace. Its DOCTYPE may declare entities of plain text, but no default attributes.
- An editor's own element is one in another namespace. It's skipped with all that's in it, and isn't counted in the names of SVG's elements.
- Where the page names SVG's namespace, an element in none is refused if it would paint as SVG, or is a style sheet. In a group of them, the shape that paints is named, and its number counts SVG's elements too. One is an editor's own if SVG has no such tag, or if it's in `metadata` or an editor's element.
- A shape's lengths may have the page's units, `pc` or `%`. `preserveAspectRatio` is obeyed, and a link (`a`) is a group.
- The paint `transparent` is no paint, and a stroke of no width isn't visible. A `line` with no stroke, and `text` with no characters, paint nothing.
- Broken geometry, a clip or a mask is passed over if nothing in its element paints. A broken `style` or `transform` is passed over only under `display: none` or an `opacity` of 0. A filter or a marker can paint by itself, so it's refused even on an unpainted shape.
- A `use` that's hidden only by `visibility` is refused if its original could turn that back on.
- Scripts and animations are refused anywhere, as style sheets are. So, where they'd show, are `switch`, conditions such as `systemLanguage`, blend modes, a background or a transform on the page, and transforms or geometry in `style`. Other properties are ignored.
- A reset in `style`, such as `none`, `auto`, `initial` or `unset`, is refused if it undoes a transform that moves anything, the page's size, or geometry without which the outline differs. `all` is also refused if it undoes paint that's set or inherited, even to show a hidden shape, and `transform-origin:initial` is refused beside a transform, since it means the center.
- A painted shape has no area if its size is zero, if it lies along one line, or if rounding leaves nothing of it. A part of a larger path that has no area is ignored, even off the page.
- A shape is refused if its numbers reach past 10,000 km on their way to the page, even if they cancel out, since it couldn't be placed exactly enough.
- Artwork with no black shape gives an empty plan, as a job with no openings does.
