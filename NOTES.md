# Notes

## Rules that must always hold
1. Nothing falls out unannounced: every island is tied to the frame, or is named as unsupported. It's given up only if no chain of bridges could reach it.
2. A bridge meets solid material across its full width at both ends.
3. A bridge never covers any of a protected detail, and never reaches over 0.02 mm into a red shape as it's drawn.
4. The old and new open areas differ by exactly the material added.
5. A large island with no warning has a second support: another bridge on it, at least a unit from its first, that keeps it in if the first tears.
6. If any one bridge tears, the islands that come loose total less than `large_island_area`, or none come loose, or a warning names the island that this bridge holds. A tear leaves the other bridges whole, even one that crosses it.
7. No bridge runs against the chosen direction merely to be shorter or better spaced. With `any`, neither direction is favored over length, spacing or room.
8. A job is refused for an opening inside another, or a hole inside another of its shape, exactly when it has one. In artwork, a whole path is one opening.
9. Artwork is cut as it's drawn, or is refused. Every point that's over 0.02 mm from the black shapes' true edges is open or bridged in the cutting file exactly when it's black, at any scale.
10. In artwork, material that's drawn 0.04 mm thick or more is never cut through, and is bridged or named if black surrounds it, at any angle or scale. Nothing hangs by, and no bridge ends on, a hairline that wasn't drawn.

The rules on artwork have two exceptions, which are among README.md's known limits: the numbers and styles that are misread, and the notch that shares part of a Bezier curve.

## Other rules
- The frame is all the material around the openings, without end. Material that's held only by a corner is an island, and a speck that's held only by the side of a bridge is unsupported.
- Islands are numbered by their lowest corners, from bottom to top and then from left to right. An island's area leaves out the openings in it.
- A polygon that crosses itself covers all that it winds around. One with no area is refused, and so are holes that stick out of their outline or leave nothing of it.
- The refusal of a hole inside another comes after all the others but one, that of an opening inside another. Each names the first such shape, taking openings before details, and the first that it lies inside. In a JSON job they're named by position, even if they have names.
- A bridge's sides are at whole numbers. Its length is the longest line along it, rounded up. Of bridges that are equally short, the one in the middle of the widest room is chosen.
- Each end of a bridge lies on one unbroken stretch of edge, which may slant, bend or step, but not double back. The material behind it may be of any thickness, but another opening mustn't touch it.
- A bridge may share a border with a protected detail. A horizontal and a vertical bridge may cross, and the area that they share counts once.
- Islands that can't reach the frame get no bridges, even to each other.
- No first bridge is moved, and no bridge is added to a small island, for the sake of a second bridge or to spare a warning.
- Large islands get their second bridges in turn, from the furthest, so those that run against the chosen direction may not be the fewest possible. One never leads to an island that hangs from the one it's for.
- A second bridge keeps half the island's width or height from the box around the first if it can, or else a quarter, and so on down to one unit. Failing that, it keeps one unit, along x or y, from the first bridge itself. Two second bridges across the same corridor keep a unit apart.
- A neighbor's bridge, whichever way it runs, stands in for an island's second if it leads to the frame another way, and keeps the widest of those spacings that a new bridge could.

## Other rules for artwork
- A unit in the rules above is a hundredth of a mm. Corners are rounded from the page's top left, with halves going right and down, and then y is turned up.
- A curve has a corner wherever it reaches furthest along x or y, so one that only grazes the page's edge is refused.
- Black outlines are joined wherever they're drawn within 0.005 mm of one another, by a corner that they share. A shape that comes that near the border of the one around it touches it, so it isn't refused for lying inside.
- Thin material is cut away if it's an island that's nowhere drawn over about 0.036 mm thick, going by the largest circle that fits in it. Where it's part of a thicker piece it stays, as a sharp corner does.
- Where rounding would leave nothing of a thin part of a black shape, a sliver up to 0.01 mm wide is cut. Sides enclose nothing if they're on one line or one ellipse, or are the whole of the same curve, to 0.00001 mm.
- A painted shape is refused for having no area if its size is zero, if it lies along one line, or if rounding leaves nothing of it. A part of a larger path that has no area is ignored, even off the page. Artwork with no black shape gives an empty plan, as a job with no openings does.
- A shape is refused if its numbers reach past 10,000 km on their way to the page, even if they cancel out, since it couldn't be placed exactly enough.
- A fill in `rgb()` has just the numbers that README.md lists, with commas between them, so `rgb(0,0%,0)`, `rgb(0.0,0,0)` and `rgb(0 0 0)` are refused. Tabs and line breaks count as spaces.
- A size in an option is plain digits, and trailing zeros count as decimals, so `1e1` and `2.500` are refused.
- A file may be in UTF-8, in UTF-16 with a byte-order mark, or in ISO-8859-1 if it says so. It needn't name SVG's namespace. Its DOCTYPE may declare entities of plain text, but no default attributes.
- An editor's own element is skipped with all that's in it, and isn't counted in the names of SVG's elements. It's one in another namespace. Where the page names SVG's, it's also one in none if SVG has no such tag, or if it's in `metadata` or an editor's element.
- Any other element in no namespace, on such a page, is refused if it would paint as SVG or is a style sheet. In a group of them, the shape that paints is named, and its number counts SVG's elements too.
- A shape's lengths may have the page's units, `pc` or `%`. `preserveAspectRatio` is obeyed, and a link (`a`) is a group.
- The paint `transparent` is no paint, and a stroke of no width isn't visible. A `line` with no stroke, and `text` with no characters, paint nothing.
- Broken geometry, a clip or a mask is passed over if nothing in its element paints. A broken `style` or `transform` is passed over only under `display: none` or an `opacity` of 0. A filter or a marker can paint by itself, so it's refused even on an unpainted shape.
- A `use` that's hidden only by `visibility` is refused if its original could turn that back on.
- Scripts and animations are refused anywhere, as style sheets are. So, where they'd show, are `switch`, conditions such as `systemLanguage`, blend modes, a background or a transform on the page, and transforms or geometry in `style`. Other properties are ignored.
- A reset in `style`, such as `none`, `auto`, `initial` or `unset`, is refused if it undoes a transform that moves anything, the page's size, or geometry without which the outline differs. `all` is also refused if it undoes paint that's set or inherited, even to show a hidden shape, and `transform-origin:initial` is refused beside a transform, since it means the center.
