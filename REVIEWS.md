# Reviews

## 2027-01-08, of 8cd3be6

Each piece of artwork below goes inside `<svg width="110mm" height="110mm" viewBox="0 0 110 110">`…`</svg>`.

### Bug 1: a tilted letter whose parts abut loses its middle, with no warning
This P is a stem and a bowl that meet exactly along a straight edge. Run it with `--bridge-width 2`.

```svg
<g transform="rotate(15 50 50)">
  <rect x="30" y="10" width="10" height="80"/>
  <path d="M40 20H70V60H40V50H60V30H40Z"/>
</g>
```

- **Right:** black surrounds the 20 mm square middle, so it's an island, and has to be bridged or named (SPEC.md, and rule 1 in NOTES.md), or the artwork refused. Upright, it gets two bridges.
- **Seen:** `Islands none`, `Bridges none`, nothing on standard error, and exit code 0. The middle hangs by a strip 10 mm long and under 0.01 mm wide, which isn't in the drawing.
- It happens at 37 of the 90 whole angles from 0 to 89, with `skewX(-13)`, and with both parts in one path. It doesn't if they overlap by 0.1 mm.

A bridge can also end on such a strip. With `--bridge-width 4`, this middle of 1,040 mm² is called supported, and the exit code is 0. Its only bridge, 4.14 mm long, stops where the two shapes meet, with 15 mm of black still to cross. It has to reach material (rule 3).

```svg
<g transform="rotate(15 50 50)">
  <path fill-rule="evenodd" d="M30 20H70V80H30Z M34 30H60V70H34Z"/>
  <rect x="15" y="25" width="15" height="50"/>
</g>
```

The owner has accepted both rounding and that a hairline holds, and these answers follow from the two together. They count as a bug because the sign maker drew no hairline, and gets a spoiled sheet. README.md's advice to overlap shapes is only about curves, and says that the slivers are islands, which these aren't.

### Bug 2 (minor): a `style` that resets a transform or geometry is ignored
Run it with `--bridge-width 2`.

```svg
<rect x="10" y="10" width="20" height="20" transform="translate(40)" style="transform:none"/>
```

- **Right:** a refusal, as NOTES.md says of "transforms or geometry in `style`", or else a cut at x 10 to 30, since in CSS the style overrides the attribute (rule 9). That's from the standard, as there was no browser to try.
- **Seen:** it's cut at x 50 to 70, with exit code 0.
- Likewise, a path with `style="d:none"` is cut, `rx="10" style="rx:initial"` keeps its round corners, and `fill="red" style="all:initial"`, which is black, cuts nothing.

### Known gaps, for the owner to decide
NOTES.md allows each of these. All use the direction `vertical`, and the artwork has `--bridge-width 2`.

1. **Two supports can be 0.02 mm apart, with no warning.** This island, 85 mm tall, gets both bridges at its foot, at x 20 to 22 and 22.02 to 24.02, so it hangs from one spot. With `any`, the second is over 60 mm away. Should there be a least spacing, below which it's warned or turned?

   ```svg
   <path fill-rule="evenodd" d="M10 5h30v95H10Z M20 10h6.04v85H20Z"/>
   <rect width="50" height="10" fill="red"/>
   ```

2. **A second bridge is horizontal though two vertical ones fit.** Change `h6.04` above to `h5`. The first bridge takes the middle of the foot, where two would fit 1 mm apart. Should the first move over?

3. **A horizontal bridge stays though no island needs it.** Here island 1 gets one at x 0 to 1, but island 2's second bridge gives it another route anyway. That's more than README.md's "last resort". It happened in 107 of 80,000 random jobs with crowded islands. Should such a bridge be dropped?

   ```json
   {"bridge_width":3, "large_island_area":0, "bridge_direction":"vertical",
    "openings":[{"outline":[[0,0],[12,0],[12,12],[0,12]],
                 "holes":[[[1,1],[7,1],[7,7],[1,7]], [[9,3],[11,3],[11,9],[9,9]]]}],
    "protected":[{"outline":[[1,7],[9,7],[9,11],[1,11]]}]}
   ```

### Tried, with nothing else found
- 5,000 drawings of DejaVu glyphs, overlapped, turned and partly red, from 1 mm to 1 m, in all three directions. None panicked, and the direction never changed which islands were unsupported.
- ABDOPQR04689 in three bold faces, with bridges of 2 to 8 mm. With `vertical`, every bridge was vertical.
- Odd directions, sizes, `rgb()` fills and styles, a repeated JSON field, and a byte-order mark.
- A file cut short at every byte, doubled, nested or reached through a link, the program's own output as input, and a full disk.
- The largest coordinates, and a 100 m page. 2,000 letters took 4 s, 22,500 round islands 15 s, and 90,000 square ones 8 s.

## 2027-01-08, a second review, of 86f2158

The code hasn't changed, so bugs 1 and 2 are still open, and the numbering goes on from the first review. Each piece of artwork below is run with `--bridge-width 2`, inside `<svg xmlns="http://www.w3.org/2000/svg" width="110mm" height="110mm" viewBox="0 0 110 110">`…`</svg>`.

### Bug 3: where a curve just touches another shape, islands get no bridge and no warning
This does the harm of bug 1, but with no transform and no shared edge, so a fix for that one may miss it. The dot touches all four inner sides of the diamond exactly.

```svg
<path fill-rule="evenodd" d="M7 55L55 19L103 55L55 91Z M15 55L55 25L95 55L55 85Z"/>
<circle cx="55" cy="55" r="24"/>
```

- **Right:** the diamond's four corners are separate islands, since "material that's held only by a corner is an island" (NOTES.md). Each has to be bridged or named (rule 1), or the artwork refused. With `r="24.05"`, all four get a bridge.
- **Seen:** one island of 592 mm², `supported`, with nothing on standard error, and exit code 0. Only the top and bottom corners get bridges. The left and right ones, of 234 mm² each, hang by necks about 0.01 mm wide that aren't in the drawing.
- A slight overlap doesn't help: `r="24.01"` also gives one island.
- A ring of touching beads, 60 mm across, gives `Islands none` and exit code 0 for 34 of the 37 counts from 4 to 40 beads. It does for 33 if they overlap by 0.01 mm, and for none at 0.03 mm.

This is within the cut's 0.02 mm, and README.md now warns of it, though it doesn't say how far to overlap. It counts for the same reason as bug 1: the sign maker drew no hairline, and gets a spoiled sheet.

### Bug 4 (minor): some broken numbers and odd styles change what's cut
Add each attribute below to `<rect x="10" y="10" width="20" height="20"/>`. The right answer is a refusal, or a cut that matches the picture (rule 9). Each exits with 0 and no message. A drawing program is unlikely to write these.

| Attribute | librsvg 2.54 draws | The program cuts |
|-|-|-|
| `opacity="0."` or `fill-opacity="0."`, which isn't a number in CSS | a black square | nothing |
| `stroke="black"`, with a `stroke-width` of `0.`, `0 mm` or `0foo` | a square with a stroke | the square without it |
| `style="cursor:url(a/*b),auto;fill:none"` | nothing | the square |

### Known gaps, for the owner to decide
README.md or NOTES.md allows each of these. All exit with 0 and no warning.

4. **A red shape in no namespace protects nothing.** It's skipped as an editor's element, and the first bridge goes through it, at x 10 to 13. Python's ElementTree writes such a shape if a script adds a plain `rect` to an SVG. By the standard it isn't SVG, but librsvg draws it. Should it be refused?

   ```svg
   <path fill-rule="evenodd" d="M10 10h40v40H10Z M13 20h27v20H13Z"/>
   <rect xmlns="" x="5" y="5" width="10" height="50" fill="red"/>
   ```

5. **A hole inside another hole is dropped.** If all the inner contours of a © are listed as `holes`, only its ring is cut. Here the 20 by 20 square is in no outline. An opening inside an opening is refused for a like slip. Should this be?

   ```json
   {"bridge_width":2, "openings":[{"outline":[[0,0],[60,0],[60,60],[0,60]],
    "holes":[[[5,5],[55,5],[55,55],[5,55]], [[20,20],[40,20],[40,40],[20,40]]]}]}
   ```

6. **A middle that's drawn as an opening isn't refused if its path also has a part elsewhere.** This O is cut as a plain square, as it looks on screen. Without the bar at x 60, it's refused. Should each part of a path be judged alone?

   ```svg
   <path d="M10 10h40v40H10Z"/>
   <path d="M20 20v20h20V20Z M60 10h10v40H60Z"/>
   ```

### Tried, with nothing else found
- Cutting files against librsvg's picture, at 400 pixels across. All 645 real icons that were accepted matched, once made black and put on a 200 mm page. So did 17,263 random documents, with every path command, shape, transform and alignment, and inherited styles, but for one or two pixels in eight of them. This librsvg ignores transforms in `style`, so it can't settle bug 2.
- The ticket's second "must hold": 10,000 jobs and 2,000 drawings, spread over the four formats, got the same bytes and exit codes as from e4b367a.
- 7,467 slanted jobs, each reversed, doubled, moved to the coordinates' limit, turned and transposed. The islands, which of them are held, and the first bridges' total length never changed.
- 60,000 documents with stray characters or extreme numbers. None panicked.
- The exact edges of the width, length and area settings, wrong JSON types, repeated options, control characters in names, and closed standard streams.
- 8,000 repeating strips of crowded islands. `vertical` never took twice as long as `any`.
- Mosaics, mandalas, 200 concentric rings and halftones. The slowest was 90,000 dots, at 22 s and 1.9 GB.
