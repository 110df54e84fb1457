# Reviews

## 2027-01-08, of 8cd3be6

Each piece of artwork below goes inside `<svg width="110mm" height="110mm" viewBox="0 0 110 110">`…`</svg>`.

### Bug 1: a tilted letter whose parts abut loses its middle, with no warning
This P is a stem and a bowl that meet exactly along a straight edge. Run it with `--bridge-width 2`.

```svg
<g transform="rotate(15 50 50)">
  <rect x="30" y="10" width="10" height="80"/>
  <path d="M40 20H70V60H40V50H60V30H40Z"/>
</g>
```

- **Right:** black surrounds the 20 mm square middle, so it's an island, and has to be bridged or named (SPEC.md, and rule 1 in NOTES.md), or the artwork refused. Upright, it gets two bridges.
- **Seen:** `Islands none`, `Bridges none`, nothing on standard error, and exit code 0. The middle hangs by a strip 10 mm long and under 0.01 mm wide, which isn't in the drawing.
- It happens at 37 of the 90 whole angles from 0 to 89, with `skewX(-13)`, and with both parts in one path. It doesn't if they overlap by 0.1 mm.

A bridge can also end on such a strip. With `--bridge-width 4`, this middle of 1,040 mm² is called supported, and the exit code is 0. Its only bridge, 4.14 mm long, stops where the two shapes meet, with 15 mm of black still to cross. It has to reach material (rule 3).

```svg
<g transform="rotate(15 50 50)">
  <path fill-rule="evenodd" d="M30 20H70V80H30Z M34 30H60V70H34Z"/>
  <rect x="15" y="25" width="15" height="50"/>
</g>
```

The owner has accepted both rounding and that a hairline holds, and these answers follow from the two together. They count as a bug because the sign maker drew no hairline, and gets a spoiled sheet. README.md's advice to overlap shapes is only about curves, and says that the slivers are islands, which these aren't.

### Bug 2 (minor): a `style` that resets a transform or geometry is ignored
Run it with `--bridge-width 2`.

```svg
<rect x="10" y="10" width="20" height="20" transform="translate(40)" style="transform:none"/>
```

- **Right:** a refusal, as NOTES.md says of "transforms or geometry in `style`", or else a cut at x 10 to 30, since in CSS the style overrides the attribute (rule 9). That's from the standard, as there was no browser to try.
- **Seen:** it's cut at x 50 to 70, with exit code 0.
- Likewise, a path with `style="d:none"` is cut, `rx="10" style="rx:initial"` keeps its round corners, and `fill="red" style="all:initial"`, which is black, cuts nothing.

### Known gaps, for the owner to decide
NOTES.md allows each of these. All use the direction `vertical`, and the artwork has `--bridge-width 2`.

1. **Two supports can be 0.02 mm apart, with no warning.** This island, 85 mm tall, gets both bridges at its foot, at x 20 to 22 and 22.02 to 24.02, so it hangs from one spot. With `any`, the second is over 60 mm away. Should there be a least spacing, below which it's warned or turned?

   ```svg
   <path fill-rule="evenodd" d="M10 5h30v95H10Z M20 10h6.04v85H20Z"/>
   <rect width="50" height="10" fill="red"/>
   ```

2. **A second bridge is horizontal though two vertical ones fit.** Change `h6.04` above to `h5`. The first bridge takes the middle of the foot, where two would fit 1 mm apart. Should the first move over?

3. **A horizontal bridge stays though no island needs it.** Here island 1 gets one at x 0 to 1, but island 2's second bridge gives it another route anyway. That's more than README.md's "last resort". It happened in 107 of 80,000 random jobs with crowded islands. Should such a bridge be dropped?

   ```json
   {"bridge_width":3, "large_island_area":0, "bridge_direction":"vertical",
    "openings":[{"outline":[[0,0],[12,0],[12,12],[0,12]],
                 "holes":[[[1,1],[7,1],[7,7],[1,7]], [[9,3],[11,3],[11,9],[9,9]]]}],
    "protected":[{"outline":[[1,7],[9,7],[9,11],[1,11]]}]}
   ```

### Tried, with nothing else found
- 5,000 drawings of DejaVu glyphs, overlapped, turned and partly red, from 1 mm to 1 m, in all three directions. None panicked, and the direction never changed which islands were unsupported.
- ABDOPQR04689 in three bold faces, with bridges of 2 to 8 mm. With `vertical`, every bridge was vertical.
- Odd directions, sizes, `rgb()` fills and styles, a repeated JSON field, and a byte-order mark.
- A file cut short at every byte, doubled, nested or reached through a link, the program's own output as input, and a full disk.
- The largest coordinates, and a 100 m page. 2,000 letters took 4 s, 22,500 round islands 15 s, and 90,000 square ones 8 s.
