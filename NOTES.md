# Notes

## Open questions about the spec
- **May a bridge run along the edge of a protected detail?** The spec says both "untouched" and "never covers". Here a bridge may share a border with a detail, but no area. Draw the detail larger to get a clearance.
- **How large is a "large" island?** The job can say. If it doesn't, it's the area of a square ten bridge widths across.
- **Where is the frame?** The spec gives no sheet size, so the frame is all the material around the openings, without end.

## Rules that must always hold
1. Nothing falls out unannounced: every island is tied to the frame, or is named as unsupported.
2. An island is given up only if no chain of bridges could reach it.
3. A bridge meets solid material across its full width at both ends.
4. A bridge never covers any of a protected detail.
5. The old and new open areas differ by exactly the material added.
6. A second bridge is a real second support: the island stays in if its first bridge tears.
