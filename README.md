# Stencil Bridge Placer

Cut an O from a stencil and its middle falls out. This command finds such *islands*, and ties them to the material around the openings, the *frame*, with short horizontal and vertical *bridges*. It keeps the bridges off details that you protect, gives large islands a second bridge, and prints the outlines to cut and the open area lost. It takes SVG artwork or a JSON job.

Build it with Stet, from the top of this project:

```sh
stet build -o tmp/stencil-bridges
```

## From artwork to a cutting file

Draw what's to be cut in black, and cover any details in red. In examples/o.svg, the O is one path whose inner box is a hole, and a red box protects its thin left stroke.

```svg
<svg xmlns="http://www.w3.org/2000/svg" width="40mm" height="50mm" viewBox="0 0 40 50">
  <path id="O" fill-rule="evenodd" d="M10 10H30V40H10Z M13 16H25V34H13Z"/>
  <rect width="13" height="50" fill="red" opacity="0.4"/>
</svg>
```

Give the width of a bridge in mm, and the command prints a report:

```sh
tmp/stencil-bridges --bridge-width 2 examples/o.svg
```

```
Cutting outlines
  (10, 10) (30, 10) (30, 24) (25, 24) (25, 16) (13, 16) (13, 34) (25, 34) (25, 26) (30, 26) (30, 40) (10, 40)

Islands
  island 1 in O at (13, 16), area 216: supported

Bridges
  island 1 to the frame: horizontal, length 5, x 25 to 30, y 24 to 26

Open area
  before: 384
  after: 374
  lost: 10
```

The middle of the O is held by one bridge, across the right stroke. Add `-f svg` to get the cutting file, which you can save with `> tmp/cut.svg`:

```sh
tmp/stencil-bridges --bridge-width 2 examples/o.svg -f svg
```

```svg
<svg xmlns='http://www.w3.org/2000/svg' width='40mm' height='50mm' viewBox='0 0 40 50'>
<g fill='none' stroke='black' stroke-width='0.01'>
<path d='M10,40 L30,40 L30,26 L25,26 L25,34 L13,34 L13,16 L25,16 L25,24 L30,24 L30,10 L10,10 Z'/>
</g>
</svg>
```

## From a JSON job to a cutting file

A job lists its shapes as polygons with whole-number corners. This is the same O, in examples/o.json:

```json
{
  "bridge_width": 2,
  "openings": [
    { "name": "O", "outline": [[0,0], [20,0], [20,30], [0,30]], "holes": [[[3,6], [15,6], [15,24], [3,24]]] }
  ],
  "protected": [{ "outline": [[0,0], [3,0], [3,30], [0,30]] }]
}
```

A job has its own bridge width, so it needs no option for that:

```sh
tmp/stencil-bridges examples/o.json -f svg
```

```svg
<svg xmlns='http://www.w3.org/2000/svg' viewBox='-3 -33 26 36'>
<g fill='none' stroke='black' stroke-width='0.036'>
<path d='M0,0 L20,0 L20,-14 L15,-14 L15,-6 L3,-6 L3,-24 L15,-24 L15,-16 L20,-16 L20,-30 L0,-30 Z'/>
</g>
</svg>
```

That file is in the job's units, so set its scale in the cutter's software. For more to try, examples/road.json is a whole word, and examples/bay.svg has curves.

## The output

The command reads standard input if you name no file, and `-f` chooses what it prints.

| Format | What it is |
|-|-|
| `report` | This is the default, which lists the outlines, islands, bridges and areas. |
| `svg` | This is the cutting file, which has just the paths to cut. |
| `preview` | This is an SVG picture, with bridges in blue, protected details in green and unsupported islands in red. |
| `json` | This is the plan in exact numbers. It calls the frame piece 0. |

The exit code is 0 if every island is held, 1 if any is unsupported, 2 if the job can't be read or is refused, and 3 if the output can't be written. If a reader stops early, as `head` does, 0 becomes 141.

Unsupported islands are also named on standard error, and the rest of the plan is still printed. A large island gets a warning there too if a second bridge doesn't fit either way and no neighbor's bridge stands in. That doesn't change the exit code.

Cutting outlines go counterclockwise around what's open, and clockwise around an island that's still loose. A bridge's ends follow the edges that they meet, so corners and areas may be fractions. The report and the SVGs round them to thousandths, and the JSON writes them exactly, as strings such as `"11/3"`.

For artwork, the report and warnings are in mm and mm², and the JSON is in hundredths of a mm, both with y up. The cutting file and the preview cover the page at its real size, with y down, so they lie exactly over the artwork. The page's edge isn't cut.

## Writing a job

| Field | Meaning |
|-|-|
| `bridge_width` | How wide every bridge is. |
| `openings` | The shapes to cut. They may overlap, touch, or lie in one another's holes, but none may lie inside another. |
| `protected` | Optional. Shapes that no bridge may cover. They may lie inside one another. |
| `large_island_area` | Optional. A held island is large, and gets a second bridge, if its load is at least this. The default is (10 × `bridge_width`)². |
| `max_bridge_length` | Optional. No bridge is longer. |
| `bridge_direction` | Optional. `vertical`, `horizontal` or `any`, in lower case. The default is `any`, which favors neither. |

A shape has an `outline`, and may have `holes` and a `name`. Corners may go in either direction, and y points up. Coordinates are whole numbers from -10,000,000 to 10,000,000, in any one unit.

The middle of an O goes in `holes`. As a second opening it would just be cut away, so the job is refused:

    stencil-bridges: "openings[1]": lies inside openings[0]; list it in that shape's holes, or remove it

An opening lies inside another if all that it cuts is within what that one cuts (its outline less its holes), and doesn't touch the border of that, even at a point. So one that repeats, touches or crosses another is accepted, as is one that only several others cover between them.

In the same sense, no hole may lie inside another hole of its shape, open or protected. The C of a © is a shape of its own:

    stencil-bridges: "openings[0].holes[1]": lies inside holes[0]; list it as a shape of its own, or remove it

### Large islands

An island's load is its own area, plus the areas of all the islands that hang from it by first bridges, directly or through others. So a thin ring is large if it carries a heavy middle. Second bridges change no load, and every format prints an island's own area.

### Choosing a direction

With `vertical`, first and second bridges are vertical, however much shorter or better spaced horizontal ones would be. A bridge runs against that direction only for an island that, with the bridges placed so far, would otherwise be unsupported or be warned that a second bridge doesn't fit. It gets no warning of its own, but the report says which way each bridge runs. `horizontal` is the same the other way round.

## Preparing artwork

Input that starts with `<` is SVG artwork. It needs `--bridge-width`, and takes `--max-bridge-length`, `--large-island-area` and `--bridge-direction`. They mean what the job's fields do, with sizes in mm or mm², to two decimals at most. A JSON job refuses them.

1. Make the page your sheet. Give its `width` and `height` in mm, cm, in, pt or px (96 to the inch), up to 100 m.
2. Fill what's to be cut with black (`black`, `#000`, `#000000`, `rgb(0,0,0)`, `rgb(0%,0%,0%)` or no fill given), and keep it clear of the page's edge. Each path, rectangle, circle, ellipse, polygon or polyline is one opening, and may be grouped and transformed.
3. Cover details with red (`red`, `#f00`, `#ff0000`, `rgb(255,0,0)` or `rgb(100%,0%,0%)`). Red hides no black, and may run off the page. Either color may be in upper case, and have spaces around its numbers. Partly transparent paint counts as solid.
4. Convert text and strokes to paths, and unlink clones.
5. Combine a letter and its middle into one path. The fill rule decides the holes, as it does on screen. A white shape on top is refused, and so is a black one inside another.
6. Remove images, clips, masks, filters and markers, and save with attributes or inline styles, not a style sheet.

Whatever paints nothing, such as a hidden layer, is skipped. Apart from the known limits below, anything else that could change the picture is refused, by its `id` or as in `rect 2` for the file's second `rect`:

    stencil-bridges: "caption": is text; convert it to paths, or remove it

That includes a shape in no namespace (`xmlns=""`) on a page that names SVG's, since only some viewers draw it, and a style that changes the picture by a reset, such as `transform:none`, `d:none`, `rx:initial` or `all:initial`. A reset with nothing to undo is accepted.

Curves become straight edges, and corners are rounded to hundredths of a mm, so the cut is within 0.02 mm of what you drew. The job's rules and limits then apply, in hundredths, with y up from the page's bottom left corner. A page of 2,000 curved letters takes a few seconds.

Black that touches or overlaps as you drew it is joined, even at one point or within one path, and what it encloses is an island like any other. Material that's drawn under 0.04 mm thick may be cut away, specks included. Anything thicker holds, and so does a thinner neck that's left, with no warning.

## Known limits

- A notch that shares only part of a Bezier curve with its outline gets a hairline cut across its mouth, and becomes an island. `M20 40C20 8 84 8 84 40V70H20Z M30 22C42 14 62 14 74 22V50H30Z`, with `evenodd`, shows it. Draw the notch as part of the outline to avoid that.
- Some broken numbers and odd styles are misread, not refused. A shape with `opacity="0."` isn't cut, a stroke whose width is `0 mm` is ignored, and a `/*` inside `url()` hides the rest of a `style`.
- A large island's two supports may be just one unit apart, which in artwork is 0.01 mm, with no warning.
- A second bridge may run against the chosen direction because the first isn't moved over to make room for it. It also stays if a later bridge makes it needless.
- A black middle inside another shape isn't refused if its path also has a part elsewhere. It's cut away, just as it looks on screen.
- In a JSON job, material of any thickness holds. A hairline neck or sliver counts as sound and gets no warning, though a cutter may go through it.
- Time and memory grow with the number of places where edges meet and of openings that overlap, so thousands of shapes that all overlap one another can take gigabytes.

## What's proved, checked and tested

The proofs start from the islands and the corridors that the program finds. A piece is an island or the frame, and a corridor is an open stretch between two pieces, with no detail in it. Finding and measuring those is only tested.

For artwork, the proofs and checks are about the rounded polygons, not the drawing. That those have the drawing's islands is only tested.

### Proved

These hold for every run that gives a plan.

- Every island has a chain of the plan's bridges to the frame, or is marked unsupported. If any is marked, the command doesn't exit with 0.
- No island is marked unsupported while a corridor has room for a bridge from it to the frame, or to an island that's held.
- A first bridge runs against the chosen direction only if no chain of bridges in that direction could join its two pieces.
- The search of a corridor finds its shortest bridge, to the unit, if any fits, however its walls slant. That the plan picks the shortest of those is only tested.
- Every bridge is placed between sides that are `bridge_width` apart, and its length is at most `max_bridge_length`.
- A large island is marked for a warning, or would still reach the frame without its first bridge, through a second bridge of its own or a neighbor's. The proof counts areas to 18 decimal places. That its two supports are apart, and that a warning is deserved, are only tested.
- The point where two lines cross is worked out exactly, with no rounding or overflow.

Those proofs are about where a bridge is placed and which pieces it's between. Its outline is left to the checks below.

### Checked on every run

It's proved that no plan skips these checks. If one fails, the command prints no plan and exits with 101. That they never do fail is only tested.

- The revised outlines free no piece but the islands that are marked unsupported.
- Both ends of each bridge lie on the borders of its two pieces, across its full width.
- The old and new open areas differ by exactly the material added.
- No bridge covers any of a protected detail.

### Only tested

The known limits above are exceptions to these.

- Artwork is cut to within 0.02 mm or refused, no bridge reaches further than that into a red shape, and no opening meets the page's edge.
- Black that touches is joined with no hairline left between, and material 0.04 mm thick is kept.
- A job is refused for an opening or a hole inside another exactly when it has one.
- The job is read correctly, its islands and corridors are all found, and no small island is taken for a large one.
- As few first bridges as possible run against the chosen direction, and their total length is then the least it can be.
- A second bridge is placed if one fits, as far from the first and then as short as it can be, unless a neighbor's bridge does as well.
- A second bridge runs in the chosen direction, whatever that costs in spacing or length, unless its island would get a warning with the bridges placed so far.
- The outlines are right, and so is the geometry that the checks rely on.
- Each marked island is named, and the SVGs and the report are the exact plan rounded to thousandths. The checks run before that rounding.

No test compares artwork with another program's rendering. On slanted shapes, the tests try enough places for a bridge to find the shortest, but in a corridor with more than 64 places they could miss room for a second.

## Working on it

Run `stet test` as you edit. Before a change lands, it has to pass `stet prove --thorough` and `stet test --thorough --scripts`, which needs python3. NOTES.md has the rules that must always hold, and the finer ones that this page leaves out.

Start reading at src/main.stet. It gets a job from src/job.stet or src/artwork.stet, and passes that to src/plan.stet, whose claims are the main ones above. src/tolerance.stet adds up why artwork is cut to within 0.02 mm.

Most modules have their tests beside them. These tests cover more than one:

| Where | What it does |
|-|-|
| src/main.tests, src/command/ | They run the whole command, with a file for each subject. |
| src/model.tests | It compares plans in each direction with a search of every square on a grid, and tears each bridge in turn. |
| test/slanted.py, test/directed.py | They check slanted, tangled and crowded jobs in all four formats, with exact geometry and a search for bridges of their own. |
| src/nesting.tests, test/nested.py | They compare the refusals of nested openings and holes with slow models. |
| test/artwork.py, test/joins.py | They compare cutting files with the true curves, and count the islands of shapes that touch or nearly do. |
| test/speed.py, test/lettering.py, test/large.sh | They plan large jobs, and the first two check that none is far slower than it should be. |
| test/run.sh | It tries the built program's exit codes. |
