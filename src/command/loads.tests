// Which islands are large, by all that hangs from them.
import server/scenarios { CommandResult, run_command }
import ../main { with_tool }

// A thin ring, of area 206, with a middle of area 1824 inside it.
fn double_border(other_fields: Str = "") -> Text {
  [
    `{"bridge_width": 2, "openings": [`,
    `{"name": "outer line", "outline": [[0,0],[60,0],[60,60],[0,60]],`,
    ` "holes": [[[2,5],[57,5],[57,55],[2,55]]]},`,
    `{"name": "inner line", "outline": [[3,6],[56,6],[56,54],[3,54]],`,
    ` "holes": [[[5,11],[53,11],[53,49],[5,49]]]}]`,
    other_fields,
    "}",
  ].join("")
}

test "a thin ring that carries a heavy middle gets a second bridge" with scenarios {
  expected = """
    Cutting outlines
      (0, 0) (60, 0) (60, 29) (57, 29) (57, 5) (2, 5) (2, 29) (0, 29)
      (3, 6) (56, 6) (56, 29) (53, 29) (53, 11) (5, 11) (5, 29) (3, 29)
      (0, 31) (2, 31) (2, 55) (57, 55) (57, 31) (60, 31) (60, 60) (0, 60)
      (3, 31) (5, 31) (5, 49) (53, 49) (53, 31) (56, 31) (56, 54) (3, 54)

    Islands
      island 1 in outer line at (2, 5), area 206: supported
      island 2 in inner line at (5, 11), area 1824: supported

    Bridges
      island 1 to the frame: horizontal, length 2, x 0 to 2, y 29 to 31
      island 2 to island 1: horizontal, length 2, x 3 to 5, y 29 to 31
      island 2 to island 1 (second bridge): horizontal, length 3, x 53 to 56, y 29 to 31
      island 1 to the frame (second bridge): horizontal, length 3, x 57 to 60, y 29 to 31

    Open area
      before: 1570
      after: 1550
      lost: 20

    """
  with_tool(() => {
    expect run_command("", input: double_border()) == CommandResult { stdout: expected }
  })
}

test "a ring is large from just the area of itself and its middle" with scenarios {
  expected = """
    Cutting outlines
      (0, 0) (60, 0) (60, 60) (0, 60) (0, 31) (2, 31) (2, 55) (57, 55) (57, 5) (2, 5) (2, 29) (0, 29)
      (3, 6) (56, 6) (56, 54) (3, 54) (3, 31) (5, 31) (5, 49) (53, 49) (53, 11) (5, 11) (5, 29) (3, 29)

    Islands
      island 1 in outer line at (2, 5), area 206: supported
      island 2 in inner line at (5, 11), area 1824: supported

    Bridges
      island 1 to the frame: horizontal, length 2, x 0 to 2, y 29 to 31
      island 2 to island 1: horizontal, length 2, x 3 to 5, y 29 to 31

    Open area
      before: 1570
      after: 1562
      lost: 8

    """
  with_tool(() => {
    expect run_command("", input: double_border(`, "large_island_area": 2031`))
      == CommandResult { stdout: expected }
    expect run_command("", input: double_border(`, "large_island_area": 2030`)).stdout
      .contains("island 1 to the frame (second bridge)")
  })
}

test "a ring that carries a heavy middle gets a warning if no second bridge fits" with scenarios {
  details = [
    `, "protected": [{"outline": [[-1,-1],[61,-1],[61,61],[-1,61]],`,
    ` "holes": [[[0,29],[2,29],[2,31],[0,31]], [[3,6],[56,6],[56,54],[3,54]]]}]`,
  ].join("")
  expected = """
    Cutting outlines
      (0, 0) (60, 0) (60, 60) (0, 60) (0, 31) (2, 31) (2, 55) (57, 55) (57, 5) (2, 5) (2, 29) (0, 29)
      (3, 6) (56, 6) (56, 29) (53, 29) (53, 11) (5, 11) (5, 29) (3, 29)
      (3, 31) (5, 31) (5, 49) (53, 49) (53, 31) (56, 31) (56, 54) (3, 54)

    Islands
      island 1 in outer line at (2, 5), area 206: supported, but a second bridge doesn't fit
      island 2 in inner line at (5, 11), area 1824: supported

    Bridges
      island 1 to the frame: horizontal, length 2, x 0 to 2, y 29 to 31
      island 2 to island 1: horizontal, length 2, x 3 to 5, y 29 to 31
      island 2 to island 1 (second bridge): horizontal, length 3, x 53 to 56, y 29 to 31

    Open area
      before: 1570
      after: 1556
      lost: 14

    """
  warning = "island 1 in outer line at (2, 5), area 206: supported, but a second bridge doesn't fit"
  with_tool(() => {
    expect run_command("", input: double_border(details))
      == CommandResult { stdout: expected, stderr: "stencil-bridges: {warning}\n" }
  })
}

test "small islands that hang in a chain add up to a large one" with scenarios {
  dots = [
    `{"bridge_width": 2, "openings": [{"name": "dots", "outline": [[0,0],[60,0],[60,40],[0,40]],`,
    ` "holes": [[[2,8],[12,8],[12,24],[2,24]], [[15,10],[25,10],[25,22],[15,22]],`,
    ` [[28,10],[38,10],[38,22],[28,22]]]}]}`,
  ].join("")
  expected = """
    Cutting outlines
      (0, 0) (8, 0) (8, 8) (2, 8) (2, 15) (0, 15)
      (10, 0) (60, 0) (60, 40) (0, 40) (0, 17) (2, 17) (2, 24) (12, 24) (12, 17) (15, 17) (15, 22) (25, 22) (25, 17) (28, 17) (28, 22) (38, 22) (38, 10) (28, 10) (28, 15) (25, 15) (25, 10) (15, 10) (15, 15) (12, 15) (12, 8) (10, 8)

    Islands
      island 1 in dots at (2, 8), area 160: supported
      island 2 in dots at (15, 10), area 120: supported
      island 3 in dots at (28, 10), area 120: supported

    Bridges
      island 1 to the frame: horizontal, length 2, x 0 to 2, y 15 to 17
      island 2 to island 1: horizontal, length 3, x 12 to 15, y 15 to 17
      island 3 to island 2: horizontal, length 3, x 25 to 28, y 15 to 17
      island 1 to the frame (second bridge): vertical, length 8, x 8 to 10, y 0 to 8

    Open area
      before: 2000
      after: 1968
      lost: 32

    """
  with_tool(() => {
    expect run_command("", input: dots) == CommandResult { stdout: expected }
  })
}
