// Choosing which way bridges run.
import server/scenarios { CommandResult, run_command, write_file }
import ../inputs { on_page }
import ../main { letter_o, refused, with_tool }

fn directed_o(direction: Str) -> Text {
  """
    \{"bridge_direction": {direction}, "bridge_width": 2, "openings": [\{"name": "O",
      "outline": [[0,0],[20,0],[20,30],[0,30]], "holes": [[[3,6],[15,6],[15,23],[3,23]]]}]}
    """
}

test "a bridge runs in the chosen direction, though one against it is shorter" with scenarios {
  expected = """
    Cutting outlines
      (0, 0) (8, 0) (8, 6) (3, 6) (3, 23) (15, 23) (15, 6) (10, 6) (10, 0) (20, 0) (20, 30) (0, 30)

    Islands
      island 1 in O at (3, 6), area 204: supported

    Bridges
      island 1 to the frame: vertical, length 6, x 8 to 10, y 0 to 6

    Open area
      before: 396
      after: 384
      lost: 12

    """
  with_tool(() => {
    expect run_command("", input: directed_o(`"vertical"`)) == CommandResult { stdout: expected }
  })
}

test "with any direction, the shortest bridge is chosen" with scenarios {
  expected = """
    Cutting outlines
      (0, 0) (20, 0) (20, 30) (0, 30) (0, 15) (3, 15) (3, 23) (15, 23) (15, 6) (3, 6) (3, 13) (0, 13)

    Islands
      island 1 in O at (3, 6), area 204: supported

    Bridges
      island 1 to the frame: horizontal, length 3, x 0 to 3, y 13 to 15

    Open area
      before: 396
      after: 390
      lost: 6

    """
  with_tool(() => {
    expect run_command("", input: directed_o(`"any"`)) == CommandResult { stdout: expected }
  })
}

test "an island with no room in the chosen direction gets a bridge against it" with scenarios {
  covered_o = """
    \{"bridge_direction": "vertical", "bridge_width": 2, "openings": [\{"name": "O",
      "outline": [[0,0],[20,0],[20,30],[0,30]], "holes": [[[3,6],[15,6],[15,24],[3,24]]]}],
      "protected": [\{"outline": [[0,0],[20,0],[20,6],[0,6]]},
        \{"outline": [[0,24],[20,24],[20,30],[0,30]]}]}
    """
  expected = """
    Cutting outlines
      (0, 0) (20, 0) (20, 30) (0, 30) (0, 16) (3, 16) (3, 24) (15, 24) (15, 6) (3, 6) (3, 14) (0, 14)

    Islands
      island 1 in O at (3, 6), area 216: supported

    Bridges
      island 1 to the frame: horizontal, length 3, x 0 to 3, y 14 to 16

    Open area
      before: 384
      after: 378
      lost: 6

    """
  with_tool(() => {
    expect run_command("", input: covered_o) == CommandResult { stdout: expected }
  })
}

test "an island may hang from another in the chosen direction" with scenarios {
  letter_b = """
    \{"bridge_direction": "vertical", "bridge_width": 2, "openings": [\{"name": "B",
      "outline": [[0,0],[20,0],[20,40],[0,40]],
      "holes": [[[2,5],[16,5],[16,17],[2,17]], [[2,20],[16,20],[16,32],[2,32]]]}]}
    """
  expected = """
    Cutting outlines
      (0, 0) (8, 0) (8, 5) (2, 5) (2, 17) (8, 17) (8, 20) (2, 20) (2, 32) (16, 32) (16, 20) (10, 20) (10, 17) (16, 17) (16, 5) (10, 5) (10, 0) (20, 0) (20, 40) (0, 40)

    Islands
      island 1 in B at (2, 5), area 168: supported
      island 2 in B at (2, 20), area 168: supported

    Bridges
      island 1 to the frame: vertical, length 5, x 8 to 10, y 0 to 5
      island 2 to island 1: vertical, length 3, x 8 to 10, y 17 to 20

    Open area
      before: 464
      after: 448
      lost: 16

    """
  with_tool(() => {
    expect run_command("", input: letter_b) == CommandResult { stdout: expected }
  })
}

test "a second bridge runs in the chosen direction too" with scenarios {
  large_o = """
    \{"bridge_direction": "horizontal", "bridge_width": 2, "large_island_area": 200,
      "openings": [\{"name": "O", "outline": [[0,0],[20,0],[20,30],[0,30]],
        "holes": [[[5,2],[14,2],[14,26],[5,26]]]}]}
    """
  expected = [
    `{"outlines":[[[0,0],[20,0],[20,13],[14,13],[14,2],[5,2],[5,13],[0,13]],`,
    `[[0,15],[5,15],[5,26],[14,26],[14,15],[20,15],[20,30],[0,30]]],`,
    `"islands":[{"number":1,"opening":"O","lowest_corner":[5,2],"area":216,"status":"supported"}],`,
    `"bridges":[{"island":1,"to":0,"is_second":false,"direction":"horizontal","length":5,`,
    `"outline":[[5,13],[5,15],[0,15],[0,13]]},`,
    `{"island":1,"to":0,"is_second":true,"direction":"horizontal","length":6,`,
    `"outline":[[20,13],[20,15],[14,15],[14,13]]}],`,
    `"open_area":{"before":384,"after":362,"lost":22}}`,
    "\n",
  ].join("")
  with_tool(() => {
    expect run_command("-f json", input: large_o) == CommandResult { stdout: expected }
  })
}

test "a second bridge doesn't run against the direction to be better spaced" with scenarios {
  letter_d = """
    \{"bridge_direction": "vertical", "bridge_width": 2, "large_island_area": 200,
      "openings": [\{"name": "D", "outline": [[0,1],[6,1],[6,0],[21,0],[21,30],[0,30]],
        "holes": [[[2,5],[18,5],[18,21],[2,21]]]}],
      "protected": [\{"outline": [[0,21],[21,21],[21,30],[0,30]]},
        \{"outline": [[13,0],[21,0],[21,5],[13,5]]}]}
    """
  expected = """
    Cutting outlines
      (6, 0) (10, 0) (10, 5) (5, 5) (5, 1) (6, 1)
      (12, 0) (21, 0) (21, 30) (0, 30) (0, 1) (3, 1) (3, 5) (2, 5) (2, 21) (18, 21) (18, 5) (12, 5)

    Islands
      island 1 in D at (2, 5), area 256: supported

    Bridges
      island 1 to the frame: vertical, length 4, x 3 to 5, y 1 to 5
      island 1 to the frame (second bridge): vertical, length 5, x 10 to 12, y 0 to 5

    Open area
      before: 368
      after: 350
      lost: 18

    """
  with_tool(() => {
    expect run_command("", input: letter_d) == CommandResult { stdout: expected }
  })
}

test "any other direction is refused by its field's name" with scenarios {
  value = each(
    `"diagonal"`,
    `"Vertical"`,
    `"vert"`,
    `""`,
    "null",
    "0",
    `["any"]`,
    `{"any":[]}`,
    `{"any":null}`,
    `{"any":{}}`,
  )
  with_tool(() => {
    answer = run_command("", input: directed_o(value))
    expect answer.exit_code == 2
      and answer.stdout == ""
      and answer.stderr.contains("bridge_direction")
  })
}

const rgb_sign = on_page(40, 50, [
  `<path id="O" fill="RGB(0, 0, 0)" fill-rule="evenodd" d="M10 10H30V40H10Z M13 17H25V34H13Z"/>`,
  `<rect x="10" y="34" width="20" height="6" style="fill:rgb(100%,0%,0%)"/>`,
])

test "artwork takes its direction as an option" with scenarios {
  expected = """
    <svg xmlns='http://www.w3.org/2000/svg' width='40mm' height='50mm' viewBox='0 0 40 50'>
    <g fill='none' stroke='black' stroke-width='0.01'>
    <path d='M10,40 L30,40 L30,10 L20.25,10 L20.25,17 L25,17 L25,34 L13,34 L13,17 L17.75,17 L17.75,10 L10,10 Z'/>
    </g>
    </svg>

    """
  with_tool(() => {
    write_file("sign.svg", rgb_sign)
    expect run_command("--bridge-width 2.5 --bridge-direction vertical sign.svg -f svg")
      == CommandResult { stdout: expected }

    usual = run_command("--bridge-width 2.5 sign.svg")
    expect usual.stdout.contains("horizontal, length 3,")
    expect run_command("--bridge-width 2.5 --bridge-direction any sign.svg") == usual
  })
}

test "any other direction is refused by its option's name" with scenarios {
  value = each("diagonal", "Vertical", "vert", "")
  with_tool(() => {
    answer = run_command("--bridge-width 2 --bridge-direction={value}", input: rgb_sign)
    expect answer.exit_code == 2
      and answer.stdout == ""
      and answer.stderr.contains("--bridge-direction")
  })
}

test "a JSON job refuses a direction that's given as an option" with scenarios {
  value = each("vertical", "horizontal", "any")
  message = "--bridge-direction: is only for SVG artwork; set it in the JSON job instead"
  with_tool(() => {
    expect run_command("--bridge-direction {value}", input: letter_o) == refused(message)
  })
}
