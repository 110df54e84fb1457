// These tests run the real main on a simulated machine.
import tasks
import server/scenarios { CommandResult, run_command, start_command, write_file }
import ./inputs { on_page, with_openings }

const letter_o = """
  \{"bridge_width": 2, "openings": [\{"name": "O",
    "outline": [[0,0],[20,0],[20,30],[0,30]], "holes": [[[3,6],[15,6],[15,24],[9,24]]]}]}
  """

// The machine has the letter O in o.json.
pub fn with_tool(scene: fn()) {
  scenarios.run(main, autostart: false, files: [("o.json", letter_o)], scene)
}

pub fn refused(message: Str) -> CommandResult {
  CommandResult { exit_code: 2, stderr: "stencil-bridges: {message}\n" }
}

test "reports on a job from a file or from standard input" with scenarios {
  expected = """
    Cutting outlines
      (0, 0) (20, 0) (20, 30) (0, 30) (0, 8) (3.667, 8) (9, 24) (15, 24) (15, 6) (0, 6)

    Islands
      island 1 in O at (3, 6), area 162: supported

    Bridges
      island 1 to the frame: horizontal, length 4, x 0 to 4, y 6 to 8

    Open area
      before: 438
      after: about 431.333
      lost: about 6.667

    """
  with_tool(() => {
    expect run_command("o.json") == CommandResult { stdout: expected }
    expect run_command("", input: letter_o) == CommandResult { stdout: expected }
    expect run_command("-", input: letter_o) == CommandResult { stdout: expected }
  })
}

test "JSON keeps fractions exact" with scenarios {
  expected = [
    `{"outlines":[[[0,0],[20,0],[20,30],[0,30],[0,8],["11/3",8],[9,24],[15,24],[15,6],[0,6]]],`,
    `"islands":[{"number":1,"opening":"O","lowest_corner":[3,6],"area":162,"status":"supported"}],`,
    `"bridges":[{"island":1,"to":0,"is_second":false,"direction":"horizontal","length":4,`,
    `"outline":[[3,6],["11/3",8],[0,8],[0,6]]}],`,
    `"open_area":{"before":438,"after":"1294/3","lost":"20/3"}}`,
    "\n",
  ].join("")
  with_tool(() => {
    expect run_command("o.json --format json") == CommandResult { stdout: expected }
  })
}

test "the cutting file has only the revised outlines, right way up" with scenarios {
  expected = """
    <svg xmlns='http://www.w3.org/2000/svg' viewBox='-3 -33 26 36'>
    <g fill='none' stroke='black' stroke-width='0.036'>
    <path d='M0,0 L20,0 L20,-30 L0,-30 L0,-8 L3.667,-8 L9,-24 L15,-24 L15,-6 L0,-6 Z'/>
    </g>
    </svg>

    """
  with_tool(() => {
    expect run_command("o.json -f svg") == CommandResult { stdout: expected }
  })
}

test "the preview marks bridges and unsupported islands" with scenarios {
  with_tool(() => {
    expect run_command("o.json -f preview").stdout
      .contains("'#1d5fbf' opacity='1' d='M3,-6 L3.667,-8 L0,-8 L0,-6 Z'")
    expect run_command("-f preview", input: letter_o.replace(`width": 2`, `width": 19`)).stdout
      .contains("'#d62828' opacity='1' d='M3,-6 L9,-24 L15,-24 L15,-6 Z'")
  })
}

test "the preview shows every protected detail" with scenarios {
  details =
    `"protected": [{"outline": [[0,0],[1,0],[0,1]]}, {"outline": [[5,1],[6,1],[5,2]]}], "openings"`
  with_tool(() => {
    expect run_command("-f preview", input: letter_o.replace(`"openings"`, details)).stdout
      .contains("'#2a9d5c' opacity='0.4' d='M0,0 L1,0 L0,-1 Z M5,-1 L6,-1 L5,-2 Z'")
  })
}

test "every format takes a job with no openings" with scenarios {
  format = each(Format.all)
  with_tool(() => {
    result = run_command("-f {format.name}", input: `{"bridge_width": 1, "openings": []}`)
    expect result.exit_code == 0 and result.stderr == ""
  })
}

test "an unsupported island is named on both streams, and in the exit code" with scenarios {
  with_tool(() => {
    result = run_command("", input: letter_o.replace(`width": 2`, `width": 19`))
    line = "island 1 in O at (3, 6), area 162: UNSUPPORTED\n"
    expect result.exit_code == 1 and result.stdout.contains(line)
    expect result.stderr == "stencil-bridges: {line}"
  })
}

test "a warning names the letter that its island is in" with scenarios {
  word = [
    `{"bridge_width": 3, "openings": [`,
    `{"name": "O", "outline": [[0,0],[9,0],[9,9],[0,9]], "holes": [[[2,2],[7,2],[7,7],[2,7]]]},`,
    `{"name": "A", "outline": [[10,0],[20,0],[15,9]], "holes": [[[14,3],[16,3],[15,5]]]}]}`,
  ].join("")
  with_tool(() => {
    expect run_command("", input: word).stderr
      == "stencil-bridges: island 2 in A at (14, 3), area 2: UNSUPPORTED\n"
  })
}

// A thin ring, of area 206, with a middle of area 1824 inside it.
fn double_border(other_fields: Str = "") -> Text {
  [
    `{"bridge_width": 2, "openings": [`,
    `{"name": "outer line", "outline": [[0,0],[60,0],[60,60],[0,60]],`,
    ` "holes": [[[2,5],[57,5],[57,55],[2,55]]]},`,
    `{"name": "inner line", "outline": [[3,6],[56,6],[56,54],[3,54]],`,
    ` "holes": [[[5,11],[53,11],[53,49],[5,49]]]}]`,
    other_fields,
    "}",
  ].join("")
}

test "a thin ring that carries a heavy middle gets a second bridge" with scenarios {
  expected = """
    Cutting outlines
      (0, 0) (60, 0) (60, 29) (57, 29) (57, 5) (2, 5) (2, 29) (0, 29)
      (3, 6) (56, 6) (56, 29) (53, 29) (53, 11) (5, 11) (5, 29) (3, 29)
      (0, 31) (2, 31) (2, 55) (57, 55) (57, 31) (60, 31) (60, 60) (0, 60)
      (3, 31) (5, 31) (5, 49) (53, 49) (53, 31) (56, 31) (56, 54) (3, 54)

    Islands
      island 1 in outer line at (2, 5), area 206: supported
      island 2 in inner line at (5, 11), area 1824: supported

    Bridges
      island 1 to the frame: horizontal, length 2, x 0 to 2, y 29 to 31
      island 2 to island 1: horizontal, length 2, x 3 to 5, y 29 to 31
      island 2 to island 1 (second bridge): horizontal, length 3, x 53 to 56, y 29 to 31
      island 1 to the frame (second bridge): horizontal, length 3, x 57 to 60, y 29 to 31

    Open area
      before: 1570
      after: 1550
      lost: 20

    """
  with_tool(() => {
    expect run_command("", input: double_border()) == CommandResult { stdout: expected }
  })
}

test "a ring is large from just the area of itself and its middle" with scenarios {
  expected = """
    Cutting outlines
      (0, 0) (60, 0) (60, 60) (0, 60) (0, 31) (2, 31) (2, 55) (57, 55) (57, 5) (2, 5) (2, 29) (0, 29)
      (3, 6) (56, 6) (56, 54) (3, 54) (3, 31) (5, 31) (5, 49) (53, 49) (53, 11) (5, 11) (5, 29) (3, 29)

    Islands
      island 1 in outer line at (2, 5), area 206: supported
      island 2 in inner line at (5, 11), area 1824: supported

    Bridges
      island 1 to the frame: horizontal, length 2, x 0 to 2, y 29 to 31
      island 2 to island 1: horizontal, length 2, x 3 to 5, y 29 to 31

    Open area
      before: 1570
      after: 1562
      lost: 8

    """
  with_tool(() => {
    expect run_command("", input: double_border(`, "large_island_area": 2031`))
      == CommandResult { stdout: expected }
    expect run_command("", input: double_border(`, "large_island_area": 2030`)).stdout
      .contains("island 1 to the frame (second bridge)")
  })
}

test "a ring that carries a heavy middle gets a warning if no second bridge fits" with scenarios {
  details = [
    `, "protected": [{"outline": [[-1,-1],[61,-1],[61,61],[-1,61]],`,
    ` "holes": [[[0,29],[2,29],[2,31],[0,31]], [[3,6],[56,6],[56,54],[3,54]]]}]`,
  ].join("")
  expected = """
    Cutting outlines
      (0, 0) (60, 0) (60, 60) (0, 60) (0, 31) (2, 31) (2, 55) (57, 55) (57, 5) (2, 5) (2, 29) (0, 29)
      (3, 6) (56, 6) (56, 29) (53, 29) (53, 11) (5, 11) (5, 29) (3, 29)
      (3, 31) (5, 31) (5, 49) (53, 49) (53, 31) (56, 31) (56, 54) (3, 54)

    Islands
      island 1 in outer line at (2, 5), area 206: supported, but a second bridge doesn't fit
      island 2 in inner line at (5, 11), area 1824: supported

    Bridges
      island 1 to the frame: horizontal, length 2, x 0 to 2, y 29 to 31
      island 2 to island 1: horizontal, length 2, x 3 to 5, y 29 to 31
      island 2 to island 1 (second bridge): horizontal, length 3, x 53 to 56, y 29 to 31

    Open area
      before: 1570
      after: 1556
      lost: 14

    """
  warning = "island 1 in outer line at (2, 5), area 206: supported, but a second bridge doesn't fit"
  with_tool(() => {
    expect run_command("", input: double_border(details))
      == CommandResult { stdout: expected, stderr: "stencil-bridges: {warning}\n" }
  })
}

test "small islands that hang in a chain add up to a large one" with scenarios {
  dots = [
    `{"bridge_width": 2, "openings": [{"name": "dots", "outline": [[0,0],[60,0],[60,40],[0,40]],`,
    ` "holes": [[[2,8],[12,8],[12,24],[2,24]], [[15,10],[25,10],[25,22],[15,22]],`,
    ` [[28,10],[38,10],[38,22],[28,22]]]}]}`,
  ].join("")
  expected = """
    Cutting outlines
      (0, 0) (8, 0) (8, 8) (2, 8) (2, 15) (0, 15)
      (10, 0) (60, 0) (60, 40) (0, 40) (0, 17) (2, 17) (2, 24) (12, 24) (12, 17) (15, 17) (15, 22) (25, 22) (25, 17) (28, 17) (28, 22) (38, 22) (38, 10) (28, 10) (28, 15) (25, 15) (25, 10) (15, 10) (15, 15) (12, 15) (12, 8) (10, 8)

    Islands
      island 1 in dots at (2, 8), area 160: supported
      island 2 in dots at (15, 10), area 120: supported
      island 3 in dots at (28, 10), area 120: supported

    Bridges
      island 1 to the frame: horizontal, length 2, x 0 to 2, y 15 to 17
      island 2 to island 1: horizontal, length 3, x 12 to 15, y 15 to 17
      island 3 to island 2: horizontal, length 3, x 25 to 28, y 15 to 17
      island 1 to the frame (second bridge): vertical, length 8, x 8 to 10, y 0 to 8

    Open area
      before: 2000
      after: 1968
      lost: 32

    """
  with_tool(() => {
    expect run_command("", input: dots) == CommandResult { stdout: expected }
  })
}

test "a job that can't be read exits with 2" with scenarios {
  with_tool(() => {
    expect run_command("x") == refused(`"x": no such file or folder`)
    expect run_command("", input: `{"openings": []}`) == refused(`"bridge_width": is needed`)
  })
}

fn refused_as_inside(inner: Int, outer: Int) -> CommandResult {
  reason = "lies inside openings[{outer}]; list it in that shape's holes, or remove it"
  refused("\"openings[{inner}]\": {reason}")
}

test "a letter's middle that's given as an opening is refused" with scenarios {
  letter = with_openings([
    `{"name": "O", "outline": [[0,0],[20,0],[20,30],[0,30]]}`,
    `{"outline": [[3,24],[15,24],[15,6],[3,6]]}`,
  ])
  word = with_openings([
    `{"outline": [[30,0],[35,0],[35,30],[30,30]]}`,
    `{"outline": [[5,17],[14,17],[14,25],[5,25]]}`,
    `{"name": "B", "outline": [[0,0],[20,0],[20,30],[0,30]], `
      + `"holes": [[[5,5],[15,5],[15,13],[5,13]]]}`,
  ])
  format = each(Format.all)
  with_tool(() => {
    expect run_command("-f {format.name}", input: letter) == refused_as_inside(1, 0)
    expect run_command("-f {format.name}", input: word) == refused_as_inside(1, 2)
  })
}

test "an opening may repeat, touch or cross another, or be covered by several" with scenarios {
  openings = with_openings([
    `{"outline": [[0,0],[20,0],[20,30],[0,30]]}`,
    `{"outline": [[0,0],[20,0],[20,30],[0,30]]}`,
    `{"outline": [[0,15],[10,10],[10,20]]}`,
    `{"outline": [[15,0],[35,0],[35,30],[15,30]]}`,
    `{"outline": [[10,22],[25,22],[25,25],[10,25]]}`,
  ])
  expected = """
    Cutting outlines
      (0, 0) (35, 0) (35, 30) (0, 30)

    Islands
      none

    Bridges
      none

    Open area
      before: 1050
      after: 1050
      lost: 0

    """
  with_tool(() => {
    expect run_command("", input: openings) == CommandResult { stdout: expected }
  })
}

test "an opening may lie in another's hole" with scenarios {
  openings = with_openings([
    `{"name": "O", "outline": [[0,0],[20,0],[20,30],[0,30]], `
      + `"holes": [[[3,6],[15,6],[15,24],[3,24]]]}`,
    `{"name": "dot", "outline": [[7,12],[11,12],[11,18],[7,18]]}`,
  ])
  expected = """
    Cutting outlines
      (0, 0) (20, 0) (20, 30) (0, 30) (0, 16) (3, 16) (3, 24) (15, 24) (15, 6) (3, 6) (3, 14) (0, 14)
      (7, 12) (11, 12) (11, 18) (7, 18)

    Islands
      island 1 in O at (3, 6), area 192: supported

    Bridges
      island 1 to the frame: horizontal, length 3, x 0 to 3, y 14 to 16

    Open area
      before: 408
      after: 402
      lost: 6

    """
  with_tool(() => {
    expect run_command("", input: openings) == CommandResult { stdout: expected }
  })
}

test "a damaged job is refused or planned, with no crash or hang" (position: u16, new_byte: u8?) {
  var input = copy letter_o.bytes
  index = Int(position) % input.size
  if new_byte is some(byte) { input[index] = byte } else { input.truncate(index) }
  tasks.isolated(limits: tasks.Limits { cpu: :total(1s), memory: 1 << 28 }, () => {
    given = job.parse(input) catch _ { return }
    _ = report.write(given, Plan(given))
  })
}

test "a reader that goes away ends the tool with 141" with scenarios {
  with_tool(() => {
    process = start_command("o.json")
    process.close_output()
    expect process.wait_for_exit(1m) == 141
  })
}

test "artwork's JSON is exact, in hundredths of a mm" with scenarios {
  sign = [
    `<svg xmlns="http://www.w3.org/2000/svg" width="96" height="96px">`,
    `<path d="M1e1 20h40.5l-.5.5V70H10M80 80"/></svg>`,
  ].join("")
  expected = [
    `{"outlines":[[[265,688],[1323,688],[1323,1998],[1336,2011],[265,2011]]],`,
    `"islands":[],"bridges":[],"open_area":{"before":"2799637/2","after":"2799637/2","lost":0}}`,
    "\n",
  ].join("")
  with_tool(() => {
    expect run_command("--bridge-width 2 -f json", input: sign)
      == CommandResult { stdout: expected }
  })
}

test "a shape inside another is refused by name" with scenarios {
  sign = on_page(40, 40, [
    `<circle id="O" cx="20" cy="20" r="15"/>`,
    `<ellipse id="middle" cx="20" cy="20" rx="8" ry="11"/>`,
  ])
  message = `"middle": lies inside O; combine them into one path, or remove it`
  with_tool(() => {
    expect run_command("--bridge-width 2", input: sign) == refused(message)
  })
}

test "a curve may not cross the page's edge, though its control point may" with scenarios {
  sign = on_page(40, 40, [
    `<path id="low" d="M5 30Q10 45 15 30Z"/>`,
    `<path id="dome" d="M10 8a10 10 0 0120 0z"/>`,
  ])
  message = `"dome": touches or crosses the page's edge; move it in, or enlarge the page`
  with_tool(() => {
    expect run_command("--bridge-width 2", input: sign) == refused(message)
  })
}

test "text is refused" with scenarios {
  sign = on_page(40, 40, [
    `<rect x="5" y="5" width="10" height="10"/>`,
    `<text id="caption" x="5" y="30">BAY 4</text>`,
  ])
  message = `"caption": is text; convert it to paths, or remove it`
  with_tool(() => {
    expect run_command("--bridge-width 2", input: sign) == refused(message)
  })
}

test "a white shape is refused" with scenarios {
  sign = on_page(40, 40, [
    `<circle cx="18" cy="20" r="12"/>`,
    `<g fill="#fff">`,
    `<circle cx="24" cy="20" r="10"/></g>`,
  ])
  message =
    `"circle 2": is filled with #fff; make it black or red, or subtract it from the shape below`
  with_tool(() => {
    expect run_command("--bridge-width 2", input: sign) == refused(message)
  })
}

test "a JSON job refuses the options for artwork" with scenarios {
  option = each("--bridge-width", "--max-bridge-length", "--large-island-area")
  message = "{option}: is only for SVG artwork; set it in the JSON job instead"
  with_tool(() => { expect run_command("o.json {option} 2") == refused(message) })
}

test "artwork's report is in mm" with scenarios {
  sign = [
    `<?xml version="1.0" encoding="UTF-8" standalone="no"?>`,
    `<!-- an O -->`,
    `<svg xmlns="http://www.w3.org/2000/svg" xmlns:ed="urn:editor" width="40mm" height="50mm"`,
    ` viewBox="0 0 40 50" version="1.1">`,
    `<title>O</title>`,
    `<defs/>`,
    `<ed:view zoom="2"/>`,
    `<g ed:label="Layer 1"`,
    ` style="fill:#000000;fill-rule:evenodd;stroke:none;stroke-width:0.26;font-family:Sans">`,
    `<path id="O" d="m10,5 20,0v30h-20z m3,6h12v18H13z"/>`,
    `</g>`,
    `<rect x="-5" y="0" width="18" height="50" fill="#FF0000" opacity="0.4"/>`,
    `</svg>`,
  ].join("\n")
  expected = """
    Cutting outlines
      (10, 15) (30, 15) (30, 28.75) (25, 28.75) (25, 21) (13, 21) (13, 39) (25, 39) (25, 31.25) (30, 31.25) (30, 45) (10, 45)

    Islands
      island 1 in O at (13, 21), area 216: supported

    Bridges
      island 1 to the frame: horizontal, length 5, x 25 to 30, y 28.75 to 31.25

    Open area
      before: 384
      after: 371.5
      lost: 12.5

    """
  with_tool(() => {
    write_file("sign.svg", sign)
    expect run_command("--bridge-width 2.5 sign.svg") == CommandResult { stdout: expected }
  })
}

test "artwork's cutting file lies over its page" with scenarios {
  sign = [
    `<svg xmlns="http://www.w3.org/2000/svg" width="2in" height="1in"`,
    ` viewBox="-100 50 508 254">`,
    `<g transform="translate(300,100) rotate(90)">`,
    `<path transform="scale(2)" d="M0 0H80V100H0Z M25 10V85H55V10Z"/></g></svg>`,
  ].join("")
  expected = """
    <svg xmlns='http://www.w3.org/2000/svg' width='50.8mm' height='25.4mm' viewBox='0 0 50.8 25.4'>
    <g fill='none' stroke='black' stroke-width='0.01'>
    <path d='M20,12.25 L23,12.25 L23,10 L38,10 L38,12.25 L40,12.25 L40,5 L20,5 Z'/>
    <path d='M20,21 L40,21 L40,13.75 L38,13.75 L38,16 L23,16 L23,13.75 L20,13.75 Z'/>
    </g>
    </svg>

    """
  with_tool(() => {
    expect run_command("--bridge-width 1.5 --large-island-area 90 -f svg", input: sign)
      == CommandResult { stdout: expected }
  })
}

test "artwork's warnings are in mm, and its fill rules decide the holes" with scenarios {
  sign = [
    `<svg xmlns="http://www.w3.org/2000/svg" width="4cm" height="2cm" viewBox="0 0 40 20">`,
    `<g style="display:none">`,
    `<text x="1" y="9">draft</text></g>`,
    `<path fill="none" d="M0 0H40V20H0Z"/>`,
    `<path d="M5 2h10v10h-10zM8 5h4v4h-4z"/>`,
    `<path fill="white" style="fill: black" fill-rule="evenodd"`,
    ` d="M25 2h10v10h-10zM28 5h4v4h-4z"/></svg>`,
  ].join("")
  expected = """
    Cutting outlines
      (5, 8) (15, 8) (15, 18) (5, 18)
      (25, 8) (35, 8) (35, 18) (25, 18)
      (28, 11) (28, 15) (32, 15) (32, 11)

    Islands
      island 1 in path 3 at (28, 11), area 16: UNSUPPORTED

    Bridges
      none

    Open area
      before: 184
      after: 184
      lost: 0

    """
  message = `island 1 in path 3 at (28, 11), area 16: UNSUPPORTED`
  with_tool(() => {
    expect run_command("--bridge-width 1 --max-bridge-length 2.99", input: sign)
      == CommandResult { exit_code: 1, stdout: expected, stderr: "stencil-bridges: {message}\n" }
  })
}

test "artwork's preview covers its page, even if a detail runs off it" with scenarios {
  sign = """
    <svg width='40.5mm' height='5cm' viewBox='0 0 40.5 50'>
    <path d='M1 2h3.25v4z'/><path d='M-5 0h9v60z' fill='red'/></svg>
    """
  expected = """
    <svg xmlns='http://www.w3.org/2000/svg' width='40.5mm' height='50mm' viewBox='0 0 40.5 50'>
    <rect x='0' y='0' width='100%' height='100%' fill='#d9c7a3'/>
    <path id='unsupported' fill='#d62828' opacity='1' d=''/>
    <path id='open' fill='#ffffff' opacity='1' d='M4.25,6 L4.25,2 L1,2 Z'/>
    <path id='bridges' fill='#1d5fbf' opacity='1' d=''/>
    <path id='protected' fill='#2a9d5c' opacity='0.4' d='M4,60 L4,0 L-5,0 Z'/>
    </svg>

    """
  with_tool(() => {
    expect run_command("--bridge-width 1 -f preview", input: sign)
      == CommandResult { stdout: expected }
  })
}

test "an area in mm² is approximate if it has more than three decimals" with scenarios {
  sign = "<svg width='1mm' height='1mm' viewBox='0 0 100 100'><path d='M1 1h11v11H1z'/></svg>"
  with_tool(() => {
    expect run_command("--bridge-width 1", input: sign).stdout.contains("before: about 0.012\n")
  })
}

test "a speck that's pinched off where curves graze is cut away" with scenarios {
  sign =
    on_page(20, 20, [`<path d="M10 10Q11 13 12 10Z"/>`, `<path d="M10 10Q11.02 13 12 10V15H10Z"/>`])
  with_tool(() => {
    answer = run_command("--bridge-width 1", input: sign)
    expect answer.exit_code == 0 and answer.stderr == ""
    expect answer.stdout.contains("Islands\n  none\n")
  })
}

fn directed_o(direction: Str) -> Text {
  """
    \{"bridge_direction": {direction}, "bridge_width": 2, "openings": [\{"name": "O",
      "outline": [[0,0],[20,0],[20,30],[0,30]], "holes": [[[3,6],[15,6],[15,23],[3,23]]]}]}
    """
}

test "a bridge runs in the chosen direction, though one against it is shorter" with scenarios {
  expected = """
    Cutting outlines
      (0, 0) (8, 0) (8, 6) (3, 6) (3, 23) (15, 23) (15, 6) (10, 6) (10, 0) (20, 0) (20, 30) (0, 30)

    Islands
      island 1 in O at (3, 6), area 204: supported

    Bridges
      island 1 to the frame: vertical, length 6, x 8 to 10, y 0 to 6

    Open area
      before: 396
      after: 384
      lost: 12

    """
  with_tool(() => {
    expect run_command("", input: directed_o(`"vertical"`)) == CommandResult { stdout: expected }
  })
}

test "with any direction, the shortest bridge is chosen" with scenarios {
  expected = """
    Cutting outlines
      (0, 0) (20, 0) (20, 30) (0, 30) (0, 15) (3, 15) (3, 23) (15, 23) (15, 6) (3, 6) (3, 13) (0, 13)

    Islands
      island 1 in O at (3, 6), area 204: supported

    Bridges
      island 1 to the frame: horizontal, length 3, x 0 to 3, y 13 to 15

    Open area
      before: 396
      after: 390
      lost: 6

    """
  with_tool(() => {
    expect run_command("", input: directed_o(`"any"`)) == CommandResult { stdout: expected }
  })
}

test "an island may hang from another in the chosen direction" with scenarios {
  letter_b = """
    \{"bridge_direction": "vertical", "bridge_width": 2, "openings": [\{"name": "B",
      "outline": [[0,0],[20,0],[20,40],[0,40]],
      "holes": [[[2,5],[16,5],[16,17],[2,17]], [[2,20],[16,20],[16,32],[2,32]]]}]}
    """
  expected = """
    Cutting outlines
      (0, 0) (8, 0) (8, 5) (2, 5) (2, 17) (8, 17) (8, 20) (2, 20) (2, 32) (16, 32) (16, 20) (10, 20) (10, 17) (16, 17) (16, 5) (10, 5) (10, 0) (20, 0) (20, 40) (0, 40)

    Islands
      island 1 in B at (2, 5), area 168: supported
      island 2 in B at (2, 20), area 168: supported

    Bridges
      island 1 to the frame: vertical, length 5, x 8 to 10, y 0 to 5
      island 2 to island 1: vertical, length 3, x 8 to 10, y 17 to 20

    Open area
      before: 464
      after: 448
      lost: 16

    """
  with_tool(() => {
    expect run_command("", input: letter_b) == CommandResult { stdout: expected }
  })
}

test "any other direction is refused by its field's name" with scenarios {
  value = each(
    `"diagonal"`,
    `"Vertical"`,
    `"vert"`,
    `""`,
    "null",
    "0",
    `["any"]`,
    `{"any":[]}`,
    `{"any":null}`,
    `{"any":{}}`,
  )
  with_tool(() => {
    answer = run_command("", input: directed_o(value))
    expect answer.exit_code == 2
      and answer.stdout == ""
      and answer.stderr.contains("bridge_direction")
  })
}

test "a second bridge runs in the chosen direction too" with scenarios {
  large_o = """
    \{"bridge_direction": "horizontal", "bridge_width": 2, "large_island_area": 200,
      "openings": [\{"name": "O", "outline": [[0,0],[20,0],[20,30],[0,30]],
        "holes": [[[5,2],[14,2],[14,26],[5,26]]]}]}
    """
  expected = [
    `{"outlines":[[[0,0],[20,0],[20,13],[14,13],[14,2],[5,2],[5,13],[0,13]],`,
    `[[0,15],[5,15],[5,26],[14,26],[14,15],[20,15],[20,30],[0,30]]],`,
    `"islands":[{"number":1,"opening":"O","lowest_corner":[5,2],"area":216,"status":"supported"}],`,
    `"bridges":[{"island":1,"to":0,"is_second":false,"direction":"horizontal","length":5,`,
    `"outline":[[5,13],[5,15],[0,15],[0,13]]},`,
    `{"island":1,"to":0,"is_second":true,"direction":"horizontal","length":6,`,
    `"outline":[[20,13],[20,15],[14,15],[14,13]]}],`,
    `"open_area":{"before":384,"after":362,"lost":22}}`,
    "\n",
  ].join("")
  with_tool(() => {
    expect run_command("-f json", input: large_o) == CommandResult { stdout: expected }
  })
}

test "a second bridge doesn't run against the direction to be better spaced" with scenarios {
  letter_d = """
    \{"bridge_direction": "vertical", "bridge_width": 2, "large_island_area": 200,
      "openings": [\{"name": "D", "outline": [[0,1],[6,1],[6,0],[21,0],[21,30],[0,30]],
        "holes": [[[2,5],[18,5],[18,21],[2,21]]]}],
      "protected": [\{"outline": [[0,21],[21,21],[21,30],[0,30]]},
        \{"outline": [[13,0],[21,0],[21,5],[13,5]]}]}
    """
  expected = """
    Cutting outlines
      (6, 0) (10, 0) (10, 5) (5, 5) (5, 1) (6, 1)
      (12, 0) (21, 0) (21, 30) (0, 30) (0, 1) (3, 1) (3, 5) (2, 5) (2, 21) (18, 21) (18, 5) (12, 5)

    Islands
      island 1 in D at (2, 5), area 256: supported

    Bridges
      island 1 to the frame: vertical, length 4, x 3 to 5, y 1 to 5
      island 1 to the frame (second bridge): vertical, length 5, x 10 to 12, y 0 to 5

    Open area
      before: 368
      after: 350
      lost: 18

    """
  with_tool(() => {
    expect run_command("", input: letter_d) == CommandResult { stdout: expected }
  })
}

const rgb_sign = on_page(40, 50, [
  `<path id="O" fill="RGB(0, 0, 0)" fill-rule="evenodd" d="M10 10H30V40H10Z M13 17H25V34H13Z"/>`,
  `<rect x="10" y="34" width="20" height="6" style="fill:rgb(100%,0%,0%)"/>`,
])

test "artwork takes its direction as an option" with scenarios {
  expected = """
    <svg xmlns='http://www.w3.org/2000/svg' width='40mm' height='50mm' viewBox='0 0 40 50'>
    <g fill='none' stroke='black' stroke-width='0.01'>
    <path d='M10,40 L30,40 L30,10 L20.25,10 L20.25,17 L25,17 L25,34 L13,34 L13,17 L17.75,17 L17.75,10 L10,10 Z'/>
    </g>
    </svg>

    """
  with_tool(() => {
    write_file("sign.svg", rgb_sign)
    expect run_command("--bridge-width 2.5 --bridge-direction vertical sign.svg -f svg")
      == CommandResult { stdout: expected }

    usual = run_command("--bridge-width 2.5 sign.svg")
    expect usual.stdout.contains("horizontal, length 3,")
    expect run_command("--bridge-width 2.5 --bridge-direction any sign.svg") == usual
  })
}

test "any other direction is refused by its option's name" with scenarios {
  value = each("diagonal", "Vertical", "vert", "")
  with_tool(() => {
    answer = run_command("--bridge-width 2 --bridge-direction={value}", input: rgb_sign)
    expect answer.exit_code == 2
      and answer.stdout == ""
      and answer.stderr.contains("--bridge-direction")
  })
}

test "a JSON job refuses a direction that's given as an option" with scenarios {
  value = each("vertical", "horizontal", "any")
  message = "--bridge-direction: is only for SVG artwork; set it in the JSON job instead"
  with_tool(() => {
    expect run_command("--bridge-direction {value}", input: letter_o) == refused(message)
  })
}

test "a hole inside another hole is refused" with scenarios {
  copyright = """
    \{"bridge_width": 2, "openings": [\{"outline": [[0,0],[60,0],[60,60],[0,60]],
      "holes": [[[5,5],[55,5],[55,55],[5,55]], [[20,20],[40,20],[40,40],[20,40]]]}]}
    """
  message =
    `"openings[0].holes[1]": lies inside holes[0]; list it as a shape of its own, or remove it`
  with_tool(() => { expect run_command("", input: copyright) == refused(message) })
}

test "a hole that touches the one around it is accepted" with scenarios {
  touching = """
    \{"bridge_width": 2, "openings": [\{"name": "O", "outline": [[0,0],[20,0],[20,30],[0,30]],
      "holes": [[[3,6],[15,6],[15,24],[3,24]], [[15,15],[10,18],[10,12]]]}]}
    """
  expected = """
    Cutting outlines
      (0, 0) (20, 0) (20, 30) (0, 30) (0, 16) (3, 16) (3, 24) (15, 24) (15, 6) (3, 6) (3, 14) (0, 14)

    Islands
      island 1 in O at (3, 6), area 216: supported

    Bridges
      island 1 to the frame: horizontal, length 3, x 0 to 3, y 14 to 16

    Open area
      before: 384
      after: 378
      lost: 6

    """
  with_tool(() => {
    expect run_command("", input: touching) == CommandResult { stdout: expected }
  })
}

test "a red shape in no namespace is refused" with scenarios {
  sign = on_page(110, 110, [
    `<path fill-rule="evenodd" d="M10 10h40v40H10Z M13 20h27v20H13Z"/>`,
    `<rect id="keep" xmlns="" x="5" y="5" width="10" height="50" fill="red"/>`,
  ])
  message = `"keep": is in no namespace; give it xmlns="http://www.w3.org/2000/svg", or remove it`
  with_tool(() => {
    expect run_command("--bridge-width 2", input: sign) == refused(message)
  })
}

test "a style that undoes a transform is refused" with scenarios {
  sign = on_page(110, 110, [
    `<rect id="moved" x="10" y="10" width="20" height="20" transform="translate(40)"`,
    ` style="transform:none"/>`,
  ])
  message = `"moved": its style resets transform; remove that, and whatever it's meant to undo`
  with_tool(() => {
    expect run_command("--bridge-width 2", input: sign) == refused(message)
  })
}

test "a tilted P whose stem and bowl just meet has an island" with scenarios {
  sign = on_page(110, 110, [
    `<g transform="rotate(15 50 50)"><rect x="30" y="10" width="10" height="80"/>`,
    `<path d="M40 20H70V60H40V50H60V30H40Z"/></g>`,
  ])
  with_tool(() => {
    answer = run_command("--bridge-width 2 --max-bridge-length 8", input: sign)
    expect answer.exit_code == 1 and answer.stderr.contains("UNSUPPORTED")
  })
}

test "a bridge doesn't stop at a seam" with scenarios {
  sign = on_page(110, 110, [
    `<g transform="rotate(15 50 50)">`,
    `<path fill-rule="evenodd" d="M30 20H70V80H30Z M34 30H60V70H34Z"/>`,
    `<rect x="15" y="25" width="15" height="50"/></g>`,
  ])
  with_tool(() => {
    answer = run_command("--bridge-width 4 --max-bridge-length 8", input: sign)
    expect answer.exit_code == 1 and answer.stderr.contains("UNSUPPORTED")
  })
}

test "a dot that touches all four sides of a diamond leaves four islands" with scenarios {
  diamond = `<path fill-rule="evenodd" d="M7 55L55 19L103 55L55 91Z M15 55L55 25L95 55L55 85Z"/>`
  dot = `<circle cx="55" cy="55" r="24"/>`
  detail = `<rect width="45" height="110" fill="red"/>`
  with_tool(() => {
    held = run_command("--bridge-width 2", input: on_page(110, 110, [diamond, dot]))
    expect held.exit_code == 0 and held.stdout.count(": supported\n") == 4

    loose = run_command("--bridge-width 2", input: on_page(110, 110, [diamond, dot, detail]))
    expect loose.exit_code == 1 and loose.stderr.contains("UNSUPPORTED")
  })
}

test "a neck that's drawn 0.05 mm thick holds" with scenarios {
  sign = on_page(110, 110, [
    `<rect x="30" y="10" width="10" height="80"/>`,
    `<path d="M40.05 20H70V60H40V50H60V30H40.05Z"/>`,
  ])
  expected = """
    Cutting outlines
      (30, 20) (40, 20) (40, 50) (70, 50) (70, 90) (40.05, 90) (40.05, 80) (60, 80) (60, 60) (40, 60) (40, 100) (30, 100)

    Islands
      none

    Bridges
      none

    Open area
      before: 1599.5
      after: 1599.5
      lost: 0

    """
  with_tool(() => {
    expect run_command("--bridge-width 2", input: sign) == CommandResult { stdout: expected }
  })
}

test "an island with no room in the chosen direction gets a bridge against it" with scenarios {
  covered_o = """
    \{"bridge_direction": "vertical", "bridge_width": 2, "openings": [\{"name": "O",
      "outline": [[0,0],[20,0],[20,30],[0,30]], "holes": [[[3,6],[15,6],[15,24],[3,24]]]}],
      "protected": [\{"outline": [[0,0],[20,0],[20,6],[0,6]]},
        \{"outline": [[0,24],[20,24],[20,30],[0,30]]}]}
    """
  expected = """
    Cutting outlines
      (0, 0) (20, 0) (20, 30) (0, 30) (0, 16) (3, 16) (3, 24) (15, 24) (15, 6) (3, 6) (3, 14) (0, 14)

    Islands
      island 1 in O at (3, 6), area 216: supported

    Bridges
      island 1 to the frame: horizontal, length 3, x 0 to 3, y 14 to 16

    Open area
      before: 384
      after: 378
      lost: 6

    """
  with_tool(() => {
    expect run_command("", input: covered_o) == CommandResult { stdout: expected }
  })
}

test "one preview shows a bridge, a detail and an unsupported island" with scenarios {
  sign = """
    \{"bridge_width": 2, "openings": [
      \{"name": "O", "outline": [[0,0],[20,0],[20,30],[0,30]],
        "holes": [[[3,6],[15,6],[15,24],[3,24]]]},
      \{"name": "dot", "outline": [[30,0],[40,0],[40,10],[30,10]],
        "holes": [[[34,4],[35,4],[35,5],[34,5]]]}],
      "protected": [\{"outline": [[0,0],[3,0],[3,30],[0,30]]}]}
    """
  expected = """
    <svg xmlns='http://www.w3.org/2000/svg' viewBox='-4 -34 48 38'>
    <rect x='-4' y='-34' width='100%' height='100%' fill='#d9c7a3'/>
    <path id='unsupported' fill='#d62828' opacity='1' d='M34,-4 L34,-5 L35,-5 L35,-4 Z'/>
    <path id='open' fill='#ffffff' opacity='1' d='M0,0 L20,0 L20,-14 L15,-14 L15,-6 L3,-6 L3,-24 L15,-24 L15,-16 L20,-16 L20,-30 L0,-30 Z M30,0 L40,0 L40,-10 L30,-10 Z M34,-4 L34,-5 L35,-5 L35,-4 Z'/>
    <path id='bridges' fill='#1d5fbf' opacity='1' d='M20,-14 L20,-16 L15,-16 L15,-14 Z'/>
    <path id='protected' fill='#2a9d5c' opacity='0.4' d='M0,0 L3,0 L3,-30 L0,-30 Z'/>
    </svg>

    """
  message = "island 1 in dot at (34, 4), area 1: UNSUPPORTED"
  with_tool(() => {
    expect run_command("-f preview", input: sign)
      == CommandResult { exit_code: 1, stdout: expected, stderr: "stencil-bridges: {message}\n" }
  })
}

test "the JSON gives the exact end of a bridge to a pointed island" with scenarios {
  letter_a = with_openings([
    `{"name": "A", "outline": [[0,0],[24,0],[24,40],[0,40]], "holes": [[[4,9],[16,9],[11,30]]]}`,
  ])
  expected = [
    `{"outlines":[[[0,0],[24,0],[24,40],[0,40],[0,11],["14/3",11],[11,30],[16,9],[0,9]]],`,
    `"islands":[{"number":1,"opening":"A","lowest_corner":[4,9],"area":126,"status":"supported"}],`,
    `"bridges":[{"island":1,"to":0,"is_second":false,"direction":"horizontal","length":5,`,
    `"outline":[[4,9],["14/3",11],[0,11],[0,9]]}],`,
    `"open_area":{"before":834,"after":"2476/3","lost":"26/3"}}`,
    "\n",
  ].join("")
  with_tool(() => {
    expect run_command("-f json", input: letter_a) == CommandResult { stdout: expected }
  })
}

test "a hole that sticks out of its outline is refused" with scenarios {
  letter = with_openings([
    `{"name": "O", "outline": [[0,0],[20,0],[20,30],[0,30]], `
      + `"holes": [[[3,6],[21,6],[21,24],[3,24]]]}`,
  ])
  message = `"openings[0].holes": must lie within the outline`
  with_tool(() => { expect run_command("", input: letter) == refused(message) })
}

test "an island that's 0.04 mm thick is bridged, and one of 0.03 mm is cut away" with scenarios {
  sign = on_page(60, 60, [
    `<path id="plate" fill-rule="evenodd"`,
    ` d="M10 10h40v40H10Z M20 20h20v.04H20Z M20 35h20v.03H20Z"/>`,
  ])
  expected = """
    Cutting outlines
      (10, 10) (50, 10) (50, 50) (31, 50) (31, 40) (40, 40) (40, 39.96) (20, 39.96) (20, 40) (29, 40) (29, 50) (10, 50)

    Islands
      island 1 in plate at (20, 39.96), area 0.8: supported

    Bridges
      island 1 to the frame: vertical, length 10, x 29 to 31, y 40 to 50

    Open area
      before: 1599.2
      after: 1579.2
      lost: 20

    """
  with_tool(() => {
    expect run_command("--bridge-width 2", input: sign) == CommandResult { stdout: expected }
  })
}

test "a notch is open at its mouth, and an idle reset or stray is passed over" with scenarios {
  sign = on_page(60, 60, [
    `<path id="U" fill-rule="evenodd" style="transform:none"`,
    ` d="M10 10h40v40H10Z M20 10h20v20H20Z"/>`,
    `<rect xmlns="" width="60" height="60" fill="none"/>`,
  ])
  expected = """
    Cutting outlines
      (10, 10) (50, 10) (50, 50) (40, 50) (40, 30) (20, 30) (20, 50) (10, 50)

    Islands
      none

    Bridges
      none

    Open area
      before: 1200
      after: 1200
      lost: 0

    """
  with_tool(() => {
    expect run_command("--bridge-width 2", input: sign) == CommandResult { stdout: expected }
  })
}

test "a shape that's no more than a hairline is refused" with scenarios {
  sign = on_page(60, 60, [`<rect id="hair" x="10" y="10" width="0.004" height="20"/>`])
  message = `"hair": encloses no area; give it some, or remove it`
  with_tool(() => {
    expect run_command("--bridge-width 2", input: sign) == refused(message)
  })
}

test "a shape in no namespace is refused for that, and not for its reset" with scenarios {
  sign = on_page(60, 60, [
    `<rect id="both" xmlns="" x="10" y="10" width="20" height="20" transform="translate(5)"`,
    ` style="transform:none"/>`,
  ])
  message = `"both": is in no namespace; give it xmlns="http://www.w3.org/2000/svg", or remove it`
  with_tool(() => {
    expect run_command("--bridge-width 2", input: sign) == refused(message)
  })
}
