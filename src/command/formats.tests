// What each format prints, for a JSON job and then for artwork.
import server/scenarios { CommandResult, run_command, write_file }
import ../inputs { with_openings }
import ../main { format_names, letter_o, with_tool }

test "JSON keeps fractions exact" with scenarios {
  expected = [
    `{"outlines":[[[0,0],[20,0],[20,30],[0,30],[0,8],["11/3",8],[9,24],[15,24],[15,6],[0,6]]],`,
    `"islands":[{"number":1,"opening":"O","lowest_corner":[3,6],"area":162,"status":"supported"}],`,
    `"bridges":[{"island":1,"to":0,"is_second":false,"direction":"horizontal","length":4,`,
    `"outline":[[3,6],["11/3",8],[0,8],[0,6]]}],`,
    `"open_area":{"before":438,"after":"1294/3","lost":"20/3"}}`,
    "\n",
  ].join("")
  with_tool(() => {
    expect run_command("o.json --format json") == CommandResult { stdout: expected }
  })
}

test "the JSON gives the exact end of a bridge to a pointed island" with scenarios {
  letter_a = with_openings([
    `{"name": "A", "outline": [[0,0],[24,0],[24,40],[0,40]], "holes": [[[4,9],[16,9],[11,30]]]}`,
  ])
  expected = [
    `{"outlines":[[[0,0],[24,0],[24,40],[0,40],[0,11],["14/3",11],[11,30],[16,9],[0,9]]],`,
    `"islands":[{"number":1,"opening":"A","lowest_corner":[4,9],"area":126,"status":"supported"}],`,
    `"bridges":[{"island":1,"to":0,"is_second":false,"direction":"horizontal","length":5,`,
    `"outline":[[4,9],["14/3",11],[0,11],[0,9]]}],`,
    `"open_area":{"before":834,"after":"2476/3","lost":"26/3"}}`,
    "\n",
  ].join("")
  with_tool(() => {
    expect run_command("-f json", input: letter_a) == CommandResult { stdout: expected }
  })
}

test "the cutting file has only the revised outlines, right way up" with scenarios {
  expected = """
    <svg xmlns='http://www.w3.org/2000/svg' viewBox='-3 -33 26 36'>
    <g fill='none' stroke='black' stroke-width='0.036'>
    <path d='M0,0 L20,0 L20,-30 L0,-30 L0,-8 L3.667,-8 L9,-24 L15,-24 L15,-6 L0,-6 Z'/>
    </g>
    </svg>

    """
  with_tool(() => {
    expect run_command("o.json -f svg") == CommandResult { stdout: expected }
  })
}

test "the preview marks bridges and unsupported islands" with scenarios {
  with_tool(() => {
    expect run_command("o.json -f preview").stdout
      .contains("'#1d5fbf' opacity='1' d='M3,-6 L3.667,-8 L0,-8 L0,-6 Z'")
    expect run_command("-f preview", input: letter_o.replace(`width": 2`, `width": 19`)).stdout
      .contains("'#d62828' opacity='1' d='M3,-6 L9,-24 L15,-24 L15,-6 Z'")
  })
}

test "the preview shows every protected detail" with scenarios {
  details =
    `"protected": [{"outline": [[0,0],[1,0],[0,1]]}, {"outline": [[5,1],[6,1],[5,2]]}], "openings"`
  with_tool(() => {
    expect run_command("-f preview", input: letter_o.replace(`"openings"`, details)).stdout
      .contains("'#2a9d5c' opacity='0.4' d='M0,0 L1,0 L0,-1 Z M5,-1 L6,-1 L5,-2 Z'")
  })
}

test "one preview shows a bridge, a detail and an unsupported island" with scenarios {
  sign = """
    \{"bridge_width": 2, "openings": [
      \{"name": "O", "outline": [[0,0],[20,0],[20,30],[0,30]],
        "holes": [[[3,6],[15,6],[15,24],[3,24]]]},
      \{"name": "dot", "outline": [[30,0],[40,0],[40,10],[30,10]],
        "holes": [[[34,4],[35,4],[35,5],[34,5]]]}],
      "protected": [\{"outline": [[0,0],[3,0],[3,30],[0,30]]}]}
    """
  expected = """
    <svg xmlns='http://www.w3.org/2000/svg' viewBox='-4 -34 48 38'>
    <rect x='-4' y='-34' width='100%' height='100%' fill='#d9c7a3'/>
    <path id='unsupported' fill='#d62828' opacity='1' d='M34,-4 L34,-5 L35,-5 L35,-4 Z'/>
    <path id='open' fill='#ffffff' opacity='1' d='M0,0 L20,0 L20,-14 L15,-14 L15,-6 L3,-6 L3,-24 L15,-24 L15,-16 L20,-16 L20,-30 L0,-30 Z M30,0 L40,0 L40,-10 L30,-10 Z M34,-4 L34,-5 L35,-5 L35,-4 Z'/>
    <path id='bridges' fill='#1d5fbf' opacity='1' d='M20,-14 L20,-16 L15,-16 L15,-14 Z'/>
    <path id='protected' fill='#2a9d5c' opacity='0.4' d='M0,0 L3,0 L3,-30 L0,-30 Z'/>
    </svg>

    """
  message = "island 1 in dot at (34, 4), area 1: UNSUPPORTED"
  with_tool(() => {
    expect run_command("-f preview", input: sign)
      == CommandResult { exit_code: 1, stdout: expected, stderr: "stencil-bridges: {message}\n" }
  })
}

test "every format takes a job with no openings" with scenarios {
  format = each(format_names())
  with_tool(() => {
    result = run_command("-f {format}", input: `{"bridge_width": 1, "openings": []}`)
    expect result.exit_code == 0 and result.stderr == ""
  })
}

test "artwork's report is in mm" with scenarios {
  sign = [
    `<?xml version="1.0" encoding="UTF-8" standalone="no"?>`,
    `<!-- an O -->`,
    `<svg xmlns="http://www.w3.org/2000/svg" xmlns:ed="urn:editor" width="40mm" height="50mm"`,
    ` viewBox="0 0 40 50" version="1.1">`,
    `<title>O</title>`,
    `<defs/>`,
    `<ed:view zoom="2"/>`,
    `<g ed:label="Layer 1"`,
    ` style="fill:#000000;fill-rule:evenodd;stroke:none;stroke-width:0.26;font-family:Sans">`,
    `<path id="O" d="m10,5 20,0v30h-20z m3,6h12v18H13z"/>`,
    `</g>`,
    `<rect x="-5" y="0" width="18" height="50" fill="#FF0000" opacity="0.4"/>`,
    `</svg>`,
  ].join("\n")
  expected = """
    Cutting outlines
      (10, 15) (30, 15) (30, 28.75) (25, 28.75) (25, 21) (13, 21) (13, 39) (25, 39) (25, 31.25) (30, 31.25) (30, 45) (10, 45)

    Islands
      island 1 in O at (13, 21), area 216: supported

    Bridges
      island 1 to the frame: horizontal, length 5, x 25 to 30, y 28.75 to 31.25

    Open area
      before: 384
      after: 371.5
      lost: 12.5

    """
  with_tool(() => {
    write_file("sign.svg", sign)
    expect run_command("--bridge-width 2.5 sign.svg") == CommandResult { stdout: expected }
  })
}

test "an area in mm² is approximate if it has more than three decimals" with scenarios {
  sign = "<svg width='1mm' height='1mm' viewBox='0 0 100 100'><path d='M1 1h11v11H1z'/></svg>"
  with_tool(() => {
    expect run_command("--bridge-width 1", input: sign).stdout.contains("before: about 0.012\n")
  })
}

test "artwork's warnings are in mm, and its fill rules decide the holes" with scenarios {
  sign = [
    `<svg xmlns="http://www.w3.org/2000/svg" width="4cm" height="2cm" viewBox="0 0 40 20">`,
    `<g style="display:none">`,
    `<text x="1" y="9">draft</text></g>`,
    `<path fill="none" d="M0 0H40V20H0Z"/>`,
    `<path d="M5 2h10v10h-10zM8 5h4v4h-4z"/>`,
    `<path fill="white" style="fill: black" fill-rule="evenodd"`,
    ` d="M25 2h10v10h-10zM28 5h4v4h-4z"/></svg>`,
  ].join("")
  expected = """
    Cutting outlines
      (5, 8) (15, 8) (15, 18) (5, 18)
      (25, 8) (35, 8) (35, 18) (25, 18)
      (28, 11) (28, 15) (32, 15) (32, 11)

    Islands
      island 1 in path 3 at (28, 11), area 16: UNSUPPORTED

    Bridges
      none

    Open area
      before: 184
      after: 184
      lost: 0

    """
  message = `island 1 in path 3 at (28, 11), area 16: UNSUPPORTED`
  with_tool(() => {
    expect run_command("--bridge-width 1 --max-bridge-length 2.99", input: sign)
      == CommandResult { exit_code: 1, stdout: expected, stderr: "stencil-bridges: {message}\n" }
  })
}

test "artwork's JSON is exact, in hundredths of a mm" with scenarios {
  sign = [
    `<svg xmlns="http://www.w3.org/2000/svg" width="96" height="96px">`,
    `<path d="M1e1 20h40.5l-.5.5V70H10M80 80"/></svg>`,
  ].join("")
  expected = [
    `{"outlines":[[[265,688],[1323,688],[1323,1998],[1336,2011],[265,2011]]],`,
    `"islands":[],"bridges":[],"open_area":{"before":"2799637/2","after":"2799637/2","lost":0}}`,
    "\n",
  ].join("")
  with_tool(() => {
    expect run_command("--bridge-width 2 -f json", input: sign)
      == CommandResult { stdout: expected }
  })
}

test "artwork's cutting file lies over its page" with scenarios {
  sign = [
    `<svg xmlns="http://www.w3.org/2000/svg" width="2in" height="1in"`,
    ` viewBox="-100 50 508 254">`,
    `<g transform="translate(300,100) rotate(90)">`,
    `<path transform="scale(2)" d="M0 0H80V100H0Z M25 10V85H55V10Z"/></g></svg>`,
  ].join("")
  expected = """
    <svg xmlns='http://www.w3.org/2000/svg' width='50.8mm' height='25.4mm' viewBox='0 0 50.8 25.4'>
    <g fill='none' stroke='black' stroke-width='0.01'>
    <path d='M20,12.25 L23,12.25 L23,10 L38,10 L38,12.25 L40,12.25 L40,5 L20,5 Z'/>
    <path d='M20,21 L40,21 L40,13.75 L38,13.75 L38,16 L23,16 L23,13.75 L20,13.75 Z'/>
    </g>
    </svg>

    """
  with_tool(() => {
    expect run_command("--bridge-width 1.5 --large-island-area 90 -f svg", input: sign)
      == CommandResult { stdout: expected }
  })
}

test "artwork's preview covers its page, even if a detail runs off it" with scenarios {
  sign = """
    <svg width='40.5mm' height='5cm' viewBox='0 0 40.5 50'>
    <path d='M1 2h3.25v4z'/><path d='M-5 0h9v60z' fill='red'/></svg>
    """
  expected = """
    <svg xmlns='http://www.w3.org/2000/svg' width='40.5mm' height='50mm' viewBox='0 0 40.5 50'>
    <rect x='0' y='0' width='100%' height='100%' fill='#d9c7a3'/>
    <path id='unsupported' fill='#d62828' opacity='1' d=''/>
    <path id='open' fill='#ffffff' opacity='1' d='M4.25,6 L4.25,2 L1,2 Z'/>
    <path id='bridges' fill='#1d5fbf' opacity='1' d=''/>
    <path id='protected' fill='#2a9d5c' opacity='0.4' d='M4,60 L4,0 L-5,0 Z'/>
    </svg>

    """
  with_tool(() => {
    expect run_command("--bridge-width 1 -f preview", input: sign)
      == CommandResult { stdout: expected }
  })
}
