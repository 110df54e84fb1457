// These tests run the real main on a simulated machine.
import tasks
import server/scenarios { CommandResult, run_command, start_command }

const letter_o = """
  \{"bridge_width": 2, "openings": [\{"name": "O",
    "outline": [[0,0],[20,0],[20,30],[0,30]], "holes": [[[3,6],[15,6],[15,24],[9,24]]]}]}
  """

fn with_tool(scene: fn()) {
  scenarios.run(main, autostart: false, files: [("o.json", letter_o)], scene)
}

test "reports on a job from a file or from standard input" with scenarios {
  expected = """
    Cutting outlines
      (0, 0) (20, 0) (20, 30) (0, 30) (0, 8) (3.667, 8) (9, 24) (15, 24) (15, 6) (0, 6)

    Islands
      island 1 in O at (3, 6), area 162: supported

    Bridges
      island 1 to the frame: horizontal, length 4, x 0 to 4, y 6 to 8

    Open area
      before: 438
      after: about 431.333
      lost: about 6.667

    """
  with_tool(() => {
    expect run_command("o.json") == CommandResult { stdout: expected }
    expect run_command("", input: letter_o) == CommandResult { stdout: expected }
    expect run_command("-", input: letter_o) == CommandResult { stdout: expected }
  })
}

test "JSON keeps fractions exact" with scenarios {
  expected = [
    `{"outlines":[[[0,0],[20,0],[20,30],[0,30],[0,8],["11/3",8],[9,24],[15,24],[15,6],[0,6]]],`,
    `"islands":[{"number":1,"opening":"O","lowest_corner":[3,6],"area":162,"status":"supported"}],`,
    `"bridges":[{"island":1,"to":0,"is_second":false,"direction":"horizontal","length":4,`,
    `"outline":[[3,6],["11/3",8],[0,8],[0,6]]}],`,
    `"open_area":{"before":438,"after":"1294/3","lost":"20/3"}}`,
    "\n",
  ].join("")
  with_tool(() => {
    expect run_command("o.json --format json") == CommandResult { stdout: expected }
  })
}

test "the cutting file has only the revised outlines, right way up" with scenarios {
  expected = """
    <svg xmlns='http://www.w3.org/2000/svg' viewBox='-3 -33 26 36'>
    <g fill='none' stroke='black' stroke-width='0.036'>
    <path d='M0,0 L20,0 L20,-30 L0,-30 L0,-8 L3.667,-8 L9,-24 L15,-24 L15,-6 L0,-6 Z'/>
    </g>
    </svg>

    """
  with_tool(() => {
    expect run_command("o.json -f svg") == CommandResult { stdout: expected }
  })
}

test "the preview marks bridges and unsupported islands" with scenarios {
  with_tool(() => {
    expect run_command("o.json -f preview").stdout
      .contains("'#1d5fbf' opacity='1' d='M3,-6 L3.667,-8 L0,-8 L0,-6 Z'")
    expect run_command("-f preview", input: letter_o.replace(`width": 2`, `width": 19`)).stdout
      .contains("'#d62828' opacity='1' d='M3,-6 L9,-24 L15,-24 L15,-6 Z'")
  })
}

test "the preview shows every protected detail" with scenarios {
  details =
    `"protected": [{"outline": [[0,0],[1,0],[0,1]]}, {"outline": [[5,1],[6,1],[5,2]]}], "openings"`
  with_tool(() => {
    expect run_command("-f preview", input: letter_o.replace(`"openings"`, details)).stdout
      .contains("'#2a9d5c' opacity='0.4' d='M0,0 L1,0 L0,-1 Z M5,-1 L6,-1 L5,-2 Z'")
  })
}

test "every format takes a job with no openings" with scenarios {
  format = each(Format.all)
  with_tool(() => {
    result = run_command("-f {format.name}", input: `{"bridge_width": 1, "openings": []}`)
    expect result.exit_code == 0 and result.stderr == ""
  })
}

test "an unsupported island is named on both streams, and in the exit code" with scenarios {
  with_tool(() => {
    result = run_command("", input: letter_o.replace(`width": 2`, `width": 19`))
    line = "island 1 in O at (3, 6), area 162: UNSUPPORTED\n"
    expect result.exit_code == 1 and result.stdout.contains(line)
    expect result.stderr == "stencil-bridges: {line}"
  })
}

test "a warning names the letter that its island is in" with scenarios {
  word = [
    `{"bridge_width": 3, "openings": [`,
    `{"name": "O", "outline": [[0,0],[9,0],[9,9],[0,9]], "holes": [[[2,2],[7,2],[7,7],[2,7]]]},`,
    `{"name": "A", "outline": [[10,0],[20,0],[15,9]], "holes": [[[14,3],[16,3],[15,5]]]}]}`,
  ].join("")
  with_tool(() => {
    expect run_command("", input: word).stderr
      == "stencil-bridges: island 2 in A at (14, 3), area 2: UNSUPPORTED\n"
  })
}

test "a job that can't be read exits with 2" with scenarios {
  with_tool(() => {
    expect run_command("x")
      == CommandResult { exit_code: 2, stderr: "stencil-bridges: \"x\": no such file or folder\n" }
    expect run_command("", input: `{"openings": []}`)
      == CommandResult { exit_code: 2, stderr: "stencil-bridges: \"bridge_width\": is needed\n" }
  })
}

test "a damaged job is refused or planned, with no crash or hang" (position: u16, new_byte: u8?) {
  var input = copy letter_o.bytes
  index = Int(position) % input.size
  if new_byte is some(byte) { input[index] = byte } else { input.truncate(index) }
  tasks.isolated(limits: tasks.Limits { cpu: :total(1s), memory: 1 << 28 }, () => {
    given = job.parse(input) catch _ { return }
    _ = report.write(given, Plan(given))
  })
}

test "a reader that goes away ends the tool with 141" with scenarios {
  with_tool(() => {
    process = start_command("o.json")
    process.close_output()
    expect process.wait_for_exit(1m) == 141
  })
}
