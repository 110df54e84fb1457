// These tests run the real main on a simulated machine, to try its input, warnings and exit codes.
// Those in command/ do the same for one subject each, with the helpers that are here.
import tasks
import server/scenarios { CommandResult, run_command, start_command }

pub const letter_o = """
  \{"bridge_width": 2, "openings": [\{"name": "O",
    "outline": [[0,0],[20,0],[20,30],[0,30]], "holes": [[[3,6],[15,6],[15,24],[9,24]]]}]}
  """

// The machine has the letter O in o.json.
pub fn with_tool(scene: fn()) {
  scenarios.run(main, autostart: false, files: [("o.json", letter_o)], scene)
}

pub fn refused(message: Str) -> CommandResult {
  CommandResult { exit_code: 2, stderr: "stencil-bridges: {message}\n" }
}

pub fn format_names() -> List<Text> { Format.all.map(format => "{format.name}") }

test "reports on a job from a file or from standard input" with scenarios {
  expected = """
    Cutting outlines
      (0, 0) (20, 0) (20, 30) (0, 30) (0, 8) (3.667, 8) (9, 24) (15, 24) (15, 6) (0, 6)

    Islands
      island 1 in O at (3, 6), area 162: supported

    Bridges
      island 1 to the frame: horizontal, length 4, x 0 to 4, y 6 to 8

    Open area
      before: 438
      after: about 431.333
      lost: about 6.667

    """
  with_tool(() => {
    expect run_command("o.json") == CommandResult { stdout: expected }
    expect run_command("", input: letter_o) == CommandResult { stdout: expected }
    expect run_command("-", input: letter_o) == CommandResult { stdout: expected }
  })
}

test "an unsupported island is named on both streams, and in the exit code" with scenarios {
  with_tool(() => {
    result = run_command("", input: letter_o.replace(`width": 2`, `width": 19`))
    line = "island 1 in O at (3, 6), area 162: UNSUPPORTED\n"
    expect result.exit_code == 1 and result.stdout.contains(line)
    expect result.stderr == "stencil-bridges: {line}"
  })
}

test "a warning names the letter that its island is in" with scenarios {
  word = [
    `{"bridge_width": 3, "openings": [`,
    `{"name": "O", "outline": [[0,0],[9,0],[9,9],[0,9]], "holes": [[[2,2],[7,2],[7,7],[2,7]]]},`,
    `{"name": "A", "outline": [[10,0],[20,0],[15,9]], "holes": [[[14,3],[16,3],[15,5]]]}]}`,
  ].join("")
  with_tool(() => {
    expect run_command("", input: word).stderr
      == "stencil-bridges: island 2 in A at (14, 3), area 2: UNSUPPORTED\n"
  })
}

test "a job that can't be read exits with 2" with scenarios {
  with_tool(() => {
    expect run_command("x") == refused(`"x": no such file or folder`)
    expect run_command("", input: `{"openings": []}`) == refused(`"bridge_width": is needed`)
  })
}

test "a JSON job refuses the options for artwork" with scenarios {
  option = each("--bridge-width", "--max-bridge-length", "--large-island-area")
  message = "{option}: is only for SVG artwork; set it in the JSON job instead"
  with_tool(() => { expect run_command("o.json {option} 2") == refused(message) })
}

test "a damaged job is refused or planned, with no crash or hang" (position: u16, new_byte: u8?) {
  var input = copy letter_o.bytes
  index = Int(position) % input.size
  if new_byte is some(byte) { input[index] = byte } else { input.truncate(index) }
  tasks.isolated(limits: tasks.Limits { cpu: :total(1s), memory: 1 << 28 }, () => {
    given = job.parse(input) catch _ { return }
    _ = report.write(given, Plan(given))
  })
}

test "a reader that goes away ends the tool with 141" with scenarios {
  with_tool(() => {
    process = start_command("o.json")
    process.close_output()
    expect process.wait_for_exit(1m) == 141
  })
}
