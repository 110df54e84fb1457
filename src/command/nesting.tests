// Openings and holes that lie inside others, or stick out of them.
import server/scenarios { CommandResult, run_command }
import ../inputs { on_page, with_openings }
import ../main { format_names, refused, with_tool }

fn refused_as_inside(inner: Int, outer: Int) -> CommandResult {
  reason = "lies inside openings[{outer}]; list it in that shape's holes, or remove it"
  refused("\"openings[{inner}]\": {reason}")
}

test "a letter's middle that's given as an opening is refused" with scenarios {
  letter = with_openings([
    `{"name": "O", "outline": [[0,0],[20,0],[20,30],[0,30]]}`,
    `{"outline": [[3,24],[15,24],[15,6],[3,6]]}`,
  ])
  word = with_openings([
    `{"outline": [[30,0],[35,0],[35,30],[30,30]]}`,
    `{"outline": [[5,17],[14,17],[14,25],[5,25]]}`,
    `{"name": "B", "outline": [[0,0],[20,0],[20,30],[0,30]], `
      + `"holes": [[[5,5],[15,5],[15,13],[5,13]]]}`,
  ])
  format = each(format_names())
  with_tool(() => {
    expect run_command("-f {format}", input: letter) == refused_as_inside(1, 0)
    expect run_command("-f {format}", input: word) == refused_as_inside(1, 2)
  })
}

test "a shape inside another is refused by name" with scenarios {
  sign = on_page(40, 40, [
    `<circle id="O" cx="20" cy="20" r="15"/>`,
    `<ellipse id="middle" cx="20" cy="20" rx="8" ry="11"/>`,
  ])
  message = `"middle": lies inside O; combine them into one path, or remove it`
  with_tool(() => {
    expect run_command("--bridge-width 2", input: sign) == refused(message)
  })
}

test "an opening may repeat, touch or cross another, or be covered by several" with scenarios {
  openings = with_openings([
    `{"outline": [[0,0],[20,0],[20,30],[0,30]]}`,
    `{"outline": [[0,0],[20,0],[20,30],[0,30]]}`,
    `{"outline": [[0,15],[10,10],[10,20]]}`,
    `{"outline": [[15,0],[35,0],[35,30],[15,30]]}`,
    `{"outline": [[10,22],[25,22],[25,25],[10,25]]}`,
  ])
  expected = """
    Cutting outlines
      (0, 0) (35, 0) (35, 30) (0, 30)

    Islands
      none

    Bridges
      none

    Open area
      before: 1050
      after: 1050
      lost: 0

    """
  with_tool(() => {
    expect run_command("", input: openings) == CommandResult { stdout: expected }
  })
}

test "an opening may lie in another's hole" with scenarios {
  openings = with_openings([
    `{"name": "O", "outline": [[0,0],[20,0],[20,30],[0,30]], `
      + `"holes": [[[3,6],[15,6],[15,24],[3,24]]]}`,
    `{"name": "dot", "outline": [[7,12],[11,12],[11,18],[7,18]]}`,
  ])
  expected = """
    Cutting outlines
      (0, 0) (20, 0) (20, 30) (0, 30) (0, 16) (3, 16) (3, 24) (15, 24) (15, 6) (3, 6) (3, 14) (0, 14)
      (7, 12) (11, 12) (11, 18) (7, 18)

    Islands
      island 1 in O at (3, 6), area 192: supported

    Bridges
      island 1 to the frame: horizontal, length 3, x 0 to 3, y 14 to 16

    Open area
      before: 408
      after: 402
      lost: 6

    """
  with_tool(() => {
    expect run_command("", input: openings) == CommandResult { stdout: expected }
  })
}

test "a hole inside another hole is refused" with scenarios {
  copyright = """
    \{"bridge_width": 2, "openings": [\{"outline": [[0,0],[60,0],[60,60],[0,60]],
      "holes": [[[5,5],[55,5],[55,55],[5,55]], [[20,20],[40,20],[40,40],[20,40]]]}]}
    """
  message =
    `"openings[0].holes[1]": lies inside holes[0]; list it as a shape of its own, or remove it`
  with_tool(() => { expect run_command("", input: copyright) == refused(message) })
}

test "a hole that touches the one around it is accepted" with scenarios {
  touching = """
    \{"bridge_width": 2, "openings": [\{"name": "O", "outline": [[0,0],[20,0],[20,30],[0,30]],
      "holes": [[[3,6],[15,6],[15,24],[3,24]], [[15,15],[10,18],[10,12]]]}]}
    """
  expected = """
    Cutting outlines
      (0, 0) (20, 0) (20, 30) (0, 30) (0, 16) (3, 16) (3, 24) (15, 24) (15, 6) (3, 6) (3, 14) (0, 14)

    Islands
      island 1 in O at (3, 6), area 216: supported

    Bridges
      island 1 to the frame: horizontal, length 3, x 0 to 3, y 14 to 16

    Open area
      before: 384
      after: 378
      lost: 6

    """
  with_tool(() => {
    expect run_command("", input: touching) == CommandResult { stdout: expected }
  })
}

test "a hole that sticks out of its outline is refused" with scenarios {
  letter = with_openings([
    `{"name": "O", "outline": [[0,0],[20,0],[20,30],[0,30]], `
      + `"holes": [[[3,6],[21,6],[21,24],[3,24]]]}`,
  ])
  message = `"openings[0].holes": must lie within the outline`
  with_tool(() => { expect run_command("", input: letter) == refused(message) })
}
