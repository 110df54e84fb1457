// Seams where black shapes meet, and the thinnest material and black that artwork can have.
import server/scenarios { CommandResult, run_command }
import ../inputs { on_page }
import ../main { refused, with_tool }

test "a tilted P whose stem and bowl just meet has an island" with scenarios {
  sign = on_page(110, 110, [
    `<g transform="rotate(15 50 50)"><rect x="30" y="10" width="10" height="80"/>`,
    `<path d="M40 20H70V60H40V50H60V30H40Z"/></g>`,
  ])
  with_tool(() => {
    answer = run_command("--bridge-width 2 --max-bridge-length 8", input: sign)
    expect answer.exit_code == 1 and answer.stderr.contains("UNSUPPORTED")
  })
}

test "a bridge doesn't stop at a seam" with scenarios {
  sign = on_page(110, 110, [
    `<g transform="rotate(15 50 50)">`,
    `<path fill-rule="evenodd" d="M30 20H70V80H30Z M34 30H60V70H34Z"/>`,
    `<rect x="15" y="25" width="15" height="50"/></g>`,
  ])
  with_tool(() => {
    answer = run_command("--bridge-width 4 --max-bridge-length 8", input: sign)
    expect answer.exit_code == 1 and answer.stderr.contains("UNSUPPORTED")
  })
}

test "a dot that touches all four sides of a diamond leaves four islands" with scenarios {
  diamond = `<path fill-rule="evenodd" d="M7 55L55 19L103 55L55 91Z M15 55L55 25L95 55L55 85Z"/>`
  dot = `<circle cx="55" cy="55" r="24"/>`
  detail = `<rect width="45" height="110" fill="red"/>`
  with_tool(() => {
    held = run_command("--bridge-width 2", input: on_page(110, 110, [diamond, dot]))
    expect held.exit_code == 0 and held.stdout.count(": supported\n") == 4

    loose = run_command("--bridge-width 2", input: on_page(110, 110, [diamond, dot, detail]))
    expect loose.exit_code == 1 and loose.stderr.contains("UNSUPPORTED")
  })
}

test "a neck that's drawn 0.05 mm thick holds" with scenarios {
  sign = on_page(110, 110, [
    `<rect x="30" y="10" width="10" height="80"/>`,
    `<path d="M40.05 20H70V60H40V50H60V30H40.05Z"/>`,
  ])
  expected = """
    Cutting outlines
      (30, 20) (40, 20) (40, 50) (70, 50) (70, 90) (40.05, 90) (40.05, 80) (60, 80) (60, 60) (40, 60) (40, 100) (30, 100)

    Islands
      none

    Bridges
      none

    Open area
      before: 1599.5
      after: 1599.5
      lost: 0

    """
  with_tool(() => {
    expect run_command("--bridge-width 2", input: sign) == CommandResult { stdout: expected }
  })
}

test "an island that's 0.04 mm thick is bridged, and one of 0.03 mm is cut away" with scenarios {
  sign = on_page(60, 60, [
    `<path id="plate" fill-rule="evenodd"`,
    ` d="M10 10h40v40H10Z M20 20h20v.04H20Z M20 35h20v.03H20Z"/>`,
  ])
  expected = """
    Cutting outlines
      (10, 10) (50, 10) (50, 50) (31, 50) (31, 40) (40, 40) (40, 39.96) (20, 39.96) (20, 40) (29, 40) (29, 50) (10, 50)

    Islands
      island 1 in plate at (20, 39.96), area 0.8: supported

    Bridges
      island 1 to the frame: vertical, length 10, x 29 to 31, y 40 to 50

    Open area
      before: 1599.2
      after: 1579.2
      lost: 20

    """
  with_tool(() => {
    expect run_command("--bridge-width 2", input: sign) == CommandResult { stdout: expected }
  })
}

test "a speck that's pinched off where curves graze is cut away" with scenarios {
  sign =
    on_page(20, 20, [`<path d="M10 10Q11 13 12 10Z"/>`, `<path d="M10 10Q11.02 13 12 10V15H10Z"/>`])
  with_tool(() => {
    answer = run_command("--bridge-width 1", input: sign)
    expect answer.exit_code == 0 and answer.stderr == ""
    expect answer.stdout.contains("Islands\n  none\n")
  })
}

test "a notch is open at its mouth, and an idle reset or stray is passed over" with scenarios {
  sign = on_page(60, 60, [
    `<path id="U" fill-rule="evenodd" style="transform:none"`,
    ` d="M10 10h40v40H10Z M20 10h20v20H20Z"/>`,
    `<rect xmlns="" width="60" height="60" fill="none"/>`,
  ])
  expected = """
    Cutting outlines
      (10, 10) (50, 10) (50, 50) (40, 50) (40, 30) (20, 30) (20, 50) (10, 50)

    Islands
      none

    Bridges
      none

    Open area
      before: 1200
      after: 1200
      lost: 0

    """
  with_tool(() => {
    expect run_command("--bridge-width 2", input: sign) == CommandResult { stdout: expected }
  })
}

test "a shape that's no more than a hairline is refused" with scenarios {
  sign = on_page(60, 60, [`<rect id="hair" x="10" y="10" width="0.004" height="20"/>`])
  message = `"hair": encloses no area; give it some, or remove it`
  with_tool(() => {
    expect run_command("--bridge-width 2", input: sign) == refused(message)
  })
}
