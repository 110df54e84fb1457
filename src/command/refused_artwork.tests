// Artwork that can't be cut as it shows.
import server/scenarios { run_command }
import ../inputs { on_page }
import ../main { refused, with_tool }

test "a curve may not cross the page's edge, though its control point may" with scenarios {
  sign = on_page(40, 40, [
    `<path id="low" d="M5 30Q10 45 15 30Z"/>`,
    `<path id="dome" d="M10 8a10 10 0 0120 0z"/>`,
  ])
  message = `"dome": touches or crosses the page's edge; move it in, or enlarge the page`
  with_tool(() => {
    expect run_command("--bridge-width 2", input: sign) == refused(message)
  })
}

test "text is refused" with scenarios {
  sign = on_page(40, 40, [
    `<rect x="5" y="5" width="10" height="10"/>`,
    `<text id="caption" x="5" y="30">BAY 4</text>`,
  ])
  message = `"caption": is text; convert it to paths, or remove it`
  with_tool(() => {
    expect run_command("--bridge-width 2", input: sign) == refused(message)
  })
}

test "a white shape is refused" with scenarios {
  sign = on_page(40, 40, [
    `<circle cx="18" cy="20" r="12"/>`,
    `<g fill="#fff">`,
    `<circle cx="24" cy="20" r="10"/></g>`,
  ])
  message =
    `"circle 2": is filled with #fff; make it black or red, or subtract it from the shape below`
  with_tool(() => {
    expect run_command("--bridge-width 2", input: sign) == refused(message)
  })
}

test "a red shape in no namespace is refused" with scenarios {
  sign = on_page(110, 110, [
    `<path fill-rule="evenodd" d="M10 10h40v40H10Z M13 20h27v20H13Z"/>`,
    `<rect id="keep" xmlns="" x="5" y="5" width="10" height="50" fill="red"/>`,
  ])
  message = `"keep": is in no namespace; give it xmlns="http://www.w3.org/2000/svg", or remove it`
  with_tool(() => {
    expect run_command("--bridge-width 2", input: sign) == refused(message)
  })
}

test "a style that undoes a transform is refused" with scenarios {
  sign = on_page(110, 110, [
    `<rect id="moved" x="10" y="10" width="20" height="20" transform="translate(40)"`,
    ` style="transform:none"/>`,
  ])
  message = `"moved": its style resets transform; remove that, and whatever it's meant to undo`
  with_tool(() => {
    expect run_command("--bridge-width 2", input: sign) == refused(message)
  })
}

test "a shape in no namespace is refused for that, and not for its reset" with scenarios {
  sign = on_page(60, 60, [
    `<rect id="both" xmlns="" x="10" y="10" width="20" height="20" transform="translate(5)"`,
    ` style="transform:none"/>`,
  ])
  message = `"both": is in no namespace; give it xmlns="http://www.w3.org/2000/svg", or remove it`
  with_tool(() => {
    expect run_command("--bridge-width 2", input: sign) == refused(message)
  })
}
