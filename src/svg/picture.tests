import ./role { html_namespace, svg_namespace }

const box = "width='9' height='9'"

// The names of the shapes that are read, or of the element that's refused.
fn outcome_of(source: Str) -> Text {
  picture = Picture(xml.parse(source)) catch Refusal(refusal) { return "refused {refusal.name}" }
  picture.shapes.map(shape => shape.name).join(", ")
}

fn outcome(content: Str, root: Str = "") -> Text {
  outcome_of("<svg xmlns='{svg_namespace}' xmlns:ed='urn:editor' {box} {root}>{content}</svg>")
}

test "a shape is named by its id, or by its place among all the file's elements of its kind" {
  expect outcome("<defs><rect/></defs><ed:rect/><rect id='a'/><circle/><a><rect id=''/></a>")
    == "a, circle 1, rect 3"
}

test "SVG's namespace may have a prefix, or be left out" {
  expect outcome_of("<s:svg xmlns:s='{svg_namespace}' {box}><rect/><s:rect/></s:svg>") == "rect 1"
  expect outcome_of("<svg {box}><rect/></svg>") == "rect 1"
  expect outcome_of("<svg xmlns='urn:other' {box}/>") == "refused svg 1"
  expect outcome_of("<html {box}/>") == "refused html 1"
}

test "an element in no namespace is refused just if it would show as SVG" {
  (tag, rest) = each(
    ("rect", "width='9' height='9'>"),
    ("circle", "r='1' fill='red'>"),
    ("ellipse", "rx='1' ry='2' fill='white'>"),
    ("path", "d='M1 1h2v2z'>"),
    ("polygon", "points='1 1 3 1 3 3' visibility='visible'>"),
    ("polyline", "points='1 1 3 1 3 3' fill='none'>"),
    ("line", "x2='5'>"),
    ("text", ">A"),
    ("text", "> "),
    ("use", "href='#y'>"),
    ("image", ">"),
    ("foreignObject", ">"),
    ("style", ">"),
    ("title", ">A"),
    ("g", ">"),
  )
  around = each("", "fill='none'", "stroke='red'", "display='none'", "visibility='hidden'")
  shows = outcome("<g {around}><{tag} id='x' {rest}</{tag}></g>") != ""
  expect outcome("<g {around}><{tag} id='x' xmlns='' {rest}</{tag}></g>")
    == if shows { "refused x" } else { "" }
}

test "a group in no namespace is refused for what's in it" {
  tag = each("g", "a", "svg", "switch")
  expect outcome("<{tag} xmlns=''><rect {box}/></{tag}>") == "refused rect 1"
  expect outcome("<{tag} id='x' xmlns=''><rect xmlns='{svg_namespace}' {box}/></{tag}>")
    == "refused x"
  expect outcome("<{tag} xmlns=''><rect {box} fill='none'/><rect/></{tag}>") == ""
}

test "an editor's data in no namespace is skipped" {
  tag = each("metadata", "ed:layer")
  expect outcome("<{tag}><g xmlns='' only='1'><rect {box}/><style/></g></{tag}>") == ""
  expect outcome("<guide xmlns='' only='1'>A<rect {box}/><style/></guide><set xmlns=''/>") == ""
}

test "an element in no namespace counts SVG's in its name, but isn't counted in theirs" {
  expect outcome("<rect/><rect xmlns=''/><rect xmlns='' {box}/>") == "refused rect 3"
  expect outcome("<rect/><rect xmlns=''/><rect/>") == "rect 1, rect 2"
}

test "definitions and editors' elements are skipped with all that's in them" {
  tag = each(
    "defs",
    "metadata",
    "symbol",
    "clipPath",
    "mask",
    "marker",
    "pattern",
    "ed:layer",
    "ed:style",
  )
  expect outcome("<{tag}><rect fill='white'/><text>A</text></{tag}>") == ""
}

test "whatever would be refused is skipped if it's hidden" {
  element = each(
    "<rect id='x' fill='white'/>",
    "<line id='x' stroke='red'/>",
    "<path id='x' d='M'/>",
    "<path id='x' fill='none' marker-end='url(#m)'/>",
    "<rect id='x' fill='none' filter='url(#f)'/>",
    "<text id='x'> <tspan>A</tspan></text>",
    "<image id='x'/>",
    "<use id='x' fill='none' href='#y'/>",
    "<svg id='x'><rect/></svg>",
    "<switch id='x'><rect/></switch>",
    "<g id='x' clip-path='url(#c)'><g><rect clip-path='none'/></g></g>",
    "<rect id='x' systemLanguage='fr'/>",
    "<circle id='x' r='1e9'/>",
  )
  hidden = each("display='none'", "style='opacity:0'", "visibility='hidden'")
  expect outcome(element) == "refused x"
  expect outcome("<g {hidden}>{element}</g>") == ""
}

test "only visibility can be turned back on from inside" {
  shown = "<rect id='a' visibility='visible' display='inline' opacity='1'/>"
  expect outcome("<g visibility='hidden'>{shown}</g>") == "a"
  expect outcome("<g {each("display='none'", "opacity='0'")}>{shown}</g>") == ""
  expect outcome("<svg visibility='hidden'>{shown}</svg>") == "refused svg 2"
  expect outcome("<defs>{shown}</defs><use href='#a' visibility='hidden'/>") == "refused use 1"
  expect outcome("<text fill='none'><tspan fill='red'>A</tspan></text>") == "refused text 1"
}

test "what paints nothing is skipped" {
  element = each(
    "<rect fill='none'/>",
    "<line x2='5'/>",
    "<text> </text>",
    "<text fill='none'>A</text>",
    "<g mask='url(#m)'/>",
  )
  expect outcome(element) == ""
  expect outcome("<rect marker-end='url(#m)' ed:fill='white'/>") == "rect 1"
}

test "style sheets, scripts and animations are refused anywhere" {
  tag = each("style", "script", "set", "animateTransform")
  expect outcome("<defs display='none'><{tag}/></defs>") == "refused {tag} 1"
  expect outcome("<?xml-stylesheet href='a.css'?>") == "refused xml-stylesheet"
  expect outcome("<link xmlns='{html_namespace}' rel='stylesheet'/>") == "refused link 1"
}

test "the page itself may not change the picture" {
  root =
    each("transform='scale(2)'", "style='background:black'", "style='width:5mm'", "onload='f()'")
  expect outcome("<rect/>", root) == "refused svg 1"
}

const placed_shapes: List<(Text, Text)> = [
  ("rect x='1' y='2' width='9' height='8' rx='3' ry='2'", "x y width height rx ry"),
  ("circle cx='3' cy='4' r='2'", "cx cy r"),
  ("ellipse cx='3' cy='4' rx='2' ry='1'", "cx cy rx ry"),
  ("path d='M1 1h2v2z' x='1' width='1'", "d"),
  ("polygon points='1 1 3 1 3 3' transform='scale(2)'", "transform -webkit-transform"),
]

test "a reset is refused just if it undoes something that placed or shaped the element" {
  (shape, used) = placed_shapes[each(0..placed_shapes.size)]
  value = each("none", "auto", "initial", "UNSET !important")
  for property in "x y width height rx ry cx cy r d transform -webkit-transform rotate".words() {
    expect outcome("<{shape} id='x' style='{property}:{value}'/>")
      == if used.words().has(property) { "refused x" } else { "x" }
    expect outcome("<{shape} fill='none' style='{property}:{value}'/>") == ""
  }

  expect outcome("<{shape} id='x' style='all:{value}'/>") == "refused x"
}

const triangle = "polygon points='1 1 3 1 3 3'"

test "a reset is refused if it changes a group, the page or the paint" {
  expect outcome(
    each(
      "<g id='x' transform='scale(2)' style='transform:none'><{triangle}/></g>",
      "<{triangle} id='x' transform='scale(2)' style='transform-origin:initial'/>",
      "<{triangle} id='x' fill='red' style='all:initial'/>",
      "<{triangle} id='x' fill='none' style='all:unset'/>",
      "<{triangle} id='x' display='none' style='all:initial'/>",
      "<{triangle} id='x' style='opacity:0;all:revert'/>",
      "<{triangle} id='x' style='all:unset!important;fill:none!important;all:unset!important'/>",
      "<g fill='none'><{triangle} id='x' fill='black' style='all:unset'/></g>",
      "<g fill='none'><g id='x' style='all:initial'><{triangle}/></g></g>",
      "<g visibility='hidden'><{triangle} id='x' style='all:initial'/></g>",
    )
  ) == "refused x"
  expect outcome("<rect/>", "style='{each("width", "height", "all")}:initial'") == "refused svg 1"
}

test "a reset that changes nothing is accepted" {
  expect outcome(
    each(
      "<g transform='scale(2)'><{triangle} id='x' style='transform:none'/></g>",
      "<{triangle} id='x' transform='translate(0)' style='transform:none'/>",
      "<rect id='x' x='0' {box} rx='2' ry='2' style='x:initial;rx:auto'/>",
      "<g style='all:initial'><rect id='x' {box}/></g>",
      "<g fill='red'><{triangle} id='x' style='all:unset'/></g>",
    )
  ) == "x"
  expect outcome("<rect {box} fill='red' style='all:initial;display:none'/>") == ""
}

// The refusal, up to its advice.
fn problem_with(content: Str) -> Text {
  document = xml.parse("<svg xmlns='{svg_namespace}' {box}>{content}</svg>")
  _ = Picture(document) catch Refusal(refusal) {
    return "{refusal.name}: {refusal.fault.text.cut(';').0}"
  }

  "accepted"
}

test "an element's obstacles have an order, and win over those around it" {
  (attributes, problem) = each(
    ("xmlns='' fill='red' style='all:unset;mask:url(#m)'", "is in no namespace"),
    ("fill='red' style='all:unset;mask:url(#m)'", "its mask could change the picture"),
    ("fill='red' style='all:unset' systemLanguage='fr'", "its style resets all"),
    ("style='transform:none' systemLanguage='fr'", "only some viewers show it"),
    ("style='transform:none'", "its style resets transform"),
  )
  shape = "<{triangle} id='x' transform='scale(2)' {attributes}/>"
  expect problem_with("<g clip-path='url(#c)'>{shape}</g>") == "x: {problem}"
}

test "groups may nest to any depth" {
  expect outcome("{"<g>".repeat(20_000)}<rect/>{"</g>".repeat(20_000)}") == "rect 1"
}
