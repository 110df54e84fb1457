import ./fraction { Fraction }
import ./inputs { on_page }
import ./stencil { Stencil }

fn job_for(content: Str, settings: Settings = Settings { bridge_width: "2" }) -> Job {
  parse(on_page(40, 40, [content]), settings)
}

fn answer(content: Str, settings: Settings = Settings { bridge_width: "2" }) -> Text {
  _ = job_for(content, settings) catch e { return e.message }
  "accepted"
}

test "sizes are given in mm and mm²" {
  all = job_for("", Settings {
    bridge_width: ".5",
    max_bridge_length: "2.99",
    large_island_area: "90.01",
  })

  expect (all.bridge_width, all.max_bridge_length, all.large_island_area) == (50, 299, 900_100)
  expect job_for("").large_island_area == 4_000_000
  expect answer("", Settings { bridge_width: "200000", large_island_area: "0" }) == "accepted"
}

test "a missing or broken size is refused by its option's name" {
  text = each("", ".", "2.505", "-1", ".-1", "1e1", "2mm", "1..", "99999999999999999")
  expect answer("", Settings { bridge_width: text }).starts_with("--bridge-width: ")
  expect answer("", Settings { bridge_width: "1", max_bridge_length: text })
    .starts_with("--max-bridge-length: ")
  expect answer("", Settings { bridge_width: "1", large_island_area: text })
    .starts_with("--large-island-area: ")
  expect answer("", Settings { bridge_width: each("0", "200000.01") })
    .starts_with("--bridge-width: ")
  expect answer("", Settings {}).starts_with("--bridge-width: ")
}

test "a red shape hides no black, and may run off the page" {
  content =
    "<rect x='5' y='5' width='2' height='3'/><rect x='-9' width='90' height='9' fill='red'/>"
  given = job_for(content)
  expect given.open.area() == Fraction(200 * 300) and given.protected.area() == Fraction(9000 * 900)
}

test "a painted shape with no area is refused" {
  shape = each(
    "rect x='5' y='5' height='5'",
    "circle cx='5' cy='5' r='.004'",
    "circle r='5' transform='scale(0)'",
    "polygon points='1,1 2.004,3.008 4,7'",
    "path fill-rule='evenodd' d='M1 1h5v5zh5v5z'",
  )
  expect answer("<{shape} id='x' fill='{each("black", "red")}'/>")
    .starts_with(`"x": encloses no area`)
}

test "a curve that just touches any edge of the page is refused, however it's turned" {
  place =
    "transform='translate({each("5 20", "35 20", "20 5", "20 35")}) rotate({each(0..12) * 7})'"
  expect answer("<circle r='5' {place}/>").starts_with(`"circle 1": touches`)
  expect answer("<circle r='4.99' {place}/>") == "accepted"
}

test "any other mistake comes before an opening inside another" {
  nested =
    "<circle fill='red' r='1'/><circle cx='20' cy='20' r='3'/><circle cx='20' cy='20' r='9'/>"
  expect answer(nested).starts_with(`"circle 2": lies inside circle 3;`)
  expect answer("{nested}<rect width='1' height='1'/>").starts_with(`"rect 1": touches`)
}

test "broken XML is refused with its place, and a name can't add a line" {
  expect answer("\n<g>").starts_with("the XML is broken at line 2, column 9: expected </g>;")
  expect answer("<rect id='a&#10;b'/>").starts_with(`"a�b"`)
}

fn open_when_turned(degrees: Int, content: Str) -> Region {
  turned = "<g fill-rule='evenodd' transform='rotate({degrees} 20 20)'>{content}</g>"
  job_for(turned).open
}

fn island_count(degrees: Int, content: Str) -> Int {
  Stencil(open_when_turned(degrees, content)).islands.size
}

fn round(radius: F64) -> Text {
  "M{21.0 - radius} 22a{radius} {radius} 0 0 1 {2.0 * radius} 0 {radius} {radius} 0 0 1 {-2.0 * radius} 0z"
}

test "an island that's drawn 0.04 mm thick stays, and a thinner one is cut away" {
  (thickness, islands) = each((0.04, 1), (0.035, 0), (0.01, 0))
  hole = each(
    "M21 22h{thickness}v{thickness}h-{thickness}z",
    "M12 22h16v{thickness}h-16z",
    "M12 22h{2.0 * thickness}v{1.5 * thickness}z",
    round(thickness / 2.0),
    round(3.0) + round(3.0 + thickness),
  )
  for degrees in 0..90 by 3 {
    expect island_count(degrees, "<path d='M10 10h20v20h-20z {hole}'/>") == islands
  }
}

test "a black wall holds an island in however thin it's drawn, unless it has no thickness" {
  (x, islands) = each((10.0, 0), (10.0001, 1), (10.004, 1))
  expect island_count(each(0, 90), "<path d='M10 10h20v20h-20z M{x} 15H20v5H{x}z'/>") == islands
}

test "a curve that's drawn there and back cuts nothing" {
  plain = "M10 10h5v5h-5z"
  expect open_when_turned(each(0, 15), "<path d='{plain} M20 20q5 1 5 6 0-5-5-6'/>").rings.size == 1
}

test "a shape that touches the one around it isn't inside it, however it's turned" {
  inner = each("<circle cx='23' cy='24' r='4'/>", "<path d='M20 20h5.4v7.2z'/>")
  for degrees in 0..90 {
    expect island_count(degrees, "<circle cx='20' cy='20' r='9'/>{inner}") == 0
  }
}

test "an outline that's repeated is joined in every shape that has it" {
  (stem, bowl) = ("<path d='M10 10h3v20h-3z'/>", "<path d='M13 12h9v9h-9v-2h7v-5h-7z'/>")
  for degrees in 0..90 {
    expect island_count(degrees, "{stem}{bowl}{stem}{bowl}") == 1
  }
}

test "edges that plainly cross get no new corner" {
  open = open_when_turned(0, "<path d='M10 10h3v1z'/><path d='M11 5h1v15h-1z'/>")
  expect open.edges().any(edge => edge.from.w == 3) and open.area() == Fraction(160_000)
}

test "black that tapers to a point between a curve and a line still closes in an island" {
  horn = "<path fill-rule='evenodd' d='M5 20a9 9 0 0 0 18 0 9 9 0 0 0-18 0z M23 20h-6v3h6z'/>"
  turned = "<g transform='rotate({F64(each(-20..20)) / 100.0})'>{horn}</g>"
  expect island_count(0, turned) == 1
}
