fn element_with(attributes: Str) -> Element {
  xml.parse("<svg><g {attributes}/></svg>").elements[1]
}

// Each element is inside the one before.
fn style_of(layers: [Str]) -> Style {
  var style = Style()
  for attributes in layers { style = style.changed_by(Declared(element_with(attributes))) }
  style
}

test "a style beats an attribute, which beats what's inherited" {
  expect style_of([""]).ink() is :black
  red = each(
    "fill=' RED '",
    "style='FILL : #F00;' fill='white'",
    "style='fill:blue;fill:#ff0000'",
    "style='fill:red ! important;fill:blue'",
    `style='fill:red;/* ;fill:blue */font-family:"a!;fill:blue"'`,
  )
  expect style_of(["fill='blue'", red]).ink() is :red
  expect style_of([red, "", "fill='blue' style='fill:inherit'"]).ink() is :red
}

test "any other fill is refused" {
  fill = each("white", "#000001", "url(#a)", "currentColor", "")
  expect style_of(["fill='{fill}'"]).ink() fails Fault { .. }
}

test "rgb() spells black and red, in either case and with spaces around its numbers" {
  (before, after) = each(("fill='", "'"), ("style='fill: ", " !important'"))
  for black in ["rgb(0,0,0)", "rgb(0%,0%,0%)", "RGB(0, 0, 0)", "Rgb(  0% ,\t0% , 0% )"] {
    expect style_of(["{before}{black}{after}", ""]).ink() is :black
  }

  for red in ["rgb(255,0,0)", "rgb(100%,0%,0%)", "RGB( 255 , 0 , 0 )", "rgb(100%, 0%, 0%)"] {
    expect style_of(["{before}{red}{after}", ""]).ink() is :red
  }
}

test "any other rgb() is refused" {
  fill = each(
    "rgb(0,0,1)",
    "rgb(100,0,0)",
    "rgb(0,0%,0)",
    "rgb(0.0,0,0)",
    "rgb(00,0,0)",
    "rgb(2 55,0,0)",
    "rgb(0 %,0%,0%)",
    "rgb(0 0 0)",
    "rgb (0,0,0)",
    "rgb(0,0,0,)",
    "rgb(0,0,0",
    "rgba(0,0,0,1)",
  )
  expect style_of(["fill='{fill}'"]).ink() fails Fault { .. }
}

test "paint counts unless it's wholly transparent" {
  expect not style_of([
    each("fill='none'", "fill='transparent'", "fill-opacity='0'", "fill-opacity='-1'"),
    "",
  ]).has_fill()
  expect style_of(["fill-opacity='0'", "fill-opacity='.001'"]).has_fill()
  expect style_of(["stroke='red' stroke-width='0'", "stroke-width='1em'"]).has_stroke()
  expect not style_of([
    "stroke='red'",
    each("stroke='none'", "stroke-width='0mm'", "stroke-opacity='0'"),
  ]).has_stroke()
}

test "each marker is inherited by itself" {
  expect style_of(["style='marker:url(#a)'", "marker-start='none'"]).has_marker()
  expect not style_of(["marker-end='url(#a)'", "style='marker:none'"]).has_marker()
}

test "a value that can't be read is refused" {
  attributes = each(
    "fill-rule='odd'",
    "fill-opacity='x'",
    "visibility='no'",
    "style='fill'",
    `style='\66ill:red'`,
  )
  expect style_of([attributes]) fails Fault { .. }
  expect Declared(element_with(each("display='no'", "opacity='1px'"))).hides_all() fails Fault {
    ..,
  }
}
