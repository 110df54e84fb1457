// Jobs and artwork that the tests of several modules build.

pub fn with_openings(shapes: [Str]) -> Text {
  `{"bridge_width": 2, "openings": [` + shapes.join(",") + "]}"
}

// A page whose coordinates are in mm.
pub fn on_page(width: Int, height: Int, content: [Str]) -> Text {
  size = "width='{width}mm' height='{height}mm' viewBox='0 0 {width} {height}'"
  "<svg xmlns='http://www.w3.org/2000/svg' {size}>{content.join("")}</svg>"
}
