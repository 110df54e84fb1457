// Works out how an element is painted, from its attributes, its `style` and what it inherits.
import html/css_syntax
import ../region { FillRule }
import ./fault { Fault }
import ./numbers { Measure }
import ./xml { Element }

pub fn names(text: Str) -> Set<Text> { Set.of(text.words().map(word => "{word}")) }

// The properties that matter here, and that an attribute can set.
const attribute_properties = names("""
  display visibility opacity fill fill-opacity fill-rule stroke stroke-opacity stroke-width marker
  marker-start marker-mid marker-end clip clip-path mask filter transform-origin transform-box
  """)

// These would change the picture in ways that aren't worked out here.
pub const effects = names("""
  clip-path mask mask-image mask-border mask-border-source mask-box-image filter backdrop-filter
  mix-blend-mode box-reflect transform translate rotate scale offset offset-path zoom all
  x y width height cx cy r rx ry d
  """)

const displays = names("""
  inline block list-item run-in compact marker table inline-table table-row-group table-row
  table-header-group table-footer-group table-column-group table-column table-cell table-caption
  inline-block flex inline-flex grid inline-grid initial unset
  """)

// The properties that one element sets, in lower case.
pub type Declared {
  pub readonly values: Map<Text, Text>,
  is_overruled: Bool = false,  // This says that `all` undid some of `attribute_properties`.
}

pub fn Declared.new(element: Element) -> Declared {
  var declared = Declared { values: Map() }, important = List<(Text, Text)>()
  for name, value in element.attributes {
    if attribute_properties.has(name) { declared.set(name, value.lower_ascii()) }
  }

  css = css_syntax.strip_comments(element.attributes.get("style") else "").lower_ascii()
  for declaration in css_syntax.split_outside(css, ";") {
    if declaration.is_empty() { continue }
    (name, value, is_important) = read_declaration(declaration)
      else fail fault.broken("style", "a list such as fill:black;stroke:none")
    if is_important { important.push((name, value)) } else { declared.set(name, value) }
  }

  for (name, value) in important { declared.set(name, value) }
  declared
}

fn read_declaration(text: Str) -> (Str, Str, Bool)? {
  (name, rest) = text.cut(':')
  (value, priority) = css_syntax.cut_outside(try rest, "!")

  // An escape could spell any name.
  if name.has('\\') or (priority is some(word) and word.trim() != "important") { return none }
  (name.trim(), value, priority is not none)
}

fn Declared.set(edit self, name: Str, value: Str) {
  if name == "all" {
    if @values.any((earlier, _) => attribute_properties.has(earlier)) { @is_overruled = true }
    @values.clear()
  }

  if name == "marker" {
    for place in marker_places { @values[place] = value.trim() }
  } else {
    @values[name] = value.trim()
  }
}

const marker_places: List<Text> = ["marker-start", "marker-mid", "marker-end"]

fn Declared.get(self, name: Str) -> Str? {
  value = try @values.get(name)
  if value == "inherit" { none } else { value }
}

// Whether nothing in the element can show, whatever that says of itself.
pub fn Declared.hides_all(self) -> Bool {
  display = @get("display") else "inline"
  if display == "none" or @is_clear("opacity") == true { return true }
  if not displays.has(display) { fail fault.broken("display", "inline or none") }
  false
}

pub fn Declared.is_visible(self) -> Bool? {
  match try @get("visibility") {
    "visible" => true
    "hidden" | "collapse" => false
    else => fail fault.broken("visibility", "visible or hidden")
  }
}

fn Declared.is_clear(self, opacity: Str) -> Bool? {
  if Measure.read(try @get(opacity)) is some(measure) and measure.unit is "" | "%" {
    return measure.amount <= 0.0
  }

  fail fault.broken(opacity, "a number from 0 to 1")
}

pub fn Declared.has_filter(self) -> Bool { (@get("filter") else "none") != "none" }

// Whether `all` undoes any paint that the element sets or would inherit.
pub fn Declared.undoes_paint(self, inherited: Style) -> Bool {
  @is_overruled or (@get("all") == "initial" and inherited != Style())
}

pub type Ink = black | red

// What an element inherits, and passes on.
pub type Style {
  pub readonly is_visible: Bool = true,
  pub readonly fill_rule: FillRule = :nonzero,
  fill: Text = "black",
  is_fill_clear: Bool = false,
  stroke: Text = "none",
  is_stroke_clear: Bool = false,
  has_stroke_width: Bool = true,
  markers: [Bool; 3] = [false; 3],  // There's one for each of `marker_places`.
}

pub fn Style.new() -> Style { Style {} }

pub fn Style.changed_by(self, own: Declared) -> Style {
  // Paint that's undone is taken to show, so that the element is refused and not skipped.
  base = if own.undoes_paint(self) { Style() } else { self }
  var style = Style {
    ..base,
    is_visible: own.is_visible() else base.is_visible,
    fill: own.get("fill") else base.fill,
    is_fill_clear: own.is_clear("fill-opacity") else base.is_fill_clear,
    stroke: own.get("stroke") else base.stroke,
    is_stroke_clear: own.is_clear("stroke-opacity") else base.is_stroke_clear,
  }

  if own.get("fill-rule") is some(rule) {
    style.fill_rule =
      FillRule.from_name(rule) else fail fault.broken("fill-rule", "nonzero or evenodd")
  }

  if own.get("stroke-width") is some(width) {
    style.has_stroke_width = Measure.read(width)?.amount != 0.0
  }

  for i, place in marker_places {
    if own.get(place) is some(marker) { style.markers[i] = marker != "none" }
  }

  style
}

fn is_paint(paint: Str) -> Bool { paint is not ("none" | "transparent") }

pub fn Style.has_fill(self) -> Bool { is_paint(@fill) and not @is_fill_clear }

pub fn Style.has_stroke(self) -> Bool {
  is_paint(@stroke) and @has_stroke_width and not @is_stroke_clear
}

pub fn Style.has_marker(self) -> Bool { @markers.has(true) }

pub fn Style.ink(self) -> Ink {
  match trim_rgb_numbers(@fill) else @fill {
    "black" | "#000" | "#000000" | "rgb(0,0,0)" | "rgb(0%,0%,0%)" => :black
    "red" | "#f00" | "#ff0000" | "rgb(255,0,0)" | "rgb(100%,0%,0%)" => :red
    else => fail Fault(
      "is filled with {@fill}",
      "make it black or red, or subtract it from the shape below",
    )
  }
}

fn trim_rgb_numbers(paint: Str) -> Text? {
  channels = try (try paint.strip_prefix("rgb(")).strip_suffix(")")
  "rgb({channels.split(',').map(channel => channel.trim()).join(",")})"
}
