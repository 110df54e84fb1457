// Says what each element of a document is to a viewer, going by its tag and its namespace.
import ./fault { Fault }
import ./outline { Figure }
import ./xml { Element }

pub const svg_namespace = "http://www.w3.org/2000/svg"
pub const html_namespace = "http://www.w3.org/1999/xhtml"

pub data Role {
  name: Text,
  kind: Kind,
  obstacle: Fault? = none,  // This only counts if the element paints, or one inside it does.
  rule: Fault? = none,      // This counts anywhere, since a rule can change any other element.
}

pub type Kind =
  | page
  | group
  | shape(Figure)
  | stray_shape(Figure)  // It's never cut, so all that matters is whether it would show.
  | line
  | text
  | use
  | unseen
  | style_sheet
  | moving
  | embedded  // It shows something that isn't SVG.
  | wrapper   // It shows only what's in it, but by rules of its own.
  | unknown

// There's one for each element.
pub fn find_all(elements: [Element]) -> List<Role> {
  origins = origins_of(elements)
  var roles = List<Role>()
  for i, name in take names_of(elements, origins) {
    roles.push(match origins[i] {
      :svg => svg_role(name, elements[i])
      :stray => stray_role(name, elements[i])
      :editor => editor_role(name, elements[i])
    })
  }

  roles
}

fn svg_role(take name: Text, element: Element) -> Role {
  is_page = element.parent is none and element.tag == "svg"
  kind = if is_page { Kind.page } else { kind_of(element.tag) }
  Role { name, kind, rule: rule_in(element, kind) }
}

fn stray_role(take name: Text, element: Element) -> Role {
  kind: Kind = match kind_of(element.tag) {
    :shape(figure) => :stray_shape(figure)
    :wrapper => :group
    other => other
  }

  Role {
    name,
    kind,
    obstacle: Fault("is in no namespace", "give it xmlns=\"{svg_namespace}\", or remove it"),
    rule: if kind is :style_sheet { style_sheet() } else { none },
  }
}

// Nothing of it shows, but a browser obeys HTML's rules.
fn editor_role(take name: Text, element: Element) -> Role {
  is_html = element.namespace == html_namespace
  Role {
    name,
    kind: :unseen,
    rule: if is_html { rule_in(element, kind_of(element.tag)) } else { none },
  }
}

fn kind_of(tag: Str) -> Kind {
  if Figure.from_name(tag) is some(figure) { return :shape(figure) }
  match tag {
    "g" | "a" => :group
    "line" => :line
    "text" | "flowRoot" => :text
    "use" => :use
    "title" | "desc" | "metadata" | "defs" | "symbol" | "view" | "cursor" => :unseen
    "clipPath" | "mask" | "filter" | "marker" | "font" | "font-face" | "color-profile" => :unseen
    "pattern" | "linearGradient" | "radialGradient" => :unseen
    "style" => :style_sheet
    "script" | "set" | "discard" | "animate" => :moving
    "animateColor" | "animateMotion" | "animateTransform" => :moving
    "image" | "foreignObject" => :embedded
    "svg" | "switch" | "tspan" | "textPath" => :wrapper
    else => :unknown
  }
}

// A stray would be one of SVG's elements, but is in no namespace though the page is in one. Some
// viewers draw it, and others don't.
type Origin = svg | stray | editor

fn origins_of(elements: [Element]) -> List<Origin> {
  var origins = List<Origin>()
  for element in elements {
    is_in_data = element.parent is some(parent)
      and (origins[parent] is :editor or elements[parent].tag == "metadata")
    origins.push(match element.namespace {
      // A file that's written by hand may name no namespace at all.
      "" if elements[0].namespace.is_empty() => :svg
      "" if kind_of(element.tag) is not :unknown and not is_in_data => :stray
      else => if element.namespace == svg_namespace { :svg } else { :editor }
    })
  }

  origins
}

fn names_of(elements: [Element], origins: [Origin]) -> List<Text> {
  var names = List<Text>(), counts = Map<(Origin, Text), Int>()
  for i, element in elements {
    // Whoever looks for a stray counts SVG's elements too.
    if origins[i] is :svg { counts.increment((:stray, element.tag)) }
    edit count = counts.get_or_insert((origins[i], element.tag), 0)
    count += 1
    id = element.attributes.get("id") else ""
    names.push(if id.is_empty() { "{element.tag} {count}" } else { id })
  }

  names
}

fn rule_in(element: Element, kind: Kind) -> Fault? {
  links_styles = element.tag == "link"
    and (element.attributes.get("rel") else "").lower_ascii().contains("stylesheet")
  if kind is :style_sheet or links_styles { return style_sheet() }

  has_handler = element.attributes.any((name, _) => name.starts_with("on") and not name.has(':'))
  if kind is :moving or has_handler { return Fault("runs a script or an animation", "remove that") }
  none
}

pub fn style_sheet() -> Fault {
  Fault("is a style sheet", "remove it, and give each shape its own attributes or style")
}
