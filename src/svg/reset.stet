// Judges the resets in a `style`, such as transform:none. A viewer lets one undo an attribute, but
// shapes are drawn here from their attributes alone. So each `of_` function finds a fault just if
// the reset would change the picture.
import ./fault { Fault }
import ./stretch { Outline }
import ./style { Declared, Style, effects, names }
import ./transform { Transform }
import ./xml { Element }

const keywords = names("none normal auto transparent initial unset")

// Whether the value adds no effect of its own, though it may undo an attribute's.
pub fn adds_nothing(property: Str, value: Str) -> Bool {
  // SVG's usual origin is 0 0, but CSS's initial one is the center.
  is_centered = property == "transform-origin" and value is "initial" | "unset"
  keywords.has(value) and not is_centered
}

pub fn of_paint(own: Declared, inherited: Style) -> Fault? {
  if own.undoes_paint(inherited) { fault_for("all") } else { none }
}

pub fn of_page_size(own: Declared, element: Element) -> Fault? {
  if element.parent is not none { return none }
  fault_for(try ["width", "height"].first_where(side => undoes(own, side)))
}

pub fn of_transform(own: Declared, given: Transform?) -> Fault? {
  if (try given).moves_anything() and undoes(own, "transform") { return fault_for("transform") }
  none
}

// An attribute may make no difference, as with x="0", or an rx that ry stands in for. So this draws
// the shape again without those that are undone, and compares that with its outlines.
pub fn of_geometry<E>(
  own: Declared,
  element: Element,
  outlines: [Outline],
  trace: fn(Element) -> List<Outline> fails E,
) -> Fault? {
  undone = element.attributes.keys().filter(name => undoes(own, name))
  if undone.is_empty() { return none }
  var styled = copy element
  styled.attributes.retain((name, _) => not undone.has(name))
  if trace(styled) == outlines { none } else { fault_for(undone.join(", ")) }
}

// Whether the style undoes the transform or geometry attribute of this name.
fn undoes(own: Declared, attribute: Str) -> Bool {
  if not effects.has(attribute) { return false }
  own.values.any((name, value) => {
    keywords.has(value) and (name == "all" or name.trim_prefix("-webkit-") == attribute)
  })
}

fn fault_for(property: Str) -> Fault {
  Fault("its style resets {property}", "remove that, and whatever it's meant to undo")
}
