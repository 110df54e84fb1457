// Finds what would keep an element, and all that's inside it, from being cut as it shows.
import ./fault { Fault }
import ./reset
import ./role { Role }
import ./style { Declared, Style, effects, names }
import ./transform { Transform }
import ./xml { Element }

const page_effects = names("clip background background-color background-image")
const transform_effects = names("transform-origin transform-box")

// If the element has several, the first in this order wins. Its role comes before the rest, since
// they can't matter in a viewer that doesn't draw it at all.
pub fn find(
  element: Element,
  role: Role,
  own: Declared,
  inherited: Style,
  given_transform: Transform?,
) -> Fault? {
  role.obstacle
    else effect(element, own)
    else reset.of_paint(own, inherited)
    else reset.of_page_size(own, element)
    else condition(element)
    else page_transform(element)
    else reset.of_transform(own, given_transform)
}

fn effect(element: Element, own: Declared) -> Fault? {
  Fault(
    "its {try first_effect(element, own)} could change the picture",
    "remove that, and draw the result as plain shapes",
  )
}

// The first property that does more to the element than to paint it.
fn first_effect(element: Element, own: Declared) -> Text? {
  for name, value in own.values {
    moves_transform = transform_effects.has(name)
      and element.attributes.has("transform")
      and value is not ("0 0" | "0px 0px" | "view-box")
    applies = moves_transform
      or effects.has(name.trim_prefix("-webkit-"))
      or (page_effects.has(name) and element.parent is none)
    if applies and not reset.adds_nothing(name, value) { return name }
  }

  none
}

fn condition(element: Element) -> Fault? {
  for name in ["requiredFeatures", "requiredExtensions", "systemLanguage"] {
    if element.attributes.has(name) {
      return Fault("only some viewers show it", "remove its {name}")
    }
  }

  none
}

// SVG 1.1 ignores this, but browsers obey it.
fn page_transform(element: Element) -> Fault? {
  if element.parent is not none or not element.attributes.has("transform") { return none }
  Fault("the page has a transform", "move that to a group")
}
