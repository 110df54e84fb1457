// Finds the black and red shapes in an SVG document, and refuses anything else that would show.
import ../page { Page }
import ../region { FillRule }
import ./fault { Fault }
import ./obstacle
import ./outline { Figure }
import ./pen { Pen, TooFar }
import ./reset
import ./role { Role }
import ./stretch { Outline }
import ./style { Declared, Ink, Style }
import ./transform { Transform }
import ./viewport { Viewport }
import ./xml { Document, Element }

// All its corners are in range of the page.
pub data Shape { name: Text, ink: Ink, rule: FillRule, outlines: List<Outline> }
pub data Picture { page: Page, shapes: List<Shape> }
pub data Refusal { name: Text, fault: Fault }

// What an element passes on to those inside it.
type Context {
  style: Style = Style(),
  to_page: Transform,
  in_text: Int? = none,       // This is the text element that they're part of.
  obstacle: Refusal? = none,  // This only counts if one of them paints.
}

type Walk { elements: [Element], roles: [Role], viewport: Viewport, shapes: List<Shape> = [] }

pub fn Picture.new(document: Document) -> Picture {
  elements = document.elements
  roles = role.find_all(elements)
  page_name = roles[0].name
  if roles[0].kind is not :page {
    fail Refusal {
      name: page_name,
      fault: Fault("isn't an SVG page", "save the artwork as plain SVG"),
    }
  }

  refuse_rules(document, roles)
  viewport = Viewport(elements[0]) catch fault { fail Refusal { name: page_name, fault } }
  var walk = Walk { elements, roles, viewport }, contexts = List<Context?>()
  outermost = Context { to_page: viewport.to_page }
  for i, element in elements {
    outer: Context? = if element.parent is some(parent) { contexts[parent] } else { outermost }
    contexts.push(walk.visit(i, outer) catch Fault(fault) { fail walk.refusal(i, fault) })
  }

  Picture { page: viewport.page, shapes: walk.shapes }
}

// Style sheets, scripts and animations can change any element, even from where nothing is drawn.
fn refuse_rules(document: Document, roles: [Role]) {
  if document.instructions.has("xml-stylesheet") {
    fail Refusal { name: "xml-stylesheet", fault: role.style_sheet() }
  }

  for each in roles {
    if each.rule is some(fault) { fail Refusal { name: each.name, fault } }
  }
}

fn Walk.refusal(self, at: Int, fault: Fault) -> Refusal { Refusal { name: @roles[at].name, fault } }

// Takes what the element itself paints. There's no context where nothing can show.
fn Walk.visit(edit self, at: Int, around: Context?) -> Context? {
  outer = try around
  kind = @roles[at].kind
  if kind is :unseen | :moving { return none }
  own = Declared(@elements[at])
  if own.hides_all() { return none }
  context = @enter(at, own, outer)
  is_visible = context.style.is_visible
  if is_visible and own.has_filter() { fail Fault("has a filter", "remove the filter") }
  if kind is :text or context.in_text is not none { return @visit_text(at, context) }
  match kind {
    :page | :group => return context
    :shape(figure) => if is_visible { @paint(at, figure, own, context) }
    :stray_shape(figure) => if is_visible { @refuse_if_shown(at, figure, context) }
    :line => if is_visible { refuse_lines(context.style, takes_markers: true) }
    :use => if is_visible or @may_show_itself(at) {
      fail Fault("is a copy of another element", "unlink it, or remove it")
    }
    else => {
      fault = Fault(
        "{@elements[at].tag} elements can't be cut",
        "replace it with plain shapes, or remove it",
      )
      if is_visible { fail fault }

      // What's inside may still show. This fault then wins, since mending any other wouldn't help.
      return Context { ..context, obstacle: @refusal(at, fault) }
    }
  }

  none
}

// Of several obstacles around a shape, the innermost element's is the one that's named.
fn Walk.enter(self, at: Int, own: Declared, outer: Context) -> Context {
  element = @elements[at]
  style = outer.style.changed_by(own)
  inner = transform_of(element)
  found = obstacle.find(element, @roles[at], own, outer.style, inner)
  Context {
    style,
    to_page: if inner is some(given) { outer.to_page.after(given) } else { outer.to_page },
    in_text: outer.in_text,
    obstacle: found.map(fault => @refusal(at, fault)) else outer.obstacle,
  }
}

fn transform_of(element: Element) -> Transform? {
  transform.parse(try element.attributes.get("transform"))
    else fail fault.broken("transform", "a list such as translate(5 8) scale(2)")
}

fn Walk.visit_text(self, at: Int, context: Context) -> Context {
  (element, style) = (@elements[at], context.style)
  text = context.in_text else at
  has_letters = element.has_text or element.tag is "tref" | "altGlyph"
  if has_letters and style.is_visible and (style.has_fill() or style.has_stroke()) {
    fail @refusal(text, Fault("is text", "convert it to paths, or remove it"))
  }

  Context { ..context, in_text: text }
}

// A hidden `use` still shows any part of its original that says that it's visible.
fn Walk.may_show_itself(self, at: Int) -> Bool {
  @elements[at].attributes.any((name, link) => {
    if name != "href" and not name.ends_with(":href") { return false }
    id = link.strip_prefix("#") else return true
    first = @elements.find_where(element => element.attributes.get("id") == id) else return false
    @elements[first..@elements[first].end].any(
      element => element.tag == "use" or Declared(element).is_visible() == true
    )
  })
}

fn refuse_lines(style: Style, takes_markers: Bool) {
  if style.has_stroke() {
    fail Fault("has a stroke", "convert the stroke to a path, or remove it")
  }

  if takes_markers and style.has_marker() {
    fail Fault("has a marker", "convert the marker to a path, or remove it")
  }
}

// Whether the shape's inside is painted. It fails if anything else about the shape is.
fn is_filled(figure: Figure, style: Style) -> Bool {
  refuse_lines(style, takes_markers: figure is :path | :polygon | :polyline)
  style.has_fill()
}

// Unlike a shape that's to be cut, one with no outline isn't refused for having no area.
fn Walk.refuse_if_shown(self, at: Int, figure: Figure, context: Context) {
  if not is_filled(figure, context.style) { return }
  if @trace(@elements[at], figure, context.to_page).is_empty() { return }
  fail context.obstacle else panic("a shape that's never cut has an obstacle")
}

fn Walk.paint(edit self, at: Int, figure: Figure, own: Declared, context: Context) {
  (element, style) = (@elements[at], context.style)
  if not is_filled(figure, style) { return }
  if context.obstacle is some(refusal) { fail refusal }
  ink = style.ink()
  outlines = @trace(element, figure, context.to_page)
  if reset.of_geometry(own, element, outlines, styled => @trace(styled, figure, context.to_page))
      is some(fault) {
    fail fault
  }

  @shapes.push(Shape { name: @roles[at].name, ink, rule: style.fill_rule, outlines })
}

fn Walk.trace(self, element: Element, figure: Figure, to_page: Transform) -> List<Outline> {
  var pen = Pen(to_page)
  outline.draw(figure, element, @viewport.size, edit pen) catch TooFar(_) { fail too_far() }
  outlines = pen.outlines()
  if outlines.any(drawn => drawn.any(each => @viewport.page.corner_near(each.to) is none)) {
    fail too_far()
  }

  outlines
}

fn too_far() -> Fault {
  Fault("its numbers are too large", "keep it within 100 m of the page's bottom left corner")
}
