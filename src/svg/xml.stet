// Reads XML into a list of its elements. It's flat so that no depth of nesting needs a limit.
import scan { Scanner }

pub data Element {
  namespace: Text,
  tag: Text,                    // This has no prefix.
  attributes: Map<Text, Text>,  // Their names keep their prefixes.
  parent: Int?,
  end: Int,  // All that's inside the element comes after it in the list, and before this position.
  has_text: Bool = false,  // Whitespace doesn't count, and nor does the text of a child.
}

pub data Document {
  elements: List<Element> = [],   // The first is the root.
  instructions: List<Text> = [],  // These are the names in tags such as <?name …?>.
}

const spaces = ascii_set(" \t\r\n")

// An element whose end tag is still to come, and how many prefixes were bound outside it.
type Open { element: Int, name: Text, outer_bindings: Size }

type Binding { prefix: Text, namespace: Text }

type Reader {
  input: Scanner,
  found: Document = Document {},
  open: List<Open> = [],
  bindings: List<Binding>,
  entities: Map<Text, Text>,
}

pub fn parse(text: Str) -> Document {
  var reader = Reader {
    input: scan.new(text),
    bindings: [Binding { prefix: "", namespace: "" }, Binding { prefix: "xml", namespace: "xml" }],
    entities: Map.of_pairs([("lt", "<"), ("gt", ">"), ("amp", "&"), ("apos", "'"), ("quot", "\"")]),
  }

  if text.bytes.find_where(byte => is_forbidden(byte)) is some(at) {
    fail reader.input.error_at(at, "there's a control character")
  }

  while not reader.input.is_at_end() { reader.read_next() }
  if reader.open.last() is some(open) { fail reader.input.error("expected </{open.name}>") }
  if reader.found.elements.is_empty() { fail reader.input.error("expected an element") }
  reader.found
}

fn Reader.read_next(edit self) {
  if @read_aside() { return }
  if @input.eat("<![CDATA[") {
    @note_text(eat_through(edit @input, "]]>"))
  } else if @found.elements.is_empty() and @input.eat("<!DOCTYPE") {
    @read_doctype()
  } else if @input.eat("</") {
    @read_end_tag()
  } else if @input.eat("<") {
    @read_start_tag()
  } else {
    text = @input.eat_until('<')
    if text.contains("]]>") { fail @input.error("]]> closes nothing") }
    @note_text(@expand(text))
  }
}

// Reads a comment or a processing instruction, if one comes next.
fn Reader.read_aside(edit self) -> Bool {
  if @input.eat("<!--") {
    _ = eat_through(edit @input, "--")
    if not @input.eat(">") { fail @input.error("a comment has -- in it") }
  } else if @input.eat("<?") {
    @found.instructions.push(read_name(edit @input))
    _ = eat_through(edit @input, "?>")
  } else {
    return false
  }

  true
}

fn Reader.note_text(edit self, text: Str) {
  if text.is_blank() { return }
  open = @open.last() else fail @input.error("there's text outside the root element")
  @found.elements[open.element].has_text = true
}

fn Reader.read_start_tag(edit self) {
  (element, parent) = (@found.elements.size, @open.last()?.element)
  if element > 0 and parent is none { fail @input.error("there's a second root element") }
  name = read_name(edit @input)
  @open.push(Open { element, name, outer_bindings: @bindings.size })
  attributes = @read_attributes()
  for key, namespace in attributes {
    if key == "xmlns" { @bindings.push(Binding { prefix: "", namespace }) }
    if key.strip_prefix("xmlns:") is some(prefix) { @bindings.push(Binding { prefix, namespace }) }
  }

  for key, _ in attributes {
    if not key.starts_with("xmlns:") { _ = @resolve(key) }
  }

  (namespace, tag) = @resolve(name)
  @found.elements.push(Element { namespace, tag, attributes, parent, end: element + 1 })
  if @input.eat("/>") { @close(name) } else { @input.expect_token(">") }
}

fn Reader.read_attributes(edit self) -> Map<Text, Text> {
  var attributes = Map<Text, Text>()
  while not @input.eat_while(spaces).is_empty() and @input.peek() is not some('/' | '>') {
    name = read_name(edit @input)
    if attributes.has(name) { fail @input.error("{name} is given twice") }
    @input.expect_token("=")
    value = read_quoted(edit @input) else fail @input.error("expected a value in quotes")
    if value.has('<') { fail @input.error("{name} has a < in it") }
    attributes[name] = @expand(value)
  }

  attributes
}

// The namespace of a name, and what follows its prefix.
fn Reader.resolve(self, name: Str) -> (Text, Text) {
  (first, second) = name.cut(':')
  prefix = if second is none { "" } else { first }
  binding = @bindings.last_where(each => each.prefix == prefix)
    else fail @input.error("the prefix of {name} isn't declared")
  (binding.namespace, second else first)
}

fn Reader.read_end_tag(edit self) {
  @close(read_name(edit @input))
  @input.expect_token(">")
}

fn Reader.close(edit self, name: Str) {
  open = @open.pop() else fail @input.error("</{name}> closes nothing")
  if open.name != name { fail @input.error("expected </{open.name}>") }
  @bindings.truncate(open.outer_bindings)
  @found.elements[open.element].end = @found.elements.size
}

// Any other declaration could add elements or attributes, so it isn't passed over.
fn Reader.read_doctype(edit self) {
  skip_words(edit @input)
  if @input.eat("[") {
    while not @input.eat_token("]") {
      if @read_aside() { continue }
      if @input.eat("<!ENTITY") {
        @read_entity()
      } else if not @input.eat("<!ELEMENT") and not @input.eat("<!NOTATION") {
        fail @input.error("this part of the DOCTYPE isn't supported")
      }

      skip_words(edit @input)
      @input.expect_token(">")
    }
  }

  @input.expect_token(">")
}

// An entity that isn't plain text is left undefined, so that any use of it fails.
fn Reader.read_entity(edit self) {
  @input.skip_while(spaces)
  name = read_name(edit @input)
  value = read_quoted(edit @input) else return
  if not value.has('<') and not value.has('&') { _ = @entities.get_or_insert(name, value) }
}

// Replaces references such as &amp; and &#35;.
fn Reader.expand(self, text: Str) -> Text {
  var expanded = "", rest = scan.new(text)
  loop {
    expanded.add(rest.eat_until('&'))
    if not rest.eat("&") { return expanded }
    name = rest.eat_until(';')
    if not rest.eat(";") { fail @input.error("an & has no ; after it") }
    if numbered_char(name) is some(char) {
      expanded.push_char(char)
    } else {
      expanded.add(@entities.get(name) else fail @input.error("&{name}; isn't plain text"))
    }
  }
}

fn numbered_char(reference: Str) -> Char? {
  digits = try reference.strip_prefix("#")
  code = if digits.strip_prefix("x") is some(hex) {
    hex.parse_digits(16)
  } else {
    digits.parse_digits(10)
  }

  number = try u32.of(try code)
  if is_forbidden(number) { none } else { Char.of(number) }
}

fn is_forbidden(code: u32) -> Bool { code is 0..=8 | 11 | 12 | 14..=31 }

fn read_name(edit input: Scanner) -> Text {
  name = input.eat_chars_while(
    c => Int(c) > 127 or c is 'a'..='z' | 'A'..='Z' | '0'..='9' | '_' | ':' | '-' | '.'
  )
  if name.get(0) is none | some('0'..='9' | ':' | '-' | '.') { fail input.error("expected a name") }
  name
}

fn read_quoted(edit input: Scanner) -> Text? {
  for quote in ["\"", "'"] {
    if input.eat_token(quote) { return eat_through(edit input, quote) }
  }

  none
}

// Stops at the first [ or > that isn't in quotes.
fn skip_words(edit input: Scanner) {
  loop {
    _ = input.eat_until_one_of(ascii_set("[>\"'"))
    if read_quoted(edit input) is none { return }
  }
}

fn eat_through(edit input: Scanner, end: Str) -> Text {
  text = input.eat_until_text(end)
  if not input.eat(end) { fail input.error("expected {end}") }
  text
}
