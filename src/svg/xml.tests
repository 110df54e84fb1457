test "elements are listed in order, with what's around and inside them" {
  elements = parse("<?xml version='1.0'?><!-- <x> --><a><b> <c/></b ><d>x</d></a>\n").elements
  expect elements.map(element => element.tag) == ["a", "b", "c", "d"]
  expect elements.map(element => element.parent) == [none, 0, 1, 0]
  expect elements.map(element => element.end) == [4, 3, 3, 4]
  expect elements.map(element => element.has_text) == [false, false, false, true]
  expect parse("<a><![CDATA[<b/>]]></a>").elements.map(element => element.has_text) == [true]
  expect parse("<?one?><a><?two x?></a>").instructions == ["one", "two"]
}

test "a namespace lasts until its element ends" {
  elements = parse("<a xmlns='1' xmlns:p='2'><p:b/><c xmlns='3'><d/></c><e/></a>").elements
  expect elements.map(element => "{element.namespace}{element.tag}")
    == ["1a", "2b", "3c", "3d", "1e"]
}

test "references are replaced, including those that the DOCTYPE declares" {
  doctype = `<!DOCTYPE a PUBLIC "-//>" 'b' [<!-- ] --> <!ENTITY ink "red"> <!ENTITY b "<b/>">]>`
  root = parse("{doctype}<a x = '&ink;&#35;&#xE9;&amp;lt;\">'/>").elements[0]
  expect root.attributes.get("x") == "red#é&lt;\">"
}

test "a declaration that would add to the elements is refused" {
  expect parse("<!DOCTYPE a [<!ATTLIST a fill CDATA 'red'>]><a/>") fails _
  expect parse("<!DOCTYPE a [<!ENTITY b '<b/>'>]><a>&b;</a>") fails _
  expect parse("<!DOCTYPE a [<!ENTITY b SYSTEM 'b.xml'>]><a>&b;</a>") fails _
}

test "broken XML is refused" {
  tags =
    each("", "<", "<a", "<a>", "<a></b>", "</a>", "<a/><b/>", "<a/>x", "<a/><!--", "<p:a/>", "<1/>")
  expect parse(tags) fails _
}

test "broken attributes are refused" {
  attributes =
    each("x", "x=1", "x='1", "x='1'y='2'", "x='1' x='1'", "x='<'", "x='&'", "x='&y;'", "p:x=''")
  expect parse("<a {attributes}/>") fails _
}

test "what XML forbids in text and comments is refused" {
  content = each("<!-- a -- b -->", "]]>", "&#0;", "&#xD800;", "{Char(u8(1))}")
  expect parse("<a>{content}</a>") fails _
}
