// Tells markup from other input, and decodes it.

const utf8_mark: [u8; 3] = [0xEF, 0xBB, 0xBF]

// Whether the input starts with `<`, after any byte-order mark and whitespace.
pub fn is_markup(source: [u8]) -> Bool {
  if from_utf16(source) is some(text) { return text.trim_start().starts_with("<") }
  without_mark(source).trim_start().starts_with("<")
}

pub fn decode(source: [u8]) -> Text? {
  if from_utf16(source) is some(text) { return text }
  if declares_latin1(source) { return Text.from_latin1(source) }
  without_mark(source).utf8()
}

fn without_mark(source: [u8]) -> [u8] { source.strip_prefix(utf8_mark) else source }

fn from_utf16(source: [u8]) -> Text? {
  mark = try source.be16(0)
  if mark != 0xFEFF and mark != 0xFFFE { return none }
  var units = List<u16>()
  for at in 2..source.size by 2 {
    unit = if mark == 0xFEFF { source.be16(at) } else { source.le16(at) }
    units.push(try unit)
  }

  Text.from_utf16(units)
}

fn declares_latin1(source: [u8]) -> Bool {
  (first_tag, _) = source.trim_start().cut('>')
  first_tag.starts_with("<?xml") and first_tag.lower_ascii().contains("iso-8859-1")
}
