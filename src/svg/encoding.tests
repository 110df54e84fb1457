test "markup starts with a bracket, after any byte-order mark and whitespace" {
  expect is_markup("<svg/>") and is_markup(concat([utf8_mark, " \r\n\t<"]))
  expect not is_markup(each("", " ", `{"name": "<"}`))
}

test "UTF-16 is read in either byte order" {
  little: List<u8> = [0xFF, 0xFE, ' ', 0, '<', 0, 0xE9, 0]
  big: List<u8> = [0xFE, 0xFF, 0, ' ', 0, '<', 0, 0xE9]
  expect is_markup(little) and is_markup(big)
  expect decode(little) == " <é" and decode(big) == " <é"
}

test "other bytes are UTF-8, unless they're declared to be Latin-1" {
  declaration = "<?xml version='1.0' encoding='ISO-8859-1'?>"
  accent: List<u8> = [0xE9]
  expect decode(concat([declaration, accent])) == "{declaration}é"
  expect decode(concat(["<a>", accent])) is none
  expect decode(concat([utf8_mark, "<é"])) == "<é"
}
