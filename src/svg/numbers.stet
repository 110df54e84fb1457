// Reads numbers and lengths as SVG writes them.
import scan { Scanner }

pub const spaces = ascii_set(" \t\r\n")
const digits = ascii_set("0123456789")

// A number ends wherever another could start, so "1-.5.5" is three of them.
pub fn eat_number(edit input: Scanner) -> F64? {
  start = input.offset()
  skip_whole_number(edit input)
  if input.eat(".") { input.skip_while(digits) }
  if input.eat("e") or input.eat("E") { skip_whole_number(edit input) }
  input.text_since(start).to_float()
}

fn skip_whole_number(edit input: Scanner) {
  _ = input.eat("-") or input.eat("+")
  input.skip_while(digits)
}

// Skips what may come between two numbers, and returns whether it had a comma.
pub fn eat_separator(edit input: Scanner) -> Bool {
  has_comma = input.eat_token(",")
  input.skip_while(spaces)
  has_comma
}

pub fn list(text: Str) -> List<F64>? {
  var input = scan.new(text.trim()), found = List<F64>()
  while not input.is_at_end() {
    if not found.is_empty() { _ = eat_separator(edit input) }
    found.push(try eat_number(edit input))
  }

  found
}

pub data Measure { amount: F64, unit: Text }

pub fn Measure.read(text: Str) -> Measure? {
  unit_start = (try text.bytes.find_last_where(byte => byte.is_digit() or byte == '.')) + 1
  amount = try text[..unit_start].trim_start().to_float()
  Measure { amount, unit: text[unit_start..].trim_end().lower_ascii() }
}

pub const pixels_per_inch = 96.0

pub fn Measure.pixels(self) -> F64? { @amount * try pixels_in(@unit) }

table pixels_in(unit: Str) -> F64? {
  "" or "px" => 1.0
  "in"       => pixels_per_inch
  "cm"       => pixels_per_inch / 2.54
  "mm"       => pixels_per_inch / 25.4
  "pt"       => pixels_per_inch / 72.0
  "pc"       => pixels_per_inch / 6.0
  else       => none
}
