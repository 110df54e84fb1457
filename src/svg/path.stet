// Draws a path's data.
import scan { Scanner }
import vectors { vec2 }
import ./fault { Fault }
import ./numbers
import ./pen { Arc, Pen }
import ./transform { Vector }

// The last control point of a command, which the next one may mirror.
type Handle = straight | cubic(Vector) | quadratic(Vector)

pub fn draw(data: Str, edit pen: Pen) {
  var input = scan.new(data), handle = Handle.straight
  if input.skip_to_token() is not (none | some('M' | 'm')) { fail broken(input) }
  while input.skip_to_token() is some(letter) {
    var command = letter.lower_ascii()
    pattern = arguments_of(command) else fail broken(input)
    is_relative = command == letter
    _ = input.next()
    loop {
      arguments = read_arguments(edit input, pattern)
      handle = obey(edit pen, command, arguments, is_relative, handle)
      if command == 'z' or not has_more(edit input) { break }
      if command == 'm' { command = 'l' }
    }
  }
}

// Each n is a number, and each f a flag.
table arguments_of(command: u8) -> Str? {
  'z'               => ""
  'h' or 'v'        => "n"
  'm' or 'l' or 't' => "nn"
  'q' or 's'        => "nnnn"
  'c'               => "nnnnnn"
  'a'               => "nnnffnn"
  else              => none
}

fn read_arguments(edit input: Scanner, pattern: Str) -> List<F64> {
  var arguments = List<F64>()
  input.skip_while(numbers.spaces)
  for kind in pattern.bytes {
    if not arguments.is_empty() { _ = numbers.eat_separator(edit input) }
    argument = if kind == 'f' { eat_flag(edit input) } else { numbers.eat_number(edit input) }
    arguments.push(argument else fail broken(input))
  }

  arguments
}

fn eat_flag(edit input: Scanner) -> F64? {
  if input.eat("0") { 0.0 } else if input.eat("1") { 1.0 } else { none }
}

// Whether the command is repeated, with more arguments.
fn has_more(edit input: Scanner) -> Bool {
  numbers.eat_separator(edit input) or (input.peek_byte() is some(next) and not next.is_letter())
}

fn obey(edit pen: Pen, command: u8, arguments: [F64], is_relative: Bool, last: Handle) -> Handle {
  here = pen.here
  origin = if is_relative { here } else { vec2(0.0, 0.0) }
  points =
    List.filled_by(arguments.size / 2, i => origin + vec2(arguments[2 * i], arguments[2 * i + 1]))
  match command {
    'm' => pen.move_to(points[0])
    'l' => pen.line_to(points[0])
    'h' => pen.line_to(vec2(origin.x + arguments[0], here.y))
    'v' => pen.line_to(vec2(here.x, origin.y + arguments[0]))
    'c' => return cubic(edit pen, points[0], points[1], points[2])
    'q' => return quadratic(edit pen, points[0], points[1])
    's' => {
      first = if last is :cubic(control) { here * 2.0 - control } else { here }
      return cubic(edit pen, first, points[0], points[1])
    }
    't' => {
      only = if last is :quadratic(control) { here * 2.0 - control } else { here }
      return quadratic(edit pen, only, points[0])
    }
    'a' => pen.arc(arc_of(arguments, here - origin))
    'z' => pen.close()
    else => panic("the command has been checked")
  }

  :straight
}

fn cubic(edit pen: Pen, first: Vector, second: Vector, end: Vector) -> Handle {
  pen.cubic_to(first, second, end)
  :cubic(second)
}

fn quadratic(edit pen: Pen, control: Vector, end: Vector) -> Handle {
  pen.quadratic_to(control, end)
  :quadratic(control)
}

// An arc that ends where it starts draws nothing, but one that misses by a hair may be a whole
// ellipse. So a miss that's just the rounding in a sum of steps doesn't count.
fn arc_of(arguments: [F64], start: Vector) -> Arc {
  [rx, ry, degrees, large, clockwise, x, y] = arguments else panic("an arc has seven arguments")
  chord = vec2(x, y) - start
  is_closed = chord.length() < 16.0 * F64.epsilon() * start.length()
  Arc {
    radii: vec2(rx, ry),
    degrees,
    is_large: large == 1.0,
    is_clockwise: clockwise == 1.0,
    chord: if is_closed { vec2(0.0, 0.0) } else { chord },
  }
}

fn broken(input: Scanner) -> Fault {
  Fault("its path data is broken at character {input.offset() + 1}", "mend or redraw it")
}
