// Exact fractions of any size. An area needs them, since each slanted cut can add a denominator.
import big { Integer }

// It's kept in lowest terms with a positive denominator, so that `==` compares values.
pub type Fraction { numerator: Integer, denominator: Integer } where denominator.sign() > 0

pub fn Fraction.new(numerator: i128, denominator: i128 = 1) -> Fraction {
  Fraction.of_integers(Integer.from_i128(numerator), Integer.from_i128(denominator))
}

pub fn Fraction.of_integers(numerator: Integer, denominator: Integer) -> Fraction {
  require denominator.sign() > 0

  divisor = gcd(numerator, denominator)
  Fraction { numerator: divide(numerator, divisor), denominator: divide(denominator, divisor) }
}

// Knuth's method, which takes no gcd of two long numbers if either denominator is short.
pub fn Fraction.plus(self, other: Fraction) -> Fraction {
  common = gcd(@denominator, other.denominator)
  own_part = divide(@denominator, common)
  sum = @numerator.mul(divide(other.denominator, common)).add(other.numerator.mul(own_part))
  divisor = gcd(sum, common)
  Fraction {
    numerator: divide(sum, divisor),
    denominator: own_part.mul(divide(other.denominator, divisor)),
  }
}

// Like `plus`, this takes no gcd of two long numbers.
pub fn Fraction.over(self, divisor: Int) -> Fraction {
  require divisor > 0

  part = Fraction.of_integers(@numerator, Integer.from_i128(divisor))
  Fraction { numerator: part.numerator, denominator: @denominator.mul(part.denominator) }
}

// Adds by halves. A running total would get longer with each new denominator, and be divided again
// for every term.
pub fn Fraction.sum(terms: [Fraction]) -> Fraction {
  half = terms.size / 2
  match terms {
    [] => Fraction(0)
    [term] => term
    else => Fraction.sum(terms[..half]).plus(Fraction.sum(terms[half..]))
  }
}

pub fn Fraction.is_at_least(self, whole: Int) -> Bool {
  @numerator.compare(@denominator.mul_int(whole)) >= 0
}

pub fn Fraction.is_below(self, other: Fraction) -> Bool {
  @numerator.mul(other.denominator).compare(other.numerator.mul(@denominator)) < 0
}

pub fn Fraction.min(self, other: Fraction) -> Fraction {
  if @is_below(other) { self } else { other }
}

pub fn Fraction.max(self, other: Fraction) -> Fraction {
  if @is_below(other) { other } else { self }
}

pub fn Fraction.rounded(self, rounding: Round) -> Int {
  whole = @numerator.div_rounded(@denominator, rounding) else panic("a denominator is never zero")
  whole.to_int() else panic("the fraction is too large for an Int")
}

// How many whole parts it has, if there are this many in a unit.
pub fn Fraction.whole_parts(self, parts_per_unit: Int) -> i128 {
  require parts_per_unit > 0
  claim result == (@numerator.value() * parts_per_unit).floor_div(@denominator.value())
  claim every whole: Int { @is_at_least(whole) == (result >= whole * parts_per_unit) }

  division = @numerator.mul_int(parts_per_unit).div_rem_floor(@denominator)
    else panic("a denominator is never zero")
  division.quotient.to_i128() else panic("there are too many parts for an i128")
}

fn Fraction.is_whole(self) -> Bool { @denominator.to_int() == 1 }

pub fn Fraction.to_int(self) -> Int? {
  if @is_whole() { @numerator.to_int() } else { none }
}

// As in "7" or "-7/3".
pub fn Fraction.exact_text(self) -> Text {
  if @is_whole() { @numerator.decimal() } else { "{@numerator.decimal()}/{@denominator.decimal()}" }
}

// Rounded to thousandths, as in "7" or "-2.333".
pub fn Fraction.decimal_text(self) -> Text {
  rounded = @numerator.mul_int(1000).div_rounded(@denominator, :half_even)
    else panic("a denominator is never zero")
  digits = rounded.abs().decimal().pad_start(4, '0')
  (whole, places) = (digits[..digits.size - 3], digits[digits.size - 3..])
  sign = if rounded.negative { "-" } else { "" }
  "{sign}{whole}.{places}".without_trailing_zeros()
}

pub fn Fraction.has_exact_decimal_text(self) -> Bool {
  @denominator.to_int() is some(denominator) and 1000 % denominator == 0
}

fn gcd(a: Integer, b: Integer) -> Integer { a.magnitude.gcd(b.magnitude).to_integer() }

fn divide(multiple: Integer, divisor: Integer) -> Integer {
  (multiple.div_rem_truncated(divisor) else panic("a denominator is never zero")).quotient
}
