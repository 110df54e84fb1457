test "numbers may run together" {
  expect list(" 1e1-.5.5,+2. ,\n3E-1 ") == [10.0, -0.5, 0.5, 2.0, 0.3]
  expect list("") == []
}

test "a broken list is refused" {
  expect list(each("1,", ",1", "1,,2", "1e", ".", "--1", "1mm", "NaN", "inf", "1e999", "0x1"))
    is none
}

fn pixels_of(text: Str) -> F64? { (try Measure.read(text)).pixels() }

test "an inch is 96 pixels in every unit" {
  inch = each("96", " 96px ", "1in", "2.54cm", "254e-1mm", "72pt", "6pc")
  expect pixels_of(inch) is some(pixels) and pixels.is_near(96.0, 1e-9)
  expect pixels_of(each("", "mm", "1 mm", "1em", "1%", "1,5")) is none
}
