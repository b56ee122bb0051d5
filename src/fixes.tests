const noon = Moment.from_seconds(1_800_014_400)

test "floats are rounded to millimeters" {
  expect Fix(noon, 1.2344, -5.6786, 3.0, 120.5)
    == Fix { time: noon, x: 1.234, y: -5.679, accuracy: 3, height: 120.5 }
  expect Fix(noon, 1e9, -1e9, 0.0).height is none
  expect Fix(noon, 0.0, 0.0, 2.9996).accuracy == 3
    and Fix(noon, 0.0, 0.0, 1e9).accuracy == 1_000_000_000
}

test "a bad number is refused by name" {
  bad = each(F64.nan(), F64.infinity(), -F64.infinity(), 1e9 + 1.0, -1e9 - 1.0, 1e300)
  expect Fix(noon, bad, 0.0, 1.0) fails :x
  expect Fix(noon, 0.0, bad, 1.0) fails :y
  expect Fix(noon, 0.0, 0.0, bad) fails :accuracy
  expect Fix(noon, 0.0, 0.0, 1.0, bad) fails :height
}

expect Fix(noon, 0.0, 0.0, -0.0001) fails :accuracy
expect "{InvalidFix.accuracy}" == "a fix's accuracy must be a number of meters from 0 to 1e9"

test "a circle includes its edge" {
  a = Point { x: 1, y: 1 }
  b = Point { x: 4, y: -3 }
  expect separation(a, b) == 5
  expect is_within(a, b, 5000) and not is_within(a, b, 4999)
}

test "opposite corners of the plane can be measured" {
  a = Point { x: -1_000_000_000, y: -1_000_000_000 }
  b = Point { x: 1_000_000_000, y: 1_000_000_000 }
  expect separation(a, b) == 2_828_427_124.746
  expect is_within(a, b, i128.max_value())
}

test "a separation is the nearest millimeter where floats round the other way" {
  origin = Point { x: 0, y: 0 }
  expect separation(origin, Point { x: 177_650_022, y: 729_774_179 }) == 751_085_802.456
  expect separation(origin, Point { x: 592_886_526, y: 791_241_099 }) == 988_724_890.685
}

test "a separation is within a millimeter of the exact one" (a: Point, b: Point) {
  millimeters = separation(a, b).units
  expect is_within(a, b, millimeters + 1)
  expect millimeters == 0 or not is_within(a, b, millimeters - 1)
}
