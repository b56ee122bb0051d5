import ./src/samples { fix }

fn distance_of(track: [Fix]) -> Meters {
  var odometer = Odometer()
  for next in track { _ = odometer.add(next) }
  odometer.distance()
}

expect distance_of([]) == 0

test "fixes inside the noise radius add no distance" {
  expect distance_of([fix(0, 0), fix(1, 20), fix(2, -20), fix(3, 12, 16)]) == 0
}

test "small steps are counted once they add up to more than the noise" {
  expect distance_of(List.filled_by(106, i => fix(i, i))) == 105
}

test "a jump adds no distance, whether or not it lasts" {
  expect distance_of([fix(0, 0), fix(1, 30), fix(2, 5000), fix(3, 90), fix(4, 120)]) == 120

  drive = List.filled_by(20, i => fix(i, 30 * i + if i < 10 { 0 } else { 5000 }))
  expect distance_of(drive) == 9 * 30 + 6 * 30
}
