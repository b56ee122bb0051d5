fn climb_and_descent(heights: [Coordinate]) -> (Meters, Meters) {
  var altimeter = Altimeter(none)
  for height in heights { altimeter.add(height, 10_000) }
  (altimeter.climb, altimeter.descent)
}

test "heights inside the noise add nothing" {
  expect climb_and_descent([100, 110, 90, 105, 95]) == (0, 0)
}

test "a hill is counted to its summit, and dips inside the noise aren't" {
  expect climb_and_descent([0, 6, 12, 20, 10, 23, 24, 13, 12, 15]) == (24, 12)
}

test "a slope is followed to the millimeter" {
  expect climb_and_descent([0, 11, 11.001, 0, -0.001]) == (11.001, 11.002)
}

test "after a new start, it takes more than the noise to start a slope again" {
  var altimeter = Altimeter(0)
  altimeter.add(20, 10_000)
  altimeter.start_from(20)
  altimeter.add(25, 10_000)
  expect altimeter.climb == 20
}

test "climb less descent is the change in height, give or take the noise" (heights: List<i8>) {
  if heights.is_empty() { return }
  (climb, descent) = climb_and_descent(heights.map(height => Meters(height)))
  expect (climb - descent - Meters(Int(heights[heights.size - 1]) - heights[0])).abs() <= 10
}
