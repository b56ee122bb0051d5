import ./fixes { Length }
import ./samples { fix }

// With the default accuracy and settings, the noise is 10 m.
fn height(meters: Coordinate, accuracy: Length = 2.5) -> Height {
  Height { meters, fix: Fix { ..fix(0, 0, accuracy: accuracy), height: meters } }
}

fn totals(heights: [Height]) -> (Meters, Meters) {
  var altimeter = Altimeter(fix(0, 0))
  for next in heights { altimeter.count(next, Settings {}) }
  (altimeter.climb, altimeter.descent)
}

fn climb_and_descent(heights: [Coordinate]) -> (Meters, Meters) {
  totals(heights.map(meters => height(meters)))
}

test "heights inside the noise add nothing" {
  expect climb_and_descent([100, 110, 90, 105, 95]) == (0, 0)
}

test "a hill is counted to its summit, and dips inside the noise aren't" {
  expect climb_and_descent([0, 6, 12, 20, 10, 23, 24, 13, 12, 15]) == (24, 12)
}

test "a slope is followed to the millimeter" {
  expect climb_and_descent([0, 11, 11.001, 0, -0.001]) == (11.001, 11.002)
}

test "after a new start, it takes more than the noise to start a slope again" {
  var altimeter = Altimeter(height(0).fix)
  altimeter.count(height(20), Settings {})
  altimeter.restart_at(height(20).fix)
  altimeter.count(height(25), Settings {})
  expect altimeter.climb == 20
}

test "a much vaguer height only follows a slope once it's clear of the noise" {
  expect totals([height(0), height(20), height(21, 5)]) == (21, 0)
  expect totals([height(0), height(20), height(45, 10)]) == (20, 0)
  expect totals([height(0), height(20), height(46, 10)]) == (46, 0)
}

test "a vague first height doesn't hide a small hill" {
  expect totals([height(40, 50), height(0), height(11), height(0)]) == (11, 11)
}

test "climb less descent is the change in height, give or take the noise" (heights: List<i8>) {
  if heights.is_empty() { return }
  (climb, descent) = climb_and_descent(heights.map(meters => Meters(meters)))
  expect (climb - descent - Meters(Int(heights[heights.size - 1]) - heights[0])).abs() <= 10
}
