// Fixes that imply an impossible speed, relocations, and tunnels among wild fixes.

import odometer { Fix, Odometer, summarize }
import ./support/summaries { distance_of, times }
import ../src/samples { at, fix, going, parked }

test "a jump adds no distance, whether or not it lasts" {
  expect distance_of([fix(0, 0), fix(1, 30), fix(2, 5000), fix(3, 90), fix(4, 120)]) == 120

  drive = List.filled_by(20, i => fix(i, 30 * i + if i < 10 { 0 } else { 5000 }))
  expect distance_of(drive) == 9 * 30 + 6 * 30
}

test "a jump adds no distance if each message comes twice, or one has a wrong clock" {
  expect distance_of((parked(0, 9, 0) + parked(10, 200, 120)).flat_map(next => [next, next])) == 0
  expect distance_of(parked(0, 9, 0) + [fix(3600, 9_000_000)] + parked(10, 200, 5000)) == 0
}

test "a wild fix in the middle of a jump doesn't turn it into mileage" {
  track = parked(0, 200, 0) + parked(201, 203, 300) + [fix(204, 9000)] + parked(205, 400, 300)
  expect distance_of(track) == 0
}

test "jumps that go on disagreeing add no distance" {
  wild = List.filled_by(100, i => fix(201 + i, if i % 2 == 0 { 5000 } else { -5000 }))
  expect distance_of(parked(0, 200, 0) + wild + parked(301, 600, 0)) == 0
}

test "a late fix among jumps that disagree doesn't turn them into mileage" {
  wild = List.filled_by(100, i => fix(201 + i, if i % 2 == 0 { 5000 } else { -5000 }))
  expect distance_of(parked(0, 200, 0) + wild + [fix(202, 9000)] + parked(301, 400, 5000)) == 0
}

test "an impossible speed isn't mileage, however often the fixes come" {
  // It goes at 200 m/s, with ten fixes a second.
  track = List.filled_by(600, i => Fix { ..fix(0, 20 * i), time: at(0) + i * 100ms })
  expect distance_of(track) == 0
}

test "wild fixes on the way into a tunnel don't lose its length" {
  track = going(0, 10, 0, 30) + [fix(11, 0, 900), fix(12, 0, -900)] + going(130, 140, 3900, 30)
  expect distance_of(track) == 4200
}

test "a wild fix at each end of a tunnel doesn't lose its length" {
  track = going(0, 99, 0, 30) + [fix(100, 90_000), fix(160, -90_000)] + going(161, 200, 4830, 30)
  summary = summarize(track)
  expect summary.distance == 6000 and times(summary) == [200s, 0s, 0s]
  expect summary.ignored_fixes == 2
}

test "a wild fix that comes late doesn't lose a tunnel's length" {
  wild = [fix(130, 0, 50_000), fix(190, 0, -50_000), fix(95, 0, 70_000)]
  summary = summarize(going(0, 60, 0, 30) + wild + going(191, 250, 5730, 30))
  expect summary.distance == 7500 and summary.ignored_fixes == 3
}

test "one wild fix that points down a tunnel loses its length" {
  (entry, exit) = (going(0, 60, 0, 30), going(121, 180, 3630, 30))
  summary = summarize(entry + [fix(61, 3000)] + exit)
  expect summary.distance == 3510 and summary.ignored_fixes == 3
  expect distance_of(entry + exit) == 5400
}

test "a million jumps in a row take only seconds, in any order" {
  set_time_limit(120s)

  // The strides give their dates in order, in reverse, and scattered.
  stride = each(1, 999_999, 618_033)
  var odometer = Odometer()
  for next in [fix(0, 0), fix(1, 900), fix(2, -900)] { _ = odometer.add(next) }
  for i in 0..1_000_000 {
    // None can be reached from the one before.
    _ = odometer.add(
      fix(1 + i * stride % 1_000_000, if i % 2 == 0 { 100_000_000 } else { -100_000_000 })
    )
  }

  // No silence is over a second, though time alone would bring these within reach.
  for i in 0..100_000 { _ = odometer.add(fix(1_000_000 - i, 91)) }
  expect odometer.summary().ignored_fixes == 1_100_002
    and odometer.add(fix(1_000_001, 0)) == :accepted
}

test "a relocation ends a stop without making a trip" {
  summary = summarize(parked(0, 200, 0) + parked(201, 400, 5000))
  expect summary.stops.map(stop => (stop.start, stop.end, stop.place.x))
    == [(at(0), at(200), 0), (at(204), at(400), 5000)]
  expect summary.trips.is_empty() and summary.distance == 0
  expect times(summary) == [0s, 396s, 4s] and summary.ignored_fixes == 3
}

test "a trip goes on through a relocation" {
  summary = summarize(going(0, 9, 0, 30) + going(10, 19, 5300, 30))
  expect summary.trips.map(trip => (trip.moving, trip.unknown)) == [(15s, 4s)]
}
