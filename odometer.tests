// The basics of distance and the anchor. Each other subject has a file in tests/.

import ./tests/support/summaries { distance_of, times }
import ./src/samples { at, fix, going, parked }

expect summarize([]) == Summary {}
expect summarize([fix(0, 7)]) == Summary {}

test "fixes inside the noise radius add no distance" {
  expect distance_of([fix(0, 0), fix(1, 20), fix(2, -20), fix(3, 12, 16)]) == 0
}

test "small steps are counted once they add up to more than the noise" {
  // The first anchor past the starting area is at 40 m, and the rest are 21 m apart.
  expect distance_of(going(0, 102, 0, 1)) == 82
  expect distance_of(going(0, 103, 0, 1)) == 103
}

test "a zigzag is the sum of its legs" {
  expect distance_of(List.filled_by(50, i => fix(i, 30 * i, i % 2 * 40))) == 49 * 50
}

test "a drive between two stops is one trip" {
  summary = summarize(parked(0, 300, 0) + going(301, 399, 30, 30) + parked(400, 600, 3000))
  depot = Point { x: 0, y: 0 }
  shop = Point { x: 3000, y: 0 }
  expect summary.trips == [
    Trip {
      start: at(300),
      end: at(400),
      moving: 100s,
      unknown: 0s,
      from: depot,
      to: shop,
      distance: 3000,
      climb: 0,
      descent: 0,
    },
  ]
  expect summary.stops == [
    Stop { start: at(0), end: at(300), stopped: 300s, unknown: 0s, place: depot },
    Stop { start: at(400), end: at(600), stopped: 200s, unknown: 0s, place: shop },
  ]
  expect summary.elapsed == 600s and times(summary) == [100s, 500s, 0s]
}

test "a vague first fix doesn't hide a short trip" {
  track = [fix(0, 10, accuracy: 50)] + parked(1, 200, 0) + going(201, 203, 30, 30)
  expect distance_of(track) == 90
}

test "at rest, only a fix that's more than twice as good replaces the anchor" {
  var odometer = Odometer()
  for next in [fix(0, 0), fix(1, 3, accuracy: 2.5)] { _ = odometer.add(next) }
  expect odometer.anchor() == fix(0, 0)

  better = fix(2, 3, accuracy: 2.499)
  _ = odometer.add(better)
  expect odometer.anchor() == better and odometer.distance() == 0
}

test "a trip is measured from the anchor, and not from the center of the stop" {
  summary = summarize([fix(0, 10)] + parked(1, 199, 0) + going(200, 202, 40, 30))
  expect summary.stops.map(stop => stop.place.x) == [0.05]
  expect summary.trips.map(trip => (trip.from.x, trip.to.x, trip.distance)) == [(10, 100, 90)]
}

test "short hops lose distance if fixes are much better at rest" {
  // It goes 7600 m. Either way, the last 60 m are inside the noise radius.
  (accuracy, distance) = each((5, 5260), (30, 7540))
  var track: List<Fix> = [fix(0, 0, accuracy: Meters(accuracy))]
  for hop in 0..40 {
    for i in 1..=19 {
      track.push(fix(track.size, 190 * hop + 10 * i, accuracy: 30))
    }

    for _ in 0..200 {
      track.push(fix(track.size, 190 * hop + 190, accuracy: Meters(accuracy)))
    }
  }

  expect distance_of(track) == Meters(distance)
}

// From here on, the tracks are drawn at random.

// In centimeters a second, up to the default top speed.
type Pace = Int where 1 <= it <= 7000

test "a straight line is counted at any pace, even one that's taken for stops" (pace: Pace) {
  step = Meters.units(pace * 10)
  var meter = Odometer()
  for second in 0..2000 {
    x = step * second
    expect meter.add(Fix { ..fix(second, 0), x }) == :accepted
    expect meter.distance() == meter.anchor()?.x

    // It may be behind by the noise radius, the width of an area, and two fixes that are held back.
    expect x - meter.distance() <= 20 + 40 + step * 2
  }
}
