// Where stops begin and end, in a track with no signals.

import odometer { Fix, Meters, Odometer, Settings, summarize }
import random
import ./support/summaries { distance_of, stops, times }
import ../src/samples { at, fix, going, parked }

test "a halt is moving time until it has lasted for the stop time" {
  var odometer = Odometer()
  for next in going(0, 9, 0, 30) + parked(10, 129, 300) { _ = odometer.add(next) }
  expect not odometer.is_stopped() and times(odometer.summary()) == [129s, 0s, 0s]

  _ = odometer.add(fix(130, 300))
  expect odometer.is_stopped() and times(odometer.summary()) == [10s, 120s, 0s]
}

test "a trip ends at a stop even if its fixes flip between the edges of their accuracy" {
  // Indoors, a receiver may give one access point's place for a while, and then another's.
  night = List.filled_by(3600, i => fix(10 + i, if i / 30 % 2 == 0 { 320 } else { 280 }, 0, 20))
  summary = summarize(going(0, 9, 0, 30) + night)
  expect times(summary) == [10s, 3599s, 0s] and summary.stops.map(stop => stop.place.x) == [300]
}

test "noise around a stop is no trip, even if the anchor was left on the way in" {
  // The cart stands at 360 m, and the anchor at 290 m. The noise radius is 80 m.
  drive = going(0, 15, -10, 20, interval: 5)
  track = drive + parked(20, 3600, 340) + parked(3601, 4000, 380)
  summary = summarize(track.map(next => Fix { ..next, accuracy: 20 }))
  expect summary.distance == 300 and summary.trips.size == 1 and summary.stops.size == 1
}

test "a short wait at the start is unknown until it turns into a trip or a stop" {
  expect times(summarize(parked(0, 60, 0))) == [0s, 0s, 60s]
  expect times(summarize(parked(0, 60, 0) + going(61, 70, 30, 30))) == [70s, 0s, 0s]
  expect times(summarize(parked(0, 120, 0))) == [0s, 120s, 0s]
}

test "fixes that may be a departure aren't part of the stop" {
  summary = summarize(parked(0, 200, 0) + going(201, 202, 30, 30))
  expect summary.stops.map(stop => stop.end) == [at(200)] and times(summary) == [0s, 200s, 2s]
}

test "the fixes that confirm a departure keep their corners" {
  track = [fix(0, 0), fix(10, 100), fix(20, 100, 100), fix(30, 0, 100)]
  expect distance_of(track[..3]) == 0 and distance_of(track) == 300
  expect summarize(track[..2], Settings { departure_fixes: 1 }).distance == 100
}

test "a stop among the fixes that confirm a departure is a stop like any other" {
  // The fixes at 300 m are two minutes apart.
  track = parked(0, 200, 0) + [fix(210, 300), fix(330, 300)] + parked(340, 600, 600)
  summary = summarize(track, Settings { departure_fixes: each(1, 3, 200) })
  expect summary.stops.map(stop => stop.place.x) == [0, 300, 600]
  expect summary.trips.map(trip => trip.distance) == [300, 300]
}

test "pacing about in a small area is a stop" {
  summary = summarize(List.filled_by(600, i => fix(i, i % 2 * 8, accuracy: 0.1)))
  expect summary.distance == 0 and summary.stops.map(stop => stop.place.x) == [4]
}

test "passing a place again can be a stop, if fixes are far apart" {
  summary = summarize(List.filled_by(11, i => fix(60 * i, 900 * min(i, 10 - i))))
  expect summary.trips.map(trip => trip.distance) == [5400, 3600]
  expect summary.stops.map(stop => (stop.start, stop.end, stop.place.x))
    == [(at(240), at(360), 3600)]
}

test "laps are one stop if every third fix is at the same place" {
  corners = [(0, 0), (110, 0), (55, 95)]
  summary = summarize(List.filled_by(121, i => fix(30 * i, corners[i % 3].0, corners[i % 3].1)))
  expect summary.distance == 0 and stops(summary) == [(0, 3600, 0)]
}

// From here on, the tracks are drawn at random.

test "a cart that drives in and stands with honest fixes comes to a stop" (seed: u64) {
  var rng = random.new(seed)
  var meter = Odometer(), second = 0
  for x in -1000..0 by rng.between(2, 50) {
    _ = meter.add(fix(second, x))
    second += 1
  }

  // Each fix is off by its whole accuracy, and is repeated for a while.
  best = rng.between(1, 50)
  var x = 0, accuracy = best
  for waited in 0..1800 {
    if rng.chance(0.1) {
      accuracy = rng.between(best, 50)
      x = if rng.chance(0.5) { accuracy } else { -accuracy }
    }

    _ = meter.add(fix(second + waited, x, accuracy: Meters(accuracy)))
  }

  // The search may start again when it leaves the way in behind, or gets a much better fix.
  expect meter.is_stopped() and meter.summary().moving <= second * 1s + 6m
}

test "honest fixes never end a stop, however the cart came in" (seed: u64) {
  var rng = random.new(seed)
  accuracy = rng.between(1, 50)
  speed = rng.between(3, 50)
  arrival = rng.between(100, 200)

  // The error stays at one edge of the accuracy for minutes, and then goes to the other.
  var error = accuracy
  track = List.filled_by(2000, second => {
    if rng.chance(0.003) { error = -error }
    fix(second, min(second, arrival) * speed + error, accuracy: Meters(accuracy))
  })

  evening = summarize(track[..arrival + 300])
  morning = summarize(track)
  expect morning.trips == evening.trips and morning.stops.size == evening.stops.size
}
