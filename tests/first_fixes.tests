// A first fix, of a track or after an outage, which may be an outlier.

import odometer { Fix, Meters, Settings, summarize, summarize_events }
import random
import ./support/generators { random_settings, with_signals }
import ./support/summaries { distance_of, stop_times, stops, times }
import ../src/samples { at, fix, fixes, going, off, parked }

test "a first fix that's far off is no trip" {
  summary = summarize([fix(0, 3000)] + parked(60, 3600, 0, interval: 60))
  expect summary.distance == 0 and summary.trips.is_empty() and summary.ignored_fixes == 0
  expect stop_times(summary) == [(at(60), at(3600))] and times(summary) == [0s, 3540s, 60s]
}

test "an outlier that ends an outage is no trip, and the stop before it stays ended" {
  summary = summarize(parked(0, 599, 0) + [fix(4000, 80)] + parked(4001, 4600, 0))
  expect summary.distance == 0 and summary.trips.is_empty()
  expect stop_times(summary) == [(at(0), at(599)), (at(4001), at(4600))]
  expect times(summary) == [0s, 1198s, 3402s]
}

test "a first fix is an outlier only if the next all stay inside the noise radius of the second" {
  expect distance_of([fix(0, 0), fix(1, 60), fix(2, 80), fix(3, 40)]) == 0
  expect distance_of([fix(0, 0), fix(1, 60), fix(2, 81), fix(3, 60)]) == 102
  expect distance_of([fix(0, 0), fix(1, 60), fix(2, 60), fix(3, 81)]) == 81
}

test "a first fix is no outlier once another has agreed with it" {
  expect distance_of(parked(0, 1, 0) + parked(2, 9, 60)) == 60
  expect distance_of([fix(0, 0), fix(1, 60), fix(2, 0)] + parked(3, 9, 60)) == 60
}

test "a fix that confirmed a relocation is no outlier, even after an outage" {
  second = each(204, 2000)
  track = parked(0, 200, 0) + parked(201, 203, 500_000) + [fix(second, 500_000)]
  expect distance_of(track + parked(second + 1, second + 9, 500_060)) == 60
}

test "departure_fixes says how many fixes show an outlier, and one never does" {
  track = [fix(0, 0), fix(1, 60), fix(2, 60), fix(3, 90)]
  expect summarize(track[..2], Settings { departure_fixes: 1 }).distance == 60
  expect summarize(track[..3], Settings { departure_fixes: 2 }).distance == 0
  expect summarize(track, Settings { departure_fixes: 3 }).distance == 90
}

test "a trip after an outlier starts from the next fix" {
  summary = summarize([fix(0, -60)] + parked(1, 3, 0) + going(4, 13, 30, 30))
  expect summary.trips.map(trip => (trip.start, trip.from.x, trip.distance)) == [(at(1), 0, 300)]
}

test "a real first step is lost if the object halts right after it" {
  track = [fix(0, 0), fix(10, 300), fix(20, 300), fix(30, 300)] + going(31, 40, 330, 30)
  splits = summarize(track, Settings { split_every: 150 }).splits
  expect splits.map(split => (split.distance, split.elapsed)) == [(150, 35s), (300, 40s)]
}

test "an outage after an outlier starts measuring over by itself" {
  summary = summarize([fix(0, 60), fix(1, 0)] + parked(2000, 2200, 0))
  expect summary.distance == 0 and stop_times(summary) == [(at(2000), at(2200))]
}

test "a bad first fix misplaces a whole night, if the track begins off" {
  track = off(0) + fixes([fix(0, 2000)] + parked(60, 28_800, 0, interval: 60))
  expect stops(summarize_events(track)) == [(0, 28_800, 2000)]
}

// From here on, the tracks are drawn at random.

test "a parked cart travels nowhere with any signals, even after a bad first fix" (seed: u64) {
  var rng = random.new(seed)
  settings = Settings { ..random_settings(edit rng), departure_fixes: rng.between(2, 5) }
  first_error = each(0, 200)
  var second = 0
  track = List.filled_by(60, i => {
    second += rng.between(1, if rng.chance(0.2) { 100 } else { 5 })
    accuracy = rng.between(0, 20)
    x = rng.between(-accuracy, accuracy) + if i == 0 { first_error } else { 0 }
    fix(second, x, accuracy: Meters(accuracy), height: rng.below(100))
  })

  summary = summarize_events(with_signals(track, edit rng), settings)
  expect (summary.distance, summary.climb, summary.descent) == (0, 0, 0)
  expect summary.trips.is_empty()
}

test "a parked cart gets no trip from a bad fix each time that its receiver wakes" (seed: u64) {
  var rng = random.new(seed)
  settings = Settings { ..random_settings(edit rng), departure_fixes: rng.between(2, 5) }
  var track = List<Fix>(), second = 0
  for waking in 0..3 {
    // The first fix is clear of all the others. They're honest, and may come after gaps or outages.
    outlier = 1000 * waking + rng.between(150, 1000)
    for i in 0..rng.between(1, 12) {
      accuracy = rng.between(0, 20)
      (x, height) = if i == 0 { (outlier, 100) } else { (rng.between(-accuracy, accuracy), 0) }
      track.push(fix(second, x, accuracy: Meters(accuracy), height: height))
      second += rng.between(1, 60)
    }

    // The receiver sleeps once it has found the cart.
    for _ in 0..=settings.relocation_fixes {
      track.push(fix(second, 0))
      second += 1
    }

    second += 1000
  }

  summary = summarize(track, settings)
  expect summary.trips.is_empty() and summary.moving == 0s
  expect (summary.distance, summary.climb, summary.descent) == (0, 0, 0)
  expect summary.stops.all(stop => stop.place.x.abs() <= 20)
}
