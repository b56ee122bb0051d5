// Gaps and outages, in which no fix is accepted.

import odometer { Fix, Meters, Settings, summarize }
import random
import ./support/summaries { distance_of, stop_times, times }
import ../src/samples { at, fix, going, parked }

test "a tunnel's time is unknown, and its length is a straight line" {
  expect times(summarize(going(0, 10, 0, 30) + going(130, 140, 3900, 30))) == [140s, 0s, 0s]

  summary = summarize(going(0, 10, 0, 30) + going(131, 141, 3930, 30))
  expect times(summary) == [20s, 0s, 121s] and summary.distance == 4230 and summary.trips.size == 1
}

test "a tracker that sleeps in one place has one stop, whose unwatched time is unknown" {
  summary = summarize(going(0, 10, 0, 30) + parked(30_000, 30_005, 300))
  expect summary.trips.map(trip => (trip.end, trip.distance)) == [(at(10), 300)]
  expect summary.stops.map(stop => (stop.start, stop.end, stop.stopped, stop.unknown))
    == [(at(10), at(30_005), 5s, 29_990s)]
}

test "a tracker may fall asleep at any point of the search for a stop" {
  // A new area takes over at every third fix of a drive.
  last = each(9, 10, 11)
  summary = summarize(going(0, last, 0, 30) + parked(1000, 1005, 30 * last))
  expect summary.stops.map(stop => (stop.start, stop.end)) == [(at(last), at(1005))]
}

test "a stop goes on through an outage if a vague fix could still be of its spot" {
  // The last fix is 38 m from the stop, whose area reaches 35 m. The two accuracies make 40 m.
  drive = going(0, 90, 0, 30, interval: 10)
  track = drive + [fix(100, 2981), fix(110, 2981), fix(120, 2981), fix(4000, 3019)]
  summary = summarize(track.map(next => Fix { ..next, accuracy: 20 }))
  expect summary.trips.map(trip => trip.distance) == [2981]
  expect summary.stops.map(stop => (stop.start, stop.end, stop.stopped, stop.unknown))
    == [(at(100), at(4000), 20s, 3880s)]
}

test "a step across an outage isn't distance, even within one area" {
  // The last step is beyond the noise radius of 12 m, and inside the area's 16 m.
  summary = summarize(going(0, 10, 0, 30) + [fix(1000, 314, accuracy: 1)])
  expect summary.distance == 300 and summary.stops.size == 1
}

test "a jump or an outage within a stop's area isn't added to the next trip" {
  resumed = each(201, 2001)
  track = parked(0, 200, 0) + parked(resumed, 2400, 300) + going(2401, 2420, 330, 30)
  summary = summarize(track, Settings { stop_radius: 400 })
  expect summary.distance == 600 and summary.stops.size == 1
}

test "small moves across outages end a stop once they add up" {
  expect summarize(List.filled_by(10, i => fix(1000 * i, 15 * i))).stops.size > 1
}

test "an outage is unknown time, even if it's shorter than max_gap" {
  track = going(0, 10, 0, 30) + parked(1000, 1005, 300)
  expect times(summarize(track, Settings { max_gap: 1h })) == [10s, 5s, 990s]
}

test "turning up elsewhere after an outage starts a new trip, and the way there isn't counted" {
  expect distance_of(going(0, 10, 0, 30) + going(910, 920, 9000, 30)) == 9300

  summary = summarize(going(0, 10, 0, 30) + going(911, 921, 9000, 30))
  expect summary.trips.map(trip => (trip.start, trip.end, trip.distance))
    == [(at(0), at(10), 300), (at(911), at(921), 300)]
  expect times(summary) == [20s, 0s, 901s] and summary.stops.is_empty()
}

test "an outage ends a stop if the object turns up where a fix was held back" {
  summary = summarize(parked(0, 200, 0) + [fix(201, 60)] + parked(5000, 5200, 60))
  expect summary.stops.map(stop => (stop.start, stop.end))
    == [(at(0), at(200)), (at(5000), at(5200))]
  expect summary.distance == 0
}

test "a parked object that's carried off during an outage has two stops and no trip" {
  summary = summarize(parked(0, 200, 0) + parked(5000, 5200, 9000))
  expect summary.stops.size == 2 and summary.trips.is_empty() and summary.distance == 0
  expect times(summary) == [0s, 400s, 4800s]
}

test "with no signals, a tracker that sleeps loses every drive of three fixes" {
  var track = parked(0, 300, 0, interval: 60)
  for i in 0..10 {
    start = 3600 * (i + 1)
    track += going(start, start + 120, 2700 * i + 900, 15, interval: 60)
  }

  summary = summarize(track)
  expect summary.distance == 0 and summary.ignored_fixes == 0
}

// From here on, the tracks are drawn at random.

test "a tracker that falls asleep on arriving has a stop, if its fixes are honest" (seed: u64) {
  var rng = random.new(seed)
  accuracy = rng.between(1, 50)
  error = rng.between(0, accuracy)
  arrival = rng.between(5, 10)
  last = arrival + rng.between(0, 3)

  // It wakes with the error on the other side.
  track = List.filled_by(last + 2, i => {
    x = 300 * min(i, arrival) + if i > last { error } else { -error }
    fix(if i > last { 4000 } else { 10 * i }, x, accuracy: Meters(accuracy))
  })

  expect stop_times(summarize(track)) == [(at(10 * arrival), at(4000))]
}
