import ./tests/summaries { distance_of, times }
import ./src/samples { at, fix, going, parked }

expect summarize([]) == Summary {}
expect summarize([fix(0, 7)]) == Summary {}

test "fixes inside the noise radius add no distance" {
  expect distance_of([fix(0, 0), fix(1, 20), fix(2, -20), fix(3, 12, 16)]) == 0
}

test "small steps are counted once they add up to more than the noise" {
  // The first anchor past the starting area is at 40 m, and the rest are 21 m apart.
  expect distance_of(going(0, 102, 0, 1)) == 82
  expect distance_of(going(0, 103, 0, 1)) == 103
}

test "a zigzag is the sum of its legs" {
  expect distance_of(List.filled_by(50, i => fix(i, 30 * i, i % 2 * 40))) == 49 * 50
}

test "a drive between two stops is one trip" {
  summary = summarize(parked(0, 300, 0) + going(301, 399, 30, 30) + parked(400, 600, 3000))
  depot = Point { x: 0, y: 0 }
  shop = Point { x: 3000, y: 0 }
  expect summary.trips == [
    Trip {
      start: at(300),
      end: at(400),
      moving: 100s,
      unknown: 0s,
      from: depot,
      to: shop,
      distance: 3000,
      climb: 0,
      descent: 0,
    },
  ]
  expect summary.stops == [
    Stop { start: at(0), end: at(300), stopped: 300s, unknown: 0s, place: depot },
    Stop { start: at(400), end: at(600), stopped: 200s, unknown: 0s, place: shop },
  ]
  expect summary.elapsed == 600s and times(summary) == [100s, 500s, 0s]
}

test "a halt is moving time until it has lasted for the stop time" {
  var odometer = Odometer()
  for next in going(0, 9, 0, 30) + parked(10, 129, 300) { _ = odometer.add(next) }
  expect not odometer.is_stopped() and times(odometer.summary()) == [129s, 0s, 0s]

  _ = odometer.add(fix(130, 300))
  expect odometer.is_stopped() and times(odometer.summary()) == [10s, 120s, 0s]
}

test "a trip ends at a stop even if its fixes flip between the edges of their accuracy" {
  // Indoors, a receiver may give one access point's place for a while, and then another's.
  night = List.filled_by(3600, i => fix(10 + i, if i / 30 % 2 == 0 { 320 } else { 280 }, 0, 20))
  summary = summarize(going(0, 9, 0, 30) + night)
  expect times(summary) == [10s, 3599s, 0s] and summary.stops.map(stop => stop.place.x) == [300]
}

test "noise around a stop is no trip, even if the anchor was left on the way in" {
  // The cart stands at 360 m, and the anchor at 290 m. The noise radius is 80 m.
  drive = going(0, 15, -10, 20, interval: 5)
  track = drive + parked(20, 3600, 340) + parked(3601, 4000, 380)
  summary = summarize(track.map(next => Fix { ..next, accuracy: 20 }))
  expect summary.distance == 300 and summary.trips.size == 1 and summary.stops.size == 1
}

test "a short wait at the start is unknown until it turns into a trip or a stop" {
  expect times(summarize(parked(0, 60, 0))) == [0s, 0s, 60s]
  expect times(summarize(parked(0, 60, 0) + going(61, 70, 30, 30))) == [70s, 0s, 0s]
  expect times(summarize(parked(0, 120, 0))) == [0s, 120s, 0s]
}

test "fixes that may be a departure aren't part of the stop" {
  summary = summarize(parked(0, 200, 0) + going(201, 202, 30, 30))
  expect summary.stops.map(stop => stop.end) == [at(200)] and times(summary) == [0s, 200s, 2s]
}

test "the fixes that confirm a departure keep their corners" {
  track = [fix(0, 0), fix(10, 100), fix(20, 100, 100), fix(30, 0, 100)]
  expect distance_of(track[..3]) == 0 and distance_of(track) == 300
  expect summarize(track[..2], Settings { departure_fixes: 1 }).distance == 100
}

test "a stop among the fixes that confirm a departure is a stop like any other" {
  // The fixes at 300 m are two minutes apart.
  track = parked(0, 200, 0) + [fix(210, 300), fix(330, 300)] + parked(340, 600, 600)
  summary = summarize(track, Settings { departure_fixes: each(1, 3, 200) })
  expect summary.stops.map(stop => stop.place.x) == [0, 300, 600]
  expect summary.trips.map(trip => trip.distance) == [300, 300]
}

test "pacing about in a small area is a stop" {
  summary = summarize(List.filled_by(600, i => fix(i, i % 2 * 8, accuracy: 0.1)))
  expect summary.distance == 0 and summary.stops.map(stop => stop.place.x) == [4]
}

test "passing a place again can be a stop, if fixes are far apart" {
  summary = summarize(List.filled_by(11, i => fix(60 * i, 900 * min(i, 10 - i))))
  expect summary.trips.map(trip => trip.distance) == [5400, 3600]
  expect summary.stops.map(stop => (stop.start, stop.end, stop.place.x))
    == [(at(240), at(360), 3600)]
}

test "a vague first fix doesn't hide a short trip" {
  track = [fix(0, 10, accuracy: 50)] + parked(1, 200, 0) + going(201, 203, 30, 30)
  expect distance_of(track) == 90
}

test "at rest, only a fix that's more than twice as good replaces the anchor" {
  var odometer = Odometer()
  for next in [fix(0, 0), fix(1, 3, accuracy: 2.5)] { _ = odometer.add(next) }
  expect odometer.anchor() == fix(0, 0)

  better = fix(2, 3, accuracy: 2.499)
  _ = odometer.add(better)
  expect odometer.anchor() == better and odometer.distance() == 0
}

test "a trip is measured from the anchor, and not from the center of the stop" {
  summary = summarize([fix(0, 10)] + parked(1, 199, 0) + going(200, 202, 40, 30))
  expect summary.stops.map(stop => stop.place.x) == [0.05]
  expect summary.trips.map(trip => (trip.from.x, trip.to.x, trip.distance)) == [(10, 100, 90)]
}

test "a tunnel's time is unknown, and its length is a straight line" {
  expect times(summarize(going(0, 10, 0, 30) + going(130, 140, 3900, 30))) == [140s, 0s, 0s]

  summary = summarize(going(0, 10, 0, 30) + going(131, 141, 3930, 30))
  expect times(summary) == [20s, 0s, 121s] and summary.distance == 4230 and summary.trips.size == 1
}

test "a tracker that sleeps in one place has one stop, whose unwatched time is unknown" {
  summary = summarize(going(0, 10, 0, 30) + parked(30_000, 30_005, 300))
  expect summary.trips.map(trip => (trip.end, trip.distance)) == [(at(10), 300)]
  expect summary.stops.map(stop => (stop.start, stop.end, stop.stopped, stop.unknown))
    == [(at(10), at(30_005), 5s, 29_990s)]
}

test "a tracker may fall asleep at any point of the search for a stop" {
  // A new area takes over at every third fix of a drive.
  last = each(9, 10, 11)
  summary = summarize(going(0, last, 0, 30) + parked(1000, 1005, 30 * last))
  expect summary.stops.map(stop => (stop.start, stop.end)) == [(at(last), at(1005))]
}

test "a stop goes on through an outage if a vague fix could still be of its spot" {
  // The last fix is 38 m from the stop, whose area reaches 35 m. The two accuracies make 40 m.
  drive = going(0, 90, 0, 30, interval: 10)
  track = drive + [fix(100, 2981), fix(110, 2981), fix(120, 2981), fix(4000, 3019)]
  summary = summarize(track.map(next => Fix { ..next, accuracy: 20 }))
  expect summary.trips.map(trip => trip.distance) == [2981]
  expect summary.stops.map(stop => (stop.start, stop.end, stop.stopped, stop.unknown))
    == [(at(100), at(4000), 20s, 3880s)]
}

test "a step across an outage isn't distance, even within one area" {
  // The last step is beyond the noise radius of 12 m, and inside the area's 16 m.
  summary = summarize(going(0, 10, 0, 30) + [fix(1000, 314, accuracy: 1)])
  expect summary.distance == 300 and summary.stops.size == 1
}

test "a jump or an outage within a stop's area isn't added to the next trip" {
  resumed = each(201, 2001)
  track = parked(0, 200, 0) + parked(resumed, 2400, 300) + going(2401, 2420, 330, 30)
  summary = summarize(track, Settings { stop_radius: 400 })
  expect summary.distance == 600 and summary.stops.size == 1
}

test "small moves across outages end a stop once they add up" {
  expect summarize(List.filled_by(10, i => fix(1000 * i, 15 * i))).stops.size > 1
}

test "an outage is unknown time, even if it's shorter than max_gap" {
  track = going(0, 10, 0, 30) + parked(1000, 1005, 300)
  expect times(summarize(track, Settings { max_gap: 1h })) == [10s, 5s, 990s]
}

test "turning up elsewhere after an outage starts a new trip, and the way there isn't counted" {
  expect distance_of(going(0, 10, 0, 30) + going(910, 920, 9000, 30)) == 9300

  summary = summarize(going(0, 10, 0, 30) + going(911, 921, 9000, 30))
  expect summary.trips.map(trip => (trip.start, trip.end, trip.distance))
    == [(at(0), at(10), 300), (at(911), at(921), 300)]
  expect times(summary) == [20s, 0s, 901s] and summary.stops.is_empty()
}

test "an outage ends a stop if the object turns up where a stray was" {
  summary = summarize(parked(0, 200, 0) + [fix(201, 60)] + parked(5000, 5200, 60))
  expect summary.stops.map(stop => (stop.start, stop.end))
    == [(at(0), at(200)), (at(5000), at(5200))]
  expect summary.distance == 0
}

test "a parked object that's carried off during an outage has two stops and no trip" {
  summary = summarize(parked(0, 200, 0) + parked(5000, 5200, 9000))
  expect summary.stops.size == 2 and summary.trips.is_empty() and summary.distance == 0
  expect times(summary) == [0s, 400s, 4800s]
}
