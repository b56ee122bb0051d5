import ./tests/summaries { distance_of, times }
import ./src/samples { at, fix, going, parked }

expect summarize([]) == Summary {}
expect summarize([fix(0, 7)]) == Summary {}

test "fixes inside the noise radius add no distance" {
  expect distance_of([fix(0, 0), fix(1, 20), fix(2, -20), fix(3, 12, 16)]) == 0
}

test "small steps are counted once they add up to more than the noise" {
  // The first anchor past the starting area is at 40 m, and the rest are 21 m apart.
  expect distance_of(going(0, 102, 0, 1)) == 82
  expect distance_of(going(0, 103, 0, 1)) == 103
}

test "a zigzag is the sum of its legs" {
  expect distance_of(List.filled_by(50, i => fix(i, 30 * i, i % 2 * 40))) == 49 * 50
}

test "a jump adds no distance, whether or not it lasts" {
  expect distance_of([fix(0, 0), fix(1, 30), fix(2, 5000), fix(3, 90), fix(4, 120)]) == 120

  drive = List.filled_by(20, i => fix(i, 30 * i + if i < 10 { 0 } else { 5000 }))
  expect distance_of(drive) == 9 * 30 + 6 * 30
}

test "a jump adds no distance if each message comes twice, or one has a wrong clock" {
  expect distance_of((parked(0, 9, 0) + parked(10, 200, 120)).flat_map(next => [next, next])) == 0
  expect distance_of(parked(0, 9, 0) + [fix(3600, 9_000_000)] + parked(10, 200, 5000)) == 0
}

test "a wild fix in the middle of a jump doesn't turn it into mileage" {
  track = parked(0, 200, 0) + parked(201, 203, 300) + [fix(204, 9000)] + parked(205, 400, 300)
  expect distance_of(track) == 0
}

test "jumps that go on disagreeing add no distance" {
  wild = List.filled_by(100, i => fix(201 + i, if i % 2 == 0 { 5000 } else { -5000 }))
  expect distance_of(parked(0, 200, 0) + wild + parked(301, 600, 0)) == 0
}

test "a late fix among jumps that disagree doesn't turn them into mileage" {
  wild = List.filled_by(100, i => fix(201 + i, if i % 2 == 0 { 5000 } else { -5000 }))
  expect distance_of(parked(0, 200, 0) + wild + [fix(202, 9000)] + parked(301, 400, 5000)) == 0
}

test "an impossible speed isn't mileage, however often the fixes come" {
  // It goes at 200 m/s, with ten fixes a second.
  track = List.filled_by(600, i => Fix { ..fix(0, 20 * i), time: at(0) + i * 100ms })
  expect distance_of(track) == 0
}

test "a drive between two stops is one trip" {
  summary = summarize(parked(0, 300, 0) + going(301, 399, 30, 30) + parked(400, 600, 3000))
  depot = Point { x: 0, y: 0 }
  shop = Point { x: 3000, y: 0 }
  expect summary.trips == [
    Trip {
      start: at(300),
      end: at(400),
      moving: 100s,
      unknown: 0s,
      from: depot,
      to: shop,
      distance: 3000,
      climb: 0,
      descent: 0,
    },
  ]
  expect summary.stops == [
    Stop { start: at(0), end: at(300), stopped: 300s, unknown: 0s, place: depot },
    Stop { start: at(400), end: at(600), stopped: 200s, unknown: 0s, place: shop },
  ]
  expect summary.elapsed == 600s and times(summary) == [100s, 500s, 0s]
}

test "a halt is moving time until it has lasted for the stop time" {
  var odometer = Odometer()
  for next in going(0, 9, 0, 30) + parked(10, 129, 300) { _ = odometer.add(next) }
  expect not odometer.is_stopped() and times(odometer.summary()) == [129s, 0s, 0s]

  _ = odometer.add(fix(130, 300))
  expect odometer.is_stopped() and times(odometer.summary()) == [10s, 120s, 0s]
}

test "a trip ends at a stop even if its fixes flip between the edges of their accuracy" {
  // Indoors, a receiver may give one access point's place for a while, and then another's.
  night = List.filled_by(3600, i => fix(10 + i, if i / 30 % 2 == 0 { 320 } else { 280 }, 0, 20))
  summary = summarize(going(0, 9, 0, 30) + night)
  expect times(summary) == [10s, 3599s, 0s] and summary.stops.map(stop => stop.place.x) == [300]
}

test "noise around a stop is no trip, even if the anchor was left on the way in" {
  // The cart stands at 360 m, and the anchor at 290 m. The noise radius is 80 m.
  drive = going(0, 15, -10, 20, interval: 5)
  track = drive + parked(20, 3600, 340) + parked(3601, 4000, 380)
  summary = summarize(track.map(next => Fix { ..next, accuracy: 20 }))
  expect summary.distance == 300 and summary.trips.size == 1 and summary.stops.size == 1
}

test "a short wait at the start is unknown until it turns into a trip or a stop" {
  expect times(summarize(parked(0, 60, 0))) == [0s, 0s, 60s]
  expect times(summarize(parked(0, 60, 0) + going(61, 70, 30, 30))) == [70s, 0s, 0s]
  expect times(summarize(parked(0, 120, 0))) == [0s, 120s, 0s]
}

test "outliers at a possible speed don't move a parked object" {
  summary = summarize(parked(0, 9, 0) + parked(10, 11, 60) + parked(12, 200, 0))
  expect summary.distance == 0 and summary.trips.is_empty() and summary.stops.size == 1
}

test "fixes that may be a departure aren't part of the stop" {
  summary = summarize(parked(0, 200, 0) + going(201, 202, 30, 30))
  expect summary.stops.map(stop => stop.end) == [at(200)] and times(summary) == [0s, 200s, 2s]
}

test "the fixes that confirm a departure keep their corners" {
  track = [fix(0, 0), fix(10, 100), fix(20, 100, 100), fix(30, 0, 100)]
  expect distance_of(track[..3]) == 0 and distance_of(track) == 300
  expect summarize(track[..2], Settings { departure_fixes: 1 }).distance == 100
}

test "a stop among the fixes that confirm a departure is a stop like any other" {
  // The fixes at 300 m are two minutes apart.
  track = parked(0, 200, 0) + [fix(210, 300), fix(330, 300)] + parked(340, 600, 600)
  summary = summarize(track, Settings { departure_fixes: each(1, 3, 200) })
  expect summary.stops.map(stop => stop.place.x) == [0, 300, 600]
  expect summary.trips.map(trip => trip.distance) == [300, 300]
}

test "pacing about in a small area is a stop" {
  summary = summarize(List.filled_by(600, i => fix(i, i % 2 * 8, accuracy: 0.1)))
  expect summary.distance == 0 and summary.stops.map(stop => stop.place.x) == [4]
}

test "passing a place again can be a stop, if fixes are far apart" {
  summary = summarize(List.filled_by(11, i => fix(60 * i, 900 * min(i, 10 - i))))
  expect summary.trips.map(trip => trip.distance) == [5400, 3600]
  expect summary.stops.map(stop => (stop.start, stop.end, stop.place.x))
    == [(at(240), at(360), 3600)]
}

test "a vague first fix doesn't hide a short trip" {
  track = [fix(0, 10, accuracy: 50)] + parked(1, 200, 0) + going(201, 203, 30, 30)
  expect distance_of(track) == 90
}

test "at rest, only a fix that's more than twice as good replaces the anchor" {
  var odometer = Odometer()
  for next in [fix(0, 0), fix(1, 3, accuracy: 2.5)] { _ = odometer.add(next) }
  expect odometer.anchor() == fix(0, 0)

  better = fix(2, 3, accuracy: 2.499)
  _ = odometer.add(better)
  expect odometer.anchor() == better and odometer.distance() == 0
}

test "a trip is measured from the anchor, and not from the center of the stop" {
  summary = summarize([fix(0, 10)] + parked(1, 199, 0) + going(200, 202, 40, 30))
  expect summary.stops.map(stop => stop.place.x) == [0.05]
  expect summary.trips.map(trip => (trip.from.x, trip.to.x, trip.distance)) == [(10, 100, 90)]
}

test "a tunnel's time is unknown, and its length is a straight line" {
  expect times(summarize(going(0, 10, 0, 30) + going(130, 140, 3900, 30))) == [140s, 0s, 0s]

  summary = summarize(going(0, 10, 0, 30) + going(131, 141, 3930, 30))
  expect times(summary) == [20s, 0s, 121s] and summary.distance == 4230 and summary.trips.size == 1
}

test "wild fixes on the way into a tunnel don't lose its length" {
  track = going(0, 10, 0, 30) + [fix(11, 0, 900), fix(12, 0, -900)] + going(130, 140, 3900, 30)
  expect distance_of(track) == 4200
}

test "a wild fix at each end of a tunnel doesn't lose its length" {
  track = going(0, 99, 0, 30) + [fix(100, 90_000), fix(160, -90_000)] + going(161, 200, 4830, 30)
  summary = summarize(track)
  expect summary.distance == 6000 and times(summary) == [200s, 0s, 0s]
  expect summary.ignored_fixes == 2
}

test "a wild fix that comes late doesn't lose a tunnel's length" {
  wild = [fix(130, 0, 50_000), fix(190, 0, -50_000), fix(95, 0, 70_000)]
  summary = summarize(going(0, 60, 0, 30) + wild + going(191, 250, 5730, 30))
  expect summary.distance == 7500 and summary.ignored_fixes == 3
}

test "one wild fix that points down a tunnel loses its length" {
  (entry, exit) = (going(0, 60, 0, 30), going(121, 180, 3630, 30))
  summary = summarize(entry + [fix(61, 3000)] + exit)
  expect summary.distance == 3510 and summary.ignored_fixes == 3
  expect distance_of(entry + exit) == 5400
}

test "a million jumps in a row take only seconds, in any order" {
  set_time_limit(120s)

  // The strides give their dates in order, in reverse, and scattered.
  stride = each(1, 999_999, 618_033)
  var odometer = Odometer()
  for next in [fix(0, 0), fix(1, 900), fix(2, -900)] { _ = odometer.add(next) }
  for i in 0..1_000_000 {
    // None can be reached from the one before.
    _ = odometer.add(
      fix(1 + i * stride % 1_000_000, if i % 2 == 0 { 100_000_000 } else { -100_000_000 })
    )
  }

  // No silence is over a second, though time alone would bring these within reach.
  for i in 0..100_000 { _ = odometer.add(fix(1_000_000 - i, 91)) }
  expect odometer.summary().ignored_fixes == 1_100_002
    and odometer.add(fix(1_000_001, 0)) == :accepted
}

test "a relocation ends a stop without making a trip" {
  summary = summarize(parked(0, 200, 0) + parked(201, 400, 5000))
  expect summary.stops.map(stop => (stop.start, stop.end, stop.place.x))
    == [(at(0), at(200), 0), (at(204), at(400), 5000)]
  expect summary.trips.is_empty() and summary.distance == 0
  expect times(summary) == [0s, 396s, 4s] and summary.ignored_fixes == 3
}

test "a trip goes on through a relocation" {
  summary = summarize(going(0, 9, 0, 30) + going(10, 19, 5300, 30))
  expect summary.trips.map(trip => (trip.moving, trip.unknown)) == [(15s, 4s)]
}

test "a tracker that sleeps in one place has one stop, whose unwatched time is unknown" {
  summary = summarize(going(0, 10, 0, 30) + parked(30_000, 30_005, 300))
  expect summary.trips.map(trip => (trip.end, trip.distance)) == [(at(10), 300)]
  expect summary.stops.map(stop => (stop.start, stop.end, stop.stopped, stop.unknown))
    == [(at(10), at(30_005), 5s, 29_990s)]
}

test "a tracker may fall asleep at any point of the search for a stop" {
  // A new area takes over at every third fix of a drive.
  last = each(9, 10, 11)
  summary = summarize(going(0, last, 0, 30) + parked(1000, 1005, 30 * last))
  expect summary.stops.map(stop => (stop.start, stop.end)) == [(at(last), at(1005))]
}

test "a stop goes on through an outage if a vague fix could still be of its spot" {
  // The last fix is 38 m from the stop, whose area reaches 35 m. The two accuracies make 40 m.
  drive = going(0, 90, 0, 30, interval: 10)
  track = drive + [fix(100, 2981), fix(110, 2981), fix(120, 2981), fix(4000, 3019)]
  summary = summarize(track.map(next => Fix { ..next, accuracy: 20 }))
  expect summary.trips.map(trip => trip.distance) == [2981]
  expect summary.stops.map(stop => (stop.start, stop.end, stop.stopped, stop.unknown))
    == [(at(100), at(4000), 20s, 3880s)]
}

test "a step across an outage isn't distance, even within one area" {
  // The last step is beyond the noise radius of 12 m, and inside the area's 16 m.
  summary = summarize(going(0, 10, 0, 30) + [fix(1000, 314, accuracy: 1)])
  expect summary.distance == 300 and summary.stops.size == 1
}

test "a jump or an outage within a stop's area isn't added to the next trip" {
  resumed = each(201, 2001)
  track = parked(0, 200, 0) + parked(resumed, 2400, 300) + going(2401, 2420, 330, 30)
  summary = summarize(track, Settings { stop_radius: 400 })
  expect summary.distance == 600 and summary.stops.size == 1
}

test "small moves across outages end a stop once they add up" {
  expect summarize(List.filled_by(10, i => fix(1000 * i, 15 * i))).stops.size > 1
}

test "an outage is unknown time, even if it's shorter than max_gap" {
  track = going(0, 10, 0, 30) + parked(1000, 1005, 300)
  expect times(summarize(track, Settings { max_gap: 1h })) == [10s, 5s, 990s]
}

test "turning up elsewhere after an outage starts a new trip, and the way there isn't counted" {
  expect distance_of(going(0, 10, 0, 30) + going(910, 920, 9000, 30)) == 9300

  summary = summarize(going(0, 10, 0, 30) + going(911, 921, 9000, 30))
  expect summary.trips.map(trip => (trip.start, trip.end, trip.distance))
    == [(at(0), at(10), 300), (at(911), at(921), 300)]
  expect times(summary) == [20s, 0s, 901s] and summary.stops.is_empty()
}

test "an outage ends a stop if the object turns up where a stray was" {
  summary = summarize(parked(0, 200, 0) + [fix(201, 60)] + parked(5000, 5200, 60))
  expect summary.stops.map(stop => (stop.start, stop.end))
    == [(at(0), at(200)), (at(5000), at(5200))]
  expect summary.distance == 0
}

test "a parked object that's carried off during an outage has two stops and no trip" {
  summary = summarize(parked(0, 200, 0) + parked(5000, 5200, 9000))
  expect summary.stops.size == 2 and summary.trips.is_empty() and summary.distance == 0
  expect times(summary) == [0s, 400s, 4800s]
}

fn stop_times(summary: Summary) -> List<(Moment, Moment)> {
  summary.stops.map(stop => (stop.start, stop.end))
}

fn misdated(track: [Fix], index: Int, second: Int) -> List<Fix> {
  var changed = copy track
  changed[index].time = at(second)
  changed
}

test "a fix that's dated a day ahead is withdrawn" {
  var odometer = Odometer()
  outcomes = misdated(going(0, 200, 0, 30), 100, 86_500).map(next => odometer.add(next))
  expect outcomes[100..106]
    == [:accepted, :out_of_order, :out_of_order, :out_of_order, :relocated, :accepted]

  summary = odometer.summary()
  expect summary.distance == 5850 and summary.trips.size == 1 and summary.stops.is_empty()
  expect summary.elapsed == 200s and times(summary) == [195s, 0s, 5s]
  expect summary.ignored_fixes == 4
}

test "if the first fix is withdrawn, the track starts at the relocation" {
  summary = summarize(misdated(going(0, 100, 0, 30), 0, 86_400))
  expect summary.trips.map(trip => trip.start) == [at(4)] and summary.distance == 2880
  expect summary.elapsed == 96s and summary.moving == 96s and summary.ignored_fixes == 4
}

test "a date that's only a little ahead is believed, and so are two wrong ones in a row" {
  drive = going(0, 200, 0, 30)
  expect distance_of(misdated(drive, 100, 1001)) == 2970
  expect distance_of(misdated(drive, 100, 1005)) == 5850
  expect distance_of(misdated(misdated(drive, 100, 86_500), 101, 86_501)) == 2970
}

test "two misdated fixes needn't be next to each other to lose the rest of a drive" {
  drive = going(0, 3600, 0, 15, interval: 60)
  summary = summarize(misdated(misdated(drive, 11, 660 + 86_400), 15, 900 + 86_400))
  expect summary.distance == 9000 and summary.ignored_fixes == 48
}

test "a stop goes on through a withdrawn fix, wherever that was" {
  summary = summarize(parked(0, 200, 0) + [fix(86_400, each(0, 9000))] + parked(202, 400, 0))
  expect stop_times(summary) == [(at(0), at(400))] and times(summary) == [0s, 395s, 5s]
}

test "a withdrawn fix may be one that confirmed a jump" {
  summary = summarize(misdated(parked(0, 200, 0) + parked(201, 400, 5000), 204, 86_400))
  expect stop_times(summary) == [(at(0), at(200)), (at(208), at(400))]
  expect summary.distance == 0 and summary.ignored_fixes == 7
}

test "a tracker that often sleeps isn't slowed by being ready to withdraw a fix" {
  // If each outage copied the stops so far, this would run out of time.
  track = List.filled_by(200_000, i => fix(1000 * i, i / 2 * 100))
  expect summarize(track).stops.size == 100_000
}

test "a track that starts at a relocation doesn't start with an outlier" {
  expect distance_of([fix(86_400, 0)] + parked(1, 4, 0) + parked(5, 9, 60)) == 60
}

test "three late fixes withdraw nothing" {
  summary = summarize(parked(0, 300, 0) + [5000, 301, 302, 303, 5001].map(second => fix(second, 0)))
  expect stop_times(summary) == [(at(0), at(5001))] and summary.ignored_fixes == 3
}

test "a first fix that's far off is no trip" {
  summary = summarize([fix(0, 3000)] + parked(60, 3600, 0, interval: 60))
  expect summary.distance == 0 and summary.trips.is_empty() and summary.ignored_fixes == 0
  expect stop_times(summary) == [(at(60), at(3600))] and times(summary) == [0s, 3540s, 60s]
}

test "an outlier that ends an outage is no trip, and the stop before it stays ended" {
  summary = summarize(parked(0, 599, 0) + [fix(4000, 80)] + parked(4001, 4600, 0))
  expect summary.distance == 0 and summary.trips.is_empty()
  expect stop_times(summary) == [(at(0), at(599)), (at(4001), at(4600))]
  expect times(summary) == [0s, 1198s, 3402s]
}

test "a first fix is an outlier only if the next all stay inside the noise radius of the second" {
  expect distance_of([fix(0, 0), fix(1, 60), fix(2, 80), fix(3, 40)]) == 0
  expect distance_of([fix(0, 0), fix(1, 60), fix(2, 81), fix(3, 60)]) == 102
  expect distance_of([fix(0, 0), fix(1, 60), fix(2, 60), fix(3, 81)]) == 81
}

test "a first fix is no outlier once another has agreed with it" {
  expect distance_of(parked(0, 1, 0) + parked(2, 9, 60)) == 60
  expect distance_of([fix(0, 0), fix(1, 60), fix(2, 0)] + parked(3, 9, 60)) == 60
}

test "a fix that confirmed a relocation is no outlier, even after an outage" {
  second = each(204, 2000)
  track = parked(0, 200, 0) + parked(201, 203, 500_000) + [fix(second, 500_000)]
  expect distance_of(track + parked(second + 1, second + 9, 500_060)) == 60
}

test "departure_fixes says how many fixes show an outlier, and one never does" {
  track = [fix(0, 0), fix(1, 60), fix(2, 60), fix(3, 90)]
  expect summarize(track[..2], Settings { departure_fixes: 1 }).distance == 60
  expect summarize(track[..3], Settings { departure_fixes: 2 }).distance == 0
  expect summarize(track, Settings { departure_fixes: 3 }).distance == 90
}

test "a trip after an outlier starts from the next fix" {
  summary = summarize([fix(0, -60)] + parked(1, 3, 0) + going(4, 13, 30, 30))
  expect summary.trips.map(trip => (trip.start, trip.from.x, trip.distance)) == [(at(1), 0, 300)]
}

test "a real first step is lost if the object halts right after it" {
  track = [fix(0, 0), fix(10, 300), fix(20, 300), fix(30, 300)] + going(31, 40, 330, 30)
  splits = summarize(track, Settings { split_every: 150 }).splits
  expect splits.map(split => (split.distance, split.elapsed)) == [(150, 35s), (300, 40s)]
}

test "an outage after an outlier starts measuring over by itself" {
  summary = summarize([fix(0, 60), fix(1, 0)] + parked(2000, 2200, 0))
  expect summary.distance == 0 and stop_times(summary) == [(at(2000), at(2200))]
}
