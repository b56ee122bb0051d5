// Examples of tracks with ignition signals.

import odometer { Fix, Meters, Odometer, Settings, Summary, summarize, summarize_events }
import ./support/summaries { stops, times, times_off, trips }
import ../src/samples {
  at, at_height, fast_drive, fix, fixes, going, off, off_signal, on, on_signal, parked,
}

fn after_the_drive() -> Odometer {
  var meter = Odometer()
  for next in going(0, 100, 0, 30) { _ = meter.add(next) }
  meter
}

test "off is a stop at once" {
  var meter = after_the_drive()
  expect meter.add_signal(off_signal(105)) == :accepted and meter.is_stopped()
  expect trips(meter.summary()) == [(0, 105, 3000)] and stops(meter.summary()) == [(105, 105, 3000)]
}

test "a stop goes on if the ignition goes off again before a departure" {
  wait = off(105) + on(135) + fixes(parked(136, 200, 3000)) + off(200) + on(260)
  summary = summarize_events(fast_drive() + wait + fixes(going(261, 270, 3030, 30)))
  expect trips(summary) == [(0, 105, 3000), (260, 270, 300)]
  expect stops(summary) == [(105, 260, 3000)] and times(summary) == [115s, 155s, 0s]
  expect times_off(summary) == (90s, [90s])
}

test "a track may begin off, and then outliers are no trips" {
  track = List.filled_by(3601, i => fix(10 + i, if (10 + i) % 600 is 300..=302 { 45 } else { 0 }))
  expect summarize(track).distance == 540 and summarize(track).trips.size == 6

  summary = summarize_events(off(0) + fixes(track))
  expect summary.distance == 0 and summary.trips.is_empty() and stops(summary) == [(10, 3610, 0)]
  expect summary.elapsed == 3600s and times(summary) == [0s, 3600s, 0s]
  expect times_off(summary) == (3600s, [3600s])
}

test "repeated and late signals are ignored, and so is a fix from before one" {
  var meter = after_the_drive()
  expect [on_signal(100), off_signal(99), off_signal(300), off_signal(310)].map(
    signal => meter.add_signal(signal)
  ) == [:repeated, :out_of_order, :accepted, :repeated]
  expect meter.add(fix(299, 3000)) == :out_of_order
  expect meter.add_signal(on_signal(299)) == :out_of_order
  expect meter.add_signal(on_signal(400)) == :accepted

  summary = meter.summary()
  expect trips(summary) == [(0, 300, 3000)] and stops(summary) == [(300, 400, 3000)]
  expect (summary.trips[0].moving, summary.trips[0].unknown) == (100s, 200s)
  expect summary.elapsed == 400s and times(summary) == [100s, 100s, 200s]
  expect times_off(summary) == (100s, [100s]) and summary.ignored_fixes == 1
}

test "a signal stays ignored when the fix that it was late for is withdrawn" {
  var meter = after_the_drive()
  _ = meter.add_signal(off_signal(100))
  expect meter.add(fix(86_500, 3000)) == :accepted
  expect meter.add_signal(on_signal(101)) == :out_of_order
  expect parked(102, 105, 3000).map(next => meter.add(next)).find(:relocated) == 3
  expect meter.add_signal(on_signal(110)) == :accepted

  summary = meter.summary()
  expect stops(summary) == [(100, 110, 3000)] and times(summary) == [100s, 10s, 0s]
  expect times_off(summary) == (10s, [10s])
  expect summary.elapsed == 110s and summary.ignored_fixes == 4
}

test "signals before the first fix only set the state" {
  expect summarize_events(off(0) + on(50) + off(60)) == Summary {}
  expect summarize_events(off(-50) + on(-10) + fast_drive()) == summarize_events(fast_drive())
}

test "a track whose first fix is withdrawn still begins off" {
  summary = summarize_events(off(0) + fixes([fix(86_400, 0)] + going(1, 10, 0, 30)))
  expect stops(summary) == [(4, 10, 90)] and summary.trips.is_empty()
}

test "a fix and a signal may share a time, in either order" {
  track = fixes(going(0, 99, 0, 30)) + off(100) + fixes([fix(100, 2980)])
  summary = summarize_events(track + on(200) + fixes([fix(200, 2990)]) + off(200))
  expect trips(summary) == [(0, 100, 2970)] and stops(summary) == [(100, 200, 2980)]
  expect summary.ignored_fixes == 0
}

test "a stop is placed at the latest fix, and the next trip is measured from the anchor" {
  track = fast_drive()
    + fixes([fix(101, 3015)])
    + off(101)
    + on(5000)
    + fixes(going(5001, 5003, 3045, 30))
  summary = summarize_events(track)
  expect stops(summary) == [(101, 5000, 3015)]
  expect trips(summary) == [(0, 101, 3000), (5000, 5003, 105)]
}

test "a halt before off is the trip's, unless it was already a stop" {
  expect stops(summarize_events(fast_drive() + fixes(parked(101, 219, 3000)) + off(230)))
    == [(230, 230, 3000)]
  expect stops(summarize_events(fast_drive() + fixes(parked(101, 220, 3000)) + off(230)))
    == [(100, 230, 3000)]
}

test "off makes a stop of a wait, and drops the fixes that dispute a first fix" {
  track = each(fixes(parked(0, 9, 0)), fixes([fix(0, 0)] + parked(10, 11, 30))) + off(12) + on(20)
  summary = summarize_events(track + fixes([fix(21, 0), fix(22, 60)]))
  expect stops(summary) == [(0, 21, 0)] and times(summary) == [0s, 21s, 1s]
}

test "with the ignition on, a signal ends or starts a wait as a fix does" {
  expect times(summarize_events(fast_drive() + off(220))) == [220s, 0s, 0s]
  expect times(summarize_events(fast_drive() + off(221))) == [100s, 0s, 121s]
  expect times(summarize_events(fast_drive() + off(1001), Settings { max_gap: 1h }))
    == [100s, 0s, 901s]

  night = fast_drive() + off(100) + on(4000)
  expect times(summarize_events(night + fixes([fix(4120, 3000)]))) == [100s, 4020s, 0s]
  expect times(summarize_events(night + fixes([fix(4121, 3000)]))) == [100s, 3900s, 121s]
  expect times(summarize_events(night + off(4121))) == [100s, 3900s, 121s]
}

test "an outage after on ends the stop at that signal, if the object turns up elsewhere" {
  summary = summarize_events(fast_drive() + off(100) + on(200) + fixes(going(1101, 1111, 9000, 30)))
  expect stops(summary) == [(100, 200, 3000)]
  expect trips(summary) == [(0, 100, 3000), (1101, 1111, 300)]
}

test "an outage that ends at off doesn't keep the line from the anchor out of the next trip" {
  summary =
    summarize_events(fast_drive() + off(2000) + on(2100) + fixes(going(2110, 2120, 3500, 30)))
  expect trips(summary) == [(0, 2000, 3000), (2100, 2120, 800)]
}

test "the time off is stopped through gaps, outages and relocations" {
  night = [fix(300, 3010), fix(5000, 9000)] + parked(5001, 5004, 50_000)
  summary = summarize_events(fast_drive() + off(100) + fixes(night))
  expect stops(summary) == [(100, 5004, 3005)] and times(summary) == [100s, 4904s, 0s]
  expect summary.distance == 3000 and summary.ignored_fixes == 3
}

test "a tracker that sleeps with the ignition has a stop between its trips" {
  first = going(0, 100, 0, 30)
  second = going(4010, 4100, 3300, 30)
  expect summarize(first + second).distance == 5700 and summarize(first + second).stops.is_empty()

  track = at_height(first, 100) + off(100) + on(4000) + at_height(second, 160)
  summary = summarize_events(track, Settings { splits_at: [3150] })
  expect trips(summary) == [(0, 100, 3000), (4000, 4100, 3000)]
  expect stops(summary) == [(100, 4000, 3000)] and times(summary) == [200s, 3900s, 0s]
  expect times_off(summary) == (3900s, [3900s])
  expect summary.climb == 0 and summary.splits.map(split => split.time) == [at(4005)]
}

test "a split is timed from the stop's last fix, if that's after on" {
  track =
    fast_drive() + off(100) + on(4000) + fixes([fix(4006, 3000)] + going(4010, 4020, 3300, 30))
  expect summarize_events(track, Settings { splits_at: [3150] }).splits[0].time == at(4008)
}

test "each stop has its own time off, and one with no signal has none" {
  first =
    fast_drive() + off(100) + on(130) + fixes(going(131, 140, 3030, 30) + parked(141, 300, 3300))
  summary = summarize_events(first + fixes(going(301, 310, 3330, 30)) + off(310) + on(360))
  expect times_off(summary) == (80s, [30s, 0s, 50s]) and summary.stopped == 240s
}

test "a stop's time off isn't counted twice if a withdrawn fix had ended it" {
  track = fast_drive() + off(100) + on(200) + fixes([fix(86_400, 9000)] + parked(201, 204, 3000))
  expect times_off(summarize_events(track)) == (100s, [100s])
}

test "a ferry's crossing isn't distance" {
  crossing = going(110, 400, 3050, 5, interval: 10)
  onward = going(430, 440, 4530, 30)
  expect summarize(going(0, 100, 0, 30) + crossing + onward).distance == 4830

  summary = summarize_events(fast_drive() + off(100) + fixes(crossing) + on(400) + fixes(onward))
  expect summary.distance == 3300 and trips(summary) == [(0, 100, 3000), (430, 440, 300)]
  expect stops(summary) == [(100, 400, 3000)] and times(summary) == [110s, 300s, 30s]
  expect times_off(summary) == (300s, [300s])
}

test "the first fix after on shows a move if it's out of the anchor's reach" {
  night = fast_drive() + off(100) + on(4000)
  onward = going(4010, 4020, 3720, 30)
  driven = summarize_events(night + fixes(onward))
  expect trips(driven)[1..] == [(4000, 4020, 1020)] and driven.unknown == 0s

  moved = summarize_events(night + fixes(onward.map(next => Fix { ..next, x: next.x + 0.001 })))
  expect trips(moved)[1..] == [(4010, 4020, 300)] and moved.unknown == 10s
  expect stops(driven) == [(100, 4000, 3000)] and stops(moved) == stops(driven)
}

test "the reach after on is from the anchor, and not from the latest fix" {
  (x, distance, unknown) = each((3730, 3300, 10s), (3720, 4020, 0s))
  night = fixes([fix(101, 3010)]) + off(101) + on(4000)
  summary = summarize_events(fast_drive() + night + fixes(going(4010, 4020, x, 30)))
  expect summary.distance == Meters(distance) and summary.unknown == unknown
}

test "a bad fix on waking doesn't end the stop if it's within reach" {
  track = fast_drive() + off(100) + on(4000) + fixes([fix(4010, 3200)] + parked(4020, 4030, 3000))
  summary = summarize_events(track)
  expect summary.distance == 3000 and trips(summary) == [(0, 100, 3000)]
  expect stops(summary) == [(100, 4030, 3000)] and times(summary) == [100s, 3930s, 0s]
  expect times_off(summary) == (3900s, [3900s])
}

test "a fix that shows a move may be an outlier" {
  track = fast_drive() + off(100) + on(4000) + fixes([fix(4001, 3200)] + parked(4010, 4200, 3000))
  summary = summarize_events(track)
  expect stops(summary) == [(100, 4000, 3000), (4010, 4200, 3000)] and summary.distance == 3000
}

test "there's no move if the fix on either side of on is at the stop" {
  (before, after) = each((3000, 3100), (3100, 3000))
  night = off(100) + fixes([fix(150, 3100), fix(190, before)]) + on(200) + fixes([fix(210, after)])
  summary = summarize_events(fast_drive() + night + fixes(going(220, 230, 3200, 30)))
  expect summary.distance == 3500 and summary.unknown == 0s
}

test "only the first fix after the latest on can show a move" {
  // The second fix is out of the anchor's reach in two seconds, and the first has left the stop.
  track = fast_drive() + off(100) + on(200) + fixes(going(201, 210, 3085, 70))
  expect trips(summarize_events(track))[1..] == [(200, 210, 715)]

  night = off(100) + on(200) + off(290) + on(300)
  summary = summarize_events(fast_drive() + night + fixes(going(301, 311, 3100, 30)))
  expect stops(summary) == [(100, 300, 3000)] and trips(summary)[1..] == [(301, 311, 300)]
}

test "a fix that off dropped counts as the one before" {
  track = fixes([fix(200, 0), fix(201, 60)]) + off(202) + on(300)
  expect trips(summarize_events(track + fixes(going(310, 320, 60, 30)))) == [(310, 320, 300)]
}

test "a fix that shares its time with on shows a move if it has left the stop" {
  summary = summarize_events(fast_drive() + off(100) + on(200) + fixes(going(200, 210, 3021, 30)))
  expect trips(summary)[1..] == [(200, 210, 300)] and summary.unknown == 0s
}

test "once the first fix after on is withdrawn, the relocation is the first" {
  track = fast_drive() + off(100) + on(200) + fixes([fix(86_400, 3000)] + going(201, 214, 3030, 30))
  summary = summarize_events(track)
  expect stops(summary) == [(100, 200, 3000)] and trips(summary)[1..] == [(204, 214, 300)]
}

test "a bad first fix is no trip, though the ignition has made a stop of it" {
  start = each(off(0) + fixes([fix(0, 200)]), fixes([fix(0, 200)]) + off(0))
  summary = summarize_events(start + on(100) + fixes(parked(110, 300, 0)))
  expect summary.distance == 0 and summary.trips.is_empty()
  expect stops(summary) == [(0, 100, 200), (110, 300, 0)] and times(summary) == [0s, 290s, 10s]
  expect times_off(summary) == (100s, [100s, 0s])
}

test "a first fix is no outlier once another has agreed with it while off" {
  track = off(0) + fixes(parked(0, 1, 200)) + on(100) + fixes(parked(110, 300, 0))
  expect trips(summarize_events(track)) == [(100, 110, 200)]
}

test "a relocation while off isn't added to the next trip" {
  // It lands inside the wide stop or outside it, and is at 300 m just before on, or just after.
  jump = fixes(parked(0, 200, 0)) + off(200) + fixes(parked(201, 204, each(300, 500)))
  back = each(fixes([fix(290, 300)]) + on(300), on(300) + fixes([fix(300, 300)]))
  track = jump + back + fixes(going(301, 320, 330, 30))
  summary = summarize_events(track, Settings { stop_radius: 400 })
  expect summary.ignored_fixes == 3 and summary.distance == 600 and summary.stops.size == 1
}

test "a relocation that leaves the stop while off is a move" {
  track = fast_drive() + off(100) + fixes(parked(101, 104, 3500)) + on(200)
  summary = summarize_events(track + fixes(going(260, 270, 3500, 30)))
  expect stops(summary) == [(100, 200, 3000)] and trips(summary)[1..] == [(260, 270, 300)]
}

test "the anchor holds through a long silence while off" {
  track = fixes(parked(0, 200, 0)) + off(200) + fixes([fix(5000, 300)]) + on(5000)
  summary =
    summarize_events(track + fixes(going(5001, 5020, 330, 30)), Settings { stop_radius: 400 })
  expect summary.distance == 900
}

// The next examples are what README.md says that the guess and wrong signals cost.

test "a move passes as a drive if the tracker slept through it, and is slow to find itself" {
  track = fast_drive() + off(100) + on(4000) + fixes(going(4060, 4070, 7220, 30))
  expect trips(summarize_events(track))[1..] == [(4000, 4070, 4520)]
}

test "a drive's start is lost if the last fix while off was an outlier" {
  track =
    fast_drive() + off(100) + fixes([fix(190, 2900)]) + on(200) + fixes(going(230, 240, 3900, 30))
  expect trips(summarize_events(track))[1..] == [(230, 240, 300)]
}

test "a missed off costs what a track with no signals would" {
  onward = fixes(going(4010, 4100, 3300, 30))
  expect summarize_events(fast_drive() + on(4000) + onward)
    == summarize_events(fast_drive() + onward)
}

test "a missed on loses the next trip, and joins the stops at its ends" {
  missed = off(100) + fixes(going(201, 300, 3030, 30)) + off(300) + on(400)
  summary = summarize_events(fast_drive() + missed + fixes(going(401, 411, 6030, 30)))
  expect trips(summary) == [(0, 100, 3000), (401, 411, 300)]
  expect stops(summary) == [(100, 400, 3000)] and summary.off == 300s
}

test "a signal that's dated a day ahead is never withdrawn" {
  summary =
    summarize_events(fast_drive() + off(86_500) + on(200) + fixes(going(201, 300, 3030, 30)))
  expect summary.distance == 3000 and summary.ignored_fixes == 100 and summary.unknown == 24h
}

test "many signals take no more than linear time" {
  // If each signal copied the trips and stops so far, this would run out of time.
  drops = List.filled_by(50_000, i => {
    start = 2000 * i
    on(start) + fixes(going(start + 1, start + 3, 90 * i + 30, 30)) + off(start + 3)
  })

  summary = summarize_events(fixes([fix(0, 0)]) + drops.flat_map(drop => drop))
  expect summary.trips.size == 50_000 and summary.stops.size == 50_000
}
