// How heights go on across a stop.

import odometer { Event, Fix, Meters, Odometer, Settings, summarize, summarize_events }
import random
import ../src/samples {
  at, at_height, fast_drive, fix, fixes, going, off, off_signal, on, on_signal, parked,
  with_heights,
}

// A road that rises by a meter in every `run`.
fn uphill(track: [Fix], run: Int, base: Meters = 0) -> List<Event> {
  fixes(track.map(next => Fix { ..next, height: base + Meters.units(next.x.units / run) }))
}

fn climbs(track: [Event]) -> List<Meters> { summarize_events(track).trips.map(trip => trip.climb) }

test "forty drops up a long hill have all of its climb, with or without signals" {
  (halt, has_signals) = each((180, false), (30, true))
  var track = uphill([fix(0, 0)], 20)
  for drop in 0..40 {
    arrival = (30 + halt) * drop + 30
    track += uphill(going(arrival - 29, arrival, 300 * drop + 10, 10), 20)
    if has_signals { track += off(arrival) }
    track += uphill(parked(arrival + 1, arrival + halt, 300 * drop + 300), 20)
    if has_signals { track += on(arrival + halt) }
  }

  summary = summarize_events(track)
  expect (summary.distance, summary.trips.size) == (12_000, 40)
  expect (summary.climb, summary.descent) == (600, 0)
}

fn slow_walk() -> List<Fix> {
  List.filled_by(6001, second => Fix {
    time: at(second),
    x: Meters.units(500 * second),
    y: 0,
    accuracy: 20,
    height: Meters.units(100 * second),
  })
}

test "a walk that's slow enough to be taken for stops has its climb" {
  summary = summarize(slow_walk())
  expect (summary.climb, summary.distance, summary.stops.size) == (544.1, 2880, 19)
}

test "a slope goes on after a night if the height is within the noise of where it was" {
  (change, climb) = each((20, 30), (21, 0))
  morning = uphill(going(30_000, 30_010, 900, 30), 30, base: Meters(change))
  expect climbs(uphill(going(0, 30, 0, 30), 30) + off(30) + on(30_000) + morning)
    == [30, Meters(climb)]
}

// It ends at 30 s, at an x of 900 and a height of 30.
fn ascent() -> List<Event> { uphill(going(0, 30, 0, 30), 30) }

// Ten more meters of that climb, which are too few to count unless the slope goes on.
fn onward(second: Int) -> List<Event> { uphill(going(second, second + 9, 930, 30), 30) }

test "a rise that was too small to count goes to the trip whose step counts it" {
  stop = each(uphill(parked(16, 200, 450), 30), off(15) + on(200))
  track = uphill(going(0, 15, 0, 30), 30) + stop + uphill(going(201, 215, 480, 30), 30)
  expect climbs(track) == [0, 30]
}

test "a stop's last height decides whether a slope goes on, even after on" {
  (first, last, climb) = each((90, 10, 10), (30, 9, 31), (30, 51, 0))
  stay = at_height([fix(100, 900)], first) + at_height([fix(200, 900)], last)
  signals = each(fixes([]), off(30) + on(90))
  expect climbs(ascent() + signals + stay + onward(210)) == [30, Meters(climb)]
}

test "the first height after on is compared even if its fix adds no distance" {
  (height, climb) = each((50, 10), (51, 0))
  start = fixes([fix(201, 921)]) + at_height([fix(202, 925)], height)
  expect climbs(ascent() + off(30) + on(200) + start + onward(203)) == [30, Meters(climb)]
}

test "a stated height noise is what the heights are compared by" {
  (height, climb) = each((32, 10), (33, 7))
  track = ascent() + at_height([fix(200, 900)], height) + onward(201)
  expect summarize_events(track, Settings { height_noise: 2 }).trips[1].climb == Meters(climb)
}

test "the height noise across a stop takes both fixes' accuracies" {
  (height, climb) = each((42, 22), (43, 10))
  morning = going(30_000, 30_010, 900, 30).map(next => Fix { ..next, accuracy: 1 })
  track = ascent() + off(30) + on(30_000) + uphill(morning, 30, base: Meters(height - 30))
  expect climbs(track) == [30, Meters(climb)]
}

test "a slope goes on from an arrival" {
  night = off(30) + uphill([fix(60, 900)], 30) + on(5000)
  expect climbs(uphill(going(0, 5, 0, 30), 30) + night + onward(5001)) == [30, 10]
}

test "the height after an arrival is checked from the arrival's own date" {
  (height, climb) = each((70, 10), (71, 0))
  stay = at_height([fix(300, 1200)], 40)
    + at_height([fix(301, 1200)], height)
    + at_height([fix(310, 1200)], 40)
  track = ascent() + off(40) + stay + on(310) + uphill(going(311, 320, 1230, 30), 30)
  expect climbs(track) == [40, Meters(climb)]
}

test "heights start afresh after an outage, even one that ends at off" {
  stop = each(uphill([fix(1000, 900)], 30), off(990) + on(1000))
  expect climbs(ascent() + stop + onward(1001)) == [30, 0]
}

test "heights start afresh after a relocation or a move while off" {
  night = each(parked(31, 34, 5000) + [fix(190, 900)], [fix(190, 930)])
  expect climbs(ascent() + off(30) + at_height(night, 30) + on(200) + onward(201)) == [30, 0]
}

test "heights start afresh after an impossible change during a stop" {
  (height, climb) = each((60, 10), (61, 0))
  odd = at_height([fix(199, each(900, 960))], height) + at_height([fix(200, 900)], 30)
  stay = at_height([fix(150, 900)], 30) + odd
  expect climbs(ascent() + each(stay, off(30) + stay + on(200)) + onward(201))
    == [30, Meters(climb)]
}

test "heights start afresh if the change to the first one after on is impossible" {
  (height, climb) = each((61, 10), (62, 0))
  night = off(30) + at_height([fix(200, 900)], height) + on(200)
  expect climbs(ascent() + night + onward(201)) == [30, Meters(climb)]
}

test "the height of an outlier that's withdrawn changes nothing" {
  stay = at_height([fix(150, 900)], 30) + at_height([fix(199, 2000)], 5000)
  expect climbs(ascent() + stay + at_height([fix(200, 900)], 30) + onward(201)) == [30, 10]
}

test "a climb starts from the last height of a stop, even if later fixes had none" {
  track = parked(0, 200, 0) + going(201, 210, 30, 30)
  summary =
    summarize(with_heights(track, i => if i < 100 { 0 } else if i > 200 { 50 } else { none }))
  expect summary.climb == 50
}

test "heights that drift during a stop aren't climbed" {
  track = going(0, 9, 0, 30) + parked(10, 600, 300) + going(601, 610, 330, 30)
  summary = summarize(with_heights(track, i => i.clamp(10, 600) / 4))
  expect summary.trips.size == 2 and (summary.climb, summary.descent) == (0, 0)
}

test "heights that drift aren't climbed if the object leaves as soon as its stop is recognized" {
  track = going(0, 9, 0, 30) + parked(10, 130, 300) + going(131, 140, 330, 30)
  summary = summarize(with_heights(track, i => i.clamp(10, 130)))
  expect summary.trips.size == 2 and summary.climb == 0
}

test "heights count from the first after on, and not from one while off" {
  night = off(100)
    + at_height([fix(200, 3000)], 0)
    + on(300)
    + at_height([fix(310, each(3000, 3030))], 60)
  summary = summarize_events(fast_drive() + night + at_height(going(320, 330, 3300, 30), 100))
  expect (summary.climb, summary.descent) == (40, 0)
}

test "an arrival's height has to be possible by the time of the signal" {
  (height, descent) = each((780, 220), (779, 0))
  track = at_height(going(0, 600, 0, 15, interval: 30), 1000) + off(620)
  summary = summarize_events(track + at_height([fix(900, 9300)], height))
  expect summary.trips.map(trip => (trip.distance, trip.descent)) == [(9300, Meters(descent))]
}

// The next examples are what README.md says that the guess lets through and loses, and what it
// advises.

test "a drift that's inside the noise at each stop adds up to a climb" {
  var track = at_height([fix(0, 0)], 0)
  for drop in 0..5 {
    track += at_height(going(200 * drop + 1, 200 * drop + 10, 300 * drop + 30, 30), 15 * drop)
    track += at_height([fix(200 * drop + 200, 300 * drop + 300)], 15 * drop + 15)
  }

  expect summarize_events(track).climb == 60
}

test "a slow walk loses its climb to a small height noise" {
  expect summarize(slow_walk(), Settings { height_noise: 2 }).climb == 0
}

test "a stop time of five minutes makes a slow walk one trip" {
  summary = summarize(slow_walk(), Settings { stop_time: 5m, height_noise: each(none, 2) })
  expect summary.trips.size == 1 and summary.stops.is_empty() and summary.climb == 595.7
}

// From here on, the tracks are drawn at random.

test "a hilly road has the same climb and descent with stops on the way as without" (seed: u64) {
  var rng = random.new(seed)
  noise = rng.between(0, 20)
  settings = Settings { height_noise: if rng.chance(0.5) { Meters(noise) } else { none } }
  var direct = Odometer(settings), stopping = Odometer(settings)
  var second = 0, height = 0, grade = 0, stops = 0
  for i in 0..100 {
    if rng.chance(0.2) { grade = rng.between(-5, 5) }
    height += grade
    second += 5
    next = fix(5 * i, 100 * i, height: height)
    _ = direct.add(next)
    _ = stopping.add(Fix { ..next, time: at(second) })
    if i % 3 != 0 or not 0 < i < 99 or rng.chance(0.5) { continue }

    // Heights may drift far during a stop, but the last is within the noise.
    stops += 1
    has_signals = rng.chance(0.5)
    if has_signals { _ = stopping.add_signal(off_signal(second)) }
    for wait, drift in [rng.between(-200, 200), rng.between(-noise, noise)] {
      second += 120
      if has_signals and wait == 1 { _ = stopping.add_signal(on_signal(second)) }
      _ = stopping.add(Fix { ..next, time: at(second), height: Meters(height + drift) })
    }
  }

  (summary, expected) = (stopping.summary(), direct.summary())
  expect summary.stops.size == stops
  expect (summary.climb, summary.descent) == (expected.climb, expected.descent)
}

test "a rise on leaving is counted, whichever fixes have a height" (seed: u64) {
  var rng = random.new(seed)
  departure = rng.between(1, 200)
  last = departure + 10
  track = List.filled_by(last + 1, second => {
    next = fix(second, max(second - departure, 0) * 60, accuracy: Meters(rng.between(0, 10)))
    has_height = second == 0 or second == last or rng.chance(0.1)
    if has_height {
      Fix { ..next, height: if second > departure { 100 } else { 0 } }
    } else {
      next
    }
  })

  expect summarize(track, Settings { max_vertical_speed: 100 }).climb == 100
}
