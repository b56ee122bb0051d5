// Fixes that imply an impossible speed, relocations, and tunnels among wild fixes.

import odometer { Fix, Meters, MetersPerSecond, Odometer, Settings, summarize }
import random
import ./support/summaries { distance_of, times }
import ../src/samples { at, fix, going, parked }

test "a jump adds no distance, whether or not it lasts" {
  expect distance_of([fix(0, 0), fix(1, 30), fix(2, 5000), fix(3, 90), fix(4, 120)]) == 120

  drive = List.filled_by(20, i => fix(i, 30 * i + if i < 10 { 0 } else { 5000 }))
  expect distance_of(drive) == 9 * 30 + 6 * 30
}

test "a jump adds no distance if each message comes twice, or one has a wrong clock" {
  expect distance_of((parked(0, 9, 0) + parked(10, 200, 120)).flat_map(next => [next, next])) == 0
  expect distance_of(parked(0, 9, 0) + [fix(3600, 9_000_000)] + parked(10, 200, 5000)) == 0
}

test "a wild fix in the middle of a jump doesn't turn it into mileage" {
  track = parked(0, 200, 0) + parked(201, 203, 300) + [fix(204, 9000)] + parked(205, 400, 300)
  expect distance_of(track) == 0
}

test "jumps that go on disagreeing add no distance" {
  wild = List.filled_by(100, i => fix(201 + i, if i % 2 == 0 { 5000 } else { -5000 }))
  expect distance_of(parked(0, 200, 0) + wild + parked(301, 600, 0)) == 0
}

test "a late fix among jumps that disagree doesn't turn them into mileage" {
  wild = List.filled_by(100, i => fix(201 + i, if i % 2 == 0 { 5000 } else { -5000 }))
  expect distance_of(parked(0, 200, 0) + wild + [fix(202, 9000)] + parked(301, 400, 5000)) == 0
}

test "an impossible speed isn't mileage, however often the fixes come" {
  // It goes at 200 m/s, with ten fixes a second.
  track = List.filled_by(600, i => Fix { ..fix(0, 20 * i), time: at(0) + i * 100ms })
  expect distance_of(track) == 0
}

test "wild fixes on the way into a tunnel don't lose its length" {
  track = going(0, 10, 0, 30) + [fix(11, 0, 900), fix(12, 0, -900)] + going(130, 140, 3900, 30)
  expect distance_of(track) == 4200
}

test "a wild fix at each end of a tunnel doesn't lose its length" {
  track = going(0, 99, 0, 30) + [fix(100, 90_000), fix(160, -90_000)] + going(161, 200, 4830, 30)
  summary = summarize(track)
  expect summary.distance == 6000 and times(summary) == [200s, 0s, 0s]
  expect summary.ignored_fixes == 2
}

test "a wild fix that comes late doesn't lose a tunnel's length" {
  wild = [fix(130, 0, 50_000), fix(190, 0, -50_000), fix(95, 0, 70_000)]
  summary = summarize(going(0, 60, 0, 30) + wild + going(191, 250, 5730, 30))
  expect summary.distance == 7500 and summary.ignored_fixes == 3
}

test "one wild fix that points down a tunnel loses its length" {
  (entry, exit) = (going(0, 60, 0, 30), going(121, 180, 3630, 30))
  summary = summarize(entry + [fix(61, 3000)] + exit)
  expect summary.distance == 3510 and summary.ignored_fixes == 3
  expect distance_of(entry + exit) == 5400
}

test "a million jumps in a row take only seconds, in any order" {
  set_time_limit(120s)

  // The strides give their dates in order, in reverse, and scattered.
  stride = each(1, 999_999, 618_033)
  var odometer = Odometer()
  for next in [fix(0, 0), fix(1, 900), fix(2, -900)] { _ = odometer.add(next) }
  for i in 0..1_000_000 {
    // None can be reached from the one before.
    _ = odometer.add(
      fix(1 + i * stride % 1_000_000, if i % 2 == 0 { 100_000_000 } else { -100_000_000 })
    )
  }

  // No silence is over a second, though time alone would bring these within reach.
  for i in 0..100_000 { _ = odometer.add(fix(1_000_000 - i, 91)) }
  expect odometer.summary().ignored_fixes == 1_100_002
    and odometer.add(fix(1_000_001, 0)) == :accepted
}

test "a relocation ends a stop without making a trip" {
  summary = summarize(parked(0, 200, 0) + parked(201, 400, 5000))
  expect summary.stops.map(stop => (stop.start, stop.end, stop.place.x))
    == [(at(0), at(200), 0), (at(204), at(400), 5000)]
  expect summary.trips.is_empty() and summary.distance == 0
  expect times(summary) == [0s, 396s, 4s] and summary.ignored_fixes == 3
}

test "a trip goes on through a relocation" {
  summary = summarize(going(0, 9, 0, 30) + going(10, 19, 5300, 30))
  expect summary.trips.map(trip => (trip.moving, trip.unknown)) == [(15s, 4s)]
}

test "a receiver that repeats its last position in a tunnel loses its length" {
  track = going(0, 60, 0, 30) + parked(61, 159, 1800) + going(160, 220, 4800, 30)
  expect distance_of(track) == 3510
}

test "wild fixes shut out the true ones for as long as they break each run" {
  track = List.filled_by(3661, second => {
    is_wild = second is 61..=64 or second > 64 and second % 4 == 0
    y = if not is_wild { 0 } else if second % 2 == 0 { 50_000 } else { -50_000 }
    fix(second, 30 * second, y)
  })

  summary = summarize(track)
  expect summary.distance == 1800 and summary.ignored_fixes == 3600
}

// From here on, the tracks are drawn at random.

test "a parked cart gets no mileage from impossible places, in any order" (seed: u64) {
  var rng = random.new(seed)

  // None of these can be reached from another, or from home, in a second.
  near = rng.between(91, 400)
  places = [near, 1500, -1500, 4000, -9000]
  var meter = Odometer(), second = 0, x = near
  _ = meter.add(fix(-1, 0))
  change_chance = rng.float()
  misdating_chance = each(0.0, 0.05)
  for i in 0..300 {
    _ = meter.add(fix(second, x))
    if rng.chance(0.9) { second += 1 }

    // A wild fix may be late, or dated ahead, as well.
    if rng.chance(misdating_chance) {
      _ = meter.add(fix(rng.between(0, 400), 0, y: 100_000 * (i + 1)))
    }

    if rng.chance(change_chance) { x = places[rng.below(places.size)] }
  }

  expect meter.distance() == 0
}

test "a tunnel is counted, wherever among wild fixes it falls" (seed: u64) {
  var rng = random.new(seed)
  speed = rng.between(21, 35)
  mouth = 10 + rng.between(0, 5)
  exit = mouth + rng.between(20, 100)
  recovery = exit + rng.between(0, 5)
  var meter = Odometer()
  for second in 0..recovery + 10 {
    if mouth <= second < exit { continue }
    is_wild = 10 <= second < recovery

    // No two wild fixes agree, and some come with one whose clock is wrong too.
    next = fix(second, speed * second, y: if is_wild { 100_000 * second } else { 0 })

    expect meter.add(next) == if is_wild { :jumped } else { :accepted }
    if is_wild and rng.chance(0.3) {
      time = next.time + rng.between(200, 100_000) * 1s
      expect meter.add(Fix { ..next, time, x: -100_000_000, y: next.y * 80 }) == :jumped
    }
  }

  expect meter.distance() == Meters(speed * (recovery + 9))
}

test "no stretch of accepted fixes is faster than the limit" (seed: u64) {
  var rng = random.new(seed)
  limit = rng.between(1, 70)
  interval = rng.between(1, 20) * 50
  var meter = Odometer(Settings { max_speed: MetersPerSecond(limit) })

  // `stretch` has the accepted fixes since the last relocation. Units are millimeters and ms.
  var stretch = List<Fix>(), x = 0, speed = 0
  for i in 0..150 {
    if rng.chance(0.1) { speed = rng.between(-4 * limit, 4 * limit) }
    x += speed * interval
    next = Fix { time: Moment.from_ms(i * interval), x: Meters.units(x), y: 0, accuracy: 5 }
    outcome = meter.add(next)
    if outcome.is_ignored() { continue }
    if outcome is :relocated { stretch.clear() }

    // Noise of 20 m may be granted at each end and at a turn, however long the stretch is.
    for earlier in stretch {
      expect (next.x - earlier.x).abs().units <= limit * (next.time - earlier.time).ms() + 60_000
    }

    stretch.push(next)
  }
}
