// Climb and descent. heights_at_stops.tests has what a stop does to them.

import odometer { Coordinate, Fix, Meters, Odometer, Settings, summarize, summarize_events }
import random
import ./support/generators { random_settings, random_track, with_signals }
import ../src/samples { at, fix, going, parked, with_heights }

// For tracks that rise all at once, and aren't about the vertical speed.
const steep = Settings { max_vertical_speed: 1000 }

test "a trip over a hill has its climb and descent" {
  summary = summarize(with_heights(going(0, 80, 0, 30), i => 50 - (i - 50).abs()))
  expect (summary.climb, summary.descent) == (50, 30)
  expect summary.trips.map(trip => (trip.climb, trip.descent)) == [(50, 30)]
}

test "a height counts even if the fix that moves the anchor has none" {
  // The anchor moves at each even second.
  track = with_heights(going(0, 40, 0, 20), i => if i % 2 == 1 { i } else { none })
  expect summarize(track).climb == 38
}

test "a better fix with no height doesn't wipe the height of a stop" {
  track = with_heights(parked(0, 200, 0), _ => 0)
    + [fix(201, 0, accuracy: 2)]
    + with_heights(going(202, 210, 30, 30), _ => 50)
  expect summarize(track, steep).climb == 50
}

test "a climb starts from the height of a better fix that replaces the anchor" {
  track =
    with_heights([fix(0, 0, accuracy: 40)], _ => 0) + with_heights(going(1, 11, 0, 30), _ => 9)
  summary = summarize(track, Settings { height_noise: 2 })
  expect (summary.distance, summary.climb) == (300, 0)
}

test "a vague fix's height isn't a slope on level ground" {
  track = parked(0, 200, 0) + [fix(201, 0, accuracy: 50)] + going(202, 220, 30, 30)
  summary = summarize(with_heights(track, i => if i == 201 { 45 } else { 0 }))
  expect (summary.climb, summary.descent) == (0, 0)
}

test "vague heights don't add to a slope that has ended" {
  // After a rise of 30 m, every tenth fix is vague, and 20 m too high or too low.
  track = List.filled_by(600, i => fix(i, 60 * i, accuracy: if i % 10 == 9 { 20 } else { 2 }))
  summary = summarize(
    with_heights(track, i => match i % 20 {
      9 => 50
      19 => 10
      else => min(i, 1) * 30
    }),
    steep,
  )

  expect (summary.climb, summary.descent) == (30, 0)
}

test "one wrong height is neither climb nor descent" {
  track = with_heights(going(0, 100, 0, 30), i => if i == 50 { 0 } else { 1500 + i })
  summary = summarize(track, Settings { height_noise: 2 })
  expect (summary.climb, summary.descent, summary.distance) == (98, 0, 3000)
}

// A drive whose height changes by this much in one second.
fn over_a_step(rise: Coordinate) -> List<Fix> {
  going(0, 20, 0, 30).map(next => Fix { ..next, height: if next.time < at(10) { 0 } else { rise } })
}

test "a height may change by as much as the top vertical speed and the noise allow" {
  expect summarize(over_a_step(30)).climb == 30 and summarize(over_a_step(30.001)).climb == 0
  expect summarize(over_a_step(-30)).descent == 30 and summarize(over_a_step(-30.001)).descent == 0
}

test "the top vertical speed is a setting" {
  expect summarize(over_a_step(50), Settings { max_vertical_speed: 30 }).climb == 50
  expect summarize(over_a_step(50), Settings { max_vertical_speed: 29.999 }).climb == 0
}

test "a wrong height is caught even if its fix doesn't move the anchor" {
  // The anchor moves from 82 m to 103 m, over which the change would be a possible one.
  track = with_heights(going(0, 200, 0, 1), i => if i < 90 { 0 } else { 100 })
  expect summarize(track).climb == 0
}

test "the height of a fix that's held back is checked, and is what the next is checked against" {
  start = with_heights([fix(0, 0), fix(1, 0), fix(2, 60)], i => if i == 2 { 500 } else { 0 })
  rest = with_heights([fix(100, 0)] + going(101, 110, 30, 30), _ => 500)
  expect summarize(start + rest).climb == 0
}

test "the height of a relocation isn't climbed" {
  track = going(0, 9, 0, 30) + going(10, 19, 5300, 30)
  expect summarize(with_heights(track, i => if i < 10 { 0 } else { 800 }), steep).climb == 0
}

test "a change of height during an outage isn't climbed, even before a stop is recognized" {
  track = with_heights(parked(0, 9, 0), _ => 0)
    + with_heights(parked(1000, 1009, 0) + going(1010, 1019, 30, 30), _ => 100)
  expect summarize(track, Settings { stop_time: 1h }).climb == 0
}

test "a change of height during an outage isn't climbed if the first fix after it has none" {
  track = with_heights(parked(0, 200, 0), _ => 0)
    + [fix(2000, 0)]
    + with_heights(going(2001, 2010, 30, 30), _ => 100)
  expect summarize(track).climb == 0
}

test "a small hill takes accurate fixes or a stated height noise" {
  track = with_heights(going(0, 40, 0, 30), i => 20 - (i - 20).abs())
  expect summarize(track).climb == 0
  expect summarize(track.map(next => Fix { ..next, accuracy: 1 })).climb == 20
  expect summarize(track, Settings { height_noise: 2 }).climb == 20
}

test "a stated height noise is all that counts, whatever the fixes' accuracy" {
  track = List.filled_by(41, i => fix(i, 60 * i, accuracy: if i % 4 == 0 { 20 } else { 1 }))
  summary = summarize(with_heights(track, i => 20 - (i - 20).abs()), Settings { height_noise: 2 })
  expect (summary.climb, summary.descent) == (20, 20)
}

test "a hill has to be higher than the stated height noise" {
  track = with_heights(going(0, 40, 0, 30), i => 20 - (i - 20).abs())
  expect summarize(track, Settings { height_noise: 20 }).climb == 0
  expect summarize(track, Settings { height_noise: 19.999 }).climb == 20
}

// From here on, the tracks are drawn at random.

test "honest heights add no climb or descent on level ground" (seed: u64) {
  var rng = random.new(seed)

  // The ground may rise once, near the start. The cart drives and stands by turns.
  rise = if rng.chance(0.5) { 300 } else { 0 }
  var x = 0, speed = 60
  track = List.filled_by(300, second => {
    if rng.chance(0.05) { speed = 60 - speed }
    x += speed
    accuracy = rng.between(0, if rng.chance(0.3) { 50 } else { 5 })
    height = rng.between(-accuracy, accuracy) + if second < 10 { 0 } else { rise }
    fix(second, x, accuracy: Meters(accuracy), height: if rng.chance(0.7) { height } else { none })
  })

  // A real rise may be off by the error of the height at each end.
  summary = summarize(track, Settings { stop_time: 10s, max_vertical_speed: each(10, 1000) })
  expect summary.descent == 0 and summary.climb <= if rise == 0 { 0 } else { Meters(rise + 100) }
}

test "honest heights add no climb or descent on a messy, level track with signals" (seed: u64) {
  var rng = random.new(seed)
  track = random_track(edit rng).map(next => Fix {
    ..next,
    height: if next.height is none { none } else { next.accuracy * rng.between(-1, 1) },
  })

  summary = summarize_events(with_signals(track, edit rng), random_settings(edit rng))
  expect (summary.climb, summary.descent) == (0, 0)
}

test "wrong heights change nothing on level ground, wherever they come" (seed: u64) {
  var rng = random.new(seed)

  // The cart stands, walks and drives by turns, and has outliers. A height comes every few seconds.
  var x = 0, speed = 0
  track = List.filled_by(200, second => {
    if rng.chance(0.1) { speed = [0, 2, 30][rng.below(3)] }
    x += speed
    fix(
      second,
      x,
      y: if rng.chance(0.1) { 40 } else { 0 },
      accuracy: Meters(rng.between(1, 5)),
      height: if second % 4 == 0 or rng.chance(0.5) { 1500 } else { none },
    )
  })

  spoiled = track.map(next => if rng.chance(0.1) {
    Fix { ..next, height: Meters(rng.below(3) * 3000) }
  } else {
    next
  })

  settings = Settings { stop_time: 10s, height_noise: if rng.chance(0.5) { 2 } else { none } }
  expect summarize(spoiled, settings) == summarize(track, settings)
}

test "a drive climbs by just the changes of height that are possible" (seed: u64) {
  var rng = random.new(seed)
  var meter = Odometer(Settings { height_noise: 0 })
  var second = 0, height = 0, height_second = 0, climb = 0, descent = 0
  for i in 0..40 {
    has_height = i == 0 or rng.chance(0.7)
    if i > 0 and has_height {
      limit = 10 * (second - height_second)
      rise = rng.between(-limit - 5, limit + 5)
      if 0 < rise <= limit { climb += rise }
      if 0 < -rise <= limit { descent -= rise }
      height += rise
      height_second = second
    }

    _ = meter.add(fix(second, 30 * second, height: if has_height { height } else { none }))

    second += rng.between(1, 3)
  }

  summary = meter.summary()
  expect (summary.climb, summary.descent) == (Meters(climb), Meters(descent))
}
