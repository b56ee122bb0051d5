// Checks the rules in NOTES.md on generated tracks, as a user of the package sees them.

import odometer {
  Event, Fix, Ignition, Meters, MetersPerSecond, Odometer, Settings, Signal, Summary, summarize,
  summarize_events,
}
import random
import ./support/checks { expect_parts_match_totals, expect_rules_after_each_event }
import ./support/generators { random_settings, random_track, with_signals }
import ./support/shuffle_model { slowly_without_shuffles }
import ./support/summaries { stop_times }
import ../src/samples { at, fix, fixes, off_signal, on_signal }

test "the rules hold on a messy track" (seed: u64) {
  var rng = random.new(seed)
  expect_rules_after_each_event(fixes(random_track(edit rng)), random_settings(edit rng))
}

test "the rules hold on a messy track with signals" (seed: u64) {
  var rng = random.new(seed)
  track = random_track(edit rng)
  expect_rules_after_each_event(with_signals(track, edit rng), random_settings(edit rng))
}

test "the rules hold for any fixes, signals and settings" (track: List<Event>, settings: Settings) {
  expect_rules_after_each_event(track, Settings { ..settings, split_every: none })
}

test "shuffles are folded as by a slow model, at any point of a messy track" (seed: u64) {
  var rng = random.new(seed)
  settings = random_settings(edit rng)
  track = with_signals(random_track(edit rng), edit rng)
  var meter = Odometer(settings)
  for event in track {
    match event {
      :fix(next) => _ = meter.add(next)
      :signal(signal) => _ = meter.add_signal(signal)
    }

    // The length is often just that of a trip.
    plain = meter.summary()
    length =
      rng.choice(plain.trips.map(trip => trip.distance) + [100, 100_000]) else panic("it has two")
    summary = plain.without_shuffles(length)
    expect summary == slowly_without_shuffles(plain, length)
    expect summary.moving + summary.stopped + summary.unknown == summary.elapsed
    expect_parts_match_totals(summary, settings, plain.stops.map(stop => stop.start))
    expect plain.without_shuffles(0) == plain
  }

  expect meter.summary() == summarize_events(track, settings)
}

test "a misdated fix leaves no trace, at any point of a track with signals" (seed: u64) {
  var rng = random.new(seed)
  settings = random_settings(edit rng)
  track = random_track(edit rng)[..rng.between(1, 40)]
  start = with_signals(track, edit rng)
  if summarize_events(start, settings).ignored_fixes == track.size { return }

  // There may be signals just before it. The run is out of all reach, so a twin relocates too.
  time = (track.map(next => next.time).max() else panic("it has a fix")) + 10s
  signals =
    [Ignition.off, :on][..rng.below(3)].map(ignition => Event.signal(Signal { time, ignition }))
  wrong = Fix { ..track[track.size - 1], time: time + 24h, accuracy: 1, height: 500 }
  run = List.filled_by(40, i => Fix {
    time: time + (i + 1) * 1s,
    x: Meters(30 * i),
    y: 1_000_000,
    accuracy: 5,
  })

  rest = fixes(run[..10]) + with_signals(run[10..], edit rng)

  twin = summarize_events(start + signals + rest, settings)
  expect summarize_events(start + signals + fixes([wrong]) + rest, settings)
    == Summary { ..twin, ignored_fixes: twin.ignored_fixes + 1 }
}

test "a parked cart travels nowhere with any signals, even after a bad first fix" (seed: u64) {
  var rng = random.new(seed)
  settings = Settings { ..random_settings(edit rng), departure_fixes: rng.between(2, 5) }
  first_error = each(0, 200)
  var second = 0
  track = List.filled_by(60, i => {
    second += rng.between(1, if rng.chance(0.2) { 100 } else { 5 })
    accuracy = rng.between(0, 20)
    fix(
      second,
      rng.between(-accuracy, accuracy) + if i == 0 { first_error } else { 0 },
      accuracy: Meters(accuracy),
      height: rng.below(100),
    )
  })

  summary = summarize_events(with_signals(track, edit rng), settings)
  expect (summary.distance, summary.climb, summary.descent) == (0, 0, 0)
  expect summary.trips.is_empty()
}

test "a receiver that sends each fix twice gives the same summary" (seed: u64) {
  var rng = random.new(seed)
  track = random_track(edit rng)
  settings = random_settings(edit rng)
  once = summarize(track, settings)
  expect summarize(track.flat_map(next => [next, next]), settings)
    == Summary { ..once, ignored_fixes: once.ignored_fixes + track.size }
}

test "a misdated fix leaves no trace, at any point of a messy track" (seed: u64) {
  var rng = random.new(seed)
  settings = random_settings(edit rng)
  track = random_track(edit rng)
  cut = rng.between(0, track.size - 1)
  var meter = Odometer(settings)
  for next in track[..cut] { _ = meter.add(next) }

  // The track goes on after a wait, with a run of fixes that agree. They may be out of all reach.
  latest = track[..=cut].map(next => next.time).max() else panic("it has a fix")
  resumed = Fix { ..track[cut], time: latest + rng.between(1, 100) * 1s, accuracy: 5 }
  is_jump = meter.anchor() is not none and rng.chance(0.5)
  north: Meters = if is_jump { 1_000_000 } else { 0 }
  run = List.filled_by(settings.relocation_fixes + 1, i => Fix {
    ..resumed,
    time: resumed.time + i * 1s,
    y: north,
  })

  // A twin takes that jump with no misdated fix. If there's no jump, it gets a different one.
  var twin = copy meter
  wrong = Fix { ..resumed, time: latest + 24h, accuracy: Meters(rng.below(6)), height: 500 }
  other = Fix { time: latest + 48h, x: 0, y: 50_000, accuracy: 5 }
  if meter.add(wrong).is_ignored() or not is_jump and twin.add(other).is_ignored() { return }

  for next in run {
    distance = meter.distance()
    expect meter.add(next) == if next == run.last() { :relocated } else { :out_of_order }
    expect meter.distance() == distance
    _ = twin.add(next)
  }

  for next in track[cut..] {
    summary = twin.summary()
    ignored_fixes = summary.ignored_fixes + if is_jump { 1 } else { 0 }
    expect meter.summary() == Summary { ..summary, ignored_fixes }
    expect meter.anchor() == twin.anchor() and meter.is_stopped() == twin.is_stopped()

    later = Fix { ..next, time: next.time + (resumed.time - track[cut].time), y: next.y + north }
    expect meter.add(later) == twin.add(later)
  }
}

test "a parked cart gets no mileage from impossible places, in any order" (seed: u64) {
  var rng = random.new(seed)

  // None of these can be reached from another, or from home, in a second.
  near = rng.between(91, 400)
  places = [near, 1500, -1500, 4000, -9000]
  var meter = Odometer(), second = 0, x = near
  _ = meter.add(fix(-1, 0))
  change_chance = rng.float()
  misdating_chance = each(0.0, 0.05)
  for i in 0..300 {
    _ = meter.add(fix(second, x))
    if rng.chance(0.9) { second += 1 }

    // A wild fix may be late, or dated ahead, as well.
    if rng.chance(misdating_chance) {
      _ = meter.add(fix(rng.between(0, 400), 0, y: 100_000 * (i + 1)))
    }

    if rng.chance(change_chance) { x = places[rng.below(places.size)] }
  }

  expect meter.distance() == 0
}

test "a parked cart gets no trip from a bad fix each time that its receiver wakes" (seed: u64) {
  var rng = random.new(seed)
  settings = Settings { ..random_settings(edit rng), departure_fixes: rng.between(2, 5) }
  var track = List<Fix>(), second = 0
  for waking in 0..3 {
    // The first fix is clear of all the others. They're honest, and may come after gaps or outages.
    outlier = 1000 * waking + rng.between(150, 1000)
    for i in 0..rng.between(1, 12) {
      accuracy = rng.between(0, 20)
      track.push(
        fix(
          second,
          if i == 0 { outlier } else { rng.between(-accuracy, accuracy) },
          accuracy: Meters(accuracy),
          height: if i == 0 { 100 } else { 0 },
        )
      )

      second += rng.between(1, 60)
    }

    // The receiver sleeps once it has found the cart.
    for _ in 0..=settings.relocation_fixes {
      track.push(fix(second, 0))
      second += 1
    }

    second += 1000
  }

  summary = summarize(track, settings)
  expect summary.trips.is_empty() and summary.moving == 0s
  expect (summary.distance, summary.climb, summary.descent) == (0, 0, 0)
  expect summary.stops.all(stop => stop.place.x.abs() <= 20)
}

// It's as likely to be under a millisecond as to be many seconds.
fn random_wait(edit rng: random.Rng) -> Duration {
  rng.between(1, 100) * [1us, 1ms, 30ms, 1s][rng.below(4)]
}

test "a few outliers at a stop add no mileage, however soon a true fix follows" (seed: u64) {
  var rng = random.new(seed)
  settings = Settings { departure_fixes: rng.between(2, 5), relocation_fixes: rng.between(1, 4) }
  var meter = Odometer(settings), time = at(120)
  for next in [fix(0, 0), fix(120, 0)] { _ = meter.add(next) }

  for _ in 0..40 {
    // They're too few for a departure, or to confirm a relocation by themselves.
    var are_held_back = false
    for _ in 0..rng.between(1, min(settings.departure_fixes - 1, settings.relocation_fixes)) {
      time += random_wait(edit rng)
      x = Meters(rng.between(100, if rng.chance(0.5) { 300 } else { 5000 }))
      if meter.add(Fix { time, x, y: 0, accuracy: 5 }) is :accepted { are_held_back = true }
    }

    time += random_wait(edit rng)
    accuracy = rng.between(1, 20)
    y = Meters(rng.between(-accuracy, accuracy))
    outcome = meter.add(Fix { time, x: 0, y, accuracy: Meters(accuracy) })
    if are_held_back { expect outcome == :accepted }

    // Nothing is left for "off" to measure.
    var ended = copy meter
    _ = ended.add_signal(Signal { time, ignition: :off })
    summary = ended.summary()
    expect summary.distance == 0 and summary.trips.is_empty()
    expect summary.stops.map(stop => stop.end - stop.start) == [summary.elapsed]
  }
}

test "a tunnel is counted, wherever among wild fixes it falls" (seed: u64) {
  var rng = random.new(seed)
  speed = rng.between(21, 35)
  mouth = 10 + rng.between(0, 5)
  exit = mouth + rng.between(20, 100)
  recovery = exit + rng.between(0, 5)
  var meter = Odometer()
  for second in 0..recovery + 10 {
    if mouth <= second < exit { continue }
    is_wild = 10 <= second < recovery

    // No two wild fixes agree, and some come with one whose clock is wrong too.
    next = fix(second, speed * second, y: if is_wild { 100_000 * second } else { 0 })

    expect meter.add(next) == if is_wild { :jumped } else { :accepted }
    if is_wild and rng.chance(0.3) {
      time = next.time + rng.between(200, 100_000) * 1s
      expect meter.add(Fix { ..next, time, x: -100_000_000, y: next.y * 80 }) == :jumped
    }
  }

  expect meter.distance() == Meters(speed * (recovery + 9))
}

test "no stretch of accepted fixes is faster than the limit" (seed: u64) {
  var rng = random.new(seed)
  limit = rng.between(1, 70)
  interval = rng.between(1, 20) * 50
  var meter = Odometer(Settings { max_speed: MetersPerSecond(limit) })

  // `stretch` has the accepted fixes since the last relocation. Units are millimeters and ms.
  var stretch = List<Fix>(), x = 0, speed = 0
  for i in 0..150 {
    if rng.chance(0.1) { speed = rng.between(-4 * limit, 4 * limit) }
    x += speed * interval
    next = Fix { time: Moment.from_ms(i * interval), x: Meters.units(x), y: 0, accuracy: 5 }
    outcome = meter.add(next)
    if outcome.is_ignored() { continue }
    if outcome is :relocated { stretch.clear() }

    // Noise of 20 m may be granted at each end and at a turn, however long the stretch is.
    for earlier in stretch {
      expect (next.x - earlier.x).abs().units <= limit * (next.time - earlier.time).ms() + 60_000
    }

    stretch.push(next)
  }
}

test "a cart that drives in and stands with honest fixes comes to a stop" (seed: u64) {
  var rng = random.new(seed)
  var meter = Odometer(), second = 0
  for x in -1000..0 by rng.between(2, 50) {
    _ = meter.add(fix(second, x))
    second += 1
  }

  // Each fix is off by its whole accuracy, and is repeated for a while.
  best = rng.between(1, 50)
  var x = 0, accuracy = best
  for waited in 0..1800 {
    if rng.chance(0.1) {
      accuracy = rng.between(best, 50)
      x = if rng.chance(0.5) { accuracy } else { -accuracy }
    }

    _ = meter.add(fix(second + waited, x, accuracy: Meters(accuracy)))
  }

  // The search may start again when it leaves the way in behind, or gets a much better fix.
  expect meter.is_stopped() and meter.summary().moving <= second * 1s + 6m
}

test "honest fixes never end a stop, however the cart came in" (seed: u64) {
  var rng = random.new(seed)
  accuracy = rng.between(1, 50)
  speed = rng.between(3, 50)
  arrival = rng.between(100, 200)

  // The error stays at one edge of the accuracy for minutes, and then goes to the other.
  var error = accuracy
  track = List.filled_by(2000, second => {
    if rng.chance(0.003) { error = -error }
    fix(second, min(second, arrival) * speed + error, accuracy: Meters(accuracy))
  })

  evening = summarize(track[..arrival + 300])
  morning = summarize(track)
  expect morning.trips == evening.trips and morning.stops.size == evening.stops.size
}

test "errors that grow and shrink with the accuracy never end a stop" (seed: u64) {
  var rng = random.new(seed)

  // The stop is placed by exact fixes. After that an error lasts for a while, and may be three
  // times the accuracy. The next is its mirror image, so the place stays near the truth.
  best = rng.between(1, 10)
  var track = List.filled_by(300, i => fix(10 * i, 0, accuracy: Meters(best)))
  for _ in 0..20 {
    accuracy = rng.between(best, 50)
    error = rng.between(0, 3 * accuracy)
    count = rng.between(1, 10)
    for x in [error, -error] {
      for _ in 0..count { track.push(fix(10 * track.size, x, 0, Meters(accuracy))) }
    }
  }

  summary = summarize(track)
  expect summary.distance == 0 and summary.stopped == summary.elapsed and summary.stops.size == 1
}

test "a tracker that falls asleep on arriving has a stop, if its fixes are honest" (seed: u64) {
  var rng = random.new(seed)
  accuracy = rng.between(1, 50)
  error = rng.between(0, accuracy)
  arrival = rng.between(5, 10)
  last = arrival + rng.between(0, 3)

  // It wakes with the error on the other side.
  track = List.filled_by(
    last + 2,
    i => fix(
      if i > last { 4000 } else { 10 * i },
      300 * min(i, arrival) + if i > last { error } else { -error },
      accuracy: Meters(accuracy),
    ),
  )

  expect stop_times(summarize(track)) == [(at(10 * arrival), at(4000))]
}

test "honest heights add no climb or descent on level ground" (seed: u64) {
  var rng = random.new(seed)

  // The ground may rise once, near the start. The cart drives and stands by turns.
  rise = if rng.chance(0.5) { 300 } else { 0 }
  var x = 0, speed = 60
  track = List.filled_by(300, second => {
    if rng.chance(0.05) { speed = 60 - speed }
    x += speed
    accuracy = rng.between(0, if rng.chance(0.3) { 50 } else { 5 })
    height = rng.between(-accuracy, accuracy) + if second < 10 { 0 } else { rise }
    fix(second, x, accuracy: Meters(accuracy), height: if rng.chance(0.7) { height } else { none })
  })

  // A real rise may be off by the error of the height at each end.
  summary = summarize(track, Settings { stop_time: 10s, max_vertical_speed: each(10, 1000) })
  expect summary.descent == 0 and summary.climb <= if rise == 0 { 0 } else { Meters(rise + 100) }
}

test "honest heights add no climb or descent on a messy, level track with signals" (seed: u64) {
  var rng = random.new(seed)
  track = random_track(edit rng).map(next => Fix {
    ..next,
    height: if next.height is none { none } else { next.accuracy * rng.between(-1, 1) },
  })

  summary = summarize_events(with_signals(track, edit rng), random_settings(edit rng))
  expect (summary.climb, summary.descent) == (0, 0)
}

test "a hilly road has the same climb and descent with stops on the way as without" (seed: u64) {
  var rng = random.new(seed)
  noise = rng.between(0, 20)
  settings = Settings { height_noise: if rng.chance(0.5) { Meters(noise) } else { none } }
  var direct = Odometer(settings), stopping = Odometer(settings)
  var second = 0, height = 0, grade = 0, stops = 0
  for i in 0..100 {
    if rng.chance(0.2) { grade = rng.between(-5, 5) }
    height += grade
    second += 5
    next = Fix { ..fix(5 * i, 100 * i), height: Meters(height) }
    _ = direct.add(next)
    _ = stopping.add(Fix { ..next, time: at(second) })
    if i % 3 != 0 or not 0 < i < 99 or rng.chance(0.5) { continue }

    // Heights may drift far during a stop, but the last is within the noise.
    stops += 1
    has_signals = rng.chance(0.5)
    if has_signals { _ = stopping.add_signal(off_signal(second)) }
    for wait, drift in [rng.between(-200, 200), rng.between(-noise, noise)] {
      second += 120
      if has_signals and wait == 1 { _ = stopping.add_signal(on_signal(second)) }
      _ = stopping.add(Fix { ..next, time: at(second), height: Meters(height + drift) })
    }
  }

  (summary, expected) = (stopping.summary(), direct.summary())
  expect summary.stops.size == stops
  expect (summary.climb, summary.descent) == (expected.climb, expected.descent)
}

test "wrong heights change nothing on level ground, wherever they come" (seed: u64) {
  var rng = random.new(seed)

  // The cart stands, walks and drives by turns, and has outliers. A height comes every few seconds.
  var x = 0, speed = 0
  track = List.filled_by(200, second => {
    if rng.chance(0.1) { speed = [0, 2, 30][rng.below(3)] }
    x += speed
    fix(
      second,
      x,
      y: if rng.chance(0.1) { 40 } else { 0 },
      accuracy: Meters(rng.between(1, 5)),
      height: if second % 4 == 0 or rng.chance(0.5) { 1500 } else { none },
    )
  })

  spoiled = track.map(next => if rng.chance(0.1) {
    Fix { ..next, height: Meters(rng.below(3) * 3000) }
  } else {
    next
  })

  settings = Settings { stop_time: 10s, height_noise: if rng.chance(0.5) { 2 } else { none } }
  expect summarize(spoiled, settings) == summarize(track, settings)
}

test "a drive climbs by just the changes of height that are possible" (seed: u64) {
  var rng = random.new(seed)
  var meter = Odometer(Settings { height_noise: 0 })
  var second = 0, height = 0, height_second = 0, climb = 0, descent = 0
  for i in 0..40 {
    has_height = i == 0 or rng.chance(0.7)
    if i > 0 and has_height {
      limit = 10 * (second - height_second)
      rise = rng.between(-limit - 5, limit + 5)
      if 0 < rise <= limit { climb += rise }
      if 0 < -rise <= limit { descent -= rise }
      height += rise
      height_second = second
    }

    _ = meter.add(fix(second, 30 * second, height: if has_height { height } else { none }))

    second += rng.between(1, 3)
  }

  summary = meter.summary()
  expect (summary.climb, summary.descent) == (Meters(climb), Meters(descent))
}

test "a rise on leaving is counted, whichever fixes have a height" (seed: u64) {
  var rng = random.new(seed)
  departure = rng.between(1, 200)
  last = departure + 10
  track = List.filled_by(last + 1, second => {
    next = fix(second, max(second - departure, 0) * 60, accuracy: Meters(rng.between(0, 10)))
    has_height = second == 0 or second == last or rng.chance(0.1)
    if has_height {
      Fix { ..next, height: if second > departure { 100 } else { 0 } }
    } else {
      next
    }
  })

  expect summarize(track, Settings { max_vertical_speed: 100 }).climb == 100
}

test "at each split's time, the object is at that distance" (seed: u64) {
  var rng = random.new(seed)
  interval = rng.between(1, 10)
  var x = 0, speed = 0
  track = List.filled_by(100, i => {
    x += speed * interval
    if rng.chance(0.1) {
      speed = if rng.chance(0.5) { 0 } else { rng.between(1, 40) }
    }

    fix(i * interval, x, accuracy: 1)
  })

  // It goes at a steady speed between fixes, and the noise radius is 4 m. If it halts after one
  // step, its first fix is taken for an outlier.
  start = if track[1].x > 4 and track[3].x - track[1].x <= 4 { track[1].x } else { track[0].x }
  for split in summarize(track, Settings { stop_radius: 0, split_every: 50 }).splits {
    i = min(split.elapsed.seconds() / interval, track.size - 2)
    share = (split.time - track[i].time).float_seconds() / F64(interval)
    position = F64(track[i].x) + F64(track[i + 1].x - track[i].x) * share
    expect (position - F64(start + split.distance)).abs() < 4.001
  }
}

// In centimeters a second, up to the default top speed.
type Pace = Int where 1 <= it <= 7000

test "a straight line is counted at any pace, even one that's taken for stops" (pace: Pace) {
  step = Meters.units(pace * 10)
  var meter = Odometer()
  for second in 0..2000 {
    x = step * second
    expect meter.add(Fix { ..fix(second, 0), x }) == :accepted
    expect meter.distance() == meter.anchor()?.x

    // It may be behind by the noise radius, the width of an area, and two fixes that are held back.
    expect x - meter.distance() <= 20 + 40 + step * 2
  }
}

test "the rules hold for any fixes and settings" (
  track: List<Fix>,
  settings: Settings,
  sorts: Bool,
) {
  // A split for each millimeter of a million kilometers wouldn't fit in memory.
  options = Settings { ..settings, split_every: none }
  expect_rules_after_each_event(
    fixes(if sorts { track.sorted_by(next => next.time) } else { track }),
    options,
  )
}

test "the rules hold at the ends of time and space" {
  far: Meters = 1_000_000_000
  track = [
    Fix {
      time: Moment.from_seconds(-576_460_752_303),
      x: -far,
      y: -far,
      accuracy: 0,
      height: -far,
    },
    Fix { time: Moment.from_seconds(576_460_752_303), x: far, y: far, accuracy: 0, height: far },
  ]
  longest = Duration.from_seconds(Int.max_value())
  settings = Settings {
    departure_fixes: 1,
    max_gap: longest,
    max_outage: longest,
    split_every: far,
  }

  expect_rules_after_each_event(fixes(track), settings)
  expect summarize(track, settings).distance == 2_828_427_124.746
}
