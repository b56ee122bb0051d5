// Fixes that are misdated, and their withdrawal.

import odometer {
  Event, Fix, Ignition, Meters, Odometer, Signal, Summary, summarize, summarize_events,
}
import random
import ./support/generators { random_settings, random_track, with_signals }
import ./support/summaries { distance_of, stop_times, times }
import ../src/samples { at, fix, fixes, going, parked }

fn misdated(track: [Fix], index: Int, second: Int) -> List<Fix> {
  var changed = copy track
  changed[index].time = at(second)
  changed
}

test "a fix that's dated a day ahead is withdrawn" {
  var odometer = Odometer()
  outcomes = misdated(going(0, 200, 0, 30), 100, 86_500).map(next => odometer.add(next))
  expect outcomes[100..106]
    == [:accepted, :out_of_order, :out_of_order, :out_of_order, :relocated, :accepted]

  summary = odometer.summary()
  expect summary.distance == 5850 and summary.trips.size == 1 and summary.stops.is_empty()
  expect summary.elapsed == 200s and times(summary) == [195s, 0s, 5s]
  expect summary.ignored_fixes == 4
}

test "if the first fix is withdrawn, the track starts at the relocation" {
  summary = summarize(misdated(going(0, 100, 0, 30), 0, 86_400))
  expect summary.trips.map(trip => trip.start) == [at(4)] and summary.distance == 2880
  expect summary.elapsed == 96s and summary.moving == 96s and summary.ignored_fixes == 4
}

test "a date that's only a little ahead is believed, and so are two wrong ones in a row" {
  drive = going(0, 200, 0, 30)
  expect distance_of(misdated(drive, 100, 1001)) == 2970
  expect distance_of(misdated(drive, 100, 1005)) == 5850
  expect distance_of(misdated(misdated(drive, 100, 86_500), 101, 86_501)) == 2970
}

test "two misdated fixes needn't be next to each other to lose the rest of a drive" {
  drive = going(0, 3600, 0, 15, interval: 60)
  summary = summarize(misdated(misdated(drive, 11, 660 + 86_400), 15, 900 + 86_400))
  expect summary.distance == 9000 and summary.ignored_fixes == 48
}

test "a stop goes on through a withdrawn fix, wherever that was" {
  summary = summarize(parked(0, 200, 0) + [fix(86_400, each(0, 9000))] + parked(202, 400, 0))
  expect stop_times(summary) == [(at(0), at(400))] and times(summary) == [0s, 395s, 5s]
}

test "a withdrawn fix may be one that confirmed a jump" {
  summary = summarize(misdated(parked(0, 200, 0) + parked(201, 400, 5000), 204, 86_400))
  expect stop_times(summary) == [(at(0), at(200)), (at(208), at(400))]
  expect summary.distance == 0 and summary.ignored_fixes == 7
}

test "a tracker that often sleeps isn't slowed by being ready to withdraw a fix" {
  // If each outage copied the stops so far, this would run out of time.
  track = List.filled_by(200_000, i => fix(1000 * i, i / 2 * 100))
  expect summarize(track).stops.size == 100_000
}

test "a track that starts at a relocation doesn't start with an outlier" {
  expect distance_of([fix(86_400, 0)] + parked(1, 4, 0) + parked(5, 9, 60)) == 60
}

test "three late fixes withdraw nothing" {
  summary = summarize(parked(0, 300, 0) + [5000, 301, 302, 303, 5001].map(second => fix(second, 0)))
  expect stop_times(summary) == [(at(0), at(5001))] and summary.ignored_fixes == 3
}

test "a date that's a little more than an outage ahead is believed, if fixes are far apart" {
  drive = going(0, 3600, 0, 15, interval: 60)
  expect distance_of(misdated(drive, 11, 660 + 18 * 60)) == 33_300
}

// From here on, the tracks are drawn at random.

test "a misdated fix leaves no trace, at any point of a messy track" (seed: u64) {
  var rng = random.new(seed)
  settings = random_settings(edit rng)
  track = random_track(edit rng)
  cut = rng.between(0, track.size - 1)
  var meter = Odometer(settings)
  for next in track[..cut] { _ = meter.add(next) }

  // The track goes on after a wait, with a run of fixes that agree. They may be out of all reach.
  latest = track[..=cut].map(next => next.time).max() else panic("it has a fix")
  resumed = Fix { ..track[cut], time: latest + rng.between(1, 100) * 1s, accuracy: 5 }
  is_jump = meter.anchor() is not none and rng.chance(0.5)
  north: Meters = if is_jump { 1_000_000 } else { 0 }
  run = List.filled_by(settings.relocation_fixes + 1, i => Fix {
    ..resumed,
    time: resumed.time + i * 1s,
    y: north,
  })

  // A twin takes that jump with no misdated fix. If there's no jump, it gets a different one.
  var twin = copy meter
  wrong = Fix { ..resumed, time: latest + 24h, accuracy: Meters(rng.below(6)), height: 500 }
  other = Fix { time: latest + 48h, x: 0, y: 50_000, accuracy: 5 }
  if meter.add(wrong).is_ignored() or not is_jump and twin.add(other).is_ignored() { return }

  for next in run {
    distance = meter.distance()
    expect meter.add(next) == if next == run.last() { :relocated } else { :out_of_order }
    expect meter.distance() == distance
    _ = twin.add(next)
  }

  for next in track[cut..] {
    summary = twin.summary()
    ignored_fixes = summary.ignored_fixes + if is_jump { 1 } else { 0 }
    expect meter.summary() == Summary { ..summary, ignored_fixes }
    expect meter.anchor() == twin.anchor() and meter.is_stopped() == twin.is_stopped()

    later = Fix { ..next, time: next.time + (resumed.time - track[cut].time), y: next.y + north }
    expect meter.add(later) == twin.add(later)
  }
}

test "a misdated fix leaves no trace, at any point of a track with signals" (seed: u64) {
  var rng = random.new(seed)
  settings = random_settings(edit rng)
  track = random_track(edit rng)[..rng.between(1, 40)]
  start = with_signals(track, edit rng)
  if summarize_events(start, settings).ignored_fixes == track.size { return }

  // There may be signals just before it. The run is out of all reach, so a twin relocates too.
  time = (track.map(next => next.time).max() else panic("it has a fix")) + 10s
  signals =
    [Ignition.off, :on][..rng.below(3)].map(ignition => Event.signal(Signal { time, ignition }))
  wrong = Fix { ..track[track.size - 1], time: time + 24h, accuracy: 1, height: 500 }
  run = List.filled_by(40, i => Fix {
    time: time + (i + 1) * 1s,
    x: Meters(30 * i),
    y: 1_000_000,
    accuracy: 5,
  })

  rest = fixes(run[..10]) + with_signals(run[10..], edit rng)

  twin = summarize_events(start + signals + rest, settings)
  expect summarize_events(start + signals + fixes([wrong]) + rest, settings)
    == Summary { ..twin, ignored_fixes: twin.ignored_fixes + 1 }
}
