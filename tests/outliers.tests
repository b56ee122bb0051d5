// Outliers and vague fixes while the object is parked.

import odometer { Fix, Meters, Odometer, Settings, Signal, Summary, summarize, summarize_events }
import random
import ./support/summaries { stops, times, trips }
import ../src/samples { at, fix, fixes, going, off, on, parked }

fn first_stop() -> List<Fix> { parked(0, 300, 0, interval: 60) }

test "outliers at a possible speed don't move a parked object" {
  summary = summarize(parked(0, 9, 0) + parked(10, 11, 60) + parked(12, 200, 0))
  expect summary.distance == 0 and summary.trips.is_empty() and summary.stops.size == 1
}

test "a van whose every burst begins with a bad fix stays parked" {
  bursts = List.filled_by(480, i => {
    second = 360 + 60 * i
    [fix(second, 300 + 100 * ((i + 1) % 4)), fix(second + 1, 0), fix(second + 2, 0)]
  })

  summary = summarize(first_stop() + bursts.flat_map(burst => burst))
  expect summary.distance == 0 and summary.trips.is_empty() and stops(summary) == [(0, 29_102, 0)]
  expect times(summary) == [0s, 29_102s, 0s] and summary.ignored_fixes == 480
}

test "off doesn't measure an outlier that has been withdrawn" {
  summary = summarize_events(fixes(first_stop() + [fix(360, 2000), fix(361, 0)]) + off(390))
  expect summary.distance == 0 and summary.trips.is_empty()
  expect stops(summary) == [(0, 390, 0)] and summary.ignored_fixes == 1
}

test "a jump to another place withdraws nothing" {
  summary =
    summarize(first_stop() + [fix(360, 900), fix(361, 5000), fix(420, 1800), fix(480, 2700)])
  expect trips(summary) == [(300, 480, 2700)] and summary.ignored_fixes == 1
}

test "all the fixes that are held back are withdrawn, and the wait runs from the fix before them" {
  (first, second) = each((330, 360), (400, 500), (1000, 1700))
  onward = [fix(second + 1, 0)]
  expect summarize(first_stop() + [fix(first, 900), fix(second, 1800)] + onward)
    == Summary { ..summarize(first_stop() + onward), ignored_fixes: 2 }
}

test "outliers stay accepted if the way back from them is possible" {
  expect summarize(first_stop() + [fix(360, 90), fix(361, 0)]).ignored_fixes == 0
  expect summarize(first_stop() + [fix(360, 91), fix(361, 0)]).ignored_fixes == 1
}

test "an outlier that stays accepted still limits the speed of the fixes after it" {
  summary =
    summarize(first_stop() + [fix(360, 90), fix(361, 0), Fix { ..fix(0, -5), time: at(361) + 1ms }])
  expect summary.distance == 0 and summary.elapsed == 361s and summary.ignored_fixes == 1
}

test "a fix that's back at the stop is accepted where it would have confirmed a jump" {
  summary = summarize(first_stop() + [fix(360, 2000)] + parked(361, 363, 60) + [fix(364, 0)])
  expect times(summary) == [0s, 364s, 0s] and summary.ignored_fixes == 4
}

test "a fix withdraws nothing if it's vague, out of order or has left the stop" {
  next = each(fix(361, 0, accuracy: 51), fix(360, 0), fix(359, 0), fix(361, 21))
  summary = summarize_events(fixes(first_stop() + [fix(360, 2000), next]) + off(390))
  expect summary.distance == 2000 and summary.ignored_fixes == 1
}

test "a fix withdraws nothing before the stop is recognized" {
  summary = summarize([fix(0, 0), fix(119, 0), fix(180, 2000), fix(181, 0)])
  expect summary.elapsed == 180s and summary.ignored_fixes == 1
}

test "the reach of a fix that withdraws outliers runs from the fix before them, not a signal" {
  (x, end) = each((420, 370), (421, 369))
  signals = each(fixes([]), off(361) + on(361))
  track = fixes(first_stop() + [fix(360, -300)]) + signals + fixes([fix(369, -570), fix(370, x)])
  expect summarize_events(track, Settings { stop_radius: 500 }).elapsed == end * 1s
}

test "the noise radius isn't granted again after a withdrawal" {
  // At 1 m/s, the last fix is within reach of the one before, but not of the one at 300 s.
  track = first_stop() + [fix(301, -21), fix(302, 20), fix(303, 40)]
  expect summarize(track, Settings { max_speed: 1 }).elapsed == 302s
}

test "a misdated fix leaves no trace even if it withdrew an outlier" {
  start = first_stop() + [fix(360, 2000), fix(361, 100)]
  wrong = [fix(86_400, 0)]
  expect summarize(start + wrong).ignored_fixes == 2

  // Only the jump, the misdated fix and the first three of the run are ignored.
  summary = summarize(start + wrong + parked(400, 403, 0))
  expect stops(summary) == [(0, 403, 0)] and times(summary) == [0s, 360s, 43s]
  expect summary.ignored_fixes == 5
}

// Three fixes with an accuracy of 30 m, from 310 s to 330 s.
fn vague(x: Int) -> List<Fix> { List.filled_by(3, i => fix(310 + 10 * i, x, accuracy: 30)) }

test "vague fixes only leave a stop beyond the margin times twice their accuracy" {
  back = parked(360, 600, 0, interval: 60)
  stayed = summarize(first_stop() + vague(120) + back)
  expect stayed.distance == 0 and stops(stayed) == [(0, 600, 0.937)]

  left = summarize(first_stop() + vague(121) + back)
  expect trips(left) == [(300, 360, 242)] and stops(left) == [(0, 300, 0), (360, 600, 0)]
}

test "vague fixes don't vouch for a lone first fix, though the ignition has made a stop of it" {
  later = on(300) + fixes(vague(120) + parked(340, 500, 120))
  expect summarize_events(off(0) + fixes([fix(0, 0)]) + later).distance == 0
  expect summarize_events(off(0) + fixes(parked(0, 1, 0)) + later).distance == 120
}

test "vague fixes get no more room before a stop is recognized" {
  expect summarize([fix(181, 0), fix(300, 0)] + vague(120)).distance == 120
}

test "a vague fix that hasn't left the stop is no arrival, and shows no move" {
  (x, has_left) = each((120, false), (121, true))
  arrived = summarize_events(fixes(going(290, 300, -300, 30)) + off(305) + fixes(vague(x)))
  expect arrived.distance == if has_left { 421 } else { 300 }

  moved = summarize_events(fixes(first_stop()) + off(300) + on(310) + fixes(vague(x)))
  expect stops(moved) == [(0, if has_left { 310 } else { 330 }, if has_left { 0 } else { 1.707 })]
}

// The next examples are what README.md says that the two guesses let through and lose.

test "a stale fix of the stop loses the corners of a real departure, or all of a short trip" {
  start = first_stop() + [fix(360, 900), fix(361, 0)]
  onward = [fix(420, 900, 1200), fix(480, 900, 2100), fix(540, 900, 3000)]
  expect trips(summarize(start + onward)) == [(361, 540, 3300)]
  expect summarize_events(fixes(start) + off(370)).distance == 0
}

test "bad bursts are still mileage if the first of them ends an outage" {
  bursts = List.filled_by(4, i => [fix(2000 + 60 * i, 300 + 100 * i), fix(2001 + 60 * i, 0)])
  expect summarize(first_stop() + bursts.flat_map(burst => burst)).distance == 300
}

// Eight hours of a burst each minute, whose first fix is bad. The first burst ends an outage.
fn bursts_after_outage() -> List<Fix> {
  bursts = List.filled_by(480, i => {
    second = 2000 + 60 * i
    [fix(second, 300 + 100 * (i % 4)), fix(second + 1, 0), fix(second + 2, 0)]
  })

  bursts.flat_map(burst => burst)
}

test "a whole night of bad bursts is one trip if the first of them ends an outage" {
  summary = summarize(first_stop() + bursts_after_outage())
  expect summary.trips.map(trip => trip.distance) == [71_700] and summary.ignored_fixes == 960
}

test "a max_outage that's longer than the tracker sleeps keeps bad bursts from being mileage" {
  summary = summarize(first_stop() + bursts_after_outage(), Settings { max_outage: 1h })
  expect summary.distance == 0 and stops(summary) == [(0, 30_742, 0)]
}

test "off before the tracker sleeps keeps bad bursts from being mileage" {
  summary = summarize_events(fixes(first_stop()) + off(300) + fixes(bursts_after_outage()))
  expect summary.distance == 0 and stops(summary) == [(0, 30_740, 0)]
}

test "the way back from outliers that confirm a relocation is mileage, though too few to depart" {
  track = first_stop() + parked(301, 304, 2000) + parked(360, 364, 0)
  expect summarize(track, Settings { departure_fixes: 5 }).distance == 2000
}

test "a vague departure is noticed later, and keeps its distance" {
  walk = going(301, 502, 1, 1).map(next => Fix { ..next, accuracy: 30 })
  expect trips(summarize(parked(0, 300, 0) + walk)) == [(420, 502, 121)]
}

test "a vague fix that ends an outage takes the anchor, and the next trip is measured from it" {
  track = first_stop()
    + [fix(2000, -120, accuracy: 30)]
    + parked(2010, 2020, 0)
    + going(2021, 2030, 30, 30)
  expect trips(summarize(track)) == [(2022, 2030, 420)]
}

// From here on, the tracks are drawn at random.

// It's as likely to be under a millisecond as to be many seconds.
fn random_wait(edit rng: random.Rng) -> Duration {
  rng.between(1, 100) * [1us, 1ms, 30ms, 1s][rng.below(4)]
}

test "a few outliers at a stop add no mileage, however soon a true fix follows" (seed: u64) {
  var rng = random.new(seed)
  settings = Settings { departure_fixes: rng.between(2, 5), relocation_fixes: rng.between(1, 4) }
  var meter = Odometer(settings), time = at(120)
  for next in [fix(0, 0), fix(120, 0)] { _ = meter.add(next) }

  for _ in 0..40 {
    // They're too few for a departure, or to confirm a relocation by themselves.
    var are_held_back = false
    for _ in 0..rng.between(1, min(settings.departure_fixes - 1, settings.relocation_fixes)) {
      time += random_wait(edit rng)
      x = Meters(rng.between(100, if rng.chance(0.5) { 300 } else { 5000 }))
      if meter.add(Fix { time, x, y: 0, accuracy: 5 }) is :accepted { are_held_back = true }
    }

    time += random_wait(edit rng)
    accuracy = rng.between(1, 20)
    y = Meters(rng.between(-accuracy, accuracy))
    outcome = meter.add(Fix { time, x: 0, y, accuracy: Meters(accuracy) })
    if are_held_back { expect outcome == :accepted }

    // Nothing is left for "off" to measure.
    var ended = copy meter
    _ = ended.add_signal(Signal { time, ignition: :off })
    summary = ended.summary()
    expect summary.distance == 0 and summary.trips.is_empty()
    expect summary.stops.map(stop => stop.end - stop.start) == [summary.elapsed]
  }
}

test "errors that grow and shrink with the accuracy never end a stop" (seed: u64) {
  var rng = random.new(seed)

  // The stop is placed by exact fixes. After that an error lasts for a while, and may be three
  // times the accuracy. The next is its mirror image, so the place stays near the truth.
  best = rng.between(1, 10)
  var track = List.filled_by(300, i => fix(10 * i, 0, accuracy: Meters(best)))
  for _ in 0..20 {
    accuracy = rng.between(best, 50)
    error = rng.between(0, 3 * accuracy)
    count = rng.between(1, 10)
    for x in [error, -error] {
      for _ in 0..count { track.push(fix(10 * track.size, x, 0, Meters(accuracy))) }
    }
  }

  summary = summarize(track)
  expect summary.distance == 0 and summary.stopped == summary.elapsed and summary.stops.size == 1
}
