// Examples of the summary without shuffles.

import odometer { Event, Odometer, Settings, Summary, summarize, summarize_events }
import random
import ./support/checks { expect_parts_match_totals }
import ./support/generators { random_settings, random_track, with_signals }
import ./support/shuffle_model { slowly_without_shuffles }
import ./support/summaries { stops, times, times_off, trips }
import ../src/samples {
  at, at_height, fix, fixes, going, off, off_signal, on, on_signal, parked, sparse, sparse_drive,
}

// It starts up at x, and is off again 80 m farther and 20 seconds later.
fn pull_forward(second: Int, x: Int) -> List<Event> {
  on(second) + fixes([fix(second + 10, x + 40), fix(second + 20, x + 80)]) + off(second + 20)
}

fn call() -> List<Event> { sparse_drive() + off(600) + pull_forward(900, 9000) }

fn day_with_a_call() -> Summary {
  onward = on(2000) + sparse(2030, 2600, 9530, speed: 15)
  summarize_events(call() + onward, Settings { splits_at: [9060] })
}

test "a wait at the gate and one at the dock are one stop" {
  plain = day_with_a_call()
  expect trips(plain) == [(0, 600, 9000), (900, 920, 80), (2000, 2600, 9000)]
  expect times(plain) == [1220s, 1380s, 0s]

  summary = plain.without_shuffles(100)
  expect trips(summary) == [(0, 600, 9080), (2000, 2600, 9000)] and summary.trips[0].to.x == 9080
  expect stops(summary) == [(600, 2000, 9080)] and times(summary) == [1200s, 1400s, 0s]
  expect times_off(summary) == (1380s, [1380s])

  either = each(plain, summary)
  expect either.distance == 18_080 and either.splits.map(split => split.time) == [at(915)]
}

test "a shuffle is shorter than the length" {
  plain = day_with_a_call()
  expect plain.without_shuffles(each(0, 80)) == plain
  expect plain.without_shuffles(each(80.001, 10_000)) == plain.without_shuffles(100)
}

test "three shuffles in a row all go to the trip that arrived" {
  up = on(1000) + at_height([fix(1010, 9120)], 100) + at_height([fix(1020, 9160)], 125) + off(1020)
  down = on(1100) + at_height([fix(1110, 9200)], 125) + at_height([fix(1120, 9240)], 95) + off(1120)
  summary = summarize_events(call() + up + down + fixes([fix(1200, 9240)])).without_shuffles(100)
  expect trips(summary) == [(0, 600, 9240)]
  expect (summary.trips[0].climb, summary.trips[0].descent) == (25, 30)
  expect stops(summary) == [(600, 1200, 9240)] and times(summary) == [600s, 600s, 0s]
  expect times_off(summary) == (540s, [540s])
}

test "a gap in a shuffle is the stop's unknown time" {
  shuffle = on(900) + fixes([fix(910, 9040), fix(1110, 9080)]) + off(1120)
  track = sparse_drive() + off(600) + shuffle + fixes([fix(1200, 9080)])
  summary = summarize_events(track).without_shuffles(100)
  expect trips(summary) == [(0, 600, 9080)] and stops(summary) == [(600, 1200, 9080)]
  expect summary.trips.map(trip => (trip.moving, trip.unknown)) == [(600s, 0s)]
  expect summary.stops.map(stop => (stop.stopped, stop.off, stop.unknown)) == [(400s, 380s, 200s)]
}

test "a shuffle is folded in a track with no signals" {
  shuffle = fixes([fix(930, 9040), fix(960, 9080)])
  plain =
    summarize_events(sparse_drive() + sparse(630, 900, 9000) + shuffle + sparse(990, 1290, 9120))
  expect plain.trips.map(trip => trip.distance) == [9000, 120]

  summary = plain.without_shuffles(150)
  expect trips(summary) == [(0, 600, 9120)] and stops(summary) == [(600, 1290, 9120)]
  expect times(summary) == [600s, 690s, 0s] and times_off(summary) == (0s, [0s])
}

test "a trip that's still going on isn't a shuffle" {
  var meter = Odometer()
  for i in 0..=20 { _ = meter.add(fix(30 * i, 450 * i)) }
  for signal in [off_signal(600), on_signal(900)] { _ = meter.add_signal(signal) }
  for i in 1..=3 { _ = meter.add(fix(900 + 10 * i, 9000 + 30 * i)) }
  expect meter.summary().without_shuffles(100) == meter.summary()
  expect trips(meter.summary()) == [(0, 600, 9000), (900, 930, 90)]

  _ = meter.add_signal(off_signal(930))
  summary = meter.summary().without_shuffles(100)
  expect trips(summary) == [(0, 600, 9090)] and stops(summary) == [(600, 930, 9090)]
  expect summary.stops.map(stop => (stop.stopped, stop.off)) == [(330s, 300s)]
  expect trips(meter.summary()) == [(0, 600, 9000), (900, 930, 90)]
}

test "a trip with no stop before it isn't a shuffle" {
  start = fixes([fix(0, 0), fix(10, 40), fix(20, 80)]) + off(20)
  plain = summarize_events(start + pull_forward(300, 80))
  expect trips(plain) == [(0, 20, 80), (300, 320, 80)]

  summary = plain.without_shuffles(100)
  expect trips(summary) == [(0, 20, 160)] and stops(summary) == [(20, 320, 160)]
  expect times(summary) == [20s, 300s, 0s] and times_off(summary) == (280s, [280s])
}

expect summarize([]).without_shuffles(100) == Summary {}

test "the length of a shuffle has no upper limit" {
  plain = day_with_a_call()
  expect plain.without_shuffles(9_000_000_000_000_000) == plain.without_shuffles(100)
}

test "a short trip isn't a shuffle if unknown time parts it from either stop" {
  after_a_move = on(900) + fixes(going(901, 904, 9200, 30)) + off(904)
  before_an_outage =
    on(900) + fixes(going(910, 912, 9030, 30)) + fixes([fix(2000, 9500)]) + off(2000)
  plain = summarize_events(sparse_drive() + off(600) + each(after_a_move, before_an_outage))
  expect plain.trips.map(trip => trip.distance) == [9000, 90] and plain.stops.size == 2
  expect plain.without_shuffles(100) == plain
}

test "a shuffle is listed again if its arrival makes it long enough" {
  track = sparse_drive() + off(600) + on(900) + fixes([fix(910, 9040), fix(920, 9080)]) + off(925)
  expect trips(summarize_events(track).without_shuffles(100)) == [(0, 600, 9080)]

  plain = summarize_events(track + fixes([fix(930, 9120)]))
  expect trips(plain.without_shuffles(100)) == [(0, 600, 9000), (900, 925, 120)]
}

test "a shuffle from a track's first stop stays listed, and takes in those that follow" {
  start = sparse(0, 300, 0) + off(300) + pull_forward(400, 0)
  plain = summarize_events(start)
  expect trips(plain) == [(400, 420, 80)] and plain.without_shuffles(100) == plain

  summary = summarize_events(start + pull_forward(500, 80)).without_shuffles(100)
  expect trips(summary) == [(400, 420, 160)] and stops(summary) == [(0, 400, 0), (420, 520, 160)]
}

test "a shuffle after a ferry doesn't go to the trip that drove aboard" {
  crossing = off(600) + on(4000) + sparse(4010, 4310, 50_000) + off(4310)
  plain = summarize_events(sparse_drive() + crossing + pull_forward(4400, 50_000))
  expect trips(plain) == [(0, 600, 9000), (4400, 4420, 80)]
  expect plain.without_shuffles(100) == plain
}

test "a shuffle after a move stays listed, even if the stop before the move took no time" {
  move = off(620) + on(620) + fixes([fix(620, 9300), fix(630, 9300)]) + off(630)
  plain = summarize_events(sparse_drive() + move + pull_forward(900, 9300))
  expect stops(plain) == [(620, 620, 9000), (620, 900, 9300), (920, 920, 9380)]
  expect plain.without_shuffles(100) == plain
}

test "a shuffle may run between stops that took no time" {
  summary =
    summarize_events(sparse_drive() + off(600) + pull_forward(600, 9000)).without_shuffles(100)
  expect trips(summary) == [(0, 600, 9080)] and stops(summary) == [(600, 620, 9080)]
}

test "many shuffles take no more than linear time" {
  // If each trip searched the stops, this would run out of time.
  yard = List.filled_by(50_000, i => pull_forward(900 + 100 * i, 9000 + 80 * i))
  plain = summarize_events(sparse_drive() + off(600) + yard.flat_map(shuffle => shuffle))
  expect plain.trips.size == 50_001 and trips(plain.without_shuffles(100)) == [(0, 600, 4_009_000)]
}

test "a shuffle with a relocation in it joins stops that are far apart" {
  way = fixes(going(910, 930, 9030, 3, interval: 10) + parked(940, 1290, 59_000, interval: 10))
  plain = summarize_events(sparse_drive() + off(600) + on(900) + way)
  expect plain.stops.map(stop => stop.place.x) == [9000, 59_000]
  expect plain.without_shuffles(100).stops.map(stop => stop.place.x) == [59_000]
}

// From here on, the tracks are drawn at random.

test "shuffles are folded as by a slow model, at any point of a messy track" (seed: u64) {
  var rng = random.new(seed)
  settings = random_settings(edit rng)
  track = with_signals(random_track(edit rng), edit rng)
  var meter = Odometer(settings)
  for event in track {
    match event {
      :fix(next) => _ = meter.add(next)
      :signal(signal) => _ = meter.add_signal(signal)
    }

    // The length is often just that of a trip.
    plain = meter.summary()
    length =
      rng.choice(plain.trips.map(trip => trip.distance) + [100, 100_000]) else panic("it has two")
    summary = plain.without_shuffles(length)
    expect summary == slowly_without_shuffles(plain, length)
    expect summary.moving + summary.stopped + summary.unknown == summary.elapsed
    expect_parts_match_totals(summary, settings, plain.stops.map(stop => stop.start))
    expect plain.without_shuffles(0) == plain
  }

  expect meter.summary() == summarize_events(track, settings)
}
