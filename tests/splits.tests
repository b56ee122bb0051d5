// The times of the chosen distances.

import odometer { Fix, Meters, Settings, Split, summarize }
import random
import ../src/samples { at, fix, going, parked }

fn splits_of(track: [Fix], options: Settings) -> List<(Meters, Duration)> {
  summarize(track, options).splits.map(split => (split.distance, split.elapsed))
}

test "a split time is interpolated between fixes" {
  expect summarize(going(100, 110, 0, 30), Settings { splits_at: [45] }).splits
    == [Split { distance: 45, time: at(101) + 500ms, elapsed: 1.5s }]
}

test "splits come once each and in order, however they were chosen" {
  options = Settings { splits_at: [400, 10, 401, 200, 10, 20], split_every: 200 }
  expect splits_of(going(0, 10, 0, 40), options) == [(10, 0.25s), (20, 0.5s), (200, 5s), (400, 10s)]
}

test "a split may be at the first millimeter" {
  options = Settings { split_every: 0.001, departure_fixes: 1 }
  expect splits_of(going(0, 1, 0, 25), options)[..2] == [(0.001, 40us), (0.002, 80us)]
}

test "a split just past a stop is timed from the departure" {
  track = going(0, 9, 0, 30) + parked(10, 600, 300) + going(601, 610, 330, 30)
  expect splits_of(track, Settings { splits_at: [300, 315] }) == [(300, 10s), (315, 600.5s)]
}

test "a split is timed from the departure after the shortest stop too" {
  track = going(0, 9, 0, 30) + parked(10, 130, 300) + going(131, 140, 330, 30)
  expect splits_of(track, Settings { splits_at: [315] }) == [(315, 130.5s)]
}

test "a split in the last meters before a stop is timed after it" {
  options = Settings { splits_at: [5000] }
  run = going(0, 1671, 0, 3) + parked(1672, 5272, 5015)
  resting = summarize(run, options)
  expect resting.distance == 4995 and resting.splits.is_empty()

  onward = summarize(run + going(5273, 5400, 5018, 3), options)
  expect onward.distance == 5393 and onward.splits.map(split => split.time) == [at(5278)]
}

test "a split is timed from a better fix that replaces the anchor" {
  track = [fix(0, 0, accuracy: 40), fix(60, 0), fix(61, 10)] + going(62, 70, 30, 30)
  expect splits_of(track, Settings { splits_at: [5] }) == [(5, 60.5s)]
}

test "a split just past a short halt isn't timed during it" {
  track = going(0, 9, 0, 30) + parked(10, 110, 300) + going(111, 120, 330, 30)
  expect splits_of(track, Settings { splits_at: [300, 315] }) == [(300, 10s), (315, 110.5s)]
}

test "a split within a step of several fixes is timed as they passed it" {
  // The anchor goes from 40 m to 61 m.
  expect splits_of(going(0, 102, 0, 1), Settings { splits_at: [50, 61] }) == [(50, 50s), (61, 61s)]
}

test "a relocation passes no splits" {
  track = going(0, 9, 0, 30) + going(10, 19, 5300, 30)
  expect splits_of(track, Settings { splits_at: [285, 1000] }) == [(285, 13.5s)]
}

// From here on, the tracks are drawn at random.

test "at each split's time, the object is at that distance" (seed: u64) {
  var rng = random.new(seed)
  interval = rng.between(1, 10)
  var x = 0, speed = 0
  track = List.filled_by(100, i => {
    x += speed * interval
    if rng.chance(0.1) {
      speed = if rng.chance(0.5) { 0 } else { rng.between(1, 40) }
    }

    fix(i * interval, x, accuracy: 1)
  })

  // It goes at a steady speed between fixes, and the noise radius is 4 m. If it halts after one
  // step, its first fix is taken for an outlier.
  start = if track[1].x > 4 and track[3].x - track[1].x <= 4 { track[1].x } else { track[0].x }
  for split in summarize(track, Settings { stop_radius: 0, split_every: 50 }).splits {
    i = min(split.elapsed.seconds() / interval, track.size - 2)
    share = (split.time - track[i].time).float_seconds() / F64(interval)
    position = F64(track[i].x) + F64(track[i + 1].x - track[i].x) * share
    expect (position - F64(start + split.distance)).abs() < 4.001
  }
}
