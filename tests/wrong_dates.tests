// Fixes that are misdated, and their withdrawal.

import odometer { Fix, Odometer, summarize }
import ./support/summaries { distance_of, stop_times, times }
import ../src/samples { at, fix, going, parked }

fn misdated(track: [Fix], index: Int, second: Int) -> List<Fix> {
  var changed = copy track
  changed[index].time = at(second)
  changed
}

test "a fix that's dated a day ahead is withdrawn" {
  var odometer = Odometer()
  outcomes = misdated(going(0, 200, 0, 30), 100, 86_500).map(next => odometer.add(next))
  expect outcomes[100..106]
    == [:accepted, :out_of_order, :out_of_order, :out_of_order, :relocated, :accepted]

  summary = odometer.summary()
  expect summary.distance == 5850 and summary.trips.size == 1 and summary.stops.is_empty()
  expect summary.elapsed == 200s and times(summary) == [195s, 0s, 5s]
  expect summary.ignored_fixes == 4
}

test "if the first fix is withdrawn, the track starts at the relocation" {
  summary = summarize(misdated(going(0, 100, 0, 30), 0, 86_400))
  expect summary.trips.map(trip => trip.start) == [at(4)] and summary.distance == 2880
  expect summary.elapsed == 96s and summary.moving == 96s and summary.ignored_fixes == 4
}

test "a date that's only a little ahead is believed, and so are two wrong ones in a row" {
  drive = going(0, 200, 0, 30)
  expect distance_of(misdated(drive, 100, 1001)) == 2970
  expect distance_of(misdated(drive, 100, 1005)) == 5850
  expect distance_of(misdated(misdated(drive, 100, 86_500), 101, 86_501)) == 2970
}

test "two misdated fixes needn't be next to each other to lose the rest of a drive" {
  drive = going(0, 3600, 0, 15, interval: 60)
  summary = summarize(misdated(misdated(drive, 11, 660 + 86_400), 15, 900 + 86_400))
  expect summary.distance == 9000 and summary.ignored_fixes == 48
}

test "a stop goes on through a withdrawn fix, wherever that was" {
  summary = summarize(parked(0, 200, 0) + [fix(86_400, each(0, 9000))] + parked(202, 400, 0))
  expect stop_times(summary) == [(at(0), at(400))] and times(summary) == [0s, 395s, 5s]
}

test "a withdrawn fix may be one that confirmed a jump" {
  summary = summarize(misdated(parked(0, 200, 0) + parked(201, 400, 5000), 204, 86_400))
  expect stop_times(summary) == [(at(0), at(200)), (at(208), at(400))]
  expect summary.distance == 0 and summary.ignored_fixes == 7
}

test "a tracker that often sleeps isn't slowed by being ready to withdraw a fix" {
  // If each outage copied the stops so far, this would run out of time.
  track = List.filled_by(200_000, i => fix(1000 * i, i / 2 * 100))
  expect summarize(track).stops.size == 100_000
}

test "a track that starts at a relocation doesn't start with an outlier" {
  expect distance_of([fix(86_400, 0)] + parked(1, 4, 0) + parked(5, 9, 60)) == 60
}

test "three late fixes withdraw nothing" {
  summary = summarize(parked(0, 300, 0) + [5000, 301, 302, 303, 5001].map(second => fix(second, 0)))
  expect stop_times(summary) == [(at(0), at(5001))] and summary.ignored_fixes == 3
}
