// Examples of how "off" ends a trip when fixes are far apart.

import odometer { Event, Fix, Meters, Odometer, Settings, summarize_events }
import ./support/summaries { stops, times, times_off, trips }
import ../src/samples {
  at, at_height, fix, fixes, going, off, off_signal, on, parked, sparse, sparse_drive,
}

test "the trip goes on to the first fix after off, and the stop is there" {
  night = off(620) + sparse(630, 3990, 9300) + on(4000)
  summary = summarize_events(sparse_drive() + night + sparse(4020, 4620, 9600, speed: 15))
  expect trips(summary) == [(0, 620, 9300), (4000, 4620, 9300)]
  expect stops(summary) == [(620, 4000, 9300)]
  expect (summary.trips[0].to.x, summary.trips[1].from.x) == (9300, 9300)
  expect times(summary) == [1240s, 3380s, 0s] and times_off(summary) == (3380s, [3380s])
}

test "heights and splits are measured as if the arrival were dated at the signal" {
  night = off(620) + at_height([fix(630, 9300)], 130) + at_height([fix(660, 9600)], 160)
  track = at_height(going(0, 600, 0, 15, interval: 30), 100) + night
  summary = summarize_events(track, Settings { splits_at: [9150] })
  expect trips(summary) == [(0, 620, 9300)] and stops(summary) == [(620, 660, 9300)]
  expect (summary.climb, summary.trips[0].climb) == (30, 30)
  expect summary.splits.map(split => split.time) == [at(610)]
}

// The distance, and the x of the last stop.
fn ending(track: [Event]) -> (Meters, Meters?) {
  summary = summarize_events(track)
  (summary.distance, summary.stops.last()?.place.x)
}

test "an arrival may be at the edge of the reach, or at either edge of the wait" {
  (second, x) = each((630, 10_420), (620, 9300), (1500, 9300))
  expect ending(sparse_drive() + off(620) + fixes([fix(second, x)])) == (Meters(x), Meters(x))
}

test "a fix that's just out of reach, or just too late, is no arrival" {
  next = each(Fix { ..fix(630, 0), x: 10_420.001 }, fix(1501, 9300))
  expect ending(sparse_drive() + off(620) + fixes([next])) == (9000, 9000)
}

test "only the first fix after off may be an arrival" {
  expect ending(sparse_drive() + off(620) + fixes([fix(630, 9010), fix(660, 9300)])) == (9000, 9005)
}

test "there's no arrival if off ended no trip" {
  summary = summarize_events(sparse(0, 300, 0) + off(320) + fixes([fix(330, 300)]))
  expect summary.distance == 0 and stops(summary) == [(0, 330, 0)]
  expect ending(sparse_drive() + sparse(630, 750, 9000) + off(770) + sparse(780, 780, 9300))
    == (9000, 9000)
}

test "there's no arrival after on, even once the ignition is off again" {
  expect ending(sparse_drive() + off(620) + on(622) + off(625) + fixes([fix(630, 9300)]))
    == (9000, 9000)
}

test "there's no arrival if the last fix shares its time with off" {
  expect ending(sparse_drive() + off(600) + fixes([fix(630, 9100)])) == (9000, 9000)
}

test "a fix that's ignored doesn't stand in an arrival's way" {
  ignored = each(fix(619, 9200), fix(625, 90_000), fix(625, 9000, accuracy: 51))
  expect ending(sparse_drive() + off(620) + fixes([ignored, fix(630, 9300)])) == (9300, 9300)
}

test "a relocation is no arrival, even one that withdraws the first fix after off" {
  night = off(620) + fixes([fix(86_400, 9300)]) + sparse(630, 750, 9300)
  expect ending(sparse_drive() + night) == (9000, 9000)
}

test "an arrival is the anchor, and counts once toward the stop's place" {
  var meter = Odometer()
  for i in 0..=20 { _ = meter.add(fix(30 * i, 450 * i)) }
  _ = meter.add_signal(off_signal(620))
  for next in [fix(630, 9300), fix(660, 9310)] { _ = meter.add(next) }
  expect meter.anchor() == fix(630, 9300) and stops(meter.summary()) == [(620, 660, 9305)]
}

test "a gap before off stays unknown time, and the way across it is distance" {
  summary = summarize_events(sparse_drive() + off(800) + fixes([fix(810, 12_000)]))
  expect trips(summary) == [(0, 800, 12_000)] and times(summary) == [600s, 10s, 200s]
}

fn sparse_wait() -> List<Event> { sparse(0, 300, 0) }

test "fixes that are held back at off are a trip, which may have an arrival" {
  way = fixes([fix(330, 300), fix(360, 600)])
  summary = summarize_events(sparse_wait() + way + off(380) + sparse(390, 990, 800))
  expect trips(summary) == [(300, 380, 800)] and stops(summary) == [(0, 300, 0), (380, 990, 800)]
  expect times(summary) == [80s, 910s, 0s] and summary.off == 610s
}

test "a tracker that sleeps has its short trips too" {
  first = fixes([fix(330, 300), fix(360, 600)]) + off(380)
  summary =
    summarize_events(sparse_wait() + first + on(1000) + fixes([fix(1020, 1000)]) + off(1030))
  expect trips(summary) == [(300, 380, 600), (1000, 1030, 400)]
  expect stops(summary) == [(0, 300, 0), (380, 1000, 600), (1030, 1030, 1000)]
  expect times(summary) == [110s, 920s, 0s] and summary.off == 620s
}

test "off drops the fixes that agree against a bad first fix" {
  summary = summarize_events(fixes([fix(0, 45), fix(30, 0), fix(60, 0)]) + off(70))
  expect summary.distance == 0 and stops(summary) == [(0, 70, 45)]
}

test "off makes a trip from a good first fix" {
  summary = summarize_events(fixes([fix(0, 0), fix(30, 300), fix(60, 600)]) + off(70))
  expect trips(summary) == [(0, 70, 600)] and stops(summary) == [(70, 70, 600)]
}

test "off only drops fixes if they're all inside the noise radius of the first of them" {
  expect ending(fixes([fix(0, 0), fix(30, 300), fix(60, 320)]) + off(70)) == (0, 0)
  expect ending(fixes([fix(0, 0), fix(30, 300), fix(60, 321)]) + off(70)) == (321, 321)
}

test "off drops a single fix after a first fix, or after the first that follows an outage" {
  start = each(fixes([fix(2000, 5000)]), sparse_wait() + fixes([fix(2000, 5000)]))
  expect ending(start + fixes([fix(2030, 5300)]) + off(2040) + fixes([fix(2060, 5400)]))
    == (0, 5000)
}

test "the fixes that off measures have their corners, heights and splits" {
  way = at_height([fix(330, 300)], 130) + at_height([fix(360, 300, 400)], 100)
  track = at_height(parked(0, 300, 0, interval: 30), 100) + way + off(380)
  summary = summarize_events(track, Settings { splits_at: [150, 500] })
  expect (summary.distance, summary.climb, summary.descent) == (700, 30, 30)
  expect summary.splits.map(split => split.time) == [at(315), at(345)]
}

test "if the fixes that were held back end in a stop, off ends no trip" {
  way = fixes([fix(330, 300), fix(450, 300)])
  summary = summarize_events(sparse_wait() + way + off(460) + fixes([fix(480, 500)]))
  expect trips(summary) == [(300, 330, 300)] and stops(summary) == [(0, 300, 0), (330, 480, 300)]
}

test "the fixes that were held back may hold several trips" {
  way = fixes([fix(330, 300), fix(450, 300), fix(480, 600), fix(600, 600), fix(630, 900)])
  track = sparse_wait() + way + off(640) + fixes([fix(660, 1000)])
  summary = summarize_events(track, Settings { departure_fixes: each(1, 3, 6) })
  expect trips(summary) == [(300, 330, 300), (450, 480, 300), (600, 640, 400)]
  expect stops(summary) == [(0, 300, 0), (330, 450, 300), (480, 600, 600), (640, 660, 1000)]
}

test "fixes that are held back are a trip even if off ends an outage, but it has no arrival" {
  summary =
    summarize_events(sparse_wait() + fixes([fix(330, 300)]) + off(1300) + fixes([fix(1310, 800)]))
  expect trips(summary) == [(300, 1300, 300)] and times(summary) == [30s, 310s, 970s]
}

test "a fix that was held back is no trip at off if a later one is back at the stop" {
  expect ending(sparse_wait() + fixes([fix(330, 300), fix(360, 0)]) + off(370)) == (0, 0)
}

// The next examples are what README.md says that the two guesses let through and lose.

test "an outlier just before off is a trip, and the next fix may be its arrival" {
  track = sparse_wait() + fixes([fix(330, 45)]) + off(340)
  expect trips(summarize_events(track)) == [(300, 340, 45)]

  summary = summarize_events(track + sparse(360, 600, 0))
  expect trips(summary) == [(300, 340, 90)] and stops(summary) == [(0, 300, 0), (340, 600, 0)]
}

test "an outlier just after off is an arrival, and the next trip loses its start" {
  night = off(620) + fixes([fix(630, 10_400)]) + sparse(660, 990, 9300) + on(1000)
  summary = summarize_events(sparse_drive() + night + sparse(1020, 1110, 9600, speed: 15))
  expect trips(summary) == [(0, 620, 10_400), (1020, 1110, 1350)]
  expect stops(summary) == [(620, 1000, 10_400)]
}

test "a ferry that leaves before the first fix after off adds its way until then" {
  expect ending(sparse_drive() + off(620) + sparse(680, 980, 9600, speed: 5)) == (9600, 9600)
}

test "with no fix while off, the stop is at the last fix on the way" {
  // The next trip has the rest of the way, unless its first fix comes so soon that it shows a move.
  (second, distance) = each((1030, 1650), (1002, 900))
  onward = sparse(second, second + 60, 9300 + 15 * (second - 1000), speed: 15)
  summary = summarize_events(sparse_drive() + off(620) + on(1000) + onward + off(second + 60))
  expect stops(summary)[0] == (620, 1000, 9000)
  expect summary.trips.map(trip => trip.distance) == [9000, Meters(distance)]
}

test "a trip with no fix on the way is lost, and so are those after it that have only two" {
  unseen = sparse_wait() + off(300) + on(301) + off(325) + sparse(330, 600, 300) + on(610)
  short = sparse(630, 660, 600, speed: 15) + off(670) + sparse(690, 990, 1200) + on(1000)
  longer = sparse(1020, 1080, 1500, speed: 15) + off(1090) + sparse(1110, 1200, 2550)
  summary = summarize_events(unseen + short + longer)
  expect trips(summary) == [(1020, 1090, 1050)]
  expect stops(summary) == [(0, 610, 0), (630, 1000, 600), (1090, 1200, 2550)]
}

test "short trips are lost if a track starts on the move, unless the signals are left out" {
  drops = List
    .filled_by(3, i => {
      (start, x) = (600 * i, 600 * i)
      on(start)
        + sparse(start + 10, start + 40, x + 100, speed: 10)
        + off(start + 60)
        + sparse(start + 70, start + 580, x + 600)
    })
    .flat_map(drop => drop)

  expect summarize_events(drops).distance == 0
  expect summarize_events(drops.filter(event => event is :fix(_))).distance == 1700
  expect summarize_events(sparse(-50, -20, 0) + drops).distance == 1800
}

test "a position that comes with off saves a trip with no other, if it's passed first" {
  start = sparse_wait() + off(300) + on(301)
  position = fixes([fix(325, 300)])
  expect ending(start + position + off(325)) == (300, 300)
  expect ending(start + off(325) + position) == (0, 0)
}

test "a far outlier just before off gives a parked van kilometers" {
  track =
    fixes(parked(0, 600, 0, interval: 60) + [fix(660, 2000)]) + off(690) + fixes([fix(720, 0)])
  expect trips(summarize_events(track)) == [(600, 690, 4000)]
}

test "a tracker that sleeps, and gives no position with off, splits a call in two" {
  (first, distance) = each((2030, 9300), (2000, 9000))
  summary = summarize_events(sparse_drive() + off(620) + on(2000) + sparse(first, 2300, 9300))
  expect summary.stops.map(stop => stop.place.x) == [9000, 9300]
  expect summary.distance == Meters(distance)
}

test "signals lose every drive of two fixes from a lone first fix, even if off has a position" {
  var track = List<Event>()
  for i in 0..20 {
    (start, x) = (1000 * i, 6000 * i)
    track += on(start) + fixes([fix(start + 200, x + 3000), fix(start + 400, x + 6000)])
    track += off(start + 400)
  }

  expect summarize_events(track).distance == 0
  expect summarize_events(track.filter(event => event is :fix(_))).distance == 117_000
}
