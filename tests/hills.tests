// Examples of how heights go on across a stop. The numbered cases are those of the ticket for them.

import odometer { Event, Fix, Meters, summarize, summarize_events }
import ./summaries { off, on }
import ../src/samples { at, fix, fixes, going, parked }

// A road that rises by a meter in every `run`.
fn uphill(track: [Fix], run: Int, base: Meters = 0) -> List<Event> {
  fixes(track.map(next => Fix { ..next, height: base + Meters.units(next.x.units / run) }))
}

fn climbs(track: [Event]) -> List<Meters> { summarize_events(track).trips.map(trip => trip.climb) }

test "case 5: forty drops up a long hill have all of its climb, with or without signals" {
  (halt, has_signals) = each((180, false), (30, true))
  var track = uphill([fix(0, 0)], 20)
  for drop in 0..40 {
    arrival = (30 + halt) * drop + 30
    track += uphill(going(arrival - 29, arrival, 300 * drop + 10, 10), 20)
    if has_signals { track += off(arrival) }
    track += uphill(parked(arrival + 1, arrival + halt, 300 * drop + 300), 20)
    if has_signals { track += on(arrival + halt) }
  }

  summary = summarize_events(track)
  expect (summary.distance, summary.trips.size) == (12_000, 40)
  expect (summary.climb, summary.descent) == (600, 0)
}

fn slow_walk() -> List<Fix> {
  List.filled_by(6001, second => Fix {
    time: at(second),
    x: Meters.units(500 * second),
    y: 0,
    accuracy: 20,
    height: Meters.units(100 * second),
  })
}

test "case 6: a walk that's slow enough to be taken for stops has its climb" {
  summary = summarize(slow_walk())
  expect (summary.climb, summary.distance, summary.stops.size) == (544.1, 2880, 19)
}

test "case 7: a slope goes on after a night if the height is within the noise of where it was" {
  (change, climb) = each((20, 30), (21, 0))
  morning = uphill(going(30_000, 30_010, 900, 30), 30, base: Meters(change))
  expect climbs(uphill(going(0, 30, 0, 30), 30) + off(30) + on(30_000) + morning)
    == [30, Meters(climb)]
}
