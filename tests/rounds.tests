// Compares summaries with the truth, for a van whose fixes and signals are honest. Its tracker
// reports at a steady interval, parked or not.

import odometer { Event, Meters, Settings, summarize_events }
import random
import ../src/samples { at, fix, off, on }

// A drive along the x axis, and the stay that follows it. The van may idle at either end of that.
data Drop {
  from: Int,
  velocity: Int,
  leaves: Int,
  arrives: Int,
  switches_off: Int,
  switches_on: Int,
}

fn Drop.x_at(self, second: Int) -> Int {
  @from + @velocity * (second.clamp(@leaves, @arrives) - @leaves)
}

fn Drop.place(self) -> Int { @x_at(@arrives) }

fn idling(edit rng: random.Rng) -> Int {
  if rng.chance(0.3) { rng.below(300) } else { 0 }
}

// The van waits at 0 first. Each drive has a fix on the way, and each stay has one with the
// ignition off.
fn random_round(edit rng: random.Rng, interval: Int) -> List<Drop> {
  var from = 0, leaves = 300 + rng.below(interval)
  List.filled_by(8, _ => {
    velocity = rng.between(10, 30) * if rng.chance(0.5) { 1 } else { -1 }

    // It takes up to six seconds to get clear of a stop.
    arrives = leaves + 6 + interval + rng.below(4 * interval)
    switches_off = arrives + idling(edit rng)
    switches_on = switches_off + interval + rng.below(1200)
    drop = Drop { from, velocity, leaves, arrives, switches_off, switches_on }
    from = drop.place()
    leaves = switches_on + idling(edit rng)
    drop
  })
}

// Each fix is off by up to its accuracy. One that shares its time with "off" may come either side.
fn reports(round: [Drop], interval: Int, edit rng: random.Rng) -> List<Event> {
  var events = List<Event>(), second = 0
  for drop in round {
    for (last, signal) in [
      (drop.switches_off - rng.below(2), off(drop.switches_off)),
      (drop.switches_on, on(drop.switches_on)),
    ] {
      while second <= last {
        events.push(:fix(fix(second, drop.x_at(second) + rng.between(-5, 5))))
        second += interval
      }

      events += signal
    }
  }

  events
}

test "each drive is a trip and each stop is in its place, whatever the interval" (seed: u64) {
  var rng = random.new(seed)
  interval = rng.between(5, 120)
  round = random_round(edit rng, interval)
  settings = Settings { departure_fixes: rng.between(1, 6) }
  summary = summarize_events(reports(round, interval, edit rng), settings)
  expect summary.trips.size == round.size and summary.stops.size == round.size + 1

  // The anchor may be short by the noise radius and a fix's error, at each end of a trip.
  for i, drop in round {
    stop = summary.stops[i + 1]
    expect (stop.place.x - Meters(drop.place())).abs() <= 25
    expect stop.start <= at(drop.switches_off) and at(drop.switches_on) <= stop.end
    expect (summary.trips[i].distance - Meters((drop.place() - drop.from).abs())).abs() <= 50
  }

  expect summary.unknown == 0s
}
