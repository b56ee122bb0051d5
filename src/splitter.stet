// Times the chosen distances.

import ./fixes { Meters }
import ./settings { Distance, Settings }

// `elapsed` runs from the first accepted fix, and includes stops.
pub data Split { distance: Meters, time: Moment, elapsed: Duration }

// What the odometer read at some time.
pub data Reading { distance: Meters, time: Moment }

// `chosen` has the distances that are still ahead, with the nearest last.
pub type Splitter {
  pub readonly splits: List<Split> = [],
  start: Moment,
  chosen: List<Distance>,
  interval: Distance?,
}

pub fn Splitter.new(start: Moment, settings: Settings) -> Splitter {
  var chosen = settings.splits_at.sorted()
  chosen.dedup()
  chosen.reverse()
  Splitter { start, chosen, interval: settings.split_every }
}

// Times each chosen distance that a step reaches, as if its speed were steady.
pub fn Splitter.add_step(edit self, from: Reading, to: Reading) {
  while @next_distance() is some(distance) and distance <= to.distance {
    time = time_at(distance, from, to)
    @splits.push(Split { distance, time, elapsed: time - @start })
    if @chosen.last() == distance { _ = @chosen.pop() }
  }
}

fn Splitter.next_distance(self) -> Meters? {
  interval = @interval else return @chosen.last()
  timed: Meters = @splits.last()?.distance else 0
  regular = timed - timed % interval + interval
  min(regular, @chosen.last() else regular)
}

fn time_at(distance: Meters, from: Reading, to: Reading) -> Moment {
  require from.distance < distance <= to.distance, from.time <= to.time
  claim from.time <= result <= to.time

  share = i128((to.time - from.time).micros()) * (distance - from.distance).units
  from.time + Int(share / (to.distance - from.distance).units) * 1us
}
