// Times the chosen distances.

import ./fixes { Meters }
import ./settings { Distance, Settings }

// `elapsed` runs from the first accepted fix, and includes stops.
pub data Split { distance: Meters, time: Moment, elapsed: Duration }

// What the odometer read at some time.
pub data Reading { distance: Meters, time: Moment }

// `chosen` has the distances that are still ahead, with the nearest last.
pub type Splitter {
  pub readonly splits: List<Split> = [],
  pub readonly start: Moment,
  chosen: List<Distance>,
  interval: Distance?,
}

pub fn Splitter.new(start: Moment, settings: Settings) -> Splitter {
  claim result.is_up_to(Reading { distance: 0, time: start }, settings) and result.start == start

  var chosen = settings.splits_at.sorted()
  chosen.dedup()
  chosen.reverse()
  Splitter { start, chosen, interval: settings.split_every }
}

// Times each chosen distance that a step reaches, as if its speed were steady.
pub fn Splitter.add_step(edit self, from: Reading, to: Reading, settings: ProofOnly<Settings>) {
  proved require @is_up_to(from, settings)
  proved require from.distance <= to.distance and from.time <= to.time
  claim @is_up_to(to, settings) and @start == old @start

  while @next_distance() is some(distance) and distance <= to.distance {
    invariant @keeps_to(settings) and @timed() <= to.distance

    // The last split is from an earlier step or on this step's line, so the next isn't before it.
    invariant if @splits.last() is some(last) {
      last.time <= to.time
        and (last.time <= from.time
          or from.distance < last.distance
            and last.time.micros() == interpolated(last.distance, from, to))
    }

    proof if @splits.last() is some(last) and from.distance < last.distance {
      later_when_farther(last.distance, distance, from, to)
    }

    time = time_at(distance, from, to)
    @splits.push(Split { distance, time, elapsed: time - @start })
    if @chosen.last() == distance { _ = @chosen.pop() }
  }
}

fn Splitter.next_distance(self) -> Meters? {
  claim result?.units == @upcoming()

  interval = @interval else return @chosen.last()
  timed: Meters = @splits.last()?.distance else 0
  regular = timed - timed % interval + interval
  min(regular, @chosen.last() else regular)
}

fn time_at(distance: Meters, from: Reading, to: Reading) -> Moment {
  require from.distance < distance <= to.distance, from.time <= to.time
  proved require from.distance < distance <= to.distance and from.time <= to.time
  claim from.time <= result <= to.time
  claim result.micros() == interpolated(distance, from, to)

  share = i128((to.time - from.time).micros()) * (distance - from.distance).units
  from.time + Int(share / (to.distance - from.distance).units) * 1us
}

// In microseconds.
spec fn interpolated(distance: Meters, from: Reading, to: Reading) -> Int {
  if to.distance <= from.distance { return from.time.micros() }
  from.time.micros()
    + (to.time.micros() - from.time.micros()) * (distance.units - from.distance.units)
      / (to.distance.units - from.distance.units)
}

proof fn later_when_farther(near: Meters, far: Meters, from: Reading, to: Reading) {
  require from.distance <= near <= far, from.time <= to.time
  claim interpolated(near, from, to) <= interpolated(far, from, to)
}

pub spec fn is_chosen(distance: Meters, settings: Settings) -> Bool {
  (any listed in settings.splits_at { listed == distance })
    or settings.split_every is some(interval)
      and distance > 0
      and distance.units % interval.units == 0
}

// There's a split for each chosen distance up to `reached`, and for no other.
pub spec fn are_complete(splits: [Split], reached: Meters, settings: Settings) -> Bool {
  (every split in splits {
    is_chosen(split.distance, settings) and split.distance <= reached
  })
    and every distance: Meters {
      if is_chosen(distance, settings) and distance <= reached {
        any split in splits { split.distance == distance }
      }
    }
}

// No distance comes twice, and a farther one is never timed earlier.
pub spec fn are_in_order(splits: [Split]) -> Bool {
  every j in 0..splits.size {
    every i in 0..j {
      splits[i].distance < splits[j].distance and splits[i].time <= splits[j].time
    }
  }
}

// Each time is from `start` to `end`, and `elapsed` runs from `start`.
pub spec fn are_within(splits: [Split], start: Moment, end: Moment) -> Bool {
  every split in splits {
    start <= split.time <= end and split.elapsed == split.time - start
  }
}

// Whether it has timed all that it should by this reading, and nothing more.
pub spec fn Splitter.is_up_to(self, now: Reading, settings: Settings) -> Bool {
  @keeps_to(settings)
    and @timed() <= now.distance
    and @start <= now.time
    and (@upcoming() is not some(next) or next > now.distance.units)
    and are_complete(@splits, now.distance, settings)
    and are_within(@splits, @start, now.time)
}

spec fn Splitter.timed(self) -> Meters { @splits.last()?.distance else 0 }

// In millimeters.
spec fn Splitter.upcoming(self) -> Int? {
  interval = @interval else return @chosen.last()?.units
  regular = @timed().units - @timed().units % interval.units + interval.units
  min(regular, @chosen.last()?.units else regular)
}

spec fn Splitter.keeps_to(self, settings: Settings) -> Bool {
  @interval == settings.split_every
    and @timed() >= 0
    and are_in_order(@splits)
    and are_complete(@splits, @timed(), settings)
    and (every j in 0..@chosen.size {
      every i in 0..j { @chosen[i] > @chosen[j] }
    })
    and (every ahead in @chosen { ahead > @timed() and settings.splits_at.has(ahead) })
    and every listed in settings.splits_at { listed <= @timed() or @chosen.has(listed) }
}
