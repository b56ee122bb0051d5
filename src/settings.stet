// What a user may tune, and the tests between fixes that follow from it.

import ./fixes { Fix, Length, Meters, is_within, squared_separation }

pub type Factor = Decimal(2)

// Below 1, honest fixes of a parked object could add distance.
pub type Margin = Factor where it >= 1

pub type MetersPerSecond = Decimal(3)
pub type Speed = MetersPerSecond where it > 0
pub type Count = Int where it >= 1
pub type Distance = Meters where it > 0
pub type Period = Duration where it > 0s

// The defaults suit a phone or a GPS tracker on foot or on wheels.
pub data Settings {
  // The noise radius between two fixes is this many times the sum of their accuracies.
  noise_margin: Margin = 2,
  // A fix with a larger accuracy than this is ignored.
  worst_accuracy: Length = 50,
  // Going faster than this is impossible.
  max_speed: Speed = 70,
  // How many later fixes have to agree with a jump before it's accepted as a relocation.
  relocation_fixes: Count = 3,
  // Fixes that stay within `stop_radius` of their center for `stop_time` are a stop.
  stop_radius: Length = 15,
  stop_time: Period = 2m,
  // How many fixes in a row have to be outside an area before the object has left it.
  departure_fixes: Count = 3,
  // A longer wait than this between accepted fixes is unknown time.
  max_gap: Period = 2m,
  // After a longer wait than this, the way to wherever the object turns up isn't counted either.
  max_outage: Period = 15m,
  // Heights have to rise or fall by more than this to start a slope. With none it's the noise
  // radius, which suits heights from satellites. About 2 suits a barometer.
  height_noise: Length? = none,
  // A faster change of height than this, after allowing for noise, is neither climb nor descent.
  max_vertical_speed: Speed = 10,
  // Split times are taken at these distances, in any order, and at each multiple of `split_every`.
  splits_at: List<Distance> = [],
  split_every: Distance? = none,
}

// How many millimeters apart two fixes of one spot may be.
pub fn Settings.noise_radius(self, a: Fix, b: Fix) -> i128 {
  claim result == (a.accuracy.units + b.accuracy.units) * @noise_margin.units / 100

  // The radius is never smaller than both accuracies together.
  claim result >= a.accuracy.units + b.accuracy.units

  i128(a.accuracy.units + b.accuracy.units) * @noise_margin.units / 100
}

// Whether noise alone explains the step between two fixes.
pub fn Settings.is_noise(self, a: Fix, b: Fix) -> Bool {
  spec radius = (a.accuracy.units + b.accuracy.units) * @noise_margin.units / 100

  claim result == (squared_separation(a.position(), b.position()) <= radius * radius)

  is_within(a.position(), b.position(), @noise_radius(a, b))
}

// Whether travel at a possible speed, along with noise, explains the step to a later fix.
pub fn Settings.can_reach(self, from: Fix, to: Fix) -> Bool {
  spec microseconds = to.time.micros() - from.time.micros()
  spec reach = @max_speed.units * microseconds / 1_000_000 + @noise_radius(from, to)

  claim result
    == (microseconds > 0 and squared_separation(from.position(), to.position()) <= reach * reach)

  if to.time <= from.time { return false }
  travel = range(@max_speed, to.time - from.time)
  is_within(from.position(), to.position(), travel + @noise_radius(from, to))
}

// Whether a possible speed explains the step to a later fix, with no help from noise.
internal fn Settings.can_travel(self, from: Fix, to: Fix) -> Bool {
  to.time > from.time
    and is_within(from.position(), to.position(), range(@max_speed, to.time - from.time))
}

// How many millimeters a speed covers in this time.
fn range(speed: Speed, time: Duration) -> i128 { i128(speed.units) * time.micros() / 1_000_000 }

// Whether noise alone explains the step between any two of these fixes.
pub spec fn Settings.are_noise(self, fixes: [Fix]) -> Bool {
  every a in fixes {
    every b in fixes { @is_noise(a, b) }
  }
}

// Whether each fix is accurate enough, and can be reached from the one before.
pub spec fn Settings.is_a_run(self, track: [Fix]) -> Bool {
  (every fix in track { fix.accuracy <= @worst_accuracy })
    and every i in 1..track.size { @can_reach(track[i - 1], track[i]) }
}

// Whether each fix is accurate enough, and can be reached from all that came before.
pub spec fn Settings.is_plausible(self, track: [Fix]) -> Bool {
  @is_a_run(track) and every j in 0..track.size {
    every i in 0..j { @can_reach(track[i], track[j]) }
  }
}

// How many millimeters the heights of two fixes at one level may differ by.
pub fn Settings.vertical_noise(self, a: Fix, b: Fix) -> i128 {
  claim result >= 0

  if @height_noise is some(given) { given.units } else { @noise_radius(a, b) }
}

// How many millimeters a possible speed, along with noise, can change the height by a later fix.
internal fn Settings.vertical_reach(self, from: Fix, to: Fix) -> i128 {
  range(@max_vertical_speed, to.time - from.time) + @vertical_noise(from, to)
}
