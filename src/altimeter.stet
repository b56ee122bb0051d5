// Adds up climb and descent from noisy heights.

import ./fixes { Coordinate, Fix, Meters, is_much_better }
import ./settings { Settings }

// A height keeps its fix, whose accuracy it's judged by.
pub data Height { meters: Coordinate, fix: Fix }

pub fn height_of(fix: Fix) -> Height? { Height { meters: try fix.height, fix } }

// Whether the change to a later height is a possible one.
pub fn Height.can_reach(self, later: Height, settings: Settings) -> Bool {
  (later.meters - @meters).abs().units <= settings.vertical_reach(@fix, later.fix)
}

// `level` is the last height that counted. A slope is followed exactly while it lasts, so no summit
// is cut off, and it takes more than the noise to start one or to turn it around.
pub type Altimeter {
  pub readonly climb: Meters = 0,
  pub readonly descent: Meters = 0,
  level: Height?,
  slope: Slope = :flat,
  // There's none if heights have started afresh since then.
  last_step: Step? = none,
}
  claim @climb >= 0 and @descent >= 0

type Slope = flat | rising | falling

// The height at a step that added distance, and the level and slope that it left.
type Step { height: Height, level: Height?, slope: Slope }

pub fn Altimeter.new(height: Height?) -> Altimeter { Altimeter { level: height } }

// Takes the height at a step that adds distance.
pub fn Altimeter.add(edit self, height: Height, settings: Settings) {
  claim @climb >= old @climb and @descent >= old @descent

  @count(height, settings)
  @last_step = Step { height, level: @level, slope: @slope }
}

fn Altimeter.count(edit self, height: Height, settings: Settings) {
  level = @level else return @start_from(height)
  rise = height.meters - level.meters
  noise = settings.vertical_noise(level.fix, height.fix)

  // A much vaguer height can't show that the slope goes on, unless it's clear of the noise.
  slope = if overrules(level, height, settings) { Slope.flat } else { @slope }
  if rise.units > (if slope is :rising { 0 } else { noise }) {
    @climb += rise
    @slope = :rising
    @level = height
  } else if -rise.units > (if slope is :falling { 0 } else { noise }) {
    @descent -= rise
    @slope = :falling
    @level = height
  } else if overrules(height, level, settings) {
    // A vague level would hide small hills inside its noise.
    @start_from(height)
  }
}

// Goes on from a height, or from the next one, without counting the way there.
pub fn Altimeter.start_from(edit self, height: Height?) {
  @pause_at(height)
  @last_step = none
}

// The same for a stop, after which it may yet resume.
pub fn Altimeter.pause_at(edit self, height: Height?) {
  @level = height
  @slope = :flat
}

// Goes on as if there had been no stop, if the height there is within the noise of the last step's.
pub fn Altimeter.resume(edit self, height: Height, settings: Settings) {
  step = @last_step else return
  drift = (height.meters - step.height.meters).abs()
  if drift.units <= settings.vertical_noise(step.height.fix, height.fix) {
    @level = step.level
    @slope = step.slope
  }
}

// With a stated `height_noise`, all heights are equally good, whatever their fixes' accuracy.
fn overrules(height: Height, other: Height, settings: Settings) -> Bool {
  settings.height_noise is none and is_much_better(height.fix.accuracy, other.fix.accuracy)
}
