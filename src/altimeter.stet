// Adds up climb and descent from noisy heights.
//
// Heights are only counted at a step that adds distance, so a parked object doesn't climb. A stop
// pauses the slope. It resumes if the stop's height is within the noise of the last step's, and
// otherwise heights are counted on from the stop's.

import ./fixes { Coordinate, Fix, Meters, is_much_better }
import ./settings { Settings }

pub type Altimeter {
  pub readonly climb: Meters = 0,
  pub readonly descent: Meters = 0,
  // The height that the next is checked against. It may be of a fix that's never measured.
  checked: Height?,
  // The height that the next step will count. After "on", there's none until a fix has one.
  pending: Height?,
  slope: Slope,
  // What a stop may resume from. There's none if heights have started afresh since then.
  last_step: Step? = none,
}
  claim @climb >= 0 and @descent >= 0

// A height keeps its fix, whose date and accuracy it's judged by.
data Height { meters: Coordinate, fix: Fix }

// `level` is the last height that counted. A slope is followed exactly while it lasts, so no summit
// is cut off, and it takes more than the noise to start one or to turn it around.
type Slope { level: Height?, direction: Direction = :flat }
type Direction = flat | rising | falling

// The height at a step that added distance, and the slope that it left.
type Step { height: Height, slope: Slope }

pub fn Altimeter.new(first: Fix) -> Altimeter {
  height = height_of(first)
  Altimeter { checked: height, pending: height, slope: Slope { level: height } }
}

// Forgets the heights from before a fix, so that the change since then isn't climb or descent.
pub fn Altimeter.restart_at(edit self, fix: Fix) {
  @pending = height_of(fix)
  @checked = @pending
  @slope = Slope { level: @pending }
  @last_step = none
}

// Starts afresh from a fix whose height has changed impossibly fast.
pub fn Altimeter.check(edit self, fix: Fix, settings: Settings) {
  height = height_of(fix) else return
  if @checked is some(last) and not last.can_reach(height, settings) { @restart_at(fix) }
  @checked = height
}

// Has the next height checked from this fix's own date, though it was added with an earlier one.
pub fn Altimeter.redate(edit self, fix: Fix) { @checked = height_of(fix) else @checked }

pub fn Altimeter.add_at_rest(edit self, fix: Fix, settings: Settings) {
  height = height_of(fix) else return
  @check(fix, settings)
  @pending = height
}

pub fn Altimeter.add_on_trip(edit self, fix: Fix, settings: Settings) {
  height = height_of(fix) else return
  @check(fix, settings)

  // The first height after "on" may not come until the trip has begun.
  if @pending is none { @resume_unless_drifted(height, settings) }
  @pending = height
}

// Counts the pending height, at a step that adds distance.
pub fn Altimeter.count_step(edit self, settings: Settings) {
  claim @climb >= old @climb and @descent >= old @descent

  height = @pending else return
  @count(height, settings)
  @last_step = Step { height, slope: @slope }
}

fn Altimeter.count(edit self, height: Height, settings: Settings) {
  level = @slope.level else {
    @slope = Slope { level: height }
    return
  }

  rise = height.meters - level.meters
  noise = settings.vertical_noise(level.fix, height.fix)

  // A much vaguer height can't show that the slope goes on, unless it's clear of the noise.
  is_vague = level.is_much_better_than(height, settings)
  direction = if is_vague { Direction.flat } else { @slope.direction }
  if rise.units > (if direction is :rising { 0 } else { noise }) {
    @climb += rise
    @slope = Slope { level: height, direction: :rising }
  } else if -rise.units > (if direction is :falling { 0 } else { noise }) {
    @descent -= rise
    @slope = Slope { level: height, direction: :falling }
  } else if height.is_much_better_than(level, settings) {
    // A vague level would hide small hills inside its noise.
    @slope = Slope { level: height }
  }
}

// Takes the pending height for that of a stop. Each later fix of the stop decides again.
pub fn Altimeter.pause_at_stop(edit self, settings: Settings) {
  @slope = Slope { level: @pending }
  if @pending is some(height) { @resume_unless_drifted(height, settings) }
}

// When the ignition comes on, the stop's height is the next that a fix has.
pub fn Altimeter.pause_until_next_height(edit self) {
  @pending = none
  @slope = Slope { level: none }
}

// Goes on as if there had been no stop, if the height there is within the noise of the last step's.
fn Altimeter.resume_unless_drifted(edit self, height: Height, settings: Settings) {
  step = @last_step else return
  drift = (height.meters - step.height.meters).abs()
  if drift.units <= settings.vertical_noise(step.height.fix, height.fix) { @slope = step.slope }
}

fn height_of(fix: Fix) -> Height? { Height { meters: try fix.height, fix } }

// Whether the change to a later height is a possible one.
fn Height.can_reach(self, later: Height, settings: Settings) -> Bool {
  (later.meters - @meters).abs().units <= settings.vertical_reach(@fix, later.fix)
}

// With a stated `height_noise`, all heights are equally good, whatever their fixes' accuracy.
fn Height.is_much_better_than(self, other: Height, settings: Settings) -> Bool {
  settings.height_noise is none and is_much_better(@fix.accuracy, other.fix.accuracy)
}
