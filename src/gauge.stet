// Measures the path from anchor to anchor.

import ./altimeter { Altimeter, Height, height_of }
import ./fixes { Fix, Meters, is_much_better, separation }
import ./settings { Settings }
import ./splitter { Reading, Splitter }

pub type Gauge {
  pub readonly anchor: Fix,
  pub readonly distance: Meters,
  pub readonly altimeter: Altimeter,
  pub readonly splitter: Splitter,
  // When the next step begins: at the anchor's fix, or at the end of a stop there.
  step_start: Moment,
  // The last fix that it was given, which shows how far that step had got by then.
  pub readonly latest: Fix,
  // The latest height that any fix had. It's only counted when the anchor moves, so a parked object
  // doesn't climb.
  height: Height?,
  // The height that the next is checked against. Unlike `height`, it may be a dropped stray's.
  reported: Height?,
}
  claim @distance >= 0

pub fn Gauge.new(first: Fix, settings: Settings) -> Gauge {
  claim result.has_its_splits(settings) and result.splitter.start == first.time

  Gauge {
    anchor: first,
    distance: 0,
    altimeter: Altimeter(height_of(first)),
    splitter: Splitter(first.time, settings),
    step_start: first.time,
    latest: first,
    height: height_of(first),
    reported: height_of(first),
  }
}

// The time of the latest fix, or of "on" if that came later.
pub fn Gauge.time(self) -> Moment { max(@latest.time, @step_start) }

// Holds the anchor, unless the fix is clearly beyond the noise.
pub fn Gauge.advance(edit self, fix: Fix, settings: Settings) {
  proved require @has_its_splits(settings) and @time() <= fix.time
  claim @has_its_splits(settings) and @splitter.start == old @splitter.start
  claim if settings.is_noise(old @anchor, fix) {
    @anchor == old @anchor and @distance == old @distance and @splitter == old @splitter
  } else {
    @anchor == fix
      and @distance == old @distance + separation((old @anchor).position(), fix.position())
  }

  claim @altimeter.climb >= old @altimeter.climb and @altimeter.descent >= old @altimeter.descent

  @check_height(fix, settings)

  // The first height after "on" may not come until the trip has begun.
  if @height is none and height_of(fix) is some(first) { @altimeter.resume(first, settings) }
  @height = height_of(fix) else @height
  previous = Fix { ..@latest, time: @time() }
  @latest = fix
  if settings.is_noise(@anchor, fix) { return }
  if @height is some(height) { @altimeter.add(height, settings) }

  // The step may include a halt, so the way since the previous fix is timed by itself.
  step = separation(@anchor.position(), fix.position())
  last_leg = min(separation(previous.position(), fix.position()), step)
  from = Reading { distance: @distance, time: @step_start }
  @distance += step
  via = Reading { distance: @distance - last_leg, time: previous.time }
  @splitter.add_step(from, via, proof_only(settings))
  @splitter.add_step(via, Reading { distance: @distance, time: fix.time }, proof_only(settings))
  @anchor = fix
  @step_start = fix.time
}

// Puts the anchor at a fix without counting the way there.
pub fn Gauge.move_anchor(edit self, fix: Fix) {
  @anchor_at(fix)
  @restart_height(fix)
}

// Puts the anchor at a fix, and lets the heights go on.
pub fn Gauge.anchor_at(edit self, fix: Fix) {
  @anchor = fix
  @latest = fix
  @step_start = fix.time
  @reported = height_of(fix) else @reported
}

// Forgets the heights from before a fix, so that the change since then isn't climb or descent.
pub fn Gauge.restart_height(edit self, fix: Fix) {
  @height = height_of(fix)
  @reported = @height
  @altimeter.start_from(@height)
}

// Measures on from a fix's height if it changed impossibly fast.
pub fn Gauge.check_height(edit self, fix: Fix, settings: Settings) {
  height = height_of(fix) else return
  if @reported is some(last) and not last.can_reach(height, settings) { @restart_height(fix) }
  @reported = height
}

// Takes a fix of an object that hasn't left its area.
pub fn Gauge.hold(edit self, fix: Fix, settings: Settings) {
  proved require @time() <= fix.time

  @latest = fix
  @check_height(fix, settings)
  @height = height_of(fix) else @height

  // A much better fix of the same spot replaces the anchor. A receiver's first fixes are vague, and
  // such an anchor would hide a short trip inside its wide noise radius.
  if is_much_better(fix.accuracy, @anchor.accuracy) and settings.is_noise(@anchor, fix) {
    @anchor = fix
    @start_step(settings)
  }
}

// Begins the next step at the latest fix. At a stop, that keeps the night's wait out of the next
// trip's first step, and a barometer's drift too if that's beyond the noise.
pub fn Gauge.start_step(edit self, settings: Settings) {
  @step_start = @latest.time
  @altimeter.pause_at(@height)
  if @height is some(height) { @altimeter.resume(height, settings) }
}

// Begins the next step when the ignition comes on, and waits for the first height after that.
pub fn Gauge.resume(edit self, time: Moment) {
  @step_start = time
  @height = none
  @altimeter.pause_at(none)
}

// All of a gauge that can change while its distance doesn't.
pub type Bookmark {
  anchor: Fix,
  altimeter: Altimeter,
  step_start: Moment,
  latest: Fix,
  height: Height?,
  reported: Height?,
}

pub fn Gauge.bookmark(self) -> Bookmark {
  Bookmark {
    anchor: @anchor,
    altimeter: @altimeter,
    step_start: @step_start,
    latest: @latest,
    height: @height,
    reported: @reported,
  }
}

pub fn Gauge.rewind(edit self, to: Bookmark) {
  @anchor = to.anchor
  @altimeter = to.altimeter
  @step_start = to.step_start
  @latest = to.latest
  @height = to.height
  @reported = to.reported
}

pub spec fn Gauge.has_its_splits(self, settings: Settings) -> Bool {
  @splitter.is_up_to(Reading { distance: @distance, time: @step_start }, settings)
}

// Whether it has measured nothing since an earlier gauge.
pub spec fn Gauge.reads_as(self, before: Gauge) -> Bool {
  @distance == before.distance
    and @altimeter.climb == before.altimeter.climb
    and @altimeter.descent == before.altimeter.descent
    and @splitter == before.splitter
}

// Whether the anchor has held, or has gone to one of these fixes and added one step at most.
pub spec fn Gauge.is_a_step_from(self, before: Gauge, fixes: [Fix]) -> Bool {
  if @distance == before.distance { return @anchor == before.anchor or fixes.has(@anchor) }
  fixes.has(@anchor) and any fix in fixes {
    @distance.units
      == before.distance.units + separation(before.anchor.position(), fix.position()).units
  }
}
