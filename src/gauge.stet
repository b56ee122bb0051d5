// Measures the path from anchor to anchor.

import ./altimeter { Altimeter }
import ./fixes { Fix, Meters, is_much_better, separation }
import ./settings { Settings }
import ./splitter { Reading, Splitter }

// It holds no list, so a bookmark can copy it whole.
pub type Gauge {
  pub readonly anchor: Fix,
  pub readonly distance: Meters,
  pub readonly altimeter: Altimeter,
  // When the next step begins: at the anchor's fix, or at the end of a stop there.
  step_start: Moment,
  // The last fix that it was given, which shows how far that step had got by then.
  pub readonly latest: Fix,
}
  claim @distance >= 0

// What a gauge has measured so far.
pub data Totals { distance: Meters, climb: Meters, descent: Meters }

pub fn Gauge.new(first: Fix) -> Gauge {
  Gauge {
    anchor: first,
    distance: 0,
    altimeter: Altimeter(first),
    step_start: first.time,
    latest: first,
  }
}

// The time of the latest fix, or of "on" if that came later.
pub fn Gauge.time(self) -> Moment { max(@latest.time, @step_start) }

pub fn Gauge.totals(self) -> Totals {
  Totals { distance: @distance, climb: @altimeter.climb, descent: @altimeter.descent }
}

// Holds the anchor, unless the fix is clearly beyond the noise. The splitter then times the step.
pub fn Gauge.advance(edit self, fix: Fix, edit splitter: Splitter, settings: Settings) {
  proved require @is_timed_by(splitter, settings) and @time() <= fix.time
  claim @is_timed_by(splitter, settings) and splitter.start == old splitter.start
  claim if settings.is_noise(old @anchor, fix) {
    @anchor == old @anchor and @distance == old @distance and splitter == old splitter
  } else {
    @anchor == fix
      and @distance == old @distance + separation((old @anchor).position(), fix.position())
  }

  claim @altimeter.climb >= old @altimeter.climb and @altimeter.descent >= old @altimeter.descent

  @altimeter.add_on_trip(fix, settings)
  previous = Fix { ..@latest, time: @time() }
  @latest = fix
  if settings.is_noise(@anchor, fix) { return }
  @altimeter.count_step(settings)

  // The step may include a halt, so the way since the previous fix is timed by itself.
  step = separation(@anchor.position(), fix.position())
  last_leg = min(separation(previous.position(), fix.position()), step)
  from = Reading { distance: @distance, time: @step_start }
  @distance += step
  via = Reading { distance: @distance - last_leg, time: previous.time }
  splitter.add_step(from, via, proof_only(settings))
  splitter.add_step(via, Reading { distance: @distance, time: fix.time }, proof_only(settings))
  @anchor = fix
  @step_start = fix.time
}

// Measures on from a fix, and counts neither the way there nor the change of height.
pub fn Gauge.restart_at(edit self, fix: Fix) {
  @put_anchor(fix)
  @altimeter.restart_at(fix)
}

// Gives the anchor back its own date, after the step to it was measured with an earlier one.
pub fn Gauge.redate_anchor(edit self, fix: Fix) {
  @put_anchor(fix)
  @altimeter.redate(fix)
}

fn Gauge.put_anchor(edit self, fix: Fix) {
  @anchor = fix
  @latest = fix
  @step_start = fix.time
}

// Starts heights afresh from a fix, and leaves the anchor where it is.
pub fn Gauge.restart_heights(edit self, fix: Fix) { @altimeter.restart_at(fix) }

// Takes an accepted fix that's never measured. Its height may still show an impossible change.
pub fn Gauge.pass_over(edit self, fix: Fix, settings: Settings) { @altimeter.check(fix, settings) }

// Takes a fix of an object that hasn't left its area.
pub fn Gauge.hold(edit self, fix: Fix, settings: Settings) {
  proved require @time() <= fix.time

  @latest = fix
  @altimeter.add_at_rest(fix, settings)

  // A much better fix of the same spot replaces the anchor. A receiver's first fixes are vague, and
  // such an anchor would hide a short trip inside its wide noise radius.
  if is_much_better(fix.accuracy, @anchor.accuracy) and settings.is_noise(@anchor, fix) {
    @anchor = fix
    @pause(settings)
  }
}

// The object has stood until the latest fix, so the next step begins there. That keeps the night's
// wait out of the next trip's first step, and a barometer's drift too if that's beyond the noise.
pub fn Gauge.pause(edit self, settings: Settings) {
  @step_start = @latest.time
  @altimeter.pause_at_stop(settings)
}

// The object has stood until the ignition came on, so the next step begins then.
pub fn Gauge.pause_until(edit self, time: Moment) {
  @step_start = time
  @altimeter.pause_until_next_height()
}

// Whether a splitter has timed the chosen distances so far, and no others.
pub spec fn Gauge.is_timed_by(self, splitter: Splitter, settings: Settings) -> Bool {
  splitter.is_up_to(Reading { distance: @distance, time: @step_start }, settings)
}

// Whether the anchor has held, or has gone to one of these fixes and added one step at most.
pub spec fn Gauge.is_a_step_from(self, before: Gauge, fixes: [Fix]) -> Bool {
  if @distance == before.distance { return @anchor == before.anchor or fixes.has(@anchor) }
  fixes.has(@anchor) and any fix in fixes {
    @distance.units
      == before.distance.units + separation(before.anchor.position(), fix.position()).units
  }
}
