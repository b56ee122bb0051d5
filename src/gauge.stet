// Measures the path from anchor to anchor.

import ./fixes { Fix, Meters, separation }
import ./settings { Settings }

pub type Gauge { pub readonly anchor: Fix, pub readonly distance: Meters }
  claim @distance >= 0

pub fn Gauge.new(first: Fix) -> Gauge { Gauge { anchor: first, distance: 0 } }

// Holds the anchor, unless the fix is clearly beyond the noise.
pub fn Gauge.advance(edit self, fix: Fix, settings: Settings) {
  claim if settings.is_noise(old @anchor, fix) {
    @anchor == old @anchor and @distance == old @distance
  } else {
    @anchor == fix
      and @distance == old @distance + separation((old @anchor).position(), fix.position())
  }

  if settings.is_noise(@anchor, fix) { return }
  @distance += separation(@anchor.position(), fix.position())
  @anchor = fix
}

// Puts the anchor at a fix without counting the way there.
pub fn Gauge.move_anchor(edit self, fix: Fix) { @anchor = fix }

// Swaps the anchor for a much better fix of the same spot. A receiver's first fixes are vague, and
// such an anchor would hide a short trip inside its wide noise radius.
pub fn Gauge.sharpen_anchor(edit self, fix: Fix, settings: Settings) {
  if fix.accuracy * 2 < @anchor.accuracy and settings.is_noise(@anchor, fix) { @move_anchor(fix) }
}
