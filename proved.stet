// Laws about whole tracks. This file is only here for its proofs, and users can't import it.

import ./odometer { Fix, Meters, Odometer, Outcome, Point, Settings }
import ./src/fixes { squared_separation }

// An object that stands still travels nowhere, for any length of time and any settings, as long as
// each fix is as accurate as it says.
pub fn distance_while_parked(spot: Point, track: [Fix], settings: Settings) -> Meters {
  proved require every fix in track { is_honest(fix, spot) }
  claim result == 0

  var odometer = Odometer(settings)
  for fix in track {
    // The anchor is always one of the honest fixes, so the next is inside its noise radius.
    invariant if odometer.anchor() is some(anchor) { is_honest(anchor, spot) }

    proof if odometer.anchor() is some(anchor) {
      honest_fixes_are_noise(anchor, fix, spot, settings)
    }

    _ = odometer.add(fix)
  }

  odometer.summary().distance
}

// A jump that lasts is accepted in the end, whatever came before it. This gives the last outcome.
pub fn outcome_of_lasting_jump(edit odometer: Odometer, run: [Fix]) -> Outcome {
  spec settings = old odometer.gate.settings

  proved require run.size > odometer.gate.settings.relocation_fixes
  proved require not odometer.gate.is_stale(run[0])
  proved require odometer.gate.settings.is_plausible(run)
  claim not result.is_ignored()

  var outcome = Outcome.jumped
  for at, fix in run {
    invariant odometer.gate.settings == settings
    invariant if at == 0 {
      not odometer.gate.is_stale(run[0])
    } else if outcome.is_ignored() {
      odometer.gate.suspects.size >= at and odometer.gate.suspects.last() == run[at - 1]
    } else {
      odometer.gate.trusted == run[at - 1] and odometer.gate.suspects.is_empty()
    }

    outcome = odometer.add(fix)
  }

  outcome
}

pub spec fn is_honest(fix: Fix, spot: Point) -> Bool {
  squared_separation(fix.position(), spot) <= fix.accuracy.units * fix.accuracy.units
}

proof fn honest_fixes_are_noise(a: Fix, b: Fix, spot: Point, settings: Settings) {
  require is_honest(a, spot), is_honest(b, spot)
  claim settings.is_noise(a, b)

  triangle_inequality(
    a.x.units - spot.x.units,
    a.y.units - spot.y.units,
    a.accuracy.units,
    spot.x.units - b.x.units,
    spot.y.units - b.y.units,
    b.accuracy.units,
  )
}

// If (a, b) is no longer than r, and (c, d) no longer than s, their sum is no longer than r + s.
proof fn triangle_inequality(a: Int, b: Int, r: Int, c: Int, d: Int, s: Int) {
  require r >= 0, s >= 0, a * a + b * b <= r * r, c * c + d * d <= s * s
  claim (a + c) * (a + c) + (b + d) * (b + d) <= (r + s) * (r + s)

  dot_product_is_bounded(a, b, c, d)
  products_keep_order(a * a + b * b, r * r, c * c + d * d, s * s)
  is_below_product(a * c + b * d, r, s)
}

proof fn dot_product_is_bounded(a: Int, b: Int, c: Int, d: Int) {
  claim (a * c + b * d) * (a * c + b * d) <= (a * a + b * b) * (c * c + d * d)
}

proof fn products_keep_order(a: Int, b: Int, c: Int, d: Int) {
  require 0 <= a <= b, 0 <= c <= d
  claim a * c <= b * d
}

proof fn is_below_product(a: Int, r: Int, s: Int) {
  require r >= 0, s >= 0, a * a <= (r * r) * (s * s)
  claim a <= r * s
}
