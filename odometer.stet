// Folds noisy position fixes into distance, moving time, climb and a list of stops, without adding
// mileage while the object stands still.

pub module

import ./src/fixes
import ./src/gate { Gate }
import ./src/gauge { Gauge }
import ./src/settings

pub type Meters = fixes.Meters
pub type Coordinate = fixes.Coordinate
pub type Length = fixes.Length
pub type Point = fixes.Point
pub type Fix = fixes.Fix
pub type InvalidFix = fixes.InvalidFix

pub type Settings = settings.Settings
pub type Factor = settings.Factor
pub type Margin = settings.Margin
pub type MetersPerSecond = settings.MetersPerSecond
pub type Speed = settings.Speed
pub type Count = settings.Count
pub type Period = settings.Period

pub type Outcome = gate.Outcome

// Follows one object. There's no gauge until a fix has been accepted.
pub type Odometer { gate: Gate, gauge: Gauge? }

pub fn Odometer.new(options: Settings = Settings {}) -> Odometer {
  Odometer { gate: Gate(options), gauge: none }
}

// Takes the next fix, and says what became of it.
pub fn Odometer.add(edit self, fix: Fix) -> Outcome {
  claim @distance() >= (old self).distance()
  claim if result is not :accepted { @distance() == (old self).distance() }

  outcome = @gate.judge(fix)
  if outcome.is_ignored() { return outcome }
  if edit @gauge is some(current) {
    if outcome is :relocated {
      current.move_anchor(fix)
    } else {
      current.advance(fix, @gate.settings)
    }
  } else {
    @gauge = Gauge(fix)
  }

  outcome
}

// The distance so far, which never goes down.
pub fn Odometer.distance(self) -> Meters { @gauge?.distance else 0 }
