// Folds noisy position fixes into distance, moving time, climb and a list of stops, without adding
// mileage while the object stands still.

pub module

import ./src/fixes

pub type Meters = fixes.Meters
pub type Coordinate = fixes.Coordinate
pub type Length = fixes.Length
pub type Point = fixes.Point
pub type Fix = fixes.Fix
pub type InvalidFix = fixes.InvalidFix
