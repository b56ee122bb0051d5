// Position fixes, and the plane geometry between them.

// Lengths are whole millimeters, so totals are exact and comparisons never round.
pub type Meters = Decimal(3)

// A million kilometers holds any map of the Earth, and lets a squared length fit in an i128.
pub type Coordinate = Meters where -1_000_000_000 <= it <= 1_000_000_000
pub type Length = Meters where 0 <= it <= 1_000_000_000

// No two points are this many millimeters apart.
const widest = 3_000_000_000_000

pub data Point { x: Coordinate, y: Coordinate }

// `accuracy` is how far the true position may be from (x, y).
pub data Fix {
  time: Moment,
  x: Coordinate,
  y: Coordinate,
  accuracy: Length,
  height: Coordinate? = none,
}

// Names the number that wasn't finite or was out of range.
pub type InvalidFix = x | y | accuracy | height

InvalidFix is Shown {
  fn text(self) -> Text {
    lowest = if self is :accuracy { "0" } else { "-1e9" }
    "a fix's {@name} must be a number of meters from {lowest} to 1e9"
  }
}

// Makes a fix from a receiver's floats, which are rounded to millimeters.
pub fn Fix.new(time: Moment, x: F64, y: F64, accuracy: F64, height: F64? = none) -> Fix
    fails InvalidFix {
  // Receivers mark a bad fix by a negative accuracy, so a tiny one mustn't round up to perfect.
  if accuracy < 0.0 { fail InvalidFix.accuracy }

  Fix {
    time,
    x: coordinate(x) else fail InvalidFix.x,
    y: coordinate(y) else fail InvalidFix.y,
    accuracy: length(accuracy) else fail InvalidFix.accuracy,
    height: if height is some(given) {
      coordinate(given) else fail InvalidFix.height
    } else {
      none
    },
  }
}

fn coordinate(meters: F64) -> Coordinate? {
  Coordinate.of(try Meters.from_float(meters, :half_even))
}

fn length(meters: F64) -> Length? { Length.of(try Meters.from_float(meters, :half_even)) }

pub fn Fix.position(self) -> Point { Point { x: @x, y: @y } }

// Whether two fixes could both be right about one spot.
internal fn Fix.overlaps(self, other: Fix) -> Bool {
  is_within(@position(), other.position(), @accuracy.units + other.accuracy.units)
}

// Whether one accuracy is so much better than another that its fix should be preferred.
pub fn is_much_better(accuracy: Length, other: Length) -> Bool { accuracy * 2 < other }

// Whether two points are at most this many millimeters apart.
pub fn is_within(a: Point, b: Point, millimeters: i128) -> Bool {
  require millimeters >= 0
  claim result == (squared_separation(a, b) <= millimeters * millimeters)

  across = i128(a.x.units - b.x.units)
  along = i128(a.y.units - b.y.units)
  millimeters >= widest or across * across + along * along <= millimeters * millimeters
}

// The straight line between two points, to the nearest millimeter.
pub fn separation(a: Point, b: Point) -> Meters {
  claim 0 <= result.units <= widest
  claim is_nearest_root(result.units, squared_separation(a, b))
  claim never panics
  claim terminates

  across = a.x.units - b.x.units
  along = a.y.units - b.y.units
  squared = i128(across) * across + i128(along) * along

  // Floats come close, and whole numbers settle the last millimeter.
  estimate = (F64(across) * F64(across) + F64(along) * F64(along)).sqrt() + 0.5
  var root = estimate.to_int_clamped(0, widest)
  while root < widest and i128(root) * (root + 1) < squared { root += 1 }
  while root > 0 and i128(root) * (root - 1) >= squared { root -= 1 }
  Meters.units(root)
}

// Whether the square root of `squared` is less than a half from `root`.
spec fn is_nearest_root(root: Int, squared: Int) -> Bool {
  4 * squared < (2 * root + 1) * (2 * root + 1)
    and (root == 0 or 4 * squared > (2 * root - 1) * (2 * root - 1))
}

// In square millimeters.
pub spec fn squared_separation(a: Point, b: Point) -> Int {
  (a.x.units - b.x.units) * (a.x.units - b.x.units)
    + (a.y.units - b.y.units) * (a.y.units - b.y.units)
}
