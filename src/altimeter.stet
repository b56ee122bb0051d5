// Adds up climb and descent from noisy heights.

import ./fixes { Coordinate, Meters }

// `level` is the last height that counted. A slope is followed exactly while it lasts, so no summit
// is cut off, and it takes more than the noise to start one or to turn it around.
pub type Altimeter {
  pub readonly climb: Meters = 0,
  pub readonly descent: Meters = 0,
  level: Coordinate?,
  slope: Slope = :flat,
}
  claim @climb >= 0 and @descent >= 0

type Slope = flat | rising | falling

pub fn Altimeter.new(height: Coordinate?) -> Altimeter { Altimeter { level: height } }

pub fn Altimeter.add(edit self, height: Coordinate, noise_millimeters: i128) {
  require noise_millimeters >= 0
  claim @climb >= old @climb and @descent >= old @descent

  level = @level else return @start_from(height)
  rise = height - level
  if rise.units > (if @slope is :rising { 0 } else { noise_millimeters }) {
    @climb += rise
    @slope = :rising
    @level = height
  } else if -rise.units > (if @slope is :falling { 0 } else { noise_millimeters }) {
    @descent -= rise
    @slope = :falling
    @level = height
  }
}

// Goes on from a height, or from the next one, without counting the way there.
pub fn Altimeter.start_from(edit self, height: Coordinate?) {
  @level = height
  @slope = :flat
}
