// A cart stands all night, goes up a hill to make a delivery, and comes back. Its receiver is
// noisy, and now and then reports a place that's miles away.

import odometer { Fix, Odometer, Settings, Summary }
import random

const midnight = Moment.from_seconds(1_800_057_600)

// How far east of the depot the cart really is, in meters. It drives at 4 m/s.
fn true_position(second: Int) -> F64 {
  since_departure = second - 8 * 3600
  F64(min(since_departure, 1600 - since_departure).clamp(0, 500) * 4)
}

fn simulated_track() -> List<Fix> {
  var rng = random.new(7)
  List.filled_by(9 * 3600, second => {
    x = true_position(second)
    glitch = if rng.chance(0.0005) { 8000.0 } else { 0.0 }
    Fix(
      midnight + second * 1s,
      x: x + rng.normal() * 2.0,
      y: glitch + rng.normal() * 2.0,
      accuracy: 3.0,
      height: x / 25.0 + rng.normal() * 2.0,
    )
  })
}

fn print_summary(summary: Summary) {
  Console.print("Distance {summary.distance} m, climb {summary.climb} m")
  Console.print("Moving {summary.moving}, stopped {summary.stopped}, unknown {summary.unknown}")
  Console.print("Ignored {summary.ignored_fixes} fixes")
  for trip in summary.trips {
    Console.print("Trip at {trip.start}: {trip.distance} m in {trip.moving}")
  }

  for stop in summary.stops {
    Console.print("Stop at {stop.start}: ({stop.place.x}, {stop.place.y}) for {stop.stopped}")
  }

  for split in summary.splits { Console.print("Split at {split.time}: {split.distance} m") }
}

fn main() {
  track = simulated_track()
  var raw = 0.0
  for i in 1..track.size {
    raw += F64(track[i].x - track[i - 1].x).hypot(F64(track[i].y - track[i - 1].y))
  }

  Console.print("The cart went 4000 m and climbed 80 m. Its raw steps add up to {raw.round()} m.")

  var cart = Odometer(Settings { split_every: 1000 })
  for fix in track { _ = cart.add(fix) }
  print_summary(cart.summary())
}
