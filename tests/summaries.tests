// Short ways for tests to put signals in a track, and to read its summary.

import odometer { Event, Fix, Meters, Summary }
import ../src/samples { at, fix, fixes }

pub fn off(second: Int) -> List<Event> { [:signal(samples.off(second))] }
pub fn on(second: Int) -> List<Event> { [:signal(samples.on(second))] }

// A fix every 30 seconds from `first` to `last`, starting at x and going east.
pub fn sparse(first: Int, last: Int, x: Int, speed: Int = 0) -> List<Event> {
  List.filled_by((last - first) / 30 + 1, i => Event.fix(fix(first + 30 * i, x + speed * 30 * i)))
}

pub fn at_height(track: [Fix], height: Int) -> List<Event> {
  fixes(track.map(next => Fix { ..next, height: Meters(height) }))
}

fn second_of(time: Moment) -> Int { (time - at(0)).seconds() }

pub fn times(summary: Summary) -> [Duration; 3] {
  [summary.moving, summary.stopped, summary.unknown]
}

// The start, end and distance of each trip.
pub fn trips(summary: Summary) -> List<(Int, Int, Meters)> {
  summary.trips.map(trip => (second_of(trip.start), second_of(trip.end), trip.distance))
}

// The start, end and x of each stop.
pub fn stops(summary: Summary) -> List<(Int, Int, Meters)> {
  summary.stops.map(stop => (second_of(stop.start), second_of(stop.end), stop.place.x))
}

// The time off in all, and then at each stop.
pub fn times_off(summary: Summary) -> (Duration, List<Duration>) {
  (summary.off, summary.stops.map(stop => stop.off))
}
