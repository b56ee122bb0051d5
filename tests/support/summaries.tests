// Short ways for tests to read a track's summary.

import odometer { Fix, Meters, Summary, summarize }
import ../../src/samples { at }

pub fn distance_of(track: [Fix]) -> Meters { summarize(track).distance }

fn second_of(time: Moment) -> Int { (time - at(0)).seconds() }

pub fn times(summary: Summary) -> [Duration; 3] {
  [summary.moving, summary.stopped, summary.unknown]
}

// The start, end and distance of each trip.
pub fn trips(summary: Summary) -> List<(Int, Int, Meters)> {
  summary.trips.map(trip => (second_of(trip.start), second_of(trip.end), trip.distance))
}

// The start, end and x of each stop.
pub fn stops(summary: Summary) -> List<(Int, Int, Meters)> {
  summary.stops.map(stop => (second_of(stop.start), second_of(stop.end), stop.place.x))
}

// The start and end of each stop.
pub fn stop_times(summary: Summary) -> List<(Moment, Moment)> {
  summary.stops.map(stop => (stop.start, stop.end))
}

// The time off in all, and then at each stop.
pub fn times_off(summary: Summary) -> (Duration, List<Duration>) {
  (summary.off, summary.stops.map(stop => stop.off))
}
