// Short ways for tests to write fixes and signals.

import ./fixes { Coordinate, Fix, Length, Meters }
import ./signals { Event, Signal }

pub fn at(second: Int) -> Moment { Moment.from_seconds(1_800_000_000 + second) }

// With the default accuracy and settings, the noise radius is 20 m.
pub fn fix(second: Int, x: Int, y: Int = 0, accuracy: Length = 5, height: Int? = none) -> Fix {
  flat = Fix { time: at(second), x: Meters(x), y: Meters(y), accuracy }
  if height is some(given) { Fix { ..flat, height: Meters(given) } } else { flat }
}

// A fix every `interval` seconds from `first` to `last`, starting at x and going east.
pub fn going(first: Int, last: Int, x: Int, speed: Int, interval: Int = 1) -> List<Fix> {
  count = (last - first + interval) / interval
  List.filled_by(count, i => fix(first + interval * i, x + speed * interval * i))
}

pub fn parked(first: Int, last: Int, x: Int, interval: Int = 1) -> List<Fix> {
  going(first, last, x, 0, interval)
}

pub fn with_heights(track: [Fix], height_at: fn(Int) -> Int?) -> List<Fix> {
  List.filled_by(track.size, i => Fix {
    ..track[i],
    height: Meters(height_at(i) else return track[i]),
  })
}

pub fn off_signal(second: Int) -> Signal { Signal { time: at(second), ignition: :off } }
pub fn on_signal(second: Int) -> Signal { Signal { time: at(second), ignition: :on } }

// The rest are pieces of a track with signals, which `+` joins.

pub fn off(second: Int) -> List<Event> { [:signal(off_signal(second))] }
pub fn on(second: Int) -> List<Event> { [:signal(on_signal(second))] }
pub fn fixes(track: [Fix]) -> List<Event> { track.map(next => Event.fix(next)) }

pub fn at_height(track: [Fix], height: Int) -> List<Event> {
  fixes(track.map(next => Fix { ..next, height: Meters(height) }))
}

pub fn sparse(first: Int, last: Int, x: Int, speed: Int = 0) -> List<Event> {
  fixes(going(first, last, x, speed, interval: 30))
}

// It ends at 100 s, at an x of 3000.
pub fn fast_drive() -> List<Event> { fixes(going(0, 100, 0, 30)) }

// It ends at 600 s, at an x of 9000.
pub fn sparse_drive() -> List<Event> { sparse(0, 600, 0, speed: 15) }
