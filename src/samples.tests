// Short ways for tests to write fixes and signals.

import ./fixes { Coordinate, Fix, Length, Meters }
import ./signals { Event, Signal }

pub fn at(second: Int) -> Moment { Moment.from_seconds(1_800_000_000 + second) }

// With the default accuracy and settings, the noise radius is 20 m.
pub fn fix(second: Int, x: Int, y: Int = 0, accuracy: Length = 5) -> Fix {
  Fix { time: at(second), x: Meters(x), y: Meters(y), accuracy }
}

// A fix for each second from `first` to `last`, starting at x and going east.
pub fn going(first: Int, last: Int, x: Int, speed: Int) -> List<Fix> {
  List.filled_by(last - first + 1, i => fix(first + i, x + speed * i))
}

pub fn parked(first: Int, last: Int, x: Int) -> List<Fix> { going(first, last, x, 0) }

pub fn off(second: Int) -> Signal { Signal { time: at(second), ignition: :off } }
pub fn on(second: Int) -> Signal { Signal { time: at(second), ignition: :on } }
pub fn fixes(track: [Fix]) -> List<Event> { track.map(next => Event.fix(next)) }
