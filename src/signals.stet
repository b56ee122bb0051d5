// What a tracker says about the ignition.

import ./fixes { Fix }

pub type Ignition = off | on

// The ignition went off or on at this time.
pub data Signal { time: Moment, ignition: Ignition }

// What became of a signal.
pub type SignalOutcome =
  | accepted
  | repeated      // It's ignored, as the ignition is already in that state.
  | out_of_order  // It's ignored, as it's dated before the latest accepted fix or signal.

pub fn SignalOutcome.is_ignored(self) -> Bool { self is not :accepted }

// One item of a track that has both fixes and signals.
pub type Event = fix(Fix) | signal(Signal)
