// A slow model of which fixes are accepted, withdrawn or arrivals, by what a user can see. Its
// `has_left` and `is_arrival` check the package's, so they must never call those.

import odometer { Fix, Ignition, Odometer, Outcome, Point, Settings, Signal, SignalOutcome }
import ../../src/fixes { is_within }
import ../../src/gate { Gate }

// An accepted fix or signal, and the state of the ignition after it.
pub data Entry { time: Moment, fix: Fix?, ignition: Ignition, is_relocation: Bool = false }

// Keeps what an odometer has accepted and not withdrawn. Its own gate knows nothing of stops, and
// so says what a fix would otherwise have been.
pub type Ledger {
  gate: Gate,
  pub readonly accepted: List<Entry> = [],
  // The outliers that the latest accepted fix withdrew.
  withdrawn: List<Entry> = [],
}

pub fn Ledger.new(settings: Settings) -> Ledger { Ledger { gate: Gate(settings) } }

pub fn Ledger.ignition(self) -> Ignition { @accepted.last()?.ignition else Ignition.on }

// Gives a fix to the odometer, and works out what it withdraws.
pub fn Ledger.add(edit self, edit meter: Odometer, fix: Fix) -> Outcome {
  before = copy meter
  otherwise = @gate.judge(fix, journey: none).outcome
  outcome = meter.add(fix)

  var withdrawn = List<Entry>()
  if otherwise is :jumped | :relocated and @returns_to(fix, before) is some((origin, held_from)) {
    expect outcome == :accepted
    @gate.accept(fix, origin)
    withdrawn = @accepted.split_off(held_from)
  } else {
    expect outcome == otherwise
  }

  if outcome.is_ignored() { return outcome }

  // Only a fix can be withdrawn as misdated, and only the latest.
  if @accepted.last() is some(latest) and fix.time < latest.time {
    expect latest.fix is not none and latest.time - fix.time > @gate.settings.max_outage
    _ = @accepted.pop()
    @accepted += @withdrawn
  }

  @withdrawn = withdrawn
  is_relocation = outcome is :relocated
  @accepted.push(Entry { time: fix.time, fix, ignition: @gate.ignition(), is_relocation })
  outcome
}

// Gives a signal to the odometer, and checks its outcome.
pub fn Ledger.add_signal(edit self, edit meter: Odometer, signal: Signal) -> SignalOutcome {
  outcome = meter.add_signal(signal)
  expect outcome
    == if signal.ignition == @ignition() {
      SignalOutcome.repeated
    } else if @accepted.last() is some(latest) and signal.time < latest.time {
      :out_of_order
    } else {
      :accepted
    }

  if not outcome.is_ignored() {
    _ = @gate.judge_signal(signal)
    @accepted.push(Entry { time: signal.time, fix: none, ignition: signal.ignition })
  }

  outcome
}

// Whether the next accepted fix is an arrival, by what a user can see just before it.
pub fn Ledger.is_arrival(self, fix: Fix, meter: Odometer) -> Bool {
  settings = @gate.settings
  [.., drove, signal] = @accepted else return false
  last = drove.fix else return false
  if signal.fix is not none or signal.ignition is :on { return false }
  if meter.summary().trips.last()?.end != signal.time { return false }

  has_left(fix, last.position(), meter, settings, is_lone: false)
    and fix.time - last.time <= settings.max_outage
    and last.time < signal.time
    and settings.can_reach(last, Fix { ..fix, time: signal.time })
}

// If a fix is back at a stop, this gives the last fix before those that are held back, and where
// they begin.
fn Ledger.returns_to(self, fix: Fix, meter: Odometer) -> (Fix, Int)? {
  if not meter.is_stopped() or @accepted.any(entry => entry.time >= fix.time) { return none }
  stop = copy meter.summary().stops.last() else panic("it's stopped")
  held_from = try @accepted.find_where(entry => entry.time > stop.end)
  earlier = @accepted[..held_from].filter_map(entry => entry.fix)
  origin = earlier.last() else panic("a stop has a place")
  if has_left(fix, stop.place, meter, @gate.settings, @rests_at_lone_fix(meter)) { return none }
  if @gate.settings.can_reach(origin, fix) { (origin, held_from) } else { none }
}

// Whether measuring started over at the present stop's first fix, and nothing has vouched for that.
fn Ledger.rests_at_lone_fix(self, meter: Odometer) -> Bool {
  summary = meter.summary()
  stop = summary.stops.last() else panic("it's stopped")
  first = @accepted.find_where(entry => entry.fix == meter.anchor()) else panic("it was accepted")
  has_arrived = summary.trips.last()?.end == stop.start
    and summary.stops.count(other => other.start == stop.start) == 1
  later = @accepted[first + 1..].filter_map(entry => entry.fix)
  @accepted[first].time == stop.start
    and not has_arrived
    and not @accepted[first].is_relocation
    and later.all(fix => has_left(fix, stop.place, meter, @gate.settings, is_lone: true))
}

fn has_left(fix: Fix, place: Point, meter: Odometer, settings: Settings, is_lone: Bool) -> Bool {
  own_noise = i128(fix.accuracy.units) * 2 * settings.noise_margin.units / 100
  anchor = meter.anchor() else panic("it has a fix")
  not is_within(place, fix.position(), (settings.stop_radius + fix.accuracy).units)
    and not settings.is_noise(anchor, fix)
    and not settings.is_noise(Fix { ..anchor, x: place.x, y: place.y }, fix)
    and (is_lone or not is_within(place, fix.position(), own_noise))
}
