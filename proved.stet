// Laws about whole tracks. This file is only here for its proofs, and users can't import it.

import ./odometer {
  Event, Fix, Length, Meters, Odometer, Outcome, Point, Settings, Signal, Summary,
}
import ./src/drives
import ./src/fixes { is_within, separation, squared_separation }
import ./src/journey { Journey, after_relocation }
import ./src/logbook { differ_in_last_route }

// An object that stands still travels nowhere, for any length of time, any signals and any
// settings, as long as each fix is as accurate as it says.
pub fn distance_while_parked(spot: Point, track: [Event], settings: Settings) -> Meters {
  proved require every event in track { event is not :fix(fix) or is_honest(fix, spot) }
  claim result == 0

  var odometer = Odometer(settings)
  for event in track {
    // The anchor is always one of the honest fixes, so the next is inside its noise radius, and
    // none is held back for "off" to measure.
    invariant if odometer.anchor() is some(anchor) { is_honest(anchor, spot) }
    invariant if odometer.journey is some(current) { current.held_back().is_empty() }
    invariant if odometer.bookmarked() is some(earlier) {
      is_honest(earlier.gauge.anchor, spot) and earlier.held_back().is_empty()
    }

    proof if event is :fix(fix) and odometer.anchor() is some(anchor) {
      honest_fixes_are_noise(anchor, fix, spot, settings)
    }

    odometer.add_event(event)
  }

  odometer.summary().distance
}

// Nor does it after a bad first fix, if the honest ones are all clear of that one.
pub fn distance_after_bad_first_fix(
  early_signals: [Signal],
  first: Fix,
  spot: Point,
  track: [Event],
  settings: Settings,
) -> Meters {
  proved require settings.departure_fixes > 1
  proved require every event in track {
    event is not :fix(fix)
      or is_honest(fix, spot)
        and not settings.is_noise(first, fix)
        and not drives.is_near(first, fix, settings)
  }

  claim result == 0

  prove every a: Fix {
    every b: Fix {
      if is_honest(a, spot) and is_honest(b, spot) { settings.is_noise(a, b) }
    }
  } by {
    honest_fixes_are_noise(a, b, spot, settings)
  }

  var odometer = Odometer(settings)
  for signal in early_signals { _ = odometer.add_signal(signal) }

  _ = odometer.add(first)
  for event in track {
    invariant odometer.distance() == 0
    invariant if odometer.journey is some(current) {
      every held in current.held_back() { is_honest(held, spot) }
    }

    invariant if odometer.journey is some(current) {
      current.rests_at_lone_fix(first) or is_honest(current.gauge.anchor, spot)
    }

    invariant if odometer.bookmarked() is some(earlier) {
      (earlier.rests_at_lone_fix(first) or is_honest(earlier.gauge.anchor, spot))
        and every held in earlier.held_back() { is_honest(held, spot) }
    }

    match event {
      :fix(fix) => _ = odometer.add(fix)
      :signal(signal) => {
        // Fixes are only held back while the first is in doubt. They agree, so "off" drops them.
        prove if odometer.journey is some(current) { settings.are_noise(current.held_back()) }
        prove if odometer.journey is some(current) and not current.held_back().is_empty() {
          not settings.is_noise(current.gauge.anchor, current.held_back()[0])
            and current.rests_at_lone_fix(first)
        }

        prove if odometer.journey is some(current) { not current.is_leaving(settings) }
        _ = odometer.add_signal(signal)
      }
    }
  }

  odometer.summary().distance
}

// A cart that drives in and then stands all night adds no more than the noise radius that it
// arrived with, and twice the night's accuracy. The last fix of the drive is already of the spot.
pub fn distance_added_overnight(
  edit odometer: Odometer,
  spot: Point,
  night: [Event],
  accuracy: Length,
) -> Meters {
  proved require odometer.journey is some(drive)
    and drive.is_on_trip()
    and is_of(drive.latest.fix, spot, accuracy)
  proved require every event in night { event is not :fix(fix) or is_of(fix, spot, accuracy) }
  claim result == odometer.distance() - (old odometer).distance()
  claim old odometer.journey is some(drive)
    and result.units
      <= odometer.gate.settings.noise_radius(drive.gauge.anchor, drive.latest.fix)
        + 2 * accuracy.units

  drive = odometer.journey else panic("it's on a trip")
  anchor = drive.gauge.anchor
  arrival = drive.latest.fix
  radius = odometer.gate.settings.noise_radius(anchor, arrival)
  proof triangle(anchor.position(), arrival.position(), spot, radius, accuracy.units)
  distance_added_at_spot(edit odometer, spot, night, accuracy, radius + accuracy.units)
}

// Standing still adds no more than the way from the anchor to the spot, in millimeters, and one
// fix's error. That's so at any point of a track, unless a fix of another place is being held back.
// If the latest fix may yet be withdrawn, the way has to do for the rest that came before it too.
pub fn distance_added_at_spot(
  edit odometer: Odometer,
  spot: Point,
  stay: [Event],
  accuracy: Length,
  way: i128,
) -> Meters {
  proved require way >= 0
    and odometer.anchor() is some(anchor)
    and is_within(anchor.position(), spot, way)
  proved require odometer.journey is some(current)
    and every fix in current.held_back() { is_of(fix, spot, accuracy) }
  proved require if odometer.bookmarked() is some(earlier) and not earlier.is_on_trip() {
    is_within(earlier.gauge.anchor.position(), spot, way)
  }

  proved require every event in stay { event is not :fix(fix) or is_of(fix, spot, accuracy) }
  claim result == odometer.distance() - (old odometer).distance()
  claim result.units <= way + accuracy.units
  claim odometer.gate.settings == old odometer.gate.settings

  spec settings = odometer.gate.settings

  prove every a: Fix {
    every b: Fix {
      if is_honest(a, spot) and is_honest(b, spot) { settings.is_noise(a, b) }
    }
  } by {
    honest_fixes_are_noise(a, b, spot, settings)
  }

  prove every from: Fix {
    every fix: Fix {
      if is_at_most(from, spot, way) and is_honest(fix, spot) {
        separation(from.position(), fix.position()).units <= way + fix.accuracy.units
      }
    }
  } by {
    step_is_short(from.position(), spot, fix, way)
  }

  before = odometer.distance()
  for event in stay {
    invariant odometer.journey is some(current)
      and every held in current.held_back() { is_of(held, spot, accuracy) }

    // Once the anchor has moved it's an honest fix, so the rest are inside its noise radius.
    invariant odometer.distance().units <= before.units + way + accuracy.units
    invariant odometer.anchor() is some(anchor)
      and (is_honest(anchor, spot)
        or is_at_most(anchor, spot, way) and odometer.distance() == before)
    invariant if odometer.bookmarked() is some(earlier) and not earlier.is_on_trip() {
      is_honest(earlier.gauge.anchor, spot)
        or is_at_most(earlier.gauge.anchor, spot, way) and odometer.distance() == before
    }

    spec was = odometer
    match event {
      :fix(fix) => {
        outcome = odometer.add(fix)
        prove if outcome is :accepted and was.journey is some(earlier) {
          odometer.journey is some(current)
            and current.gauge.is_a_step_from(earlier.gauge, earlier.held_back() + [fix])
        }

        prove if outcome is not :accepted { odometer.distance() == was.distance() }
        prove if outcome is :relocated and odometer.journey is some(current) {
          current.held_back().is_empty()
        }
      }
      :signal(signal) => _ = odometer.add_signal(signal)
    }
  }

  odometer.distance() - before
}

// At a recognized stop, outliers that are too few for a departure or a relocation add no mileage,
// however soon a true fix follows them. None is then left for "off" to measure.
pub fn distance_added_by_outliers(edit odometer: Odometer, outliers: [Fix], fix: Fix) -> Meters {
  spec settings = old odometer.gate.settings

  proved require outliers.size < odometer.gate.settings.departure_fixes
    and odometer.gate.suspects.is_empty()
    and outliers.size <= odometer.gate.settings.relocation_fixes
  proved require odometer.journey is some(stop)
    and is_back_after(outliers, fix, stop, odometer.gate.settings)
  claim result == 0 and odometer.is_stopped()
  claim odometer.journey is some(current) and current.held_back().is_empty()

  before = odometer.distance()
  for at, outlier in outliers {
    invariant old odometer.journey is some(stop)
      and odometer.journey is some(current)
      and current.has_only_held_back_since(stop, settings)
      and current.held_back().size <= at
      and stop.latest.fix.time <= current.latest.fix.time < fix.time
    invariant odometer.gate.suspects.size <= at
      and every suspect in odometer.gate.suspects { suspect.time < fix.time }

    // Each outlier is either ignored or held back.
    prove not odometer.gate.shows_misdating(outlier)
    prove old odometer.journey is some(stop) and not stop.is_at_stop(outlier, settings)
    prove odometer.journey is some(current) and not current.is_at_stop(outlier, settings)
    spec earlier = odometer.journey
    outcome = odometer.add(outlier)
    prove if outcome is :accepted {
      earlier is some(was)
        and odometer.journey is some(current)
        and current.holds_back_if_left_stop(was, outlier, settings)
    }
  }

  // The true fix can only be ignored if none was held back.
  prove not odometer.gate.shows_misdating(fix) and not odometer.gate.is_stale(fix)
  prove odometer.journey is some(current) and current.is_at_stop(fix, settings)
  prove odometer.journey is some(current)
    and (current.held_back().is_empty() or current.is_return(fix, settings))
  spec waiting = odometer.journey
  outcome = odometer.add(fix)
  prove waiting is some(was)
    and odometer.journey is some(current)
    and if outcome.is_ignored() {
      was.held_back().is_empty()
    } else {
      current.measures_nothing_at_stop(was, fix, settings)
    }

  odometer.distance() - before
}

// Whether an accurate fix is back at a stop before any outage, and the outliers in between had
// left.
spec fn is_back_after(outliers: [Fix], fix: Fix, stop: Journey, settings: Settings) -> Bool {
  stop.is_running()
    and stop.held_back().is_empty()
    and stop.is_at_stop(fix, settings)
    and fix.accuracy <= settings.worst_accuracy
    and settings.can_reach(stop.gauge.latest, fix)
    and 0s < fix.time - stop.latest.fix.time <= settings.max_outage
    and every outlier in outliers {
      stop.latest.fix.time < outlier.time < fix.time and not stop.is_at_stop(outlier, settings)
    }
}

// From just after "off" to the next "on", whatever the fixes say, all the time that elapses is the
// time off of one stop. Nothing is measured but one step at most, of the trip that ended at the
// signal. This gives the summaries from just after each signal, unless "off" is ignored. "On" may
// be, so it holds at any point in between too.
pub fn summaries_around_time_off(
  edit odometer: Odometer,
  off: Moment,
  night: [Fix],
  on: Moment,
) -> (Summary, Summary)? {
  proved require odometer.journey is not none
  claim if result is some((_, morning)) { morning.distance == odometer.distance() }
  claim if result is some((evening, morning)) {
    morning.moving == evening.moving
      and morning.unknown == evening.unknown
      and morning.off - evening.off == morning.elapsed - evening.elapsed
      and morning.stops.size == evening.stops.size
      and morning.stops.last() is some(stop)
      and stop.start <= off
      and stop.end - off == morning.elapsed - evening.elapsed
  }

  claim if result is some((evening, morning)) {
    morning.distance == evening.distance
        and morning.climb == evening.climb
        and morning.descent == evening.descent
        and morning.trips == evening.trips
      or differ_in_last_route(morning.trips, evening.trips)
        and evening.trips.last() is some(ended)
        and morning.trips.last() is some(arrived)
        and ended.end == off
        and (any fix in night { arrived.to == fix.position() })
        and morning.distance - evening.distance == separation(ended.to, arrived.to)
  }

  if odometer.add_signal(Signal { time: off, ignition: :off }).is_ignored() { return none }
  evening = odometer.summary()
  parked = copy odometer.journey else panic("a signal doesn't end a journey")

  for fix in night {
    invariant odometer.gate.signal == Signal { time: off, ignition: :off }
    invariant odometer.journey is some(current) and has_stayed(current, parked, night)
    invariant if odometer.bookmarked() is some(earlier) { has_stayed(earlier, parked, night) }

    // The first fix of the track can't be withdrawn, as it's from before the signal.
    invariant odometer.gate.previous is not none
      or odometer.gate.trusted is some(first) and first.time <= off

    _ = odometer.add(fix)
  }

  _ = odometer.add_signal(Signal { time: on, ignition: :on })
  (evening, odometer.summary())
}

// Whether it has been off since it was parked, and one of the night's fixes at most has arrived.
spec fn has_stayed(journey: Journey, parked: Journey, night: [Fix]) -> Bool {
  journey.counts_time_off_since(parked)
    and (journey.approach() is none or journey == parked)
    and (journey.stands_since(parked)
      or parked.approach() is not none
        and any fix in night { journey.has_arrived_since(parked, fix) })
}

// The same holds of a track that begins off, whose elapsed time is all time off.
pub fn summary_of_start_while_off(edit odometer: Odometer, night: [Fix], on: Moment) -> Summary {
  proved require odometer.journey is none and odometer.gate.ignition() is :off
  claim result.distance == 0 and result.climb == 0 and result.descent == 0
  claim result.trips.is_empty() and result.moving == 0s
  claim result.off == result.elapsed and result.stops.size <= 1

  for fix in night {
    invariant odometer.gate.ignition() is :off
    invariant if odometer.journey is some(current) { has_only_been_off(current) }
    invariant if odometer.bookmarked() is some(earlier) { has_only_been_off(earlier) }

    _ = odometer.add(fix)
  }

  _ = odometer.add_signal(Signal { time: on, ignition: :on })
  odometer.summary()
}

spec fn has_only_been_off(journey: Journey) -> Bool {
  journey.is_parked()
    and journey.logbook.trips.is_empty()
    and journey.logbook.stops.is_empty()
    and journey.time_off() == journey.latest.fix.time.micros() - journey.logbook.start.micros()
}

// When "off" ends a trip, the next accepted fix is its arrival just if it has left the stop, is no
// relocation, ends no outage, and could have been reached by the time of the signal. The trip, the
// stop and the anchor then go there. This gives the fix's outcome, unless "off" is ignored.
pub fn add_after_off(edit odometer: Odometer, off: Moment, fix: Fix) -> Outcome? {
  proved require odometer.journey is some(drive) and drive.is_on_trip()
  claim old odometer.journey is some(drive)
    and if result == :accepted and shows_arrival(drive, off, fix, odometer.gate.settings) {
      odometer.distance() - drive.gauge.distance
          == separation(drive.gauge.anchor.position(), fix.position())
        and odometer.anchor() == fix
        and odometer.journey is some(parked)
        and parked.logbook.trips.last()?.to == fix.position()
        and parked.place() == fix.position()
    } else {
      odometer.distance() == drive.gauge.distance
    }

  spec settings = odometer.gate.settings

  if odometer.add_signal(Signal { time: off, ignition: :off }).is_ignored() { return none }
  prove not odometer.gate.shows_misdating(fix)
  prove old odometer.journey is some(drive)
    and odometer.journey is some(parked)
    and parked.approach() == drive.latest.fix
    and parked.place() == drive.latest.fix.position()
  prove old odometer.journey is some(drive)
    and odometer.journey is some(parked)
    and parked.is_arrival(fix, settings) == shows_arrival(drive, off, fix, settings)
  odometer.add(fix)
}

spec fn shows_arrival(drive: Journey, off: Moment, fix: Fix, settings: Settings) -> Bool {
  last = drive.latest.fix
  anchor = drive.gauge.anchor
  not drives.is_near(last, fix, settings)
    and not settings.is_noise(anchor, fix)
    and not settings.is_noise(Fix { ..last, accuracy: anchor.accuracy }, fix)
    and not settings.is_noise(Fix { ..last, accuracy: fix.accuracy }, fix)
    and fix.time - last.time <= settings.max_outage
    and settings.can_reach(last, Fix { ..fix, time: off })
}

// A clear drive that "off" ends is counted in full, even if it has too few fixes for a departure.
// It takes three, since the second alone could show the first to be an outlier.
pub fn distance_of_short_drive(track: [Fix], off: Moment, settings: Settings) -> Meters {
  proved require drives.is_clear(track, settings) and track.size >= 3
  proved require off >= track[track.size - 1].time
  claim result.units == drives.length(track, track.size)

  var odometer = Odometer(settings)
  for at, fix in track {
    invariant if at == 0 { odometer == Odometer(settings) }
    invariant if at > 0 {
      odometer.gate.suspects.is_empty()
        and (any i in 0..at { odometer.gate.baseline == track[i] })
        and odometer.journey is some(current)
        and current.latest.fix == track[at - 1]
        and current.has_driven(track, at)
    }

    _ = odometer.add(fix)
  }

  prove odometer.journey is some(current) and current.has_driven(track, track.size)
  prove not settings.is_noise(track[1], track[2])
  prove odometer.journey is some(current)
    and (current.is_on_trip()
      or current.held_back() == track[1..]
        and current.held_back()[1] == track[2]
        and current.is_leaving(settings))
  _ = odometer.add_signal(Signal { time: off, ignition: :off })
  odometer.summary().distance
}

// A jump that lasts is accepted in the end, whatever came before it. This gives the first outcome
// that isn't to ignore a fix.
pub fn outcome_of_lasting_jump(edit odometer: Odometer, run: [Fix]) -> Outcome? {
  proved require run.size > odometer.gate.settings.relocation_fixes
  proved require not odometer.gate.is_stale(run[0])
  proved require odometer.gate.settings.is_a_run(run)
  claim result is not none
  claim any fix in run { odometer.gate.trusted == fix }

  for at, fix in run {
    invariant if at == 0 {
      not odometer.gate.is_stale(run[0])
    } else {
      odometer.gate.suspects.size >= at
        and odometer.gate.suspects.last() == run[at - 1]
        and not odometer.gate.is_before_signal(run[at - 1])
    }

    outcome = odometer.add(fix)
    if not outcome.is_ignored() { return outcome }
  }

  none
}

// A misdated fix that's accepted is withdrawn by a run that contradicts it. What's measured is then
// as if it had never come, and the run had confirmed a jump. This says whether it was accepted.
pub fn add_misdated(edit odometer: Odometer, misdated: Fix, run: [Fix]) -> Bool {
  spec settings = old odometer.gate.settings

  proved require run.size == odometer.gate.settings.relocation_fixes + 1
    and odometer.gate.settings.is_a_run(run)
  proved require every fix in run {
    misdated.time - fix.time > odometer.gate.settings.max_outage
      and not odometer.gate.is_before_signal(fix)
      and (odometer.gate.trusted is not some(before) or before.time < fix.time)
  }

  claim if result {
    odometer.journey == after_relocation(
      old odometer.journey,
      run[run.size - 1],
      odometer.gate.ignition(),
      settings,
    )
  }

  claim if result {
    odometer.ignored_fixes() == (old odometer).ignored_fixes() + run.size
  }

  prove not odometer.gate.shows_misdating(misdated) by { prove misdated.time > run[0].time }
  if odometer.add(misdated).is_ignored() { return false }
  for at, fix in run[..run.size - 1] {
    invariant odometer.gate.trusted == misdated
      and odometer.gate.previous == old odometer.gate.trusted?.time
    invariant odometer.gate.objectors == run[..at]
      and odometer.gate.signal == old odometer.gate.signal
    invariant odometer.bookmarked() == old odometer.journey
    invariant odometer.given_fixes == old odometer.given_fixes + 1 + at

    // Each of these is only an objection. Saying so keeps the proof short.
    prove odometer.gate.is_objection(fix) and not odometer.gate.shows_misdating(fix)
    _ = odometer.add(fix)
  }

  _ = odometer.add(run[run.size - 1])
  true
}

pub spec fn is_honest(fix: Fix, spot: Point) -> Bool {
  squared_separation(fix.position(), spot) <= fix.accuracy.units * fix.accuracy.units
}

pub spec fn is_of(fix: Fix, spot: Point, accuracy: Length) -> Bool {
  is_honest(fix, spot) and fix.accuracy <= accuracy
}

spec fn is_at_most(fix: Fix, spot: Point, way: Int) -> Bool {
  squared_separation(fix.position(), spot) <= way * way
}

proof fn step_is_short(from: Point, spot: Point, fix: Fix, way: Int) {
  require way >= 0, squared_separation(from, spot) <= way * way, is_honest(fix, spot)
  claim separation(from, fix.position()).units <= way + fix.accuracy.units

  triangle(from, spot, fix.position(), way, fix.accuracy.units)
}

proof fn triangle(a: Point, b: Point, c: Point, r: Int, s: Int) {
  require r >= 0, s >= 0, squared_separation(a, b) <= r * r, squared_separation(b, c) <= s * s
  claim squared_separation(a, c) <= (r + s) * (r + s)

  triangle_inequality(
    a.x.units - b.x.units,
    a.y.units - b.y.units,
    r,
    b.x.units - c.x.units,
    b.y.units - c.y.units,
    s,
  )
}

proof fn honest_fixes_are_noise(a: Fix, b: Fix, spot: Point, settings: Settings) {
  require is_honest(a, spot), is_honest(b, spot)
  claim settings.is_noise(a, b)

  triangle(a.position(), spot, b.position(), a.accuracy.units, b.accuracy.units)
}

// If (a, b) is no longer than r, and (c, d) no longer than s, their sum is no longer than r + s.
proof fn triangle_inequality(a: Int, b: Int, r: Int, c: Int, d: Int, s: Int) {
  require r >= 0, s >= 0, a * a + b * b <= r * r, c * c + d * d <= s * s
  claim (a + c) * (a + c) + (b + d) * (b + d) <= (r + s) * (r + s)

  dot_product_is_bounded(a, b, c, d)
  products_keep_order(a * a + b * b, r * r, c * c + d * d, s * s)
  is_below_product(a * c + b * d, r, s)
}

proof fn dot_product_is_bounded(a: Int, b: Int, c: Int, d: Int) {
  claim (a * c + b * d) * (a * c + b * d) <= (a * a + b * b) * (c * c + d * d)
}

proof fn products_keep_order(a: Int, b: Int, c: Int, d: Int) {
  require 0 <= a <= b, 0 <= c <= d
  claim a * c <= b * d
}

proof fn is_below_product(a: Int, r: Int, s: Int) {
  require r >= 0, s >= 0, a * a <= (r * r) * (s * s)
  claim a <= r * s
}
