// Folds noisy position fixes into distance, moving time, climb and a list of stops, without adding
// mileage while the object stands still.

pub module

// Only claims use these.
part src/odometer/promises, src/odometer/proof_steps

import ./src/drives
import ./src/fixes
import ./src/gate { Gate }
import ./src/journey { Bookmark, Journey, after_relocation }
import ./src/logbook
import ./src/settings
import ./src/shuffles
import ./src/signals
import ./src/splitter

pub type Meters = fixes.Meters
pub type Coordinate = fixes.Coordinate
pub type Length = fixes.Length
pub type Point = fixes.Point
pub type Fix = fixes.Fix
pub type InvalidFix = fixes.InvalidFix

pub type Ignition = signals.Ignition
pub type Signal = signals.Signal
pub type SignalOutcome = signals.SignalOutcome
pub type Event = signals.Event

pub type Settings = settings.Settings
pub type Factor = settings.Factor
pub type Margin = settings.Margin
pub type MetersPerSecond = settings.MetersPerSecond
pub type Speed = settings.Speed
pub type Count = settings.Count
pub type Period = settings.Period
pub type Distance = settings.Distance

pub type Outcome = gate.Outcome
pub type Trip = logbook.Trip
pub type Stop = logbook.Stop
pub type Split = splitter.Split
pub type ShuffleLength = shuffles.ShuffleLength

// All that's known about a track. The last trip or stop may still be going on.
pub data Summary {
  distance: Meters = 0,
  climb: Meters = 0,
  descent: Meters = 0,
  // From the first accepted fix to the latest fix or signal. The next three add up to it.
  elapsed: Duration = 0s,
  moving: Duration = 0s,
  stopped: Duration = 0s,
  unknown: Duration = 0s,
  // The part of `stopped` when the ignition was off. The rest is idling.
  off: Duration = 0s,
  trips: List<Trip> = [],
  stops: List<Stop> = [],
  splits: List<Split> = [],
  ignored_fixes: Size = 0,
}

// The same track without its shuffles, which are the trips from one stop to the next that are
// shorter than `length`. Each one's stops become one, and its distance goes to the trip that
// arrived there. If no trip did, it stays listed.
pub fn Summary.without_shuffles(self, length: ShuffleLength) -> Summary {
  spec is_sound = @times_add_up() and @parts_agree()

  claim result == Summary {
    ..self,
    moving: result.moving,
    stopped: result.stopped,
    trips: result.trips,
    stops: result.stops,
  }

  claim if is_sound { result.times_add_up() and result.parts_agree() }
  claim if is_sound and length == 0 { result == self }

  // Nothing goes missing from the driver's log but shuffles, and none stays that could go.
  claim if is_sound {
    shuffles.keep_real_trips(result.trips, @trips, @stops, length)
      and shuffles.cover(result.stops, @stops)
  }

  claim if is_sound and shuffles.take_time(@trips) {
    shuffles.are_folded(result.trips, result.stops, length)
  }

  listing = shuffles.fold(@trips, @stops, length)
  Summary {
    ..self,
    moving: @moving - listing.idling,
    stopped: @stopped + listing.idling,
    trips: listing.trips,
    stops: listing.stops,
  }
}

// Follows one object. There's no journey until a fix has been accepted.
pub type Odometer {
  internal readonly gate: Gate,
  internal readonly journey: Journey? = none,
  // From just before the latest fix, if that came after more than `max_outage` and no signal has
  // followed it. Only such a fix, or the first, can turn out to be misdated.
  internal readonly bookmark: Bookmark? = none,
  // How many fixes it has been given. Any that the journey doesn't have count as ignored.
  internal readonly given_fixes: Size = 0,
}
  claim match @gate.trusted {
    some(fix) => @journey?.latest.fix == Fix { ..fix, time: @gate.or_signal(fix.time) }
    none => @journey is none
  }
  claim if @journey is some(current) {
    current.is_settled(@gate.settings) and current.is_off() == (@gate.ignition() is :off)
  }
  claim if @bookmark is some(bookmark) {
    bookmark.is_faithful()
      and bookmark.journey.is_settled(@gate.settings)
      and bookmark.journey.is_off() == (@gate.ignition() is :off)
      and @gate.previous is some(previous)
      and @gate.or_signal(previous) == bookmark.journey.latest.fix.time
      and @journey is some(current)
      and current.can_rewind_to(bookmark.journey)
      and (not current.is_on_trip() or bookmark.journey.is_on_trip())
  } else if @journey is some(current) {
    match @gate.previous {
      some(previous) =>
        current.latest.fix.time - @gate.or_signal(previous) <= @gate.settings.max_outage
      none => current.gauge.distance == 0 and current.held_back().is_empty()
    }
  }

pub fn Odometer.new(options: Settings = Settings {}) -> Odometer {
  Odometer { gate: Gate(options) }
}

// Takes the next fix, and says what became of it. A relocation may withdraw the latest accepted fix
// as misdated, and a fix that's back at a stop may withdraw the outliers before it. Those then
// count as ignored.
pub fn Odometer.add(edit self, fix: Fix) -> Outcome {
  // src/odometer/promises.stet spells out what users can rely on.
  claim @distance() >= (old self).distance()
  claim @adds_distance_only_for_travel(old self, fix, result)
  claim @counts_step_of_trip(old self, fix, result)
  claim @goes_on_after_break(old self, fix, result)
  claim @gives_outcome_for_cause(old self, fix, result)
  claim @only_counts_ignored_fix(old self, result)
  claim @withdraws_outliers_only_on_return(old self, fix, result)
  claim @accounts_for_wait(old self, fix, result)
  claim @stays_stopped_while_off(old self, fix, result)

  // A misdated fix that's withdrawn leaves no trace in what's measured.
  claim if result is :relocated {
    @journey == after_relocation((old self).base_for(fix), fix, @gate.ignition(), @gate.settings)
  }

  // Only other proofs need these, which are in src/odometer/proof_steps.stet.
  claim @updates_gate(old self, fix, result)
  claim @updates_journey(old self, fix, result)
  claim @updates_bookmark(old self, fix, result)

  @given_fixes += 1
  verdict = @gate.judge(fix, @journey)
  outcome = verdict.outcome
  if outcome.is_ignored() { return outcome }

  // A misdated fix with no bookmark was the track's first.
  if verdict is :withdraws_misdated and edit @journey is some(current) {
    if @bookmark is some(bookmark) { current.rewind(bookmark) } else { @journey = none }
  }

  prove @journey == (old self).base_for(fix)
  if edit @journey is some(current) {
    prove current.is_settled(@gate.settings)

    // The bookmark comes first, so that the outliers are restored if this fix proves misdated.
    if fix.time - current.latest.fix.time > @gate.settings.max_outage {
      @bookmark = current.bookmark()
    } else if @bookmark is not none {
      @bookmark = none
    }

    if verdict is :withdraws_outliers { current.withdraw_outliers() }
    current.add(fix, outcome is :relocated, @gate.settings)
    prove if outcome is :accepted {
      (verdict is :accepted)
        == (current.accepted_fixes == (old @journey?.accepted_fixes else 0) + 1)
    }
  } else {
    @journey = Journey(fix, outcome is :relocated, @gate.ignition(), @gate.settings)
  }

  outcome
}

// Takes a change of the ignition, in among the fixes, and says what became of it. "Off" measures
// any fixes that were held back, and is a stop at once. Until "on", nothing more is measured but
// the step to a trip's arrival.
pub fn Odometer.add_signal(edit self, signal: Signal) -> SignalOutcome {
  claim (result is :repeated) == (signal.ignition == (old @gate).ignition())
  claim (result is :out_of_order)
    == (result is not :repeated
      and (old @gate.trusted is some(fix) and signal.time < fix.time
        or old @gate.signal is some(earlier) and signal.time < earlier.time))
  claim if result.is_ignored() {
    self == old self
  } else {
    @gate.signal == signal and @bookmark is none
  }

  claim if not result.is_ignored() and old @journey is some(before) {
    @journey is some(after) and after.is_parked_by_signal(before, signal, @gate.settings)
  }

  claim @distance() >= (old self).distance()
  claim if old @journey is not some(before) or before.held_back().is_empty() {
    @distance() == (old self).distance() and @anchor() == (old self).anchor()
  }

  claim @gate.settings == old @gate.settings and @gate.trusted == old @gate.trusted
  claim @ignored_fixes() == (old self).ignored_fixes()

  outcome = @gate.judge_signal(signal)
  if outcome.is_ignored() { return outcome }

  // No fix from before a signal can be withdrawn.
  @bookmark = none
  if edit @journey is some(current) { current.add_signal(signal, @gate.settings) }
  outcome
}

internal fn Odometer.add_event(edit self, event: Event) {
  match event {
    :fix(fix) => _ = @add(fix)
    :signal(signal) => _ = @add_signal(signal)
  }
}

// The distance so far, which never goes down.
pub fn Odometer.distance(self) -> Meters { @journey?.gauge.distance else 0 }

// The fix that distance is being measured from.
pub fn Odometer.anchor(self) -> Fix? { @journey?.gauge.anchor }

// How many fixes were ignored, including those that were accepted and then withdrawn.
internal fn Odometer.ignored_fixes(self) -> Int { @given_fixes - (@journey?.accepted_fixes else 0) }

// Whether the object is at a stop that has been recognized.
pub fn Odometer.is_stopped(self) -> Bool {
  @journey is some(current) and current.is_stopped(@gate.settings)
}

// Sums up the track as if it ended at the latest fix or signal. More may be added afterward.
pub fn Odometer.summary(self) -> Summary {
  claim result.distance == @distance() and result.ignored_fixes == @ignored_fixes()
  claim result.times_add_up() and result.parts_agree() and result.has_splits_for(@gate.settings)
  claim result.unknown >= @unwatched()
  claim if @journey is some(current) {
    result.elapsed == current.latest.fix.time - current.logbook.start
      and result.off.micros() == current.time_off()
      and splitter.are_within(result.splits, current.logbook.start, current.latest.fix.time)
  } else {
    result == Summary { ignored_fixes: @ignored_fixes() }
  }

  claim if @journey is some(current) {
    result.climb == current.gauge.altimeter.climb
      and result.descent == current.gauge.altimeter.descent
  }

  // From "off" until the first fix after "on", all that isn't booked yet is one stop.
  claim if @journey is some(current) and current.is_parked() {
    booked = current.logbook
    result.trips == booked.trips
      and result.moving == booked.moving
      and result.unknown - booked.unknown == current.latest.unknown - booked.until.unknown
      and result.stops.size == booked.stops.size + 1
      and result.stops.last() is some(stop)
      and stop.start == booked.until.fix.time
      and stop.end == current.latest.fix.time
  }

  current = @journey else return Summary { ignored_fixes: @ignored_fixes() }
  book = current.closed_logbook(@gate.settings)
  Summary {
    distance: @distance(),
    climb: current.gauge.altimeter.climb,
    descent: current.gauge.altimeter.descent,
    elapsed: current.latest.fix.time - book.start,
    moving: book.moving,
    stopped: book.stopped,
    unknown: book.unknown,
    off: book.off,
    trips: book.trips,
    stops: book.stops,
    splits: current.splitter.splits,
    ignored_fixes: @ignored_fixes(),
  }
}

// Sums up a whole track, whose fixes are in order of time.
pub fn summarize(track: [Fix], options: Settings = Settings {}) -> Summary {
  claim result.times_add_up() and result.parts_agree() and result.has_splits_for(options)
  claim if options.are_noise(track) { result.distance == 0 }

  // No fix of a good track is lost.
  claim if options.is_plausible(track) and track.last() is some(last) {
    result.ignored_fixes == 0 and result.elapsed == last.time - track[0].time
  }

  // Real travel is counted in full, once there are enough fixes to show a departure.
  claim if drives.is_clear(track, options) and track.size > options.departure_fixes {
    result.distance.units == drives.length(track, track.size)
  }

  var odometer = Odometer(options)
  for at, fix in track {
    invariant if at == 0 { odometer == Odometer(options) }
    invariant if options.are_noise(track) {
      odometer.distance() == 0
        and (odometer.anchor() is not some(anchor) or track.has(anchor))
        and (odometer.bookmarked() is not some(earlier) or track.has(earlier.gauge.anchor))
    }

    invariant if options.is_plausible(track) and at > 0 {
      odometer.ignored_fixes() == 0
        and odometer.gate.suspects.is_empty()
        and (any i in 0..at { odometer.gate.baseline == track[i] })
        and odometer.journey is some(current)
        and current.latest.fix == track[at - 1]
        and current.logbook.start == track[0].time
    }

    invariant if drives.is_clear(track, options) and odometer.journey is some(current) {
      current.has_driven(track, at)
    }

    _ = odometer.add(fix)
  }

  odometer.summary()
}

// Sums up a whole track of fixes and signals, which are in order of time.
pub fn summarize_events(track: [Event], options: Settings = Settings {}) -> Summary {
  claim result.times_add_up() and result.parts_agree() and result.has_splits_for(options)

  var odometer = Odometer(options)
  for event in track { odometer.add_event(event) }
  odometer.summary()
}
