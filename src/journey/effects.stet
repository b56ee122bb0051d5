// What claims say that a fix or a signal does. Each compares a journey with an earlier one.

part of journey

pub spec fn Journey.has_measured_nothing_since(self, before: Journey) -> Bool {
  @gauge.totals() == before.gauge.totals() and @splitter == before.splitter
}

// On a trip, a fix that's clear of the noise adds the straight line from the anchor, and takes it.
pub spec fn Journey.counts_step_of_trip(
  self,
  before: Journey,
  fix: Fix,
  settings: Settings,
) -> Bool {
  anchor = before.gauge.anchor
  not before.is_on_trip()
    or settings.is_noise(anchor, fix)
    or @gauge.anchor == fix
      and @gauge.distance.units
        == before.gauge.distance.units + separation(anchor.position(), fix.position()).units
}

// If it had driven part of a clear drive, and this is the next fix, it has driven that too.
pub spec fn Journey.continues_clear_drive(
  self,
  before: Journey,
  fix: Fix,
  settings: Settings,
) -> Bool {
  every track: List<Fix> {
    every count in 1..track.size {
      if drives.is_clear(track, settings)
          and before.has_driven(track, count)
          and fix == track[count] {
        @has_driven(track, count + 1)
      }
    }
  }
}

// All that's held back is this fix, or was held back before it.
pub spec fn Journey.holds_back_no_others(self, before: Journey, fix: Fix) -> Bool {
  recent = before.held_back() + [fix]
  every held in @held_back() { recent.has(held) }
}

// A fix and those that were held back add one step at most, if they're all of one spot.
pub spec fn Journey.adds_one_step_per_spot(
  self,
  before: Journey,
  fix: Fix,
  settings: Settings,
) -> Bool {
  recent = before.held_back() + [fix]
  not settings.are_noise(recent) or @gauge.is_a_step_from(before.gauge, recent)
}

// At a stop, a fix that hasn't left measures nothing, and leaves none held back.
pub spec fn Journey.measures_nothing_at_stop(
  self,
  before: Journey,
  fix: Fix,
  settings: Settings,
) -> Bool {
  not before.is_at_stop(fix, settings)
    or @is_stopped(settings) and @held_back().is_empty() and @has_measured_nothing_since(before)
}

// A fix that has left a stop is only held back, unless it makes enough for a departure.
pub spec fn Journey.holds_back_if_left_stop(
  self,
  before: Journey,
  fix: Fix,
  settings: Settings,
) -> Bool {
  applies = before.is_running()
    and before.is_stopped(settings)
    and not before.is_at_stop(fix, settings)
    and before.held_back().size + 1 < settings.departure_fixes
  not applies
    or @has_only_held_back_since(before, settings)
      and @held_back().size == before.held_back().size + 1
}

// Whether it's at the same stop as an earlier journey, and has done nothing since but hold back
// fixes.
pub spec fn Journey.has_only_held_back_since(self, before: Journey, settings: Settings) -> Bool {
  @gauge == before.gauge
    and @splitter == before.splitter
    and @is_running()
    and @is_stopped(settings)
    and @phase is :resting(rest)
    and before.phase is :resting(earlier)
    and rest.area == earlier.area
    and rest.may_be_outlier == earlier.may_be_outlier
}

// Fixes of one spot that's clear of a doubtful anchor add nothing. They wait, or take its place.
pub spec fn Journey.adds_no_step_from_outlier(
  self,
  before: Journey,
  fix: Fix,
  settings: Settings,
) -> Bool {
  first = before.gauge.anchor
  recent = before.held_back() + [fix]
  applies = before.rests_at_lone_fix(first)
    and settings.departure_fixes > 1
    and not settings.is_noise(first, fix)
    and not drives.is_near(first, fix, settings)
    and settings.are_noise(recent)
  not applies
    or @gauge.distance == before.gauge.distance
      and (@rests_at_lone_fix(first) or recent.has(@gauge.anchor))
}

// The wait since an earlier journey is time off just if the ignition was off then.
pub spec fn Journey.counts_time_off_since(self, before: Journey) -> Bool {
  wait = @latest.fix.time.micros() - before.latest.fix.time.micros()
  @time_off() == before.time_off() + if before.is_off() { wait } else { 0 }
}

// While off, a fix measures nothing unless it's an arrival.
pub spec fn Journey.stands_or_arrives(
  self,
  before: Journey,
  fix: Fix,
  is_relocation: Bool,
  settings: Settings,
) -> Bool {
  if is_relocation or not before.is_arrival(fix, settings) { return @stands_since(before) }
  @has_arrived_since(before, fix) and @gauge.anchor == fix and @place() == fix.position()
}

// Whether it has been at one stop since an earlier journey, with nothing measured or unknown.
pub spec fn Journey.stands_since(self, before: Journey) -> Bool {
  @is_parked()
    and @logbook == before.logbook
    and @latest.unknown == before.latest.unknown
    and @has_measured_nothing_since(before)
}

// The same as `stands_since`, but that the last trip has gone on by one step to a fix.
pub spec fn Journey.has_arrived_since(self, before: Journey, fix: Fix) -> Bool {
  @is_parked()
    and @logbook.is_rerouted_from(before.logbook)
    and @logbook.trips.last()?.to == fix.position()
    and @latest.unknown == before.latest.unknown
    and @gauge.distance.units
      == before.gauge.distance.units
        + separation(before.gauge.anchor.position(), fix.position()).units
}

// A signal measures nothing but a departure that was held back, and leaves the object parked. One
// that ends a gap makes it unknown.
pub spec fn Journey.is_parked_by_signal(
  self,
  before: Journey,
  signal: Signal,
  settings: Settings,
) -> Bool {
  wait = signal.time - before.latest.fix.time
  is_gap = not before.is_off() and (wait > settings.max_gap or wait > settings.max_outage)
  @latest.fix == Fix { ..before.latest.fix, time: signal.time }
    and @latest.unknown == before.latest.unknown + (if is_gap { wait } else { 0s })
    and @logbook.start == before.logbook.start
    and @is_parked()
    and @is_off() == (signal.ignition is :off)
    and @counts_time_off_since(before)
    and (not before.is_off() or @stands_since(before))
    and @is_adrift() == before.is_adrift()
    and if before.is_leaving(settings) {
      @has_caught_up_with(before, settings)
        and (@approach() is none or @approach() == before.latest.fix)
        and not (before.rests_at_lone_fix(before.gauge.anchor)
          and settings.are_noise(before.held_back()))
    } else {
      @gauge.anchor == before.gauge.anchor
        and @has_measured_nothing_since(before)
        and @approach() == (if before.is_on_trip() { some(before.latest.fix) } else { none })
        and (not before.rests_at_lone_fix(before.gauge.anchor)
          or @rests_at_lone_fix(before.gauge.anchor))
    }
}

// It has measured the fixes that were held back, which add one step if they're all of one spot.
pub spec fn Journey.has_caught_up_with(self, before: Journey, settings: Settings) -> Bool {
  held = before.held_back()
  @gauge.distance > before.gauge.distance
    and held.has(@gauge.anchor)
    and (not settings.are_noise(held) or @gauge.is_a_step_from(before.gauge, held))
    and every track: List<Fix> {
      if drives.is_clear(track, settings) and before.has_driven(track, held.size + 1) {
        @gauge.distance.units == drives.length(track, held.size + 1)
      }
    }
}
