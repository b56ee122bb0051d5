// What the claims in odometer.stet promise to users. Those of `add` compare the odometer after a
// fix with the one `before` it.

part of odometer

// No distance comes of a first fix, an ignored one, a relocation, noise, an outage or a move while
// off. Nor does any while the anchor is adrift.
spec fn Odometer.adds_distance_only_for_travel(
  self,
  before: Odometer,
  fix: Fix,
  outcome: Outcome,
) -> Bool {
  earlier = before.journey else return @distance() == 0
  may_be_travel = outcome is :accepted
    and not @gate.settings.is_noise(earlier.gauge.anchor, fix)
    and fix.time - @start_of_wait(before, earlier, outcome).fix.time <= @gate.settings.max_outage
    and not earlier.was_moved(fix, @gate.settings)
    and not earlier.is_adrift()
  may_be_travel or @distance() == before.distance()
}

// On a trip, a step that's beyond the noise is counted in full, unless it ends an outage.
spec fn Odometer.counts_step_of_trip(self, before: Odometer, fix: Fix, outcome: Outcome) -> Bool {
  earlier = before.journey else return true
  if outcome is not :accepted or earlier.ends_outage(fix, @gate.settings) { return true }
  @journey is some(after) and after.counts_step_of_trip(earlier, fix, @gate.settings)
}

// A jump or an outage isn't counted later, since measuring goes on from the far side of it. While
// off, that waits for a fix that's at the stop, or else for the first after "on".
spec fn Odometer.goes_on_after_break(self, before: Odometer, fix: Fix, outcome: Outcome) -> Bool {
  base = before.base_for(fix) else return true
  is_break = outcome is :relocated
    or base.ends_outage(fix, @gate.settings)
    or base.is_adrift()
    or @has_withdrawn_outliers(before, outcome)
      and fix.time - base.before_held_back().fix.time > @gate.settings.max_outage
  if outcome.is_ignored() or not is_break { return true }

  @journey is some(after)
    and (after.goes_on_from(fix, @gate.settings) or after.is_off() and after.is_adrift())
    and (outcome is not :relocated or not base.is_on_trip() or @anchor() == fix)
}

// A fix is only ignored for the reason that's given, and a good one isn't turned away. It only gets
// past the speed limit by withdrawing outliers, or as a relocation that has its witnesses.
spec fn Odometer.gives_outcome_for_cause(
  self,
  before: Odometer,
  fix: Fix,
  outcome: Outcome,
) -> Bool {
  if fix.accuracy > @gate.settings.worst_accuracy { return outcome is :too_vague }
  if before.gate.shows_misdating(fix) { return outcome is :relocated }
  if before.gate.is_stale(fix) { return outcome is :out_of_order }
  if before.is_return(fix) { return outcome is :accepted }

  suspects = before.gate.suspects
  match outcome {
    :accepted => before.gate.is_possible(fix)
    :jumped => not suspects.is_empty() or not before.gate.is_possible(fix)
    :relocated => suspects.size == @gate.settings.relocation_fixes
      and suspects.last() is some(witness)
      and @gate.settings.can_reach(witness, fix)
    :too_vague | :out_of_order => false
  }
}

// An ignored fix is counted as one, and leaves no trace in what's measured.
spec fn Odometer.only_counts_ignored_fix(self, before: Odometer, outcome: Outcome) -> Bool {
  @given_fixes == before.given_fixes + 1
    and (not outcome.is_ignored() or @journey == before.journey)
}

// Outliers are only withdrawn by a fix that's back at a stop, and they're all that was held back.
// Either that fix was out of reach, or a jump was in question. No other accepted fix is out of
// reach.
spec fn Odometer.withdraws_outliers_only_on_return(
  self,
  before: Odometer,
  fix: Fix,
  outcome: Outcome,
) -> Bool {
  if not @has_withdrawn_outliers(before, outcome) {
    return outcome is not :accepted or before.gate.is_possible(fix)
  }

  before.is_return(fix)
    and (not before.gate.suspects.is_empty() or not before.gate.is_possible(fix))
    and before.journey is some(earlier)
    and @ignored_fixes() == before.ignored_fixes() + earlier.held_back().size
}

// Elapsed time runs from the first accepted fix to this one. With the ignition on, the wait for it
// is unwatched if that was a gap, an outage, a relocation or a move while off.
spec fn Odometer.accounts_for_wait(self, before: Odometer, fix: Fix, outcome: Outcome) -> Bool {
  if outcome.is_ignored() { return true }
  after = @journey else return false
  base =
    before.base_for(fix) else return after.latest.fix == fix and after.logbook.start == fix.time

  since = @start_of_wait(before, base, outcome)
  wait = fix.time - since.fix.time
  is_unwatched = not base.is_off()
    and (wait > @gate.settings.max_gap
      or wait > @gate.settings.max_outage
      or outcome is :relocated
      or base.was_moved(fix, @gate.settings))
  after.latest.fix == fix
    and after.logbook.start == base.logbook.start
    and @unwatched() == since.unknown + if is_unwatched { wait } else { 0s }
}

// While off, the stop goes on whatever the fix says, and only the first may be an arrival. No other
// time is time off.
spec fn Odometer.stays_stopped_while_off(
  self,
  before: Odometer,
  fix: Fix,
  outcome: Outcome,
) -> Bool {
  base = before.base_for(fix) else return true
  if outcome.is_ignored() { return true }

  @journey is some(after)
    and after.counts_time_off_since(base)
    and after.approach() is none
    and (not base.is_off()
      or after.stands_or_arrives(base, fix, outcome is :relocated, @gate.settings))
}

spec fn Summary.times_add_up(self) -> Bool {
  @moving >= 0s
    and @stopped >= @off >= 0s
    and @unknown >= 0s
    and @moving.micros() + @stopped.micros() + @unknown.micros() == @elapsed.micros()
}

// The trips and stops agree with the totals, and never overlap.
spec fn Summary.parts_agree(self) -> Bool {
  @moving.micros() == @trips.sum(trip => trip.moving.micros())
    and @stopped.micros() == @stops.sum(stop => stop.stopped.micros())
    and logbook.are_off_for(@stops, @off)
    and logbook.add_up_to(@trips, @distance, @climb, @descent)
    and logbook.are_fully_timed(@trips, @stops)
    and logbook.are_in_sequence(@trips, @stops)
}

spec fn Summary.has_splits_for(self, options: Settings) -> Bool {
  splitter.are_complete(@splits, @distance, options) and splitter.are_in_order(@splits)
}

// The journey that a fix is added to, once any misdated fix has been withdrawn.
spec fn Odometer.base_for(self, fix: Fix) -> Journey? {
  if @gate.shows_misdating(fix) { @bookmarked() } else { @journey }
}

spec fn Odometer.is_return(self, fix: Fix) -> Bool {
  @journey is some(current) and current.is_return(fix, @gate.settings)
}

// The wait for a fix runs from before any outliers that it withdrew.
spec fn Odometer.start_of_wait(
  self,
  before: Odometer,
  base: Journey,
  outcome: Outcome,
) -> logbook.Mark {
  if @has_withdrawn_outliers(before, outcome) { base.before_held_back() } else { base.latest }
}

// The journey before the latest fix, if there is a bookmark.
internal spec fn Odometer.bookmarked(self) -> Journey? {
  if @bookmark is some(bookmark) { some(bookmark.journey) } else { none }
}

// Whether the fix that was added since an earlier odometer withdrew outliers.
spec fn Odometer.has_withdrawn_outliers(self, before: Odometer, outcome: Outcome) -> Bool {
  outcome is :accepted and @ignored_fixes() != before.ignored_fixes()
}

// The time so far that was spent in gaps, outages and relocations with the ignition on.
spec fn Odometer.unwatched(self) -> Duration { @journey?.latest.unknown else 0s }
