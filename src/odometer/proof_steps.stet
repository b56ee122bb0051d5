// What `add` does to an odometer's insides. The laws about whole tracks, in `summarize` and
// proved.stet, rest on these.

part of odometer

// The gate trusts each fix that isn't ignored, and nothing keeps either of its runs from growing.
spec fn Odometer.updates_gate(self, before: Odometer, fix: Fix, outcome: Outcome) -> Bool {
  @gate.settings == before.gate.settings
    and @gate.signal == before.gate.signal
    and @gate.trusted == (if outcome.is_ignored() { before.gate.trusted } else { some(fix) })
    and @gate.tracks_dates(before.gate, fix, outcome)
    and @updates_suspects(before, fix, outcome)
    and @updates_baseline(before, fix, outcome)
}

spec fn Odometer.updates_suspects(self, before: Odometer, fix: Fix, outcome: Outcome) -> Bool {
  earlier = before.gate.suspects
  match outcome {
    :accepted | :relocated => @gate.suspects.is_empty()
    :too_vague | :out_of_order => @gate.suspects == earlier
    :jumped => @gate.suspects.last() == fix
      and if earlier.last() is some(latest) and @gate.settings.can_reach(latest, fix) {
        @gate.suspects.size == earlier.size + 1
      } else {
        @gate.suspects.size <= earlier.size + 1
      }
  }
}

spec fn Odometer.updates_baseline(self, before: Odometer, fix: Fix, outcome: Outcome) -> Bool {
  @gate.baseline == before.gate.baseline
    or not outcome.is_ignored() and @gate.baseline == fix
    or @has_withdrawn_outliers(before, outcome) and @gate.baseline == before.journey?.gauge.latest
}

// A fix that isn't ignored starts the journey, or has the effects that `Journey.add` claims.
spec fn Odometer.updates_journey(self, before: Odometer, fix: Fix, outcome: Outcome) -> Bool {
  if outcome.is_ignored() { return true }
  options = @gate.settings
  is_relocation = outcome is :relocated
  after = @journey else return false
  base =
    before.base_for(fix) else return after == Journey(fix, is_relocation, @gate.ignition(), options)

  is_no_step = is_relocation or options.is_noise(base.gauge.anchor, fix)
  is_unseen = is_relocation or base.ends_outage(fix, options)
  after.keeps_up_with(fix, options)
    and after.holds_back_no_others(base, fix)
    and after.adds_one_step_per_spot(base, fix, options)
    and after.adds_no_step_from_outlier(base, fix, options)
    and after.measures_nothing_at_stop(base, fix, options)
    and (is_unseen or after.continues_clear_drive(base, fix, options))
    and (is_unseen or after.holds_back_if_left_stop(base, fix, options))
    and (not is_no_step or after.gauge.anchor == base.gauge.anchor or after.gauge.anchor == fix)
    and (not is_relocation or after.accepted_fixes == base.accepted_fixes + 1)
}

// There's a bookmark just after a fix that came after more than `max_outage`.
spec fn Odometer.updates_bookmark(self, before: Odometer, fix: Fix, outcome: Outcome) -> Bool {
  if outcome.is_ignored() { return @bookmarked() == before.bookmarked() }
  if before.base_for(fix) is some(base)
      and fix.time - base.latest.fix.time > @gate.settings.max_outage {
    @bookmarked() == base
  } else {
    @bookmarked() is none
  }
}
