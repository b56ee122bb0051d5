// Takes back accepted fixes: the outliers at a stop, or a fix that was misdated.

part of journey

// Whether a fix is back at a recognized stop after some were held back, and is within reach of the
// last one before them.
pub fn Journey.is_return(self, fix: Fix, settings: Settings) -> Bool {
  @phase is :resting(rest)
    and not rest.held_back.is_empty()
    and rest.is_stop(settings)
    and fix.time > @latest.fix.time
    and not has_left(rest, @gauge.anchor, fix, settings)
    and settings.can_reach(@gauge.latest, fix)
}

// Goes back to before the fixes that are held back.
pub fn Journey.withdraw_outliers(edit self) {
  :resting(rest) = edit @phase else panic("fixes are only held back at a rest")
  @accepted_fixes -= rest.held_back.size
  rest.drop_held_back()
  @latest = rest.area.until
}

// What it takes to withdraw a fix that ends an outage. A copy of the journey would do, but a
// tracker that often sleeps would then copy all its trips, stops and splits each time.
pub type Bookmark {
  gauge: Gauge,
  logbook: logbook.Bookmark,
  latest: Mark,
  accepted_fixes: Size,
  phase: Phase,
  pub readonly journey: ProofOnly<Journey>,
}

pub fn Journey.bookmark(self) -> Bookmark {
  claim result.journey == self and result.is_faithful()

  Bookmark {
    gauge: @gauge,
    logbook: @logbook.bookmark(),
    latest: @latest,
    accepted_fixes: @accepted_fixes,
    phase: @phase,
    journey: proof_only(self),
  }
}

pub fn Journey.rewind(edit self, to: Bookmark) {
  proved require to.is_faithful() and @can_rewind_to(to.journey)
  claim self == to.journey

  @gauge = to.gauge
  @logbook.rewind(to.logbook, proof_only(to.journey.logbook))
  @latest = to.latest
  @accepted_fixes = to.accepted_fixes
  @phase = to.phase
}
