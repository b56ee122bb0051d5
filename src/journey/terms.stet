// The words in which claims describe a journey.

part of journey

pub spec fn Journey.is_on_trip(self) -> Bool { @phase is :traveling(_) }

// Whether the ignition is on, and a fix has come since any time off.
pub spec fn Journey.is_running(self) -> Bool {
  @phase is not :resting(rest) or rest.engine is :stayed_on | :back_on
}

// Whether the ignition has made a stop that lasts up to the latest mark.
pub spec fn Journey.is_parked(self) -> Bool {
  @phase is :resting(rest)
    and rest.engine is :just_off(_) | :off(_) | :just_on(_)
    and rest.area.until == @latest
    and rest.held_back.is_empty()
}

// The accepted fixes that may be a departure, and haven't been measured.
pub spec fn Journey.held_back(self) -> [Fix] {
  match @phase {
    :traveling(_) => []
    :resting(rest) => rest.held_back.map(held => held.fix)
  }
}

// The mark before any fixes that are held back.
pub spec fn Journey.before_held_back(self) -> Mark {
  if @phase is :resting(rest) { rest.area.until } else { @latest }
}

// Where the object rests, if it does.
pub spec fn Journey.place(self) -> Point? {
  if @phase is :resting(rest) { rest.area.center() } else { none }
}

// The last fix of a trip that "off" has ended, until another fix or signal is accepted.
pub spec fn Journey.approach(self) -> Fix? {
  if @phase is :resting(rest) and rest.engine is :just_off(last) { last } else { none }
}

// The microseconds so far with the ignition off.
pub spec fn Journey.time_off(self) -> Int {
  @logbook.off.micros() + if @phase is :resting(rest) { rest.time_off.micros() } else { 0 }
}

// Whether it's at a recognized stop, which this fix hasn't left.
pub spec fn Journey.is_at_stop(self, fix: Fix, settings: Settings) -> Bool {
  @phase is :resting(rest)
    and rest.is_stop(settings)
    and not has_left(rest, @gauge.anchor, fix, settings)
}

// Whether it rests at a fix that may be an outlier.
pub spec fn Journey.rests_at_lone_fix(self, first: Fix) -> Bool {
  @gauge.anchor == first
    and @phase is :resting(rest)
    and rest.may_be_outlier
    and rest.area.is_placed_by(first)
}

// Whether a fix ends an outage, or is treated as if it did. The time off is none.
pub spec fn Journey.ends_outage(self, fix: Fix, settings: Settings) -> Bool {
  not @is_off() and fix.time - @latest.fix.time > settings.max_outage or @was_moved(fix, settings)
}

// On a trip, all of the way to this fix is measured but for what's inside the noise radius.
pub spec fn Journey.keeps_up_with(self, fix: Fix, settings: Settings) -> Bool {
  not @is_on_trip() or settings.is_noise(@gauge.anchor, fix)
}

// Nothing from before this fix is left to be measured, but for what's inside its noise radius.
pub spec fn Journey.goes_on_from(self, fix: Fix, settings: Settings) -> Bool {
  settings.is_noise(@gauge.anchor, fix) and @held_back().is_empty()
}

// Whether it has measured this many fixes of a track with no stop, or holds back all but the first.
pub spec fn Journey.has_driven(self, track: [Fix], count: Int) -> Bool {
  1 <= count <= track.size and match @phase {
    :resting(rest) => @gauge.distance == 0
      and rest.engine is :stayed_on
      and @gauge.anchor == track[0]
      and rest.area.is_one_of(track, 1)
      and @held_back() == track[1..count]
    :traveling(travel) => @gauge.distance.units == drives.length(track, count)
      and @gauge.anchor == track[count - 1]
      and travel.search.is_among(track, count)
  }
}

// What a relocation makes of a journey, or of none yet. Only claims call this.
pub fn after_relocation(
  before: Journey?,
  fix: Fix,
  ignition: Ignition,
  settings: Settings,
) -> Journey {
  proved require before is not some(journey)
    or fix.time >= journey.latest.fix.time and journey.is_settled(settings)

  var after = before else return Journey(fix, is_relocation: true, ignition, settings)
  after.add(fix, is_relocation: true, settings)
  after
}
