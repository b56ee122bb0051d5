// What holds of a journey between any two fixes or signals, and of its bookmark.

part of journey

// What holds once a fix or a signal has been added.
pub spec fn Journey.is_settled(self, settings: Settings) -> Bool {
  @is_consistent(@latest, settings)
    and @is_running_or_parked(settings)
    and @has_gauged_nothing_after_rest()
    and @held_back().size < settings.departure_fixes
    and @keeps_up_with(@latest.fix, settings)
}

// What holds between any two fixes. It isn't the type's claim, since it needs the settings.
pub spec fn Journey.is_consistent(self, now: Mark, settings: Settings) -> Bool {
  @is_in_order(now)
    and @trips_add_up()
    and (@phase is not :traveling(travel) or not travel.search.area.is_stop(settings))
    and (every held in @held_back() { not settings.is_noise(@gauge.anchor, held) })
    and @gauge.is_timed_by(@splitter, settings)
    and @splitter.start == @logbook.start
}

// What's booked comes first, then the fixes that the phase has, and nothing comes after `now`.
spec fn Journey.is_in_order(self, now: Mark) -> Bool {
  @gauge.time() <= now.fix.time and match @phase {
    :traveling(travel) => travel.search.is_between(@logbook.until, now)
    :resting(rest) => rest.area.is_between(@logbook.until, now)
      and 0 <= rest.time_off.micros() <= @logbook.until.watched_until(rest.area.until)
      and (rest.engine is not :stayed_on or rest.time_off == 0s)
      and (every held in rest.held_back {
        @gauge.time() <= held.fix.time and rest.area.until.precedes(held) and held.precedes(now)
      })
      and every j in 0..rest.held_back.size {
        every i in 0..j { rest.held_back[i].precedes(rest.held_back[j]) }
      }
  }
}

// All that the gauge has measured belongs to a booked trip, or to the one that's under way.
spec fn Journey.trips_add_up(self) -> Bool {
  now = @gauge.totals()
  before = if @phase is :traveling(travel) { travel.before } else { now }
  add_up_to(@logbook.trips, before.distance, before.climb, before.descent)
    and before.distance <= now.distance
    and before.climb <= now.climb
    and before.descent <= now.descent
}

spec fn Journey.is_running_or_parked(self, settings: Settings) -> Bool {
  @is_running()
    or @is_parked()
      and @phase is :resting(rest)
      and (not rest.is_adrift() or has_left(rest, @gauge.anchor, @latest.fix, settings))
      and (rest.engine is not :just_off(last) or @has_just_ended_trip(rest, last))
}

// Whether the latest mark is the "off" that ended the last trip, whose last fix this was.
spec fn Journey.has_just_ended_trip(self, rest: Rest, last: Fix) -> Bool {
  not rest.may_be_outlier
    and last.time <= @latest.fix.time
    and rest.area.is_placed_by(Fix { ..last, time: @latest.fix.time })
    and @logbook.until == @latest
    and @logbook.trips.last() is some(trip)
    and trip.end == @latest.fix.time
    and trip.to == @gauge.anchor.position()
}

// A rest lasts until all that the gauge has been given, so outliers can be withdrawn without it.
spec fn Journey.has_gauged_nothing_after_rest(self) -> Bool {
  @phase is not :resting(rest) or @gauge.time() <= rest.area.until.fix.time
}

pub spec fn Bookmark.is_faithful(self) -> Bool {
  @gauge == @journey.gauge
    and @logbook == @journey.logbook.bookmark()
    and @latest == @journey.latest
    and @accepted_fixes == @journey.accepted_fixes
    and @phase == @journey.phase
}

// Whether it still has all of an earlier journey that a bookmark leaves out.
pub spec fn Journey.can_rewind_to(self, earlier: Journey) -> Bool {
  @gauge.distance == earlier.gauge.distance
    and @splitter == earlier.splitter
    and @logbook.continues(earlier.logbook)
}
