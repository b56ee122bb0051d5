// How a trip begins at a rest, is measured, and ends at the next.

part of journey

// Takes a fix with the ignition on, and departs once enough are held back.
fn Journey.follow(edit self, mark: Mark, settings: Settings) {
  proved require @is_consistent(mark, settings) and @is_running()
  claim @is_consistent(mark, settings) and @is_running() and @time_off() == (old self).time_off()
  claim @gauge.distance >= old @gauge.distance
  claim if settings.is_noise(old @gauge.anchor, mark.fix) {
    @gauge.distance == old @gauge.distance
      and (@gauge.anchor == old @gauge.anchor or @gauge.anchor == mark.fix)
  }

  claim if settings.is_noise(old @gauge.anchor, mark.fix) {
    @can_rewind_to(old self) and (not @is_on_trip() or (old self).is_on_trip())
  }

  claim @keeps_up_with(mark.fix, settings) and @holds_back_no_others(old self, mark.fix)
  claim @adds_one_step_per_spot(old self, mark.fix, settings)
  claim @adds_no_step_from_outlier(old self, mark.fix, settings)
  claim if (old self).held_back().size < settings.departure_fixes {
    @held_back().size < settings.departure_fixes
  }

  claim @counts_step_of_trip(old self, mark.fix, settings)
  claim @continues_clear_drive(old self, mark.fix, settings)
  claim @measures_nothing_at_stop(old self, mark.fix, settings)
  claim @holds_back_if_left_stop(old self, mark.fix, settings)
  claim if (old self).has_gauged_nothing_after_rest()
      or settings.is_noise(old @gauge.anchor, mark.fix) {
    @has_gauged_nothing_after_rest()
  }

  @step(mark, settings)
  if @phase is :resting(rest) and rest.held_back.size >= settings.departure_fixes {
    @depart(copy rest, settings)
  }
}

// Measures a fix of a trip, which may end it, or else adds one to the rest or holds it back.
fn Journey.step(edit self, mark: Mark, settings: Settings) {
  proved require @is_consistent(mark, settings)
  claim @is_consistent(mark, settings) and @time_off() == (old self).time_off()
  claim if (old self).is_running() { @is_running() }
  claim @gauge.distance >= old @gauge.distance
  claim @gauge.is_a_step_from(old @gauge, [mark.fix])
  claim if settings.is_noise(old @gauge.anchor, mark.fix) {
    @can_rewind_to(old self) and @held_back().is_empty()
  }

  claim @held_back().is_empty() or @held_back() == (old self).held_back() + [mark.fix]
  claim if not @held_back().is_empty() { @gauge == old @gauge and @splitter == old @splitter }
  claim if (old self).rests_at_lone_fix(old @gauge.anchor)
      and not settings.is_noise(old @gauge.anchor, mark.fix)
      and not drives.is_near(old @gauge.anchor, mark.fix, settings) {
    @rests_at_lone_fix(old @gauge.anchor) and not @held_back().is_empty()
  }

  claim if @is_on_trip() {
    (old self).is_on_trip() and settings.is_noise(@gauge.anchor, mark.fix)
  }

  claim @counts_step_of_trip(old self, mark.fix, settings)
  claim @continues_clear_drive(old self, mark.fix, settings)
  claim @measures_nothing_at_stop(old self, mark.fix, settings)
  claim @holds_back_if_left_stop(old self, mark.fix, settings)
  claim if (old self).has_gauged_nothing_after_rest()
      or settings.is_noise(old @gauge.anchor, mark.fix) {
    @has_gauged_nothing_after_rest()
  }

  match edit @phase {
    :traveling(travel) => {
      @gauge.advance(mark.fix, edit @splitter, settings)
      travel.search.add(mark, settings)
    }
    :resting(rest) => if has_left(rest, @gauge.anchor, mark.fix, settings) {
      rest.hold_back(mark)
    } else {
      for held in rest.held_back { @gauge.pass_over(held.fix, settings) }
      rest.add(mark)
      @gauge.hold(mark.fix, settings)
      if rest.is_stop(settings) { @gauge.pause(settings) }
    }
  }

  if @phase is :traveling(travel) and travel.search.area.is_stop(settings) {
    @logbook.add_trip(travel.search.area.since, route(travel, @gauge))
    @gauge.pause(settings)
    @phase = :resting(Rest(travel.search.area))
  }
}

// Starts a trip, unless the object was never at this rest. Then it catches up on the fixes that
// were held back, which may include the trip's end.
fn Journey.depart(edit self, rest: Rest, settings: Settings) {
  proved require @phase == :resting(rest)
  proved require rest.held_back.last() is some(last) and @is_consistent(last, settings)
  claim @is_consistent(rest.held_back[rest.held_back.size - 1], settings)
    and @has_gauged_nothing_after_rest()
  claim @is_running() and @time_off() == (old self).time_off()
  claim @gauge.distance >= old @gauge.distance

  spec held = (old self).held_back()

  claim @held_back().size < held.size and every fix in @held_back() { held.has(fix) }
  claim held.has(@gauge.anchor)
  claim if not rest.is_outlier(settings) { @gauge.distance > old @gauge.distance }
  claim if settings.are_noise(held) {
    @gauge.is_a_step_from(old @gauge, held) and @held_back().is_empty()
  }

  claim if settings.are_noise(held) and rest.may_be_outlier and held.size > 1 {
    @gauge.distance == old @gauge.distance
  }

  claim if @is_on_trip() { settings.is_noise(@gauge.anchor, held[held.size - 1]) }
  claim every track: List<Fix> {
    if drives.is_clear(track, settings) and (old self).has_driven(track, held.size + 1) {
      @is_on_trip() and @has_driven(track, held.size + 1)
    }
  }

  // A rest that was too short to be a stop goes to the trip, or is unknown.
  rest.book_if_stop(edit @logbook, settings)
  if rest.is_outlier(settings) {
    @start_over(rest.held_back[0], may_be_outlier: false)
  } else {
    @start_trip(rest.held_back[0], settings)
  }

  for at in 1..rest.held_back.size {
    invariant @is_consistent(rest.held_back[at - 1], settings) and @has_gauged_nothing_after_rest()
    invariant @is_running() and @time_off() == (old self).time_off()
    invariant @held_back().size < at and every fix in @held_back() { held.has(fix) }
    invariant held.has(@gauge.anchor)
    invariant if not rest.is_outlier(settings) { @gauge.distance > old @gauge.distance }
    invariant if settings.are_noise(held) {
      @gauge.is_a_step_from(old @gauge, held) and @held_back().is_empty()
    }

    invariant if settings.are_noise(held) and rest.may_be_outlier and held.size > 1 {
      @gauge.distance == old @gauge.distance
    }

    invariant if @is_on_trip() { settings.is_noise(@gauge.anchor, held[at - 1]) }
    invariant every track: List<Fix> {
      if drives.is_clear(track, settings) and (old self).has_driven(track, held.size + 1) {
        @is_on_trip() and @has_driven(track, at + 1)
      }
    }

    @step(rest.held_back[at], settings)
  }
}

fn Journey.start_trip(edit self, first: Mark, settings: Settings) {
  proved require @gauge.is_timed_by(@splitter, settings) and @gauge.time() <= first.fix.time

  @phase = :traveling(Travel {
    from: @gauge.anchor.position(),
    before: @gauge.totals(),
    search: StopSearch(first),
  })

  @gauge.advance(first.fix, edit @splitter, settings)
}

fn route(travel: Travel, gauge: Gauge) -> Route {
  Route {
    from: travel.from,
    to: gauge.anchor.position(),
    distance: gauge.distance - travel.before.distance,
    climb: gauge.altimeter.climb - travel.before.climb,
    descent: gauge.altimeter.descent - travel.before.descent,
  }
}
