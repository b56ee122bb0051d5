// What the signals do, and what becomes of the fixes between "off" and "on".

part of journey

pub fn Journey.add_signal(edit self, signal: Signal, settings: Settings) {
  proved require signal.time >= @latest.fix.time and @is_settled(settings)
  proved require @is_off() == (signal.ignition is :on)
  claim @is_settled(settings) and @is_parked_by_signal(old self, signal, settings)

  here = Fix { ..@latest.fix, time: signal.time }
  match signal.ignition {
    :off => @switch_off(here, settings)
    :on => @switch_on(here)
  }
}

fn Journey.switch_off(edit self, here: Fix, settings: Settings) {
  proved require here.time >= @latest.fix.time and @is_settled(settings) and not @is_off()
  proved require here == Fix { ..@latest.fix, time: here.time }
  claim @is_settled(settings)
  claim @is_parked_by_signal(old self, Signal { time: here.time, ignition: :off }, settings)

  @catch_up(settings)
  last = @latest.fix
  is_outage = here.time - last.time > settings.max_outage
  if is_outage { @gauge.restart_heights(last) }
  @latest = @next_mark(here, is_outage, settings)
  match edit @phase {
    :traveling(travel) => {
      @logbook.add_trip(@latest, route(travel, @gauge))
      @phase = :resting(Rest(Area(@latest), :just_off(approach: last)))
    }
    :resting(rest) => rest.switch_off(@latest)
  }
}

// Once no more fixes of the way can come, those that are held back are a departure, however few.
// They may include a stop, and the start of another departure.
fn Journey.catch_up(edit self, settings: Settings) {
  proved require @is_consistent(@latest, settings)
  claim @is_consistent(@latest, settings) and @latest == old @latest
  claim @time_off() == (old self).time_off() and @logbook.start == old @logbook.start
  claim if (old self).is_leaving(settings) {
    @is_running() and @has_caught_up_with(old self, settings)
  } else {
    self == old self
  }

  spec held = (old self).held_back()

  while @phase is :resting(rest) and @is_leaving(settings) {
    invariant @is_consistent(@latest, settings) and @latest == old @latest
    invariant self == old self
      or (old self).is_leaving(settings)
        and @is_running()
        and @has_caught_up_with(old self, settings)
    invariant every fix in @held_back() { held.has(fix) }
    invariant self == old self or not settings.are_noise(held) or @held_back().is_empty()
    invariant every track: List<Fix> {
      if drives.is_clear(track, settings) and (old self).has_driven(track, held.size + 1) {
        self == old self or @is_on_trip()
      }
    }

    decreases @held_back().size

    @depart(copy rest, settings)
  }
}

// Whether fixes are held back that "off" would take for a departure.
pub fn Journey.is_leaving(self, settings: Settings) -> Bool {
  @phase is :resting(rest) and not rest.held_back.is_empty() and not rest.is_disputed(settings)
}

// The stop goes on whatever the fix says. It takes its place from an arrival, and from the fixes
// that haven't left.
fn Journey.add_while_off(edit self, fix: Fix, is_relocation: Bool, settings: Settings) {
  proved require fix.time >= @latest.fix.time and @is_consistent(@latest, settings)
  proved require @is_off() and @is_running_or_parked(settings)
  claim @is_consistent(@latest, settings) and @is_running_or_parked(settings)
  claim @is_off()
    and @latest.fix == fix
    and @counts_time_off_since(old self)
    and @approach() is none
  claim @stands_or_arrives(old self, fix, is_relocation, settings)
  claim @gauge.anchor == old @gauge.anchor or @gauge.anchor == fix
  claim @adds_no_step_from_outlier(old self, fix, settings)
  claim if is_relocation or (old self).is_adrift() { @goes_on_from(fix, settings) or @is_adrift() }

  if not is_relocation and @is_arrival(fix, settings) { return @arrive(fix, settings) }

  @stay_off_until(fix)
  if edit @phase is :resting(rest) and has_left(rest, @gauge.anchor, fix, settings) {
    if is_relocation { rest.set_adrift(true) }
    @gauge.pass_over(fix, settings)
    return
  }

  if is_relocation or @is_adrift() { @skip_to(fix, settings) }
  @step(@latest, settings)
}

// Whether this is the first fix after "off" ended a trip, and shows where that trip got to.
pub fn Journey.is_arrival(self, fix: Fix, settings: Settings) -> Bool {
  @phase is :resting(rest)
    and rest.engine is :just_off(last)
    and has_left(rest, @gauge.anchor, fix, settings)
    and fix.time - last.time <= settings.max_outage
    and settings.can_reach(last, Fix { ..fix, time: @latest.fix.time })
}

// Takes the trip that "off" ended on to a fix, as if that were dated at the signal.
fn Journey.arrive(edit self, fix: Fix, settings: Settings) {
  proved require fix.time >= @latest.fix.time and @is_consistent(@latest, settings)
  proved require @is_arrival(fix, settings) and @is_running_or_parked(settings)
  claim @is_consistent(@latest, settings) and @is_running_or_parked(settings)
  claim @is_off()
    and @latest.fix == fix
    and @counts_time_off_since(old self)
    and @approach() is none
  claim @has_arrived_since(old self, fix) and @gauge.anchor == fix and @place() == fix.position()

  arrival = Mark { ..@latest, fix: Fix { ..fix, time: @latest.fix.time } }
  before = @gauge.totals()
  @gauge.advance(arrival.fix, edit @splitter, settings)
  @logbook.extend_trip(
    fix.position(),
    @gauge.distance - before.distance,
    @gauge.altimeter.climb - before.climb,
    @gauge.altimeter.descent - before.descent,
  )

  @gauge.redate_anchor(fix)
  @phase = :resting(Rest(Area(arrival), :off(is_adrift: false)))
  @stay_off_until(fix)
}

// With the ignition off, no wait is unknown.
fn Journey.stay_off_until(edit self, fix: Fix) {
  :resting(rest) = edit @phase else panic("the ignition is only off at a rest")
  wait = fix.time - @latest.fix.time
  @latest = Mark { ..@latest, fix }
  rest.stay_off_until(@latest, wait)
}

fn Journey.switch_on(edit self, here: Fix) {
  @stay_off_until(here)
  @gauge.pause_until(here.time)
  if edit @phase is :resting(rest) { rest.switch_on() }
}

// Whether this is the first fix after "on", and shows that the object was carried away while off.
pub fn Journey.was_moved(self, fix: Fix, settings: Settings) -> Bool {
  @phase is :resting(rest)
    and rest.engine is :just_on(_)
    and has_left(rest, @gauge.anchor, fix, settings)
    and (has_left(rest, @gauge.anchor, @latest.fix, settings)
      or not settings.can_reach(Fix { ..@gauge.anchor, time: @latest.fix.time }, fix))
}

pub fn Journey.is_adrift(self) -> Bool { @phase is :resting(rest) and rest.is_adrift() }
pub fn Journey.is_off(self) -> Bool { @phase is :resting(rest) and rest.is_off() }
