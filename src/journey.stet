// Turns the accepted fixes and signals into trips and stops.

import ./areas { Area, StopSearch }
import ./drives
import ./fixes { Fix, Meters, Point, separation }
import ./gauge { Gauge, Totals }
import ./logbook { Logbook, Mark, Route, add_up_to }
import ./rests { Engine, Rest, has_left }
import ./settings { Settings }
import ./signals { Ignition, Signal }
import ./splitter { Splitter }

// The logbook has what's settled, and the phase has the stretch from there to the latest mark.
pub type Journey {
  pub readonly gauge: Gauge,
  pub readonly splitter: Splitter,
  pub readonly logbook: Logbook,
  pub readonly latest: Mark,
  phase: Phase,
}

type Phase = resting(Rest) | traveling(Travel)

// A trip that's under way. `before` has the gauge's totals from when it began.
type Travel { from: Point, before: Totals, search: StopSearch }

// What it takes to withdraw a fix that ends an outage. A copy of the journey would do, but a
// tracker that often sleeps would then copy all its trips, stops and splits each time.
pub type Bookmark {
  gauge: Gauge,
  logbook: logbook.Bookmark,
  latest: Mark,
  phase: Phase,
  pub readonly journey: ProofOnly<Journey>,
}

pub fn Journey.new(
  first: Fix,
  is_relocation: Bool,
  ignition: Ignition,
  settings: Settings,
) -> Journey {
  mark = Mark { fix: first, unknown: 0s }
  engine: Engine = if ignition is :off { :off(is_adrift: false) } else { :stayed_on }
  Journey {
    gauge: Gauge(first),
    splitter: Splitter(first.time, settings),
    logbook: Logbook(mark),
    latest: mark,
    phase: :resting(Rest(Area(mark), engine, may_be_outlier: not is_relocation)),
  }
}

pub fn Journey.add(edit self, fix: Fix, is_relocation: Bool, settings: Settings) {
  proved require fix.time >= @latest.fix.time and @is_consistent(@latest, settings)
  proved require @suits_its_engine(settings) and @covers_its_gauge()
  claim @is_consistent(@latest, settings) and @suits_its_engine(settings) and @covers_its_gauge()
  claim @is_off() == (old self).is_off() and @times_ignition(old self)
  claim if @is_off() { @stands_or_arrives(old self, fix, is_relocation, settings) }
  claim @approach() is none
  claim @latest.fix == fix and @logbook.start == old @logbook.start
  claim @gauge.distance >= old @gauge.distance
  claim if is_relocation or settings.is_noise(old @gauge.anchor, fix) {
    @gauge.distance == old @gauge.distance
  }

  claim if is_relocation or settings.is_noise(old @gauge.anchor, fix) {
    @gauge.anchor == old @gauge.anchor or @gauge.anchor == fix
  }

  claim @follows_from(old self, fix, settings) and @skips_outlier(old self, fix, settings)
  claim if (old self).held_back().size < settings.departure_fixes {
    @held_back().size < settings.departure_fixes
  }

  spec wait = fix.time - old @latest.fix.time
  spec is_unseen = is_relocation or (old self).ends_outage(fix, settings)

  claim if is_unseen or wait > settings.max_outage { @can_rewind_to(old self) }
  claim if is_unseen and @is_on_trip() { (old self).is_on_trip() }

  claim if is_relocation and (old self).is_on_trip() { @gauge.anchor == fix }
  claim if is_unseen or (old self).is_adrift() {
    @gauge.distance == old @gauge.distance
      and (@goes_on_from(fix, settings) or @is_off() and @is_adrift())
  }

  claim if not is_unseen { @measures(old self, fix, settings) }
  claim if not is_unseen { @holds_back(old self, fix, settings) }
  claim @stays_with(old self, fix, settings)
  claim @latest.unknown
    == old @latest.unknown
      + if not @is_off() and (is_unseen or wait > settings.max_gap) { wait } else { 0s }

  if @is_off() { return @add_while_off(fix, is_relocation, settings) }

  is_outage = fix.time - @latest.fix.time > settings.max_outage or @was_moved(fix, settings)
  is_break = is_relocation or is_outage
  mark = @next_mark(fix, is_break, settings)

  // A trip goes on through a relocation alone, which is only a correction by the receiver.
  ends_phase = match @phase {
    :resting(rest) => is_break and has_left(rest, @gauge.anchor, fix, settings)
    :traveling(travel) => is_outage and not travel.search.holds(fix, settings)
  }

  if ends_phase {
    @close(settings)
    @start_over(mark, may_be_outlier: not is_relocation)
  } else {
    if is_break or @is_adrift() { @skip_to(fix, settings) }
    if edit @phase is :resting(rest) { rest.wake() }
    @follow(mark, settings)
  }

  @latest = mark
}

// Whether a fix is back at a recognized stop after some were held back, and is within reach of the
// last one before them.
pub fn Journey.is_return(self, fix: Fix, settings: Settings) -> Bool {
  @phase is :resting(rest)
    and not rest.held_back.is_empty()
    and rest.is_stop(settings)
    and fix.time > @latest.fix.time
    and not has_left(rest, @gauge.anchor, fix, settings)
    and settings.can_reach(@gauge.latest, fix)
}

// Goes back to before the fixes that are held back, and says how many there were.
pub fn Journey.withdraw_outliers(edit self) -> Size {
  :resting(rest) = edit @phase else panic("fixes are only held back at a rest")
  count = rest.held_back.size
  rest.drop_held_back()
  @latest = rest.area.until
  count
}

// Whether this is the first fix after "on", and shows that the object was carried away while off.
pub fn Journey.was_moved(self, fix: Fix, settings: Settings) -> Bool {
  @phase is :resting(rest)
    and rest.engine is :just_on(_)
    and has_left(rest, @gauge.anchor, fix, settings)
    and (has_left(rest, @gauge.anchor, @latest.fix, settings)
      or not settings.can_reach(Fix { ..@gauge.anchor, time: @latest.fix.time }, fix))
}

// Whether this is the first fix after "off" ended a trip, and shows where that trip got to.
pub fn Journey.is_arrival(self, fix: Fix, settings: Settings) -> Bool {
  @phase is :resting(rest)
    and rest.engine is :just_off(last)
    and has_left(rest, @gauge.anchor, fix, settings)
    and fix.time - last.time <= settings.max_outage
    and settings.can_reach(last, Fix { ..fix, time: @latest.fix.time })
}

// The stop goes on whatever the fix says. It takes its place from an arrival, and from the fixes
// that haven't left.
fn Journey.add_while_off(edit self, fix: Fix, is_relocation: Bool, settings: Settings) {
  proved require fix.time >= @latest.fix.time and @is_consistent(@latest, settings)
  proved require @is_off() and @suits_its_engine(settings)
  claim @is_consistent(@latest, settings) and @suits_its_engine(settings)
  claim @is_off() and @latest.fix == fix and @times_ignition(old self) and @approach() is none
  claim @stands_or_arrives(old self, fix, is_relocation, settings)
  claim @gauge.anchor == old @gauge.anchor or @gauge.anchor == fix
  claim @skips_outlier(old self, fix, settings)
  claim if is_relocation or (old self).is_adrift() { @goes_on_from(fix, settings) or @is_adrift() }

  if not is_relocation and @is_arrival(fix, settings) { return @arrive(fix, settings) }

  @stay_off_until(fix)
  if edit @phase is :resting(rest) and has_left(rest, @gauge.anchor, fix, settings) {
    if is_relocation { rest.set_adrift(true) }
    @gauge.pass_over(fix, settings)
    return
  }

  if is_relocation or @is_adrift() { @skip_to(fix, settings) }
  @step(@latest, settings)
}

// Takes the trip that "off" ended on to a fix, as if that were dated at the signal.
fn Journey.arrive(edit self, fix: Fix, settings: Settings) {
  proved require fix.time >= @latest.fix.time and @is_consistent(@latest, settings)
  proved require @is_arrival(fix, settings) and @suits_its_engine(settings)
  claim @is_consistent(@latest, settings) and @suits_its_engine(settings)
  claim @is_off() and @latest.fix == fix and @times_ignition(old self) and @approach() is none
  claim @has_arrived_since(old self, fix) and @gauge.anchor == fix and @place() == fix.position()

  arrival = Mark { ..@latest, fix: Fix { ..fix, time: @latest.fix.time } }
  before = @gauge.totals()
  @gauge.advance(arrival.fix, edit @splitter, settings)
  @logbook.extend_trip(
    fix.position(),
    @gauge.distance - before.distance,
    @gauge.altimeter.climb - before.climb,
    @gauge.altimeter.descent - before.descent,
  )

  @gauge.redate_anchor(fix)
  @phase = :resting(Rest(Area(arrival), :off(is_adrift: false)))
  @stay_off_until(fix)
}

// Goes on with the same trip or rest from a fix, and doesn't measure the way there.
fn Journey.skip_to(edit self, fix: Fix, settings: Settings) {
  if edit @phase is :resting(rest) {
    rest.drop_held_back()
    rest.set_adrift(false)

    // At rest the anchor holds through noise, or it could creep away a break at a time.
    if settings.is_noise(@gauge.anchor, fix) { return @gauge.restart_heights(fix) }
  }

  @gauge.restart_at(fix)
}

pub fn Journey.add_signal(edit self, signal: Signal, settings: Settings) {
  proved require signal.time >= @latest.fix.time and @is_settled(settings)
  proved require @is_off() == (signal.ignition is :on)
  claim @is_settled(settings) and @follows_signal(old self, signal, settings)

  here = Fix { ..@latest.fix, time: signal.time }
  match signal.ignition {
    :off => @switch_off(here, settings)
    :on => @switch_on(here)
  }
}

fn Journey.switch_off(edit self, here: Fix, settings: Settings) {
  proved require here.time >= @latest.fix.time and @is_settled(settings) and not @is_off()
  proved require here == Fix { ..@latest.fix, time: here.time }
  claim @is_settled(settings)
  claim @follows_signal(old self, Signal { time: here.time, ignition: :off }, settings)

  @catch_up(settings)
  last = @latest.fix
  is_outage = here.time - last.time > settings.max_outage
  if is_outage { @gauge.restart_heights(last) }
  @latest = @next_mark(here, is_outage, settings)
  match edit @phase {
    :traveling(travel) => {
      @logbook.add_trip(@latest, route(travel, @gauge))
      @phase = :resting(Rest(Area(@latest), :just_off(approach: last)))
    }
    :resting(rest) => rest.switch_off(@latest)
  }
}

// Once no more fixes of the way can come, those that are held back are a departure, however few.
// They may include a stop, and the start of another departure.
fn Journey.catch_up(edit self, settings: Settings) {
  proved require @is_consistent(@latest, settings)
  claim @is_consistent(@latest, settings) and @latest == old @latest
  claim @time_off() == (old self).time_off() and @logbook.start == old @logbook.start
  claim if (old self).is_leaving(settings) {
    @is_running() and @has_caught_up_with(old self, settings)
  } else {
    self == old self
  }

  spec held = (old self).held_back()

  while @phase is :resting(rest) and @is_leaving(settings) {
    invariant @is_consistent(@latest, settings) and @latest == old @latest
    invariant self == old self
      or (old self).is_leaving(settings)
        and @is_running()
        and @has_caught_up_with(old self, settings)
    invariant every fix in @held_back() { held.has(fix) }
    invariant self == old self or not settings.are_noise(held) or @held_back().is_empty()
    invariant every track: List<Fix> {
      if drives.is_clear(track, settings) and (old self).has_driven(track, held.size + 1) {
        self == old self or @is_on_trip()
      }
    }

    decreases @held_back().size

    @depart(copy rest, settings)
  }
}

fn Journey.switch_on(edit self, here: Fix) {
  @stay_off_until(here)
  @gauge.pause_until(here.time)
  if edit @phase is :resting(rest) { rest.switch_on() }
}

// With the ignition off, no wait is unknown.
fn Journey.stay_off_until(edit self, fix: Fix) {
  :resting(rest) = edit @phase else panic("the ignition is only off at a rest")
  wait = fix.time - @latest.fix.time
  @latest = Mark { ..@latest, fix }
  rest.stay_off_until(@latest, wait)
}

// The mark that ends the present wait, with the ignition on.
fn Journey.next_mark(self, fix: Fix, is_break: Bool, settings: Settings) -> Mark {
  wait = fix.time - @latest.fix.time
  is_watched = not is_break and wait <= settings.max_gap
  Mark { fix, unknown: @latest.unknown + if is_watched { 0s } else { wait } }
}

fn Journey.follow(edit self, mark: Mark, settings: Settings) {
  proved require @is_consistent(mark, settings) and @is_running()
  claim @is_consistent(mark, settings) and @is_running() and @time_off() == (old self).time_off()
  claim @gauge.distance >= old @gauge.distance
  claim if settings.is_noise(old @gauge.anchor, mark.fix) {
    @gauge.distance == old @gauge.distance
      and (@gauge.anchor == old @gauge.anchor or @gauge.anchor == mark.fix)
  }

  claim if settings.is_noise(old @gauge.anchor, mark.fix) {
    @can_rewind_to(old self) and (not @is_on_trip() or (old self).is_on_trip())
  }

  claim @follows_from(old self, mark.fix, settings) and @skips_outlier(old self, mark.fix, settings)
  claim if (old self).held_back().size < settings.departure_fixes {
    @held_back().size < settings.departure_fixes
  }

  claim @measures(old self, mark.fix, settings)
  claim @stays_with(old self, mark.fix, settings) and @holds_back(old self, mark.fix, settings)
  claim if (old self).covers_its_gauge() or settings.is_noise(old @gauge.anchor, mark.fix) {
    @covers_its_gauge()
  }

  @step(mark, settings)
  if @phase is :resting(rest) and rest.held_back.size >= settings.departure_fixes {
    @depart(copy rest, settings)
  }
}

// Measures a fix of a trip, which may end it, or else adds one to the rest or holds it back.
fn Journey.step(edit self, mark: Mark, settings: Settings) {
  proved require @is_consistent(mark, settings)
  claim @is_consistent(mark, settings) and @time_off() == (old self).time_off()
  claim if (old self).is_running() { @is_running() }
  claim @gauge.distance >= old @gauge.distance
  claim @gauge.is_a_step_from(old @gauge, [mark.fix])
  claim if settings.is_noise(old @gauge.anchor, mark.fix) {
    @can_rewind_to(old self) and @held_back().is_empty()
  }

  claim @held_back().is_empty() or @held_back() == (old self).held_back() + [mark.fix]
  claim if not @held_back().is_empty() { @gauge == old @gauge and @splitter == old @splitter }
  claim if (old self).doubts(old @gauge.anchor)
      and not settings.is_noise(old @gauge.anchor, mark.fix)
      and not drives.is_near(old @gauge.anchor, mark.fix, settings) {
    @doubts(old @gauge.anchor) and not @held_back().is_empty()
  }

  claim if @is_on_trip() {
    (old self).is_on_trip() and settings.is_noise(@gauge.anchor, mark.fix)
  }

  claim @measures(old self, mark.fix, settings)
  claim @stays_with(old self, mark.fix, settings) and @holds_back(old self, mark.fix, settings)
  claim if (old self).covers_its_gauge() or settings.is_noise(old @gauge.anchor, mark.fix) {
    @covers_its_gauge()
  }

  match edit @phase {
    :traveling(travel) => {
      @gauge.advance(mark.fix, edit @splitter, settings)
      travel.search.add(mark, settings)
    }
    :resting(rest) => if has_left(rest, @gauge.anchor, mark.fix, settings) {
      rest.hold_back(mark)
    } else {
      for held in rest.held_back { @gauge.pass_over(held.fix, settings) }
      rest.add(mark)
      @gauge.hold(mark.fix, settings)
      if rest.is_stop(settings) { @gauge.pause(settings) }
    }
  }

  if @phase is :traveling(travel) and travel.search.area.is_stop(settings) {
    @logbook.add_trip(travel.search.area.since, route(travel, @gauge))
    @gauge.pause(settings)
    @phase = :resting(Rest(travel.search.area))
  }
}

// Starts a trip, unless the object was never at this rest. Then it catches up on the fixes that
// were held back, which may include the trip's end.
fn Journey.depart(edit self, rest: Rest, settings: Settings) {
  proved require @phase == :resting(rest)
  proved require rest.held_back.last() is some(last) and @is_consistent(last, settings)
  claim @is_consistent(rest.held_back[rest.held_back.size - 1], settings) and @covers_its_gauge()
  claim @is_running() and @time_off() == (old self).time_off()
  claim @gauge.distance >= old @gauge.distance

  spec held = (old self).held_back()

  claim @held_back().size < held.size and every fix in @held_back() { held.has(fix) }
  claim held.has(@gauge.anchor)
  claim if not rest.is_outlier(settings) { @gauge.distance > old @gauge.distance }
  claim if settings.are_noise(held) {
    @gauge.is_a_step_from(old @gauge, held) and @held_back().is_empty()
  }

  claim if settings.are_noise(held) and rest.may_be_outlier and held.size > 1 {
    @gauge.distance == old @gauge.distance
  }

  claim if @is_on_trip() { settings.is_noise(@gauge.anchor, held[held.size - 1]) }
  claim every track: List<Fix> {
    if drives.is_clear(track, settings) and (old self).has_driven(track, held.size + 1) {
      @is_on_trip() and @has_driven(track, held.size + 1)
    }
  }

  // A rest that was too short to be a stop goes to the trip, or is unknown.
  rest.book_if_stop(edit @logbook, settings)
  if rest.is_outlier(settings) {
    @start_over(rest.held_back[0], may_be_outlier: false)
  } else {
    @start_trip(rest.held_back[0], settings)
  }

  for at in 1..rest.held_back.size {
    invariant @is_consistent(rest.held_back[at - 1], settings) and @covers_its_gauge()
    invariant @is_running() and @time_off() == (old self).time_off()
    invariant @held_back().size < at and every fix in @held_back() { held.has(fix) }
    invariant held.has(@gauge.anchor)
    invariant if not rest.is_outlier(settings) { @gauge.distance > old @gauge.distance }
    invariant if settings.are_noise(held) {
      @gauge.is_a_step_from(old @gauge, held) and @held_back().is_empty()
    }

    invariant if settings.are_noise(held) and rest.may_be_outlier and held.size > 1 {
      @gauge.distance == old @gauge.distance
    }

    invariant if @is_on_trip() { settings.is_noise(@gauge.anchor, held[at - 1]) }
    invariant every track: List<Fix> {
      if drives.is_clear(track, settings) and (old self).has_driven(track, held.size + 1) {
        @is_on_trip() and @has_driven(track, at + 1)
      }
    }

    @step(rest.held_back[at], settings)
  }
}

fn Journey.start_trip(edit self, first: Mark, settings: Settings) {
  proved require @gauge.is_timed_by(@splitter, settings) and @gauge.time() <= first.fix.time

  @phase = :traveling(Travel {
    from: @gauge.anchor.position(),
    before: @gauge.totals(),
    search: StopSearch(first),
  })

  @gauge.advance(first.fix, edit @splitter, settings)
}

// Goes on from a fix that the object reached in a way that nobody saw.
fn Journey.start_over(edit self, mark: Mark, may_be_outlier: Bool) {
  proved require @logbook.until.precedes(mark)

  @logbook.add_unknown(mark)
  @gauge.restart_at(mark.fix)
  @phase = :resting(Rest(Area(mark), may_be_outlier: may_be_outlier))
}

// Books all the time up to the latest mark, as if the track ended there.
fn Journey.close(edit self, settings: Settings) {
  proved require @is_consistent(@latest, settings)

  match @phase {
    :traveling(travel) => @logbook.add_trip(@latest, route(travel, @gauge))
    :resting(rest) => {
      rest.book_if_stop(edit @logbook, settings)

      // It's too soon to tell what a short rest is, or a few fixes that are held back.
      @logbook.add_unknown(@latest)
    }
  }
}

pub fn Journey.bookmark(self) -> Bookmark {
  claim result.journey == self and result.is_faithful()

  Bookmark {
    gauge: @gauge,
    logbook: @logbook.bookmark(),
    latest: @latest,
    phase: @phase,
    journey: proof_only(self),
  }
}

pub fn Journey.rewind(edit self, to: Bookmark) {
  proved require to.is_faithful() and @can_rewind_to(to.journey)
  claim self == to.journey

  @gauge = to.gauge
  @logbook.rewind(to.logbook, proof_only(to.journey.logbook))
  @latest = to.latest
  @phase = to.phase
}

pub fn Journey.closed_logbook(self, settings: Settings) -> Logbook {
  proved require @is_consistent(@latest, settings)
  claim result.start == @logbook.start and result.until == @latest
  claim result.off.micros() == @time_off()
  claim add_up_to(result.trips, @gauge.distance, @gauge.altimeter.climb, @gauge.altimeter.descent)

  var ended = copy self
  ended.close(settings)
  ended.logbook
}

pub fn Journey.is_stopped(self, settings: Settings) -> Bool {
  @phase is :resting(rest) and rest.is_stop(settings)
}

// Whether fixes are held back that "off" would take for a departure.
pub fn Journey.is_leaving(self, settings: Settings) -> Bool {
  @phase is :resting(rest) and not rest.held_back.is_empty() and not rest.is_disputed(settings)
}

pub fn Journey.is_adrift(self) -> Bool { @phase is :resting(rest) and rest.is_adrift() }
pub fn Journey.is_off(self) -> Bool { @phase is :resting(rest) and rest.is_off() }

pub spec fn Bookmark.is_faithful(self) -> Bool {
  @gauge == @journey.gauge
    and @logbook == @journey.logbook.bookmark()
    and @latest == @journey.latest
    and @phase == @journey.phase
}

// Whether it still has all of an earlier journey that a bookmark leaves out.
pub spec fn Journey.can_rewind_to(self, earlier: Journey) -> Bool {
  @gauge.distance == earlier.gauge.distance
    and @splitter == earlier.splitter
    and @logbook.continues(earlier.logbook)
}

// What a relocation makes of a journey, or of none yet. Only claims call this.
pub fn relocated(before: Journey?, fix: Fix, ignition: Ignition, settings: Settings) -> Journey {
  proved require before is not some(journey)
    or fix.time >= journey.latest.fix.time and journey.is_settled(settings)

  var after = before else return Journey(fix, is_relocation: true, ignition, settings)
  after.add(fix, is_relocation: true, settings)
  after
}

pub spec fn Journey.is_on_trip(self) -> Bool { @phase is :traveling(_) }

// The accepted fixes that may be a departure, and haven't been measured.
pub spec fn Journey.held_back(self) -> [Fix] {
  match @phase {
    :traveling(_) => []
    :resting(rest) => rest.held_back.map(held => held.fix)
  }
}

// The mark before any fixes that are held back.
pub spec fn Journey.before_held_back(self) -> Mark {
  if @phase is :resting(rest) { rest.area.until } else { @latest }
}

// Where the object rests, if it does.
pub spec fn Journey.place(self) -> Point? {
  if @phase is :resting(rest) { rest.area.center() } else { none }
}

// The last fix of a trip that "off" has ended, until another fix or signal is accepted.
pub spec fn Journey.approach(self) -> Fix? {
  if @phase is :resting(rest) and rest.engine is :just_off(last) { last } else { none }
}

pub spec fn Journey.has_measured_nothing_since(self, before: Journey) -> Bool {
  @gauge.totals() == before.gauge.totals() and @splitter == before.splitter
}

// Nothing from before this fix is left to be measured, but for what's inside its noise radius.
pub spec fn Journey.goes_on_from(self, fix: Fix, settings: Settings) -> Bool {
  settings.is_noise(@gauge.anchor, fix) and @held_back().is_empty()
}

// A fix only brings in itself and those that were held back, which add one step at most if they're
// all of one spot. On a trip, the anchor keeps up with it.
pub spec fn Journey.follows_from(self, before: Journey, fix: Fix, settings: Settings) -> Bool {
  recent = before.held_back() + [fix]
  (every held in @held_back() { recent.has(held) })
    and (not settings.are_noise(recent) or @gauge.is_a_step_from(before.gauge, recent))
    and (not @is_on_trip() or settings.is_noise(@gauge.anchor, fix))
}

// Whether it's at a recognized stop, which this fix hasn't left.
pub spec fn Journey.is_at_stop(self, fix: Fix, settings: Settings) -> Bool {
  @phase is :resting(rest)
    and rest.is_stop(settings)
    and not has_left(rest, @gauge.anchor, fix, settings)
}

// At a stop, a fix that hasn't left measures nothing, and leaves none held back.
pub spec fn Journey.stays_with(self, before: Journey, fix: Fix, settings: Settings) -> Bool {
  not before.is_at_stop(fix, settings)
    or @is_stopped(settings) and @held_back().is_empty() and @has_measured_nothing_since(before)
}

// Whether it's at the same stop as an earlier journey, and has done nothing since but hold back
// fixes.
pub spec fn Journey.waits_since(self, before: Journey, settings: Settings) -> Bool {
  @gauge == before.gauge
    and @splitter == before.splitter
    and @is_running()
    and @is_stopped(settings)
    and @phase is :resting(rest)
    and before.phase is :resting(earlier)
    and rest.area == earlier.area
    and rest.may_be_outlier == earlier.may_be_outlier
}

// A fix that has left a stop is only held back, unless it makes enough for a departure.
pub spec fn Journey.holds_back(self, before: Journey, fix: Fix, settings: Settings) -> Bool {
  applies = before.is_running()
    and before.is_stopped(settings)
    and not before.is_at_stop(fix, settings)
    and before.held_back().size + 1 < settings.departure_fixes
  not applies or @waits_since(before, settings) and @held_back().size == before.held_back().size + 1
}

// Whether it rests at a fix that may be an outlier.
pub spec fn Journey.doubts(self, first: Fix) -> Bool {
  @gauge.anchor == first
    and @phase is :resting(rest)
    and rest.may_be_outlier
    and rest.area.is_placed_by(first)
}

// Fixes of one spot that's clear of a doubtful anchor add nothing. They wait, or take its place.
pub spec fn Journey.skips_outlier(self, before: Journey, fix: Fix, settings: Settings) -> Bool {
  first = before.gauge.anchor
  recent = before.held_back() + [fix]
  applies = before.doubts(first)
    and settings.departure_fixes > 1
    and not settings.is_noise(first, fix)
    and not drives.is_near(first, fix, settings)
    and settings.are_noise(recent)
  not applies
    or @gauge.distance == before.gauge.distance and (@doubts(first) or recent.has(@gauge.anchor))
}

// A fix that's clear of the noise is a step of a trip that's under way, and takes a clear drive on.
pub spec fn Journey.measures(self, before: Journey, fix: Fix, settings: Settings) -> Bool {
  anchor = before.gauge.anchor
  (not before.is_on_trip()
      or settings.is_noise(anchor, fix)
      or @gauge.anchor == fix
        and @gauge.distance.units
          == before.gauge.distance.units + separation(anchor.position(), fix.position()).units)
    and every track: List<Fix> {
      every count in 1..track.size {
        if drives.is_clear(track, settings)
            and before.has_driven(track, count)
            and fix == track[count] {
          @has_driven(track, count + 1)
        }
      }
    }
}

// Whether it has measured this many fixes of a track with no stop, or holds back all but the first.
pub spec fn Journey.has_driven(self, track: [Fix], count: Int) -> Bool {
  1 <= count <= track.size and match @phase {
    :resting(rest) => @gauge.distance == 0
      and rest.engine is :stayed_on
      and @gauge.anchor == track[0]
      and rest.area.is_one_of(track, 1)
      and @held_back() == track[1..count]
    :traveling(travel) => @gauge.distance.units == drives.length(track, count)
      and @gauge.anchor == track[count - 1]
      and travel.search.is_among(track, count)
  }
}

// Whether a fix ends an outage, or is treated as if it did. The time off is none.
pub spec fn Journey.ends_outage(self, fix: Fix, settings: Settings) -> Bool {
  not @is_off() and fix.time - @latest.fix.time > settings.max_outage or @was_moved(fix, settings)
}

// The microseconds so far with the ignition off.
pub spec fn Journey.time_off(self) -> Int {
  @logbook.off.micros() + if @phase is :resting(rest) { rest.time_off.micros() } else { 0 }
}

// The wait since an earlier journey is time off just if the ignition was off then.
pub spec fn Journey.times_ignition(self, before: Journey) -> Bool {
  wait = @latest.fix.time.micros() - before.latest.fix.time.micros()
  @time_off() == before.time_off() + if before.is_off() { wait } else { 0 }
}

// Whether the ignition has made a stop that lasts up to the latest mark.
pub spec fn Journey.is_parked(self) -> Bool {
  @phase is :resting(rest)
    and rest.engine is :just_off(_) | :off(_) | :just_on(_)
    and rest.area.until == @latest
    and rest.held_back.is_empty()
}

// Whether it has been at one stop since an earlier journey, with nothing measured or unknown.
pub spec fn Journey.stands_since(self, before: Journey) -> Bool {
  @is_parked()
    and @logbook == before.logbook
    and @latest.unknown == before.latest.unknown
    and @has_measured_nothing_since(before)
}

// While off, a fix measures nothing unless it's an arrival.
pub spec fn Journey.stands_or_arrives(
  self,
  before: Journey,
  fix: Fix,
  is_relocation: Bool,
  settings: Settings,
) -> Bool {
  if is_relocation or not before.is_arrival(fix, settings) { return @stands_since(before) }
  @has_arrived_since(before, fix) and @gauge.anchor == fix and @place() == fix.position()
}

// The same as `stands_since`, but that the last trip has gone on by one step to a fix.
pub spec fn Journey.has_arrived_since(self, before: Journey, fix: Fix) -> Bool {
  @is_parked()
    and @logbook.is_rerouted_from(before.logbook)
    and @logbook.trips.last()?.to == fix.position()
    and @latest.unknown == before.latest.unknown
    and @gauge.distance.units
      == before.gauge.distance.units
        + separation(before.gauge.anchor.position(), fix.position()).units
}

// It has measured the fixes that were held back, which add one step if they're all of one spot.
pub spec fn Journey.has_caught_up_with(self, before: Journey, settings: Settings) -> Bool {
  held = before.held_back()
  @gauge.distance > before.gauge.distance
    and held.has(@gauge.anchor)
    and (not settings.are_noise(held) or @gauge.is_a_step_from(before.gauge, held))
    and every track: List<Fix> {
      if drives.is_clear(track, settings) and before.has_driven(track, held.size + 1) {
        @gauge.distance.units == drives.length(track, held.size + 1)
      }
    }
}

// A signal measures nothing but a departure that was held back, and leaves the object parked. One
// that ends a gap makes it unknown.
pub spec fn Journey.follows_signal(
  self,
  before: Journey,
  signal: Signal,
  settings: Settings,
) -> Bool {
  wait = signal.time - before.latest.fix.time
  is_gap = not before.is_off() and (wait > settings.max_gap or wait > settings.max_outage)
  @latest.fix == Fix { ..before.latest.fix, time: signal.time }
    and @latest.unknown == before.latest.unknown + (if is_gap { wait } else { 0s })
    and @logbook.start == before.logbook.start
    and @is_parked()
    and @is_off() == (signal.ignition is :off)
    and @times_ignition(before)
    and (not before.is_off() or @stands_since(before))
    and @is_adrift() == before.is_adrift()
    and if before.is_leaving(settings) {
      @has_caught_up_with(before, settings)
        and (@approach() is none or @approach() == before.latest.fix)
        and not (before.doubts(before.gauge.anchor) and settings.are_noise(before.held_back()))
    } else {
      @gauge.anchor == before.gauge.anchor
        and @has_measured_nothing_since(before)
        and @approach() == (if before.is_on_trip() { some(before.latest.fix) } else { none })
        and (not before.doubts(before.gauge.anchor) or @doubts(before.gauge.anchor))
    }
}

// Whether the ignition is on, and a fix has come since any time off.
pub spec fn Journey.is_running(self) -> Bool {
  @phase is not :resting(rest) or rest.engine is :stayed_on | :back_on
}

spec fn Journey.suits_its_engine(self, settings: Settings) -> Bool {
  @is_running()
    or @is_parked()
      and @phase is :resting(rest)
      and (not rest.is_adrift() or has_left(rest, @gauge.anchor, @latest.fix, settings))
      and (rest.engine is not :just_off(last) or @has_just_ended_trip(rest, last))
}

// Whether the latest mark is the "off" that ended the last trip, whose last fix this was.
spec fn Journey.has_just_ended_trip(self, rest: Rest, last: Fix) -> Bool {
  not rest.may_be_outlier
    and last.time <= @latest.fix.time
    and rest.area.is_placed_by(Fix { ..last, time: @latest.fix.time })
    and @logbook.until == @latest
    and @logbook.trips.last() is some(trip)
    and trip.end == @latest.fix.time
    and trip.to == @gauge.anchor.position()
}

// A rest lasts until all that the gauge has been given, so outliers can be withdrawn without it.
spec fn Journey.covers_its_gauge(self) -> Bool {
  @phase is not :resting(rest) or @gauge.time() <= rest.area.until.fix.time
}

// What holds once a fix or a signal has been added. On a trip, all of the way is measured but for
// what's inside the noise radius.
pub spec fn Journey.is_settled(self, settings: Settings) -> Bool {
  @is_consistent(@latest, settings)
    and @suits_its_engine(settings)
    and @covers_its_gauge()
    and @held_back().size < settings.departure_fixes
    and (not @is_on_trip() or settings.is_noise(@gauge.anchor, @latest.fix))
}

// What holds between any two fixes. It isn't the type's claim, since it needs the settings.
pub spec fn Journey.is_consistent(self, now: Mark, settings: Settings) -> Bool {
  @is_in_order(now)
    and @trips_add_up()
    and (@phase is not :traveling(travel) or not travel.search.area.is_stop(settings))
    and (every held in @held_back() { not settings.is_noise(@gauge.anchor, held) })
    and @gauge.is_timed_by(@splitter, settings)
    and @splitter.start == @logbook.start
}

// What's booked comes first, then the fixes that the phase has, and nothing comes after `now`.
spec fn Journey.is_in_order(self, now: Mark) -> Bool {
  @gauge.time() <= now.fix.time and match @phase {
    :traveling(travel) => travel.search.is_between(@logbook.until, now)
    :resting(rest) => rest.area.is_between(@logbook.until, now)
      and 0 <= rest.time_off.micros() <= @logbook.until.watched_until(rest.area.until)
      and (rest.engine is not :stayed_on or rest.time_off == 0s)
      and (every held in rest.held_back {
        @gauge.time() <= held.fix.time and rest.area.until.precedes(held) and held.precedes(now)
      })
      and every j in 0..rest.held_back.size {
        every i in 0..j { rest.held_back[i].precedes(rest.held_back[j]) }
      }
  }
}

// All that the gauge has measured belongs to a booked trip, or to the one that's under way.
spec fn Journey.trips_add_up(self) -> Bool {
  now = @gauge.totals()
  before = if @phase is :traveling(travel) { travel.before } else { now }
  add_up_to(@logbook.trips, before.distance, before.climb, before.descent)
    and before.distance <= now.distance
    and before.climb <= now.climb
    and before.descent <= now.descent
}

fn route(travel: Travel, gauge: Gauge) -> Route {
  Route {
    from: travel.from,
    to: gauge.anchor.position(),
    distance: gauge.distance - travel.before.distance,
    climb: gauge.altimeter.climb - travel.before.climb,
    descent: gauge.altimeter.descent - travel.before.descent,
  }
}
