// Turns the accepted fixes and signals into trips and stops.

part journey/trips, journey/ignition, journey/withdrawals

// Only claims use these.
part journey/terms, journey/invariants, journey/effects

import ./areas { Area, StopSearch }
import ./drives
import ./fixes { Fix, Meters, Point, separation }
import ./gauge { Gauge, Totals }
import ./logbook { Logbook, Mark, Route, add_up_to }
import ./rests { Engine, Rest, has_left }
import ./settings { Settings }
import ./signals { Ignition, Signal }
import ./splitter { Splitter }

// The logbook has what's settled, and the phase has the stretch from there to the latest mark.
pub type Journey {
  pub readonly gauge: Gauge,
  pub readonly splitter: Splitter,
  pub readonly logbook: Logbook,
  pub readonly latest: Mark,
  // How many fixes it has been given, less those that were withdrawn.
  pub readonly accepted_fixes: Size = 1,
  phase: Phase,
}

type Phase = resting(Rest) | traveling(Travel)

// A trip that's under way. `before` has the gauge's totals from when it began.
type Travel { from: Point, before: Totals, search: StopSearch }

pub fn Journey.new(
  first: Fix,
  is_relocation: Bool,
  ignition: Ignition,
  settings: Settings,
) -> Journey {
  mark = Mark { fix: first, unknown: 0s }
  engine: Engine = if ignition is :off { :off(is_adrift: false) } else { :stayed_on }
  Journey {
    gauge: Gauge(first),
    splitter: Splitter(first.time, settings),
    logbook: Logbook(mark),
    latest: mark,
    phase: :resting(Rest(Area(mark), engine, may_be_outlier: not is_relocation)),
  }
}

// Takes an accepted fix.
pub fn Journey.add(edit self, fix: Fix, is_relocation: Bool, settings: Settings) {
  proved require fix.time >= @latest.fix.time and @is_consistent(@latest, settings)
  proved require @is_running_or_parked(settings) and @has_gauged_nothing_after_rest()

  spec wait = fix.time - old @latest.fix.time
  spec is_unseen = is_relocation or (old self).ends_outage(fix, settings)

  // It stays settled.
  claim @is_consistent(@latest, settings) and @keeps_up_with(fix, settings)
  claim @is_running_or_parked(settings) and @has_gauged_nothing_after_rest()
  claim if (old self).held_back().size < settings.departure_fixes {
    @held_back().size < settings.departure_fixes
  }

  // The fix and the wait for it are accounted for.
  claim @accepted_fixes == old @accepted_fixes + 1
  claim @latest.fix == fix and @logbook.start == old @logbook.start
  claim @latest.unknown
    == old @latest.unknown
      + if not @is_off() and (is_unseen or wait > settings.max_gap) { wait } else { 0s }

  // While off, the stop goes on.
  claim @is_off() == (old self).is_off() and @counts_time_off_since(old self)
  claim if @is_off() { @stands_or_arrives(old self, fix, is_relocation, settings) }
  claim @approach() is none

  // Travel is measured.
  claim @gauge.distance >= old @gauge.distance
  claim if not is_unseen { @counts_step_of_trip(old self, fix, settings) }
  claim if not is_unseen { @continues_clear_drive(old self, fix, settings) }

  // Noise, breaks and outliers add no distance.
  claim if is_relocation or settings.is_noise(old @gauge.anchor, fix) {
    @gauge.distance == old @gauge.distance
  }

  claim if is_relocation or settings.is_noise(old @gauge.anchor, fix) {
    @gauge.anchor == old @gauge.anchor or @gauge.anchor == fix
  }

  claim if is_relocation and (old self).is_on_trip() { @gauge.anchor == fix }
  claim if is_unseen or (old self).is_adrift() {
    @gauge.distance == old @gauge.distance
      and (@goes_on_from(fix, settings) or @is_off() and @is_adrift())
  }

  claim @measures_nothing_at_stop(old self, fix, settings)
  claim @adds_no_step_from_outlier(old self, fix, settings)
  claim @adds_one_step_per_spot(old self, fix, settings) and @holds_back_no_others(old self, fix)
  claim if not is_unseen { @holds_back_if_left_stop(old self, fix, settings) }

  // A fix that ends a break can be withdrawn.
  claim if is_unseen or wait > settings.max_outage { @can_rewind_to(old self) }
  claim if is_unseen and @is_on_trip() { (old self).is_on_trip() }

  @accepted_fixes += 1
  if @is_off() { return @add_while_off(fix, is_relocation, settings) }

  is_outage = fix.time - @latest.fix.time > settings.max_outage or @was_moved(fix, settings)
  is_break = is_relocation or is_outage
  mark = @next_mark(fix, is_break, settings)

  // A trip goes on through a relocation alone, which is only a correction by the receiver.
  ends_phase = match @phase {
    :resting(rest) => is_break and has_left(rest, @gauge.anchor, fix, settings)
    :traveling(travel) => is_outage and not travel.search.holds(fix, settings)
  }

  if ends_phase {
    @close(settings)
    @start_over(mark, may_be_outlier: not is_relocation)
  } else {
    if is_break or @is_adrift() { @skip_to(fix, settings) }
    if edit @phase is :resting(rest) { rest.wake() }
    @follow(mark, settings)
  }

  @latest = mark
}

// Goes on with the same trip or rest from a fix, and doesn't measure the way there.
fn Journey.skip_to(edit self, fix: Fix, settings: Settings) {
  if edit @phase is :resting(rest) {
    rest.drop_held_back()
    rest.set_adrift(false)

    // At rest the anchor holds through noise, or it could creep away a break at a time.
    if settings.is_noise(@gauge.anchor, fix) { return @gauge.restart_heights(fix) }
  }

  @gauge.restart_at(fix)
}

// The mark that ends the present wait, with the ignition on.
fn Journey.next_mark(self, fix: Fix, is_break: Bool, settings: Settings) -> Mark {
  wait = fix.time - @latest.fix.time
  is_watched = not is_break and wait <= settings.max_gap
  Mark { fix, unknown: @latest.unknown + if is_watched { 0s } else { wait } }
}

// Goes on from a fix that the object reached in a way that nobody saw.
fn Journey.start_over(edit self, mark: Mark, may_be_outlier: Bool) {
  proved require @logbook.until.precedes(mark)

  @logbook.add_unknown(mark)
  @gauge.restart_at(mark.fix)
  @phase = :resting(Rest(Area(mark), may_be_outlier: may_be_outlier))
}

// Books all the time up to the latest mark, as if the track ended there.
fn Journey.close(edit self, settings: Settings) {
  proved require @is_consistent(@latest, settings)

  match @phase {
    :traveling(travel) => @logbook.add_trip(@latest, route(travel, @gauge))
    :resting(rest) => {
      rest.book_if_stop(edit @logbook, settings)

      // It's too soon to tell what a short rest is, or a few fixes that are held back.
      @logbook.add_unknown(@latest)
    }
  }
}

pub fn Journey.closed_logbook(self, settings: Settings) -> Logbook {
  proved require @is_consistent(@latest, settings)
  claim result.start == @logbook.start and result.until == @latest
  claim result.off.micros() == @time_off()
  claim add_up_to(result.trips, @gauge.distance, @gauge.altimeter.climb, @gauge.altimeter.descent)

  var ended = copy self
  ended.close(settings)
  ended.logbook
}

pub fn Journey.is_stopped(self, settings: Settings) -> Bool {
  @phase is :resting(rest) and rest.is_stop(settings)
}
