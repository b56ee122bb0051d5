// A stay in one area, and the test of whether a fix has left it.

import ./areas { Area }
import ./fixes { Fix }
import ./logbook { Logbook, Mark }
import ./settings { Settings }

// The object hasn't left this area. The rest is a stop once it has lasted, or at "off".
pub type Rest {
  pub readonly area: Area,
  // The latest fixes, which say that it has left. They aren't measured until there are enough of
  // them or the ignition goes off, so that an outlier adds no mileage to a parked object.
  pub readonly held_back: List<Mark> = [],
  // All that it has is a lone first fix, which a receiver may get wrong on waking.
  pub readonly may_be_outlier: Bool,
  pub readonly engine: Engine,
  pub readonly time_off: Duration = 0s,
}

// What the ignition has done during a rest. The anchor `is_adrift` if there was a relocation while
// off, and no fix has been at the stop since.
pub type Engine =
  | stayed_on
  | just_off(approach: Fix)  // "Off" ended a trip after this fix. The next may be its arrival.
  | off(is_adrift: Bool)
  | just_on(is_adrift: Bool)  // No fix has been accepted since "on". The next may show a move.
  | back_on

pub fn Rest.new(area: Area, engine: Engine = :stayed_on, may_be_outlier: Bool = false) -> Rest {
  Rest { area, may_be_outlier, engine }
}

// A fix only says that a resting object has left if it's clear of both the area and the noise.
// Departures, arrivals, moves while off and the withdrawal of outliers all go by this.
pub fn has_left(rest: Rest, anchor: Fix, fix: Fix, settings: Settings) -> Bool {
  if rest.area.holds(fix, settings) or settings.is_noise(anchor, fix) { return false }
  if not rest.is_stop(settings) { return true }

  // The anchor may have been left on the way in, so a stop has the same noise around its center.
  center = rest.area.center()
  if settings.is_noise(Fix { ..anchor, x: center.x, y: center.y }, fix) { return false }

  // A good anchor makes vague fixes err no less. They mustn't vouch for a lone first fix, though.
  rest.may_be_outlier or not settings.is_noise(Fix { ..fix, x: center.x, y: center.y }, fix)
}

// The ignition going off makes a stop of a rest, however short.
pub fn Rest.is_stop(self, settings: Settings) -> Bool {
  @engine is not :stayed_on or @area.is_stop(settings)
}

// Whether it rests at a fix that may be an outlier, and those held back agree on one other spot.
pub fn Rest.is_disputed(self, settings: Settings) -> Bool {
  @may_be_outlier and @held_back.all(held => settings.is_noise(@held_back[0].fix, held.fix))
}

// It takes more than one fix to show that the object was never at this rest.
pub fn Rest.is_outlier(self, settings: Settings) -> Bool {
  @held_back.size > 1 and @is_disputed(settings)
}

pub fn Rest.is_off(self) -> Bool { @engine is :just_off(_) | :off(_) }
pub fn Rest.is_adrift(self) -> Bool { @engine is :off(true) | :just_on(true) }

// Takes a fix that hasn't left. It vouches for the rest, so any that are held back are dropped.
pub fn Rest.add(edit self, mark: Mark) {
  @area.add(mark)
  @may_be_outlier = false
  @drop_held_back()
}

pub fn Rest.hold_back(edit self, mark: Mark) { @held_back.push(mark) }
pub fn Rest.drop_held_back(edit self) { @held_back.clear() }

pub fn Rest.switch_off(edit self, mark: Mark) {
  @area.extend(mark)
  @drop_held_back()
  @engine = :off(@is_adrift())
}

// Adds a wait with the ignition off. Whatever ends the first one, no arrival comes later.
pub fn Rest.stay_off_until(edit self, mark: Mark, wait: Duration) {
  @time_off += wait
  @area.extend(mark)
  if @engine is :just_off(_) { @engine = :off(is_adrift: false) }
}

pub fn Rest.switch_on(edit self) { @engine = :just_on(@is_adrift()) }

// Notes that a fix has been accepted with the ignition on.
pub fn Rest.wake(edit self) {
  if @engine is :just_on(_) { @engine = :back_on }
}

pub fn Rest.set_adrift(edit self, is_adrift: Bool) {
  match @engine {
    :off(_) => @engine = :off(is_adrift)
    :just_on(_) => @engine = :just_on(is_adrift)
    :stayed_on | :just_off(_) | :back_on => {}
  }
}

pub fn Rest.book_if_stop(self, edit logbook: Logbook, settings: Settings) {
  proved require logbook.until.precedes(@area.until)
  proved require 0 <= @time_off.micros() <= logbook.until.watched_until(@area.until)

  if @is_stop(settings) { logbook.add_stop(@area.until, @area.center(), @time_off) }
}
