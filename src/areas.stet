// Finds where fixes linger.

import ./drives
import ./fixes { Coordinate, Fix, Meters, Point, is_much_better, is_within }
import ./logbook { Mark }
import ./settings { Settings }

// A group of nearby fixes, from the first to the latest. Its center is their weighted mean, which
// settles on a parked object even though the first fixes were made on the way in.
pub type Area {
  pub readonly since: Mark,
  pub readonly until: Mark,
  weight: i128,
  weighted_x: i128,
  weighted_y: i128,
}
  claim @weight > 0

pub fn Area.new(first: Mark) -> Area {
  claim result.is_only(first.fix)

  weight = weight_of(first.fix)
  Area {
    since: first,
    until: first,
    weight,
    weighted_x: weight * first.fix.x.units,
    weighted_y: weight * first.fix.y.units,
  }
}

pub fn Area.add(edit self, mark: Mark) {
  weight = weight_of(mark.fix)
  @until = mark
  @weight += weight
  @weighted_x += weight * mark.fix.x.units
  @weighted_y += weight * mark.fix.y.units
}

// Makes the stay last until a mark that says nothing about its place.
pub fn Area.extend(edit self, mark: Mark) { @until = mark }

pub fn Area.center(self) -> Point {
  Point { x: mean(@weighted_x, @weight), y: mean(@weighted_y, @weight) }
}

// Whether the object could be within `stop_radius` of the center.
pub fn Area.holds(self, fix: Fix, settings: Settings) -> Bool {
  claim if @is_placed_by(@since.fix) { result == drives.is_near(@since.fix, fix, settings) }

  is_within(@center(), fix.position(), settings.stop_radius.units + fix.accuracy.units)
}

// Whether a fix may be of the place where a trip ends. The center of a few vague fixes can be off
// by more than `stop_radius`, so it's enough to overlap the first, unless this fix is much better.
fn Area.gathers(self, fix: Fix, settings: Settings) -> Bool {
  claim if @is_only(@since.fix) and result {
    drives.is_near(@since.fix, fix, settings) or settings.is_noise(@since.fix, fix)
  }

  first = @since.fix
  @holds(fix, settings) or fix.overlaps(first) and not is_much_better(fix.accuracy, first.accuracy)
}

pub fn Area.is_stop(self, settings: Settings) -> Bool {
  @until.fix.time - @since.fix.time >= settings.stop_time
}

// The inverse of a fix's variance, scaled to a whole number. A square meter is added to it, so
// that one fix that claims to be perfect can't outweigh all the rest.
fn weight_of(fix: Fix) -> i128 {
  claim result > 0

  accuracy = i128(fix.accuracy.units)
  1 + 1_000_000_000_000 / (accuracy * accuracy + 1_000_000)
}

fn mean(weighted: i128, weight: i128) -> Coordinate {
  millimeters = weighted.div_round(weight, :half_even) else panic("weights are positive")
  Meters.units(Int(millimeters))
}

// Watches a trip for the place where it ends. A few fixes that miss `area` don't break it up, since
// they may be noise. The latest of them gather in `next`, which takes over if they keep coming.
pub type StopSearch { pub readonly area: Area, next: Area? = none, misses: Size = 0 }

pub fn StopSearch.new(first: Mark) -> StopSearch { StopSearch { area: Area(first) } }

pub fn StopSearch.add(edit self, mark: Mark, settings: Settings) {
  claim every first: Mark {
    if (old self).is_between(first, mark) { @is_between(first, mark) }
  }

  if @area.gathers(mark.fix, settings) {
    @area.add(mark)
    self = StopSearch { area: @area }
    return
  }

  var next = Area(mark)
  if @next is some(gathered) and gathered.gathers(mark.fix, settings) {
    next = gathered
    next.add(mark)
  }

  if @misses + 1 >= settings.departure_fixes or next.is_stop(settings) {
    self = StopSearch { area: next }
  } else {
    @next = next
    @misses += 1
  }
}

// Whether all of its fixes come from `first` to `last`.
pub spec fn StopSearch.is_between(self, first: Mark, last: Mark) -> Bool {
  @area.is_between(first, last) and (@next is not some(next) or next.is_between(first, last))
}

pub spec fn Area.is_between(self, first: Mark, last: Mark) -> Bool {
  first.precedes(@since) and @since.precedes(@until) and @until.precedes(last)
}

// Whether each of its areas is a single one of the track's first `count` fixes.
pub spec fn StopSearch.is_among(self, track: [Fix], count: Int) -> Bool {
  @area.is_one_of(track, count) and (@next is not some(next) or next.is_one_of(track, count))
}

pub spec fn Area.is_one_of(self, track: [Fix], count: Int) -> Bool {
  count <= track.size and any i in 0..count { @is_only(track[i]) }
}

pub spec fn Area.is_only(self, fix: Fix) -> Bool { @is_placed_by(fix) and @until.fix == fix }

// Whether it starts at this fix, and no other has moved its center.
pub spec fn Area.is_placed_by(self, fix: Fix) -> Bool {
  @since.fix == fix
    and @weighted_x == @weight * fix.x.units
    and @weighted_y == @weight * fix.y.units
}

// Whether a fix is at one of the places where the trip may have ended.
pub fn StopSearch.holds(self, fix: Fix, settings: Settings) -> Bool {
  @area.gathers(fix, settings) or @next is some(next) and next.gathers(fix, settings)
}
