// Books each stretch of time exactly once: as a trip, as a stop or as unknown.

import ./fixes { Fix, Meters, Point }

// An accepted fix, or for a signal the latest one with the signal's time. `unknown` adds up the
// gaps before it, so any two marks tell how much of the time between them was watched.
pub data Mark { fix: Fix, unknown: Duration }

// The way from one stop to the next. `moving + unknown` is `end - start`.
pub data Trip {
  start: Moment,
  end: Moment,
  moving: Duration,
  unknown: Duration,
  from: Point,
  to: Point,
  distance: Meters,
  climb: Meters,
  descent: Meters,
}

// The part of a trip that isn't about time.
pub data Route { from: Point, to: Point, distance: Meters, climb: Meters, descent: Meters }

// A stay in one small area. `stopped + unknown` is `end - start`.
pub data Stop {
  start: Moment,
  end: Moment,
  stopped: Duration,
  unknown: Duration,
  place: Point,
  // The part of `stopped` when the ignition was off. The rest is idling.
  off: Duration = 0s,
}

// Accounts for the time from `start` to `until`.
pub type Logbook {
  pub readonly start: Moment,
  pub readonly until: Mark,
  pub readonly moving: Duration = 0s,
  pub readonly stopped: Duration = 0s,
  pub readonly unknown: Duration = 0s,
  pub readonly off: Duration = 0s,
  pub readonly trips: List<Trip> = [],
  pub readonly stops: List<Stop> = [],
}
  claim @moving >= 0s and @stopped >= 0s and @unknown >= 0s
  claim @unknown >= @until.unknown
  claim @moving.micros() + @stopped.micros() + @unknown.micros()
    == @until.fix.time.micros() - @start.micros()
  claim @moving.micros() == @trips.sum(trip => trip.moving.micros())
  claim @stopped.micros() == @stops.sum(stop => stop.stopped.micros())
  claim 0s <= @off <= @stopped and are_off_for(@stops, @off)
  claim every trip in @trips { @start <= trip.start <= trip.end <= @until.fix.time }
  claim every stop in @stops { @start <= stop.start <= stop.end <= @until.fix.time }
  claim are_in_sequence(@trips, @stops)
  claim are_fully_timed(@trips, @stops)

pub fn Logbook.new(first: Mark) -> Logbook {
  require first.unknown == 0s

  Logbook { start: first.fix.time, until: first }
}

pub fn Logbook.add_trip(edit self, end: Mark, route: Route) {
  require @until.precedes(end)
  proved require @until.precedes(end)

  unknown = end.unknown - @until.unknown
  moving = end.fix.time - @until.fix.time - unknown
  @trips.push(Trip {
    start: @until.fix.time,
    end: end.fix.time,
    moving,
    unknown,
    from: route.from,
    to: route.to,
    distance: route.distance,
    climb: route.climb,
    descent: route.descent,
  })

  @moving += moving
  @unknown += unknown
  @until = end
}

// Takes the last trip one step farther, in the same time.
pub fn Logbook.extend_trip(edit self, to: Point, distance: Meters, climb: Meters, descent: Meters) {
  proved require not @trips.is_empty()

  edit trip = @trips[@trips.size - 1]
  trip.to = to
  trip.distance += distance
  trip.climb += climb
  trip.descent += descent
}

pub fn Logbook.add_stop(edit self, end: Mark, place: Point, off: Duration = 0s) {
  require @until.precedes(end)
  proved require @until.precedes(end) and 0 <= off.micros() <= @until.watched_until(end)

  unknown = end.unknown - @until.unknown
  stopped = end.fix.time - @until.fix.time - unknown
  @stops.push(Stop { start: @until.fix.time, end: end.fix.time, stopped, unknown, place, off })
  @stopped += stopped
  @off += off
  @unknown += unknown
  @until = end
}

pub fn Logbook.add_unknown(edit self, end: Mark) {
  require @until.precedes(end)
  proved require @until.precedes(end)

  @unknown += end.fix.time - @until.fix.time
  @until = end
}

// A logbook as it once was. Its lists only grow, so their sizes are enough. A trip is only extended
// by an arrival, which never ends an outage and so is never withdrawn.
pub type Bookmark {
  until: Mark,
  moving: Duration,
  stopped: Duration,
  unknown: Duration,
  off: Duration,
  trips: Size,
  stops: Size,
}

pub fn Logbook.bookmark(self) -> Bookmark {
  Bookmark {
    until: @until,
    moving: @moving,
    stopped: @stopped,
    unknown: @unknown,
    off: @off,
    trips: @trips.size,
    stops: @stops.size,
  }
}

pub fn Logbook.rewind(edit self, to: Bookmark, earlier: ProofOnly<Logbook>) {
  proved require to == earlier.bookmark() and @continues(earlier)
  claim self == earlier

  @until = to.until
  @moving = to.moving
  @stopped = to.stopped
  @unknown = to.unknown
  @off = to.off
  @trips.truncate(to.trips)
  @stops.truncate(to.stops)
}

// Whether a mark could come at or after this one on the same track.
pub fn Mark.precedes(self, later: Mark) -> Bool {
  0s <= @unknown <= later.unknown and later.unknown - @unknown <= later.fix.time - @fix.time
}

// The microseconds up to a later mark that aren't unknown.
pub spec fn Mark.watched_until(self, later: Mark) -> Int {
  later.fix.time.micros() - @fix.time.micros() - (later.unknown.micros() - @unknown.micros())
}

// Whether only the last trip's route differs from an earlier logbook's.
pub spec fn Logbook.is_rerouted_from(self, earlier: Logbook) -> Bool {
  @start == earlier.start
    and @bookmark() == earlier.bookmark()
    and @stops == earlier.stops
    and differ_in_last_route(@trips, earlier.trips)
}

// Whether the trips are the same, but for the last one's destination, distance, climb and descent.
pub spec fn differ_in_last_route(trips: [Trip], earlier: [Trip]) -> Bool {
  trips.size == earlier.size
    and trips.last() is some(trip)
    and earlier.last() is some(was)
    and trips[..trips.size - 1] == earlier[..earlier.size - 1]
    and was
      == Trip { ..trip, to: was.to, distance: was.distance, climb: was.climb, descent: was.descent }
}

// Whether it has only added to an earlier logbook.
pub spec fn Logbook.continues(self, earlier: Logbook) -> Bool {
  @start == earlier.start
    and earlier.trips.size <= @trips.size
    and earlier.stops.size <= @stops.size
    and @trips[..earlier.trips.size] == earlier.trips
    and @stops[..earlier.stops.size] == earlier.stops
}

// Both lists are in order of time, and nothing in them overlaps.
pub spec fn are_in_sequence(trips: [Trip], stops: [Stop]) -> Bool {
  (every i in 1..trips.size { trips[i - 1].end <= trips[i].start })
    and (every i in 1..stops.size { stops[i - 1].end <= stops[i].start })
    and every trip in trips {
      every stop in stops { trip.end <= stop.start or stop.end <= trip.start }
    }
}

// Each one's watched and unknown time make up its length.
pub spec fn are_fully_timed(trips: [Trip], stops: [Stop]) -> Bool {
  (every trip in trips { divides(trip.start, trip.end, trip.moving, trip.unknown) })
    and every stop in stops { divides(stop.start, stop.end, stop.stopped, stop.unknown) }
}

spec fn divides(start: Moment, end: Moment, watched: Duration, unknown: Duration) -> Bool {
  watched >= 0s
    and unknown >= 0s
    and watched.micros() + unknown.micros() == end.micros() - start.micros()
}

// The stops share out this time off, and each share is part of that stop's stopped time.
pub spec fn are_off_for(stops: [Stop], total: Duration) -> Bool {
  stops.sum(stop => stop.off.micros()) == total.micros()
    and every stop in stops { 0s <= stop.off <= stop.stopped }
}

// The trips share out these totals, and no share is negative.
pub spec fn add_up_to(trips: [Trip], distance: Meters, climb: Meters, descent: Meters) -> Bool {
  trips.sum(trip => trip.distance.units) == distance.units
    and trips.sum(trip => trip.climb.units) == climb.units
    and trips.sum(trip => trip.descent.units) == descent.units
    and every trip in trips { trip.distance >= 0 and trip.climb >= 0 and trip.descent >= 0 }
}
