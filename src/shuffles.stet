// Folds the short trips between two stops, such as from a gate to a dock, into one stop.

import ./fixes { Meters }
import ./logbook { Stop, Trip, are_fully_timed, are_in_sequence }

// A shuffle is shorter than this.
pub type ShuffleLength = Meters where it >= 0

// Trips and stops without the shuffles. `idling` is the time that those spent moving.
pub data Listing { trips: List<Trip> = [], stops: List<Stop> = [], idling: Duration = 0s }

// Goes through the trips and stops in order of time. A trip is judged by the stop that follows it,
// and so before any later shuffle has added to it.
pub fn fold(trips: [Trip], stops: [Stop], length: ShuffleLength) -> Listing {
  spec is_sound = are_sound(trips, stops)

  claim if is_sound {
    are_sound(result.trips, result.stops) and result.accounts_for(trips, stops)
  }

  claim if is_sound and length == 0 { result == Listing { trips, stops } }

  claim if is_sound {
    keep_real_trips(result.trips, trips, stops, length) and cover(result.stops, stops)
  }

  claim if is_sound and take_time(trips) { are_folded(result.trips, result.stops, length) }

  var listing = Listing {}, next_trip = 0, next_stop = 0
  while next_trip < trips.size or next_stop < stops.size {
    invariant 0 <= next_trip <= trips.size and 0 <= next_stop <= stops.size
    invariant if is_sound {
      listing.is_in_order() and listing.ends_with(trips[..next_trip], stops[..next_stop])
    }

    invariant if is_sound { listing.accounts_for(trips[..next_trip], stops[..next_stop]) }

    // What's listed comes before what's left.
    invariant if is_sound and next_stop > 0 and next_trip < trips.size {
      stops[next_stop - 1].end <= trips[next_trip].start
        and stops[next_stop - 1].start < trips[next_trip].end
    }

    invariant if is_sound and next_trip > 0 and next_stop < stops.size {
      trips[next_trip - 1].end <= stops[next_stop].start
    }

    invariant if is_sound and length == 0 {
      listing == Listing { trips: trips[..next_trip], stops: stops[..next_stop] }
    }

    invariant if is_sound {
      keep_real_trips(listing.trips, trips[..next_trip], stops, length)
    }

    invariant if is_sound { cover(listing.stops, stops[..next_stop]) }
    invariant if is_sound and take_time(trips) {
      take_time(listing.trips) and are_folded(listing.trips, listing.stops, length)
    }

    decreases trips.size - next_trip + stops.size - next_stop

    if next_stop == stops.size
        or next_trip < trips.size and trips[next_trip].end <= stops[next_stop].start {
      listing.trips.push(trips[next_trip])
      next_trip += 1
    } else {
      listing.add_stop(stops[next_stop], length)
      next_stop += 1
    }
  }

  listing
}

fn Listing.add_stop(edit self, stop: Stop, length: ShuffleLength) {
  if @shuffles_to(stop, length) and @has_arrived_at_last_stop() {
    @fold_last_trip(stop)
  } else {
    @stops.push(stop)
  }
}

// Whether the last trip is a shuffle from the last stop to this one.
fn Listing.shuffles_to(self, second: Stop, length: ShuffleLength) -> Bool {
  @trips.last() is some(trip)
    and @stops.last() is some(first)
    and trip.distance < length
    and trip.start == first.end
    and trip.end == second.start
}

// Whether the trip before the last arrived at the last stop. If none did, a shuffle has to stay
// listed, or its distance would be in no trip. The times alone don't tell, since a stop of no
// length and a move while off may lie between the two.
fn Listing.has_arrived_at_last_stop(self) -> Bool {
  @trips is [.., trip, _]
    and @stops.last()?.start == trip.end
    and (@stops is not [.., earlier, _] or earlier.end <= trip.start)
}

// Takes the last trip off the list, and makes the last stop go on through it to the end of another.
fn Listing.fold_last_trip(edit self, second: Stop) {
  shuffle = @trips.pop() else panic("a shuffle is the last trip")
  @idling += shuffle.moving

  edit arriving = @trips[@trips.size - 1]
  arriving.to = shuffle.to
  arriving.distance += shuffle.distance
  arriving.climb += shuffle.climb
  arriving.descent += shuffle.descent

  edit first = @stops[@stops.size - 1]
  first.end = second.end
  first.place = second.place
  first.stopped += shuffle.moving + second.stopped
  first.unknown += shuffle.unknown + second.unknown
  first.off += second.off
}

// The trips and stops are in order, and each one's own numbers make sense.
pub spec fn are_sound(trips: [Trip], stops: [Stop]) -> Bool {
  are_in_sequence(trips, stops)
    and are_fully_timed(trips, stops)
    and (every trip in trips { trip.distance >= 0 and trip.climb >= 0 and trip.descent >= 0 })
    and every stop in stops { 0s <= stop.off <= stop.stopped }
}

// It has the same totals as these trips and stops, but that its idling was moving time.
pub spec fn Listing.accounts_for(self, trips: [Trip], stops: [Stop]) -> Bool {
  @trips.sum(trip => trip.distance.units) == trips.sum(trip => trip.distance.units)
    and @trips.sum(trip => trip.climb.units) == trips.sum(trip => trip.climb.units)
    and @trips.sum(trip => trip.descent.units) == trips.sum(trip => trip.descent.units)
    and @trips.sum(trip => trip.moving.micros()) + @idling.micros()
      == trips.sum(trip => trip.moving.micros())
    and @stops.sum(stop => stop.stopped.micros()) - @idling.micros()
      == stops.sum(stop => stop.stopped.micros())
    and @stops.sum(stop => stop.off.micros()) == stops.sum(stop => stop.off.micros())
    and @idling >= 0s
}

// Each plain trip is listed with its own times and no less distance, unless it's a shuffle.
pub spec fn keep_real_trips(listed: [Trip], trips: [Trip], stops: [Stop], length: Meters) -> Bool {
  every trip in trips {
    is_shuffle(trip, stops, length) or any kept in listed { goes_on_from(kept, trip) }
  }
}

spec fn is_shuffle(trip: Trip, stops: [Stop], length: Meters) -> Bool {
  trip.distance < length and any i in 1..stops.size {
    stops[i - 1].end == trip.start and trip.end == stops[i].start
  }
}

spec fn goes_on_from(kept: Trip, trip: Trip) -> Bool {
  kept.start == trip.start
    and kept.end == trip.end
    and kept.moving == trip.moving
    and kept.unknown == trip.unknown
    and kept.from == trip.from
    and kept.distance >= trip.distance
}

// Each plain stop lies within one that's listed.
pub spec fn cover(listed: [Stop], stops: [Stop]) -> Bool {
  every stop in stops {
    any kept in listed { kept.start <= stop.start and stop.end <= kept.end }
  }
}

pub spec fn take_time(trips: [Trip]) -> Bool {
  every trip in trips { trip.start < trip.end }
}

// No shuffle is listed whose first stop a trip arrived at.
pub spec fn are_folded(trips: [Trip], stops: [Stop], length: Meters) -> Bool {
  every i in 1..trips.size {
    every j in 1..stops.size {
      not (trips[i].distance < length
        and trips[i - 1].end == stops[j - 1].start
        and stops[j - 1].end == trips[i].start
        and trips[i].end == stops[j].start
        and (j == 1 or stops[j - 2].end <= trips[i - 1].start))
    }
  }
}

// The bound on its idling shows that the sum is never clamped.
spec fn Listing.is_in_order(self) -> Bool {
  are_sound(@trips, @stops)
    and (every j in 0..@trips.size {
      every i in 0..j { @trips[i].end <= @trips[j].start }
    })
    and (every j in 0..@stops.size {
      every i in 0..j { @stops[i].end <= @stops[j].start }
    })
    and if @stops.last() is some(last) {
      @idling <= last.end - @stops[0].start
    } else {
      @idling == 0s
    }
}

// Nothing in it is later than these trips and stops.
spec fn Listing.ends_with(self, trips: [Trip], stops: [Stop]) -> Bool {
  @stops.last()?.end == stops.last()?.end
    and every trip in @trips { trips.last() is some(last) and trip.end <= last.end }
}
