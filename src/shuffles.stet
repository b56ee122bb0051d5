// Folds the short trips between two stops, such as from a gate to a dock, into one stop.

import ./fixes { Meters }
import ./logbook { Stop, Trip }

// A shuffle is shorter than this.
pub type ShuffleLength = Meters where it >= 0

// Trips and stops without the shuffles. `idling` is the time that those spent moving.
pub data Listing { trips: List<Trip> = [], stops: List<Stop> = [], idling: Duration = 0s }

// Goes through the trips and stops in order of time. A trip is judged by the stop that follows it,
// and so before any later shuffle has added to it.
pub fn fold(trips: [Trip], stops: [Stop], length: ShuffleLength) -> Listing {
  var listing = Listing {}, next = 0
  for stop in stops {
    while next < trips.size and trips[next].end <= stop.start {
      listing.trips.push(trips[next])
      next += 1
    }

    if listing.shuffles_to(stop, length) and listing.has_arrived_at_last_stop() {
      listing.fold_last_trip(stop)
    } else {
      listing.stops.push(stop)
    }
  }

  listing.trips.extend(trips[next..])
  listing
}

// Whether the last trip is a shuffle from the last stop to this one.
fn Listing.shuffles_to(self, second: Stop, length: ShuffleLength) -> Bool {
  @trips.last() is some(trip)
    and @stops.last() is some(first)
    and trip.distance < length
    and trip.start == first.end
    and trip.end == second.start
}

// Whether the trip before the last arrived at the last stop. If none did, a shuffle has to stay
// listed, or its distance would be in no trip. The times alone don't tell, since a stop of no
// length and a move while off may lie between the two.
fn Listing.has_arrived_at_last_stop(self) -> Bool {
  @trips is [.., trip, _]
    and @stops.last()?.start == trip.end
    and (@stops is not [.., earlier, _] or earlier.end <= trip.start)
}

// Takes the last trip off the list, and makes the last stop go on through it to the end of another.
fn Listing.fold_last_trip(edit self, second: Stop) {
  shuffle = @trips.pop() else panic("a shuffle is the last trip")
  @idling += shuffle.moving

  edit arriving = @trips[@trips.size - 1]
  arriving.to = shuffle.to
  arriving.distance += shuffle.distance
  arriving.climb += shuffle.climb
  arriving.descent += shuffle.descent

  edit first = @stops[@stops.size - 1]
  first.end = second.end
  first.place = second.place
  first.stopped += shuffle.moving + second.stopped
  first.unknown += shuffle.unknown + second.unknown
  first.off += second.off
}
