// A slow model of `without_shuffles`.

import odometer { ShuffleLength, Stop, Summary, Trip }

// README.md's rules, a shuffle at a time. It goes from the last to the first, where the package
// goes forward, and looks up each stop and trip by its times.
pub fn slowly_without_shuffles(plain: Summary, length: ShuffleLength) -> Summary {
  var summary = copy plain
  for at, listed in reverse plain.trips {
    if listed.distance >= length { continue }
    from = summary.stops.find_last_where(stop => stop.end == listed.start) else continue
    first = summary.stops[from]
    second = summary.stops.get(from + 1) else continue
    if second.start != listed.end { continue }

    // A trip arrives at the first stop that begins as it ends.
    to = summary.trips.find_where(trip => trip.end == first.start) else continue
    if summary.stops.find_where(stop => stop.start == first.start) != from { continue }

    shuffle = summary.trips.remove(at)
    arriving = summary.trips[to]
    summary.trips[to] = Trip {
      ..arriving,
      to: shuffle.to,
      distance: arriving.distance + shuffle.distance,
      climb: arriving.climb + shuffle.climb,
      descent: arriving.descent + shuffle.descent,
    }

    _ = summary.stops.remove(from)
    summary.stops[from] = Stop {
      start: first.start,
      end: second.end,
      stopped: first.stopped + shuffle.moving + second.stopped,
      unknown: first.unknown + shuffle.unknown + second.unknown,
      place: second.place,
      off: first.off + second.off,
    }

    summary.moving -= shuffle.moving
    summary.stopped += shuffle.moving
  }

  summary
}
