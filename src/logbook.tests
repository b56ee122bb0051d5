import ./samples { at, fix }

fn mark(second: Int, unknown: Duration) -> Mark { Mark { fix: fix(second, 0), unknown } }

test "each stretch starts where the last one ended, and keeps its gaps apart" {
  home = Point { x: 0, y: 0 }
  route = Route { from: home, to: home, distance: 500, climb: 0, descent: 0 }
  var logbook = Logbook(mark(0, 0s))
  logbook.add_trip(mark(100, 30s), route)
  logbook.add_stop(mark(400, 50s), home)
  logbook.add_unknown(mark(410, 51s))

  expect logbook.trips.map(trip => (trip.start, trip.end, trip.moving, trip.unknown, trip.distance))
    == [(at(0), at(100), 70s, 30s, 500)]
  expect logbook.stops
    == [Stop { start: at(100), end: at(400), stopped: 280s, unknown: 20s, place: home }]
  expect (logbook.moving, logbook.stopped, logbook.unknown) == (70s, 280s, 60s)
}
