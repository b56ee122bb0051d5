// Examples of how "off" ends a trip when fixes are far apart. The numbered cases are the ticket's.

import odometer { Event, summarize_events }
import ./summaries { off, on, stops, times, times_off, trips }
import ../src/samples { fix }

// A fix every 30 seconds from `first` to `last`, starting at x and going east.
fn sparse(first: Int, last: Int, x: Int, speed: Int = 0) -> List<Event> {
  List.filled_by((last - first) / 30 + 1, i => Event.fix(fix(first + 30 * i, x + speed * 30 * i)))
}

fn drive() -> List<Event> { sparse(0, 600, 0, speed: 15) }

test "case 1: the trip goes on to the first fix after off, and the stop is there" {
  night = off(620) + sparse(630, 3990, 9300) + on(4000)
  summary = summarize_events(drive() + night + sparse(4020, 4620, 9600, speed: 15))
  expect trips(summary) == [(0, 620, 9300), (4000, 4620, 9300)]
  expect stops(summary) == [(620, 4000, 9300)]
  expect (summary.trips[0].to.x, summary.trips[1].from.x) == (9300, 9300)
  expect times(summary) == [1240s, 3380s, 0s] and times_off(summary) == (3380s, [3380s])
}
