// Examples of bad fixes at a recognized stop. The numbered cases are those of the ticket for them.

import odometer { Fix, summarize, summarize_events }
import ./summaries { off, stops, times, trips }
import ../src/samples { fix, fixes }

fn wait() -> List<Fix> { List.filled_by(6, i => fix(60 * i, 0)) }

test "case 1: a van whose every burst begins with a bad fix stays parked" {
  bursts = List.filled_by(480, i => {
    second = 360 + 60 * i
    [fix(second, 300 + 100 * ((i + 1) % 4)), fix(second + 1, 0), fix(second + 2, 0)]
  })

  summary = summarize(wait() + bursts.flat_map(burst => burst))
  expect summary.distance == 0 and summary.trips.is_empty() and stops(summary) == [(0, 29_102, 0)]
  expect times(summary) == [0s, 29_102s, 0s] and summary.ignored_fixes == 480
}

test "case 2: off doesn't measure an outlier that has been withdrawn" {
  summary = summarize_events(fixes(wait() + [fix(360, 2000), fix(361, 0)]) + off(390))
  expect summary.distance == 0 and summary.trips.is_empty()
  expect stops(summary) == [(0, 390, 0)] and summary.ignored_fixes == 1
}

test "case 3: a jump to another place withdraws nothing" {
  summary = summarize(wait() + [fix(360, 900), fix(361, 5000), fix(420, 1800), fix(480, 2700)])
  expect trips(summary) == [(300, 480, 2700)] and summary.ignored_fixes == 1
}
