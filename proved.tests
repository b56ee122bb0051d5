// An example of each law, which shows that its conditions can be met.

import ./src/samples { at, fix, fixes, going, off, off_signal, on, on_signal, parked }

test "a parked object's fixes may be off by their whole accuracy" {
  track = List.filled_by(300, i => fix(i, if i % 2 == 0 { -5 } else { 5 }))
  signals: List<Event> = if each(false, true) { off(99) + on(100) } else { [] }
  events = fixes(track[..100]) + signals + fixes(track[100..])
  expect distance_while_parked(Point { x: 0, y: 0 }, events, Settings { noise_margin: 1 }) == 0
}

test "a bad first fix may be only just clear of the rest" {
  track = List.filled_by(300, i => fix(1 + i, if i % 2 == 0 { -5 } else { 5 }))
  early_signals: List<Signal> = if each(false, true) { [off_signal(0)] } else { [] }
  events = on(0) + fixes(track)
  expect distance_after_bad_first_fix(
    early_signals,
    fix(0, 26),
    Point { x: 0, y: 0 },
    events,
    Settings {},
  ) == 0
}

test "a night after a drive adds the last step and nothing more" {
  var odometer = Odometer()
  for next in going(0, 9, 0, 30) + [fix(10, 290)] { _ = odometer.add(next) }

  // The anchor is at 270 m and the cart at 295 m. The bound is 30 m.
  night = List.filled_by(8 * 3600, i => fix(11 + i, if i % 2 == 0 { 300 } else { 290 }))
  expect distance_added_overnight(edit odometer, Point { x: 295, y: 0 }, fixes(night), 5) == 30
}

test "two outliers at a stop add nothing if a true fix comes a microsecond later" {
  var odometer = Odometer()
  for next in parked(0, 200, 0) { _ = odometer.add(next) }
  back = Fix { ..fix(0, 0), time: at(320) + 1us }
  expect distance_added_by_outliers(edit odometer, [fix(260, 900), fix(320, 1800)], back) == 0
}

test "a lasting jump is accepted while another is in question" {
  var odometer = Odometer()
  for next in [fix(0, 0)] + parked(50, 52, -9000) { _ = odometer.add(next) }
  expect outcome_of_lasting_jump(edit odometer, going(1, 4, 5000, 30)) == :relocated
}

test "a misdated fix is withdrawn after a drive, or as the first" {
  var odometer = Odometer()
  for next in going(0, each(-1, 9), 0, 30) { _ = odometer.add(next) }
  expect add_misdated(edit odometer, fix(86_410, 300), going(11, 14, 330, 30))
  expect odometer.anchor() == fix(14, 420)
}

test "the fix after off is an arrival at the edge of the reach, and not past it" {
  (x, distance) = each((990, 990), (991, 270))
  var odometer = Odometer()
  for next in going(0, 9, 0, 30) { _ = odometer.add(next) }
  expect add_after_off(edit odometer, at(19), fix(30, x)) == :accepted
  expect odometer.distance() == Meters(distance)
}

expect distance_of_short_drive(going(0, 2, 0, 30), at(5), Settings {}) == 60

test "a night on a ferry is one stop, whether or not a drive came before it" {
  crossing = going(10, 500, 300, 5) + parked(501, 510, 90_000)
  var odometer = Odometer()
  for next in going(0, 9, 0, 30) { _ = odometer.add(next) }
  summaries = summaries_around_time_off(edit odometer, at(9), crossing, at(609))
  expect summaries is some((_, morning)) and morning.distance == 270 and morning.off == 600s

  odometer = Odometer()
  _ = odometer.add_signal(off_signal(0))
  expect summary_of_start_while_off(edit odometer, crossing, at(610)).off == 600s
}
