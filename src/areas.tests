import ./samples { at, fix }

fn mark(fix: Fix) -> Mark { Mark { fix, unknown: 0s } }

fn area_after(track: [Fix], settings: Settings = Settings {}) -> Area {
  var search = StopSearch(mark(track[0]))
  for next in track[1..] { search.add(mark(next), settings) }
  search.area
}

test "an area reaches as far as the stop radius and the fix's accuracy" {
  area = Area(mark(fix(0, 100)))
  expect area.holds(fix(1, 120), Settings {}) and not area.holds(fix(1, 121), Settings {})
  expect area.holds(fix(1, 145, accuracy: 30), Settings {})
}

test "the center leans toward accurate fixes" {
  expect area_after([fix(0, 0, -4), fix(1, 10, 2)]).center() == Point { x: 5, y: -1 }
  expect area_after([fix(0, 0, accuracy: 1), fix(1, 13, accuracy: 7)]).center().x == 0.5
}

test "the center is rounded to the nearest millimeter" {
  expect area_after([fix(0, 0), fix(1, 1), fix(2, 1)]).center().x == 0.667
}

test "a fix that overlaps an area's first one belongs to it, unless it's much better" {
  area = Area(mark(fix(0, 0, accuracy: 40)))
  expect area.gathers(fix(1, 60, accuracy: 20), Settings {})
  expect not area.gathers(fix(1, 61, accuracy: 20), Settings {})
  expect not area.gathers(fix(1, 59, accuracy: 19.999), Settings {})
}

test "two misses don't break up an area" {
  area = area_after([fix(0, 0), fix(1, 60), fix(2, 60), fix(3, 0), fix(4, 60), fix(120, 0)])
  expect area.is_stop(Settings {}) and area.center().x == 0
}

test "three misses start a new area, dated from the first that's in it" {
  expect area_after([fix(0, 0), fix(1, 60), fix(2, 120), fix(3, 120)]).since.fix.time == at(2)
}

test "departure_fixes says how many misses start a new area" {
  track = [fix(0, 0), fix(1, 60), fix(2, 60), fix(3, 60)]
  expect area_after(track, Settings { departure_fixes: 4 }).center().x == 0
  expect area_after(track[..3], Settings { departure_fixes: 2 }).center().x == 60
}

test "two fixes are a stop if they're far enough apart in time" {
  expect area_after([fix(0, 0), fix(10, 300), fix(130, 300)]).is_stop(Settings {})
  expect not area_after([fix(0, 0), fix(10, 300), fix(129, 300)]).is_stop(Settings {})
}
