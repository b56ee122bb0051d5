// Checks the rules that must always hold, after each event of a track.

import odometer { Event, Fix, Meters, Settings, Summary, summarize }
import random
import ./support/checks { expect_rules_after_each_event }
import ./support/generators { random_settings, random_track, with_signals }
import ../src/samples { fixes }

test "the rules hold on a messy track" (seed: u64) {
  var rng = random.new(seed)
  expect_rules_after_each_event(fixes(random_track(edit rng)), random_settings(edit rng))
}

test "the rules hold on a messy track with signals" (seed: u64) {
  var rng = random.new(seed)
  track = random_track(edit rng)
  expect_rules_after_each_event(with_signals(track, edit rng), random_settings(edit rng))
}

test "the rules hold for any fixes and settings" (
  track: List<Fix>,
  settings: Settings,
  sorts: Bool,
) {
  // A split for each millimeter of a million kilometers wouldn't fit in memory.
  options = Settings { ..settings, split_every: none }
  expect_rules_after_each_event(
    fixes(if sorts { track.sorted_by(next => next.time) } else { track }),
    options,
  )
}

test "the rules hold for any fixes, signals and settings" (track: List<Event>, settings: Settings) {
  expect_rules_after_each_event(track, Settings { ..settings, split_every: none })
}

test "the rules hold at the ends of time and space" {
  far: Meters = 1_000_000_000
  track = [
    Fix {
      time: Moment.from_seconds(-576_460_752_303),
      x: -far,
      y: -far,
      accuracy: 0,
      height: -far,
    },
    Fix { time: Moment.from_seconds(576_460_752_303), x: far, y: far, accuracy: 0, height: far },
  ]
  longest = Duration.from_seconds(Int.max_value())
  settings = Settings {
    departure_fixes: 1,
    max_gap: longest,
    max_outage: longest,
    split_every: far,
  }

  expect_rules_after_each_event(fixes(track), settings)
  expect summarize(track, settings).distance == 2_828_427_124.746
}

test "a receiver that sends each fix twice gives the same summary" (seed: u64) {
  var rng = random.new(seed)
  track = random_track(edit rng)
  settings = random_settings(edit rng)
  once = summarize(track, settings)
  expect summarize(track.flat_map(next => [next, next]), settings)
    == Summary { ..once, ignored_fixes: once.ignored_fixes + track.size }
}
