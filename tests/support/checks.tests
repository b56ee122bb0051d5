// Checks the rules that must always hold, as a user of the package sees them.

import odometer {
  Event, Fix, Meters, Odometer, Settings, Summary, Trip, summarize, summarize_events,
}
import ./ledger { Entry, Ledger }
import ../../src/fixes { separation }

pub fn expect_rules_after_each_event(track: [Event], settings: Settings) {
  var meter = Odometer(settings), ledger = Ledger(settings), before = Summary {}
  var stops_before_latest = 0
  for event in track {
    was_off = ledger.ignition() is :off
    latest = ledger.accepted.last()?.time
    var arrival: Fix? = none, lasting_stops = before.stops.size
    match event {
      :signal(signal) => if ledger.add_signal(edit meter, signal).is_ignored() {
        expect meter.summary() == before
      }
      :fix(fix) => {
        would_arrive = ledger.is_arrival(fix, meter)
        outcome = ledger.add(edit meter, fix)
        if would_arrive and outcome is :accepted { arrival = fix }

        // A fix that's withdrawn as misdated takes with it any stop that it made.
        if not outcome.is_ignored() {
          if latest is some(time) and fix.time < time { lasting_stops = stops_before_latest }
          stops_before_latest = lasting_stops
        }
      }
    }

    summary = meter.summary()
    off_at = ledger.accepted.filter(entry => entry.ignition is :off).map(entry => entry.time)
    expect_times_follow(summary, ledger.accepted, settings)
    expect_parts_match_totals(summary, settings, off_at)
    expect_every_split(summary, settings)

    // What was reported isn't taken back.
    expect summary.distance >= before.distance and summary.climb >= before.climb
    expect summary.splits.first_items(before.splits.size) == before.splits
    expect summary.stops.size >= lasting_stops

    if was_off {
      if arrival is some(fix) {
        expect_arrival(summary, before, fix)
      } else {
        expect summary.trips == before.trips
      }

      expect summary.unknown == before.unknown
      expect meter.is_stopped() == (meter.anchor() is not none)
    }

    before = summary
  }

  given = track.filter_map(event => if event is :fix(fix) { some(fix) } else { none })
  expect before.ignored_fixes == given.size - ledger.accepted.count(entry => entry.fix is not none)
  expect summarize_events(track, settings) == before
  if given.size == track.size {
    expect summarize(given, settings) == before and before.off == 0s
  }
}

// `off_at` has the times of the accepted fixes and signals that left the ignition off.
pub fn expect_parts_match_totals(summary: Summary, settings: Settings, off_at: [Moment] = []) {
  expect summary.trips.sum(trip => trip.distance) == summary.distance
  expect summary.trips.sum(trip => trip.climb) == summary.climb
  expect summary.trips.sum(trip => trip.descent) == summary.descent
  expect summary.trips.sum(trip => trip.moving.micros()) == summary.moving.micros()
  expect summary.stops.sum(stop => stop.stopped.micros()) == summary.stopped.micros()
  expect summary.stops.sum(stop => stop.off.micros()) == summary.off.micros()

  for trip in summary.trips {
    expect trip.start < trip.end and trip.distance > 0
    expect trip.moving + trip.unknown == trip.end - trip.start
    expect summary.stops.all(stop => stop.end <= trip.start or trip.end <= stop.start)
  }

  for stop in summary.stops {
    expect stop.end - stop.start >= settings.stop_time
      or off_at.any(time => stop.start <= time <= stop.end)
    expect 0s <= stop.off <= stop.stopped
    expect stop.stopped + stop.unknown == stop.end - stop.start
  }
}

// Works out the times from what was accepted, and nothing else.
fn expect_times_follow(summary: Summary, accepted: [Entry], settings: Settings) {
  entries = accepted[accepted.find_where(entry => entry.fix is not none) else accepted.size..]
  elapsed = if entries.last() is some(last) { last.time - entries[0].time } else { 0s }
  expect summary.elapsed == elapsed
  expect summary.moving + summary.stopped + summary.unknown == elapsed
  expect summary.moving >= 0s and summary.stopped >= 0s

  var gaps = 0s, off = 0s, off_since: Moment? = none
  for i, entry in entries {
    wait = if i == 0 { 0s } else { entry.time - entries[i - 1].time }
    if off_since is not none {
      off += wait
    } else if wait > min(settings.max_gap, settings.max_outage) {
      gaps += wait
    }

    if entry.ignition is :off and off_since is none { off_since = entry.time }
    if off_since is some(since) and (entry.ignition is :on or i == entries.size - 1) {
      expect summary.stops.any(stop => stop.start <= since and entry.time <= stop.end)
      off_since = none
    }
  }

  expect summary.off == off and summary.unknown >= gaps
}

fn expect_every_split(summary: Summary, settings: Settings) {
  var wanted: List<Meters> = settings.splits_at.filter(distance => distance <= summary.distance)
  if settings.split_every is some(interval) {
    for n in 1..=summary.distance.units / interval.units { wanted.push_unique(interval * n) }
  }

  wanted.sort()
  wanted.dedup()
  expect summary.splits.map(split => split.distance) == wanted
  expect summary.splits.map(split => split.elapsed.micros()).is_sorted()
  expect summary.splits.all(split => 0s <= split.elapsed <= summary.elapsed)
}

// The last trip has gone one step farther in the same time, and the stop is at its new end.
fn expect_arrival(summary: Summary, before: Summary, fix: Fix) {
  trip = before.trips.last() else panic("off has ended a trip")
  arrived = Trip {
    ..trip,
    to: fix.position(),
    distance: trip.distance + separation(trip.to, fix.position()),
    climb: trip.climb + summary.climb - before.climb,
    descent: trip.descent + summary.descent - before.descent,
  }

  expect summary.trips == before.trips[..before.trips.size - 1] + [arrived]
  expect summary.stops.last()?.place == fix.position() and summary.stops.last()?.start == trip.end
  expect summary.splits[before.splits.size..].all(split => split.time <= trip.end)
}
