// Compares summaries with the truth, for a simulated receiver and the default settings.

import math { tau }
import odometer { Event, Fix, Meters, Signal, summarize, summarize_events }
import random

// Makes a fix each second. As on a phone, 68% of them are within the accuracy that they report.
// `memory` is how much of one fix's error the next one keeps.
type Receiver {
  rng: random.Rng,
  accuracy: F64,
  memory: F64,
  outlier_chance: F64 = 0.0,
  errors: [F64; 3] = [0.0; 3],
  track: List<Fix> = [],
}

fn Receiver.observe(edit self, x: F64, y: F64, height: F64 = 0.0) {
  fresh = @accuracy / 1.51 * (1.0 - @memory * @memory).sqrt()
  for edit error in @errors { error = error * @memory + @rng.normal() * fresh }
  outlier = if @rng.chance(@outlier_chance) { @rng.normal() * 200.0 } else { 0.0 }
  time = Moment.from_seconds(@track.size)
  @track.push(Fix(time, x + @errors[0] + outlier, y + @errors[1], @accuracy, height + @errors[2]))
}

fn Receiver.wait(edit self, seconds: Int, x: F64) {
  for _ in 0..seconds { @observe(x, 0.0) }
}

test "a cart that's parked overnight goes nowhere" {
  var receiver = Receiver {
    rng: random.new(1),
    accuracy: each(0.5, 5.0, 20.0),
    memory: each(0.0, 0.98),
    outlier_chance: 0.002,
  }

  receiver.wait(8 * 3600, 100.0)

  summary = summarize(receiver.track)
  expect (summary.distance, summary.climb, summary.moving) == (0, 0, 0s)
  [stop] = summary.stops else panic("there are {summary.stops.size} stops")

  // Not `stopped`: the way back from an outlier may be a relocation, whose few seconds are unknown.
  expect stop.end - stop.start == summary.elapsed and stop.unknown == summary.unknown
  expect F64(stop.place.x - 100).hypot(F64(stop.place.y)) < receiver.accuracy / 2.0
}

test "a cart that has driven in adds nothing once its stop is recognized" {
  var receiver = Receiver { rng: random.new(each(0..3)), accuracy: 5.0, memory: each(0.0, 0.98) }
  for second in 0..100 { receiver.observe(F64(second * 5), 0.0) }
  receiver.wait(180, 500.0)
  evening = summarize(receiver.track)

  receiver.outlier_chance = 0.002
  receiver.wait(8 * 3600, 500.0)
  morning = summarize(receiver.track)
  expect morning.trips == evening.trips and morning.distance == evening.distance
  expect morning.trips.size == 1 and morning.stops.size == 1
}

test "a loop over a hill and a night's rest are measured closely, on foot or by car" {
  speed = each(1.25, 5.0, 25.0)
  var receiver = Receiver { rng: random.new(each(0..3)), accuracy: 5.0, memory: each(0.0, 0.98) }
  seconds = (5000.0 / speed).to_int() else panic("the speed is positive")
  radius = 5000.0 / tau
  receiver.wait(600, 0.0)
  for second in 0..seconds {
    angle = tau * F64(second) / F64(seconds)
    receiver.observe(radius * angle.sin(), radius * (1.0 - angle.cos()), 50.0 * (1.0 - angle.cos()))
  }

  receiver.wait(3 * 3600, 0.0)

  summary = summarize(receiver.track)
  expect summary.trips.size == 1 and summary.stops.size == 2 and summary.unknown == 0s

  // Errors that don't drift make the anchors zigzag, which adds 4% on average at a walk.
  expect (summary.distance - 5000).abs() < if receiver.memory == 0.0 { 300 } else { 50 }

  // The time to cross a stop's area, at each end of the trip, may go to the stop.
  expect (summary.moving.float_seconds() - F64(seconds)).abs() * speed < 80.0
  expect (summary.climb - 100).abs() < 15
}

test "a van whose tracker sleeps with the ignition has a trip and a stop for each drop" {
  var receiver = Receiver { rng: random.new(each(0..3)), accuracy: 5.0, memory: 0.98 }
  var events = List<Event>(), x = 0.0, off = 0s
  for _ in 0..20 {
    // It goes 1500 m, and the receiver takes up to half a minute to find it.
    blind = if events.is_empty() { 0 } else { receiver.rng.between(1, 30) }
    for second in 0..=100 {
      receiver.observe(x + 15.0 * F64(second), 0.0)
      if second >= blind { events.push(:fix(receiver.track[receiver.track.size - 1])) }
    }

    x += 1500.0
    arrival = Moment.from_seconds(receiver.track.size - 1)
    pause = receiver.rng.between(30, 1800)
    receiver.wait(pause - 1, x)
    off += pause * 1s
    events.push(:signal(Signal { time: arrival, ignition: :off }))
    events.push(:signal(Signal { time: arrival + pause * 1s, ignition: :on }))
  }

  summary = summarize_events(events)
  expect summary.trips.size == 20 and summary.stops.size == 20
  expect summary.off == off and summary.unknown == 0s and (summary.distance - 30_000).abs() < 150
}

test "a van that reports every 30 or 60 seconds has a trip and a stop for each drop" {
  interval = each(30, 60)
  var receiver = Receiver { rng: random.new(each(0..3)), accuracy: 5.0, memory: 0.98 }
  var signals = List<Event>()
  receiver.wait(300, 0.0)
  for drop in 0..20 {
    for second in 0..100 { receiver.observe(F64(1500 * drop + 15 * second), 0.0) }
    arrival = Moment.from_seconds(receiver.track.size)
    pause = receiver.rng.between(120, 1800)
    receiver.wait(pause, F64(1500 * (drop + 1)))
    signals.push(:signal(Signal { time: arrival, ignition: :off }))
    signals.push(:signal(Signal { time: arrival + pause * 1s, ignition: :on }))
  }

  reported = receiver.track.filter(fix => fix.time.seconds() % interval == 0)
  events = (reported.map(fix => Event.fix(fix)) + signals).sorted_by(event => match event {
    :fix(fix) => fix.time
    :signal(signal) => signal.time
  })

  summary = summarize_events(events)
  expect summary.trips.size == 20 and summary.stops.size == 21
  expect summary.unknown == 0s and (summary.distance - 30_000).abs() < 150
  for drop, stop in summary.stops {
    expect F64(stop.place.x - Meters(1500 * drop)).hypot(F64(stop.place.y)) < 30.0
  }
}
