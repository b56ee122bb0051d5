// Draws messy tracks, and settings to go with them.

import odometer { Event, Fix, Ignition, Meters, Settings, Signal }
import random

// Small limits, so that a short track has many stops, gaps and outages.
pub fn random_settings(edit rng: random.Rng) -> Settings {
  Settings {
    relocation_fixes: rng.between(1, 3),
    departure_fixes: rng.between(1, 4),
    stop_radius: Meters(rng.below(30)),
    stop_time: rng.between(1, 40) * 1s,
    max_gap: rng.between(1, 40) * 1s,
    max_outage: rng.between(1, 90) * 1s,
    splits_at: List.filled_by(rng.below(5), _ => Meters(rng.between(1, 20) * 50)),
    split_every: if rng.chance(0.5) { Meters(rng.between(1, 20) * 50) } else { none },
  }
}

// It waits, drives and jumps, and has outliers, gaps, vague fixes, late ones and misdated ones.
pub fn random_track(edit rng: random.Rng) -> List<Fix> {
  var second = 0, x = 0, speed = 0
  List.filled_by(150, _ => {
    if rng.chance(0.15) {
      speed = if rng.chance(0.5) { 0 } else { rng.between(-40, 40) }
    }

    second += if rng.chance(0.1) { rng.between(-3, 100) } else { rng.between(1, 3) }
    x += if rng.chance(0.03) { rng.between(-3000, 3000) } else { speed }
    Fix {
      time: Moment.from_seconds(second + if rng.chance(0.02) { 1000 } else { 0 }),
      x: Meters(x + if rng.chance(0.05) { rng.between(-300, 300) } else { 0 }),
      y: Meters(rng.between(-5, 5)),
      accuracy: Meters(rng.below(if rng.chance(0.1) { 70 } else { 6 })),
      height: if rng.chance(0.7) { Meters(rng.below(30)) } else { none },
    }
  })
}

// Puts signals among fixes. Some are repeats, late or misdated, and some share a fix's time.
pub fn with_signals(track: [Fix], edit rng: random.Rng) -> List<Event> {
  var events = List<Event>()
  chance = rng.float() * 0.5
  for fix in track {
    while rng.chance(chance) {
      shift = if rng.chance(0.1) { rng.between(-50, 10) } else { rng.between(-1, 0) }
      ignition: Ignition = if rng.chance(0.5) { :off } else { :on }
      events.push(:signal(Signal { time: fix.time + shift * 1s, ignition }))
    }

    events.push(:fix(fix))
  }

  events
}
