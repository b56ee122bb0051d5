# Trips and Stops Odometer

This Stet package works out how far something has traveled, from the positions that a GPS tracker or
a phone reports. Each report is called a *fix*, and each is a little off, so adding up the steps
between them makes a parked cart travel miles overnight. This odometer only counts movement that
clearly exceeds the noise. It gives you the distance, the climb, the time spent moving and stopped,
a list of trips and stops, and *splits*, which are the times at distances that you choose.

## Measuring a track
Add the package to your project with `stet add PATH/TO/THIS/FOLDER trips/odometer`. Put this in
src/main.stet, and run it with `stet run src/main.stet`.

```stet
import trips/odometer { Fix, Odometer, Settings }

fn main() {
  var cart = Odometer(Settings { split_every: 500 })

  // The cart stands for five minutes, and then drives east at 10 m/s.
  for second in 0..=420 {
    x = F64(max(second - 300, 0) * 10)
    outcome = cart.add(Fix(Moment.from_seconds(second), x: x, y: 0.0, accuracy: 5.0))
    if outcome.is_ignored() { Log.line("ignored a fix: {outcome}") }
  }

  summary = cart.summary()
  Console.print("{summary.distance} m, moving {summary.moving}, stopped {summary.stopped}")
  for split in summary.splits { Console.print("{split.distance} m after {split.elapsed}") }
}
```
```text
1200.000 m, moving 118s, stopped 302s
500.000 m after 350s
1000.000 m after 400s
```

A fix has a time, a position, an optional height, and an *accuracy*, which is how far off it may be.
Positions are in meters on a plane, so project latitude and longitude first. For a longer example
with a noisy receiver, run `stet run demo/main.stet` in this folder.

## What's proved, and what's only tested
The compiler proves the following. [docs/PROOFS.md](docs/PROOFS.md) has the whole list, with the
exact conditions.
- An object that stands still for a whole track travels exactly 0 m, if each fix is as accurate as
  it says. If it drives in first, standing adds at most 30 m with 5 m fixes and default settings.
- The distance never goes down. During a trip, each believed step that's clear of the noise is
  counted in full, unless it comes after a long wait.
- A fix that implies an impossible speed from the last believed one adds no distance. Such a change
  of place is only believed once later fixes agree, or if it's a return to the present stop.
- Moving, stopped and unknown time add up exactly to the elapsed time.
- The trips and stops agree with the totals, and never overlap.
- Each chosen distance that the odometer has reached has exactly one split, and they come in order.
- While the ignition is off, all the time belongs to one stop, and nothing is measured but the last
  step of the trip that arrived there.

It's only tested where trips and stops begin and end, which time counts as moving, where most stops
are placed, how much is climbed, and when each split falls. So is most noise that's larger than a
fix says, which on a phone is about one fix in three. It isn't proved that no call panics.

Closeness to the truth is only tested too, on a simulated receiver. There a cart that's parked for
eight hours logs 0 m, and a 5 km loop with 5 m fixes is within 1% or 6%, by the kind of noise.

Unlucky fixes can still add a false trip, lose a real one, or put a stop or a split in the wrong
place. [docs/LIMITS.md](docs/LIMITS.md) lists the known cases, and what each costs.

## How it decides
**Distance** is measured from an earlier fix, called the *anchor*. Two fixes of one spot may be as
far apart as their *noise radius*, which is 20 m for two 5 m fixes. On a trip, a fix beyond that
adds the straight line from the anchor, and becomes the anchor. So corners are cut a little, and the
end of a trip may be missing. Splits are interpolated, and their distances run over the whole track.

**A stop** is recognized once fixes have lingered in one area, and is dated from the first of them.
A shorter halt is moving time. Fixes that leave both the area and the noise radius may be
*outliers*, which are fixes that are far off. So they're *held back*, and aren't measured until
there are enough in a row for a *departure*. A track starts out at rest in the same way, so by
default its first three fixes add no distance until the fourth has come, or the ignition goes off.

**A jump** is a fix that's out of *reach* of the last accepted one, meaning that the top speed and
the noise can't explain the step. It's ignored. If enough later fixes agree with it, that's a
*relocation*, and measuring goes on from there. The jump isn't distance. A fix that was accepted may
later prove to be misdated, or an outlier at a stop. It's then *withdrawn*, and counts as ignored.

**Unknown time** is that of long waits between fixes, of relocations, and of whatever it's too soon
to tell about. Across a *gap* of some minutes, such as a tunnel, the straight line counts as
distance. Across a longer one, called an *outage*, it doesn't.

**Climb** is only counted when the anchor moves, and only for slopes that exceed the noise. A slope
may go on across a stop, and belongs to the trip whose step counts it.

[NOTES.md](NOTES.md) has the finer rules.

## Calls
| Call | What it does |
|-|-|
| `Fix(time, x, y, accuracy, height)` | Makes a fix from floats in meters. The height is optional. It fails with `InvalidFix` for a NaN, a negative accuracy or a number beyond ±10⁹. |
| `Odometer(settings)` | Starts to follow one object. The settings are optional. |
| `add(fix)` | Takes the next fix. It returns `:accepted` or `:relocated`, or why the fix was ignored: `:jumped`, `:too_vague` or `:out_of_order`. |
| `add_signal(signal)` | Takes a change of the ignition. It returns `:accepted`, or why the signal was ignored: `:repeated` or `:out_of_order`. |
| `distance()`, `is_stopped()`, `anchor()` | Give the present state, in constant time. |
| `summary()` | Returns the totals and a copy of the `trips`, `stops` and `splits`, as if the track ended now. More fixes and signals may follow. |
| `summarize(fixes, settings)` | Returns the summary of a whole track. |
| `summarize_events(events, settings)` | The same for a track of `:fix(fix)` and `:signal(signal)`. |
| `summary.without_shuffles(length)` | Returns that summary without the short trips between stops. See "Shuffles in the yard". |

Lengths come back as `Meters`, which are exact to the millimeter. Memory grows with the trips, stops
and splits, and not with the fixes. The one exception is the jumps since the last accepted fix, at
about 64 bytes each. A million of them take about a second, in any order.

### The ignition
If your tracker reports the ignition, you can pass each change as a *signal*, in among the fixes and
in order of time. The ignition starts on.

```stet
_ = van.add_signal(Signal { time: arrival, ignition: :off })
_ = van.add_signal(Signal { time: departure, ignition: :on })
for stop in van.summary().stops { Console.print("idled for {stop.stopped - stop.off}") }
```

"Off" is a stop at once, however short. If the trip could have got to the next fix by then, that fix
may be its *arrival*, and the stop is placed there. Until "on" nothing else is measured, and all the
time is that stop's, even with no fixes. Each stop and the summary give this time as `off`. It's
part of `stopped`, and the rest is idling.

After "on" the stop goes on as any other does, and a departure counts the straight line from the
anchor. But if the fixes show a *move* while off, as by a ferry, that way isn't distance.

### Shuffles in the yard
A lorry that waits at a gate and then pulls forward 80 m to the dock has two stops, with a trip
between. To list that as one call, give a length of zero or more to any plain summary, of a whole
track or from partway through one. The odometer and the plain summary stay as they are.

```stet
log = lorry.summary().without_shuffles(100)
for stop in log.stops { Console.print("called from {stop.start} to {stop.end}") }
```

A *shuffle* is a trip that's shorter than the length, begins at the moment that one stop ends, and
ends at the moment that the next begins. Each is judged by its distance in the plain summary, so
several in a row may all be shuffles.
- **Its two stops become one,** at the second's place, and add their times. Its moving time becomes
  that stop's idling, in the totals too, and its unknown time becomes the stop's.
- **Its distance, climb and descent** go to the trip that arrived at the first stop. That trip then
  leads to the shuffle's destination, and keeps its own times.
- **The other totals, the splits and the count of ignored fixes don't change,** so a split may fall
  within a stop.

**A shuffle stays listed if no trip arrived at its first stop,** since the trips have to add up to
the total distance. That's so at the stop that a track starts with, and at one that begins after an
outage, a relocation or a move while off has ended a trip or stop. Shuffles that follow go to it.

Partway through a track, the last trip may still change sides. It isn't a shuffle until its stop
has begun, and one that "off" ended is listed again if its arrival makes it long enough.

## Settings, and advice on signals
| Setting | Default | Meaning |
|-|-|-|
| `noise_margin` | 2 | The noise radius is this many times the sum of the anchor's and the fix's accuracies. |
| `worst_accuracy` | 50 m | A vaguer fix is ignored. |
| `max_speed` | 70 m/s | A faster step or run of steps, after allowing for noise, is a jump. |
| `relocation_fixes` | 3 | How many later fixes have to agree with a jump, or with a fix that contradicts a date. |
| `stop_radius` | 15 m | The size of a stop's area, to which each fix's accuracy is added. |
| `stop_time` | 2 min | How long fixes have to linger. |
| `departure_fixes` | 3 | How many fixes in a row it takes to leave an area. |
| `max_gap` | 2 min | A longer wait between accepted fixes is unknown time. |
| `max_outage` | 15 min | Turning up elsewhere after a longer wait ends the trip or stop, and isn't distance. |
| `height_noise` | the noise radius | The smallest slope that counts. |
| `max_vertical_speed` | 10 m/s | A faster change of height, after allowing for noise, isn't climb or descent. |
| `splits_at`, `split_every` | none | The distances to time. |

The defaults suit a fix every few seconds.
- **If your fixes are minutes apart,** raise `max_gap` and `max_outage` above that interval, and
  lower `departure_fixes`.
- **If the pace is slow,** raise `stop_time`, or it may be taken for stops. Five minutes is enough
  for a walk at 0.5 m/s with 20 m fixes.
- **If heights come from a barometer,** set `height_noise` to about 2 m.
- **If your tracker sleeps while parked,** pass the signals, or raise `max_outage` above its longest
  sleep. Otherwise bad fixes on waking can become a long false trip.
- **If it gives a position with "off",** pass that fix first, and then the signal. The trip then
  ends at that fix, even if it had no other, and no later fix is taken for its arrival.
- **If you pass signals, let the tracker report twice before the first drive.** Otherwise drives of
  fewer than three fixes can be lost one after another, even with a position at each "off".
- **Leave out the signals** if your tracker reports while parked, gives no position with "off", and
  often has fewer than three fixes in a drive. They can then lose trips.

## Changing the package
`stet test` runs the tests, and `stet prove` proves the claims, which takes a few minutes.

| Where | What's there |
|-|-|
| odometer.stet | The calls. `add` asks the gate about a fix, and then gives it to the journey. |
| src/gate.stet | Which fixes and signals are believed, and which fixes are withdrawn. |
| src/journey.stet, src/journey/ | Trips, the ignition and withdrawals, and the terms of their claims. |
| src/rests.stet, src/areas.stet | Where the object stands, and whether a fix has left. |
| src/gauge.stet, src/altimeter.stet, src/splitter.stet | Distance, heights and splits. |
| src/logbook.stet, src/shuffles.stet | The lists of trips and stops. |
| src/odometer/, proved.stet | What's claimed of one call, and of whole tracks. |
| tests/ | Examples and random tracks, by subject. tests/support/ has the generators and slow models. |
