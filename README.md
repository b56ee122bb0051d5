# Trips and Stops Odometer

A Stet package that folds noisy position fixes into distance, moving time, climb, trips, stops and
split times, without adding mileage while the object stands still.

Add it to a project with `stet add PATH/TO/THIS/FOLDER trips/odometer`. Then:

```stet
import trips/odometer { Fix, Odometer, Settings }

fn main() {
  var cart = Odometer(Settings { split_every: 500 })

  // The cart stands for five minutes, and then drives east at 10 m/s.
  for second in 0..=420 {
    x = F64(max(second - 300, 0) * 10)
    outcome = cart.add(Fix(Moment.from_seconds(second), x: x, y: 0.0, accuracy: 5.0))
    if outcome.is_ignored() { Log.line("ignored a fix: {outcome}") }
  }

  summary = cart.summary()
  Console.print("{summary.distance} m, moving {summary.moving}, stopped {summary.stopped}")
  for split in summary.splits { Console.print("{split.distance} m after {split.elapsed}") }
}
```
```text
1200.000 m, moving 118s, stopped 302s
500.000 m after 350s
1000.000 m after 400s
```

demo/main.stet is a longer example with a noisy receiver, which `stet run demo/main.stet` runs.

## Calls
| Call | What it does |
|-|-|
| `Fix(time, x, y, accuracy, height)` | Makes a fix from floats in meters. The height is optional. It fails with `InvalidFix` for a NaN, a negative accuracy or a number beyond ±10⁹. |
| `Odometer(settings)` | Starts to follow one object. The settings are optional. |
| `add(fix)` | Takes the next fix. It returns `:accepted` or `:relocated`, or why the fix was ignored: `:jumped`, `:too_vague` or `:out_of_order`. A misdated fix, or an outlier at a stop, may be withdrawn later, and then counts as ignored. |
| `add_signal(signal)` | Takes a change of the ignition. It returns `:accepted`, or why the signal was ignored: `:repeated` or `:out_of_order`. |
| `distance()`, `is_stopped()`, `anchor()` | Give the present state, in constant time. |
| `summary()` | Returns the totals and a copy of the `trips`, `stops` and `splits`, as if the track ended now. More fixes and signals may follow. |
| `summarize(fixes, settings)` | Returns the summary of a whole track. |
| `summarize_events(events, settings)` | The same for a track of `:fix(fix)` and `:signal(signal)`. |
| `summary.without_shuffles(length)` | Returns that summary without the short trips between stops. See "Shuffles in the yard". |

Positions are on a plane, so project latitude and longitude first. Lengths come back as `Meters`,
which are exact to the millimeter. Memory grows with the trips, stops and splits, and not with the
fixes. The one exception is the jumps since the last accepted fix, at about 64 bytes each. A million
of them take about a second, in any order.

## How it decides
- **Distance** is measured from an anchor, which holds until a fix is outside its noise radius. So
  corners are cut a little, and the last few meters of a trip may be missing.
- **A jump** that's too fast is ignored. If enough later fixes agree with it, measuring goes on from
  there. The jump isn't distance, and its time is unknown.
- **A stop** is recognized once fixes have lingered in one area, and is dated from the first of
  them. A shorter halt is moving time. From then on nothing is measured until several fixes in a row
  are outside both the area and the noise radius. A track starts out at rest in the same way, so by
  default its first three fixes add no distance until the fourth has come, or "off".
- **Unknown time** is the gaps and relocations, and whatever it's too soon to tell about. Across a
  short gap, such as a tunnel, the straight line counts as distance.
- **Climb** is only counted when the anchor moves, and only for slopes that exceed the noise. A
  slope may go on across a stop, and belongs to the trip whose step counts it.
- **Split times** are interpolated, and their distances run over the whole track.

| Setting | Default | Meaning |
|-|-|-|
| `noise_margin` | 2 | The noise radius is this many times the sum of the anchor's and the fix's accuracies. |
| `worst_accuracy` | 50 m | A vaguer fix is ignored. |
| `max_speed` | 70 m/s | A faster step or run of steps, after allowing for noise, is a jump. |
| `relocation_fixes` | 3 | How many later fixes have to agree with a jump, or with a fix that contradicts a date. |
| `stop_radius` | 15 m | The size of a stop's area, to which each fix's accuracy is added. |
| `stop_time` | 2 min | How long fixes have to linger. |
| `departure_fixes` | 3 | How many fixes in a row it takes to leave an area. |
| `max_gap` | 2 min | A longer wait between accepted fixes is unknown time. |
| `max_outage` | 15 min | Turning up elsewhere after a longer wait ends the trip or stop, and isn't distance. |
| `height_noise` | the noise radius | The smallest slope that counts. Set about 2 m for a barometer. |
| `max_vertical_speed` | 10 m/s | A faster change of height, after allowing for noise, isn't climb or descent. |
| `splits_at`, `split_every` | none | The distances to time. |

The defaults suit a fix every few seconds. If yours are minutes apart, raise `max_gap` and
`max_outage` above that interval, and lower `departure_fixes`.

**A slow pace may be taken for stops, so raise `stop_time` for it.** A steady walk at 0.5 m/s with
20 m fixes comes out as 19 stops in 100 minutes, with almost no moving time. A `stop_time` of five
minutes makes it one trip.

## The ignition
If your tracker reports the ignition, pass that on in among the fixes, in order of time. It matters
most for one that sleeps while parked. The ignition starts on.

**If your tracker gives a position with "off", pass that fix first,** and then the signal. The trip
then ends at that fix, even if it had no other, and no later fix is taken for its arrival.

**Leave out the signals if your tracker reports while parked, gives no position with "off", and
often has fewer than three fixes in a drive.** They can then lose trips, as "A short trip" explains
below. With a fix each minute, one simulated parcel round logged 25.5 km with signals, and its true
37.9 km without.

```stet
_ = van.add_signal(Signal { time: arrival, ignition: :off })
_ = van.add_signal(Signal { time: departure, ignition: :on })
for stop in van.summary().stops { Console.print("idled for {stop.stopped - stop.off}") }
```

- **"Off"** is a stop at once, however short. Until "on" nothing is measured but the step to an
  arrival, and all the time is that stop's, even with no fixes.
- **After "on"** the stop goes on as any other does. A departure counts the straight line from the
  anchor, and heights go on if they haven't drifted. See "Heights across a stop".
- **Time off** is `off`, in each stop and in the summary. It's part of `stopped`, and the rest is
  idling.

Three rules here are guesses. The figures are for the default settings and 5 m fixes.

**An arrival** is the first accepted fix after "off" has ended a trip, if it comes before "on" and
has left the stop. It can't be a relocation, or more than `max_outage` after the fix before it, and
has to be within that one's reach by the time of the signal. The trip goes on to it, as if it were
dated at the signal, and the stop is placed there. Trip and stop still meet at the signal.
- It lets through an outlier just after "off" that's within that reach, which is 1,420 m if the last
  fix came 20 seconds before the signal. The step is mileage and the stop is at the outlier. If
  honest fixes follow while off, the next trip starts as after a move. It also lets through the
  start of a ferry's crossing or a tow, up to the first fix.
- It loses the end of a trip if no fix comes while off, or the first is too late or isn't an
  arrival for another reason. The stop is then at the last fix on the way. The straight line from
  there goes to the next trip, unless that starts as after a move.

**A short trip** may end before `departure_fixes` fixes have confirmed it. So at "off", fixes that
have left a stop are a departure, however few, and that trip may have an arrival too. They're only
dropped if the object rests at a fix that may be an outlier, and they're all inside the noise radius
of the first of them. Such a fix is a lone first one, of the track or after an outage or a move.
- It lets through an outlier just before "off". One that's 45 m out splits a parked van's stop in
  two, with a trip of 45 m between them, or of 90 m if the next fix is taken for its arrival.
- It loses a trip with no fix on the way. The stops at its ends are one, at the first's place. It
  also loses a trip with only one fix after a lone first one.
- One loss can bring more. If fixes while off showed the new place, the next trip starts as after a
  move, from a lone first fix. So trips can go on being lost, and their stops misplaced, until three
  fixes come between an "on" and its "off". The same goes for a track that starts on the move, so
  let the tracker report twice before the first drive.

**A move while off,** as by a ferry or a tow truck, isn't distance. It's a move if the first fix
after "on" has left the stop, and either the fix before it had too, or it's out of the anchor's
reach at `max_speed` in the time since "on". That fix is then treated as ending an outage.
- It lets through a move that no fix showed, if it's within that reach: 720 m if the first fix takes
  ten seconds, and 4.2 km if it takes a minute. The straight line is then mileage. So is the way
  driven in an outage that ended at "off".
- It loses the way to the first fix of a real drive if the fix before "on" was an outlier, or was
  dropped at "off". A bad fix on waking that's out of reach splits the stop in two, and if the
  object drives off at once, the step from that fix is counted.

**Signals are believed,** whatever the fixes say, and are never withdrawn.
- A missed "off" makes the next "on" a repeat. That stop is left to the fixes, as with no signals.
- A missed "on" loses the whole of the next trip. Its time is time off, and the stops at its ends
  are one, at the first's place. If no fix came in between, its first may pass as an arrival.
- A signal that's dated before the latest accepted fix or signal is ignored, and costs what a missed
  one does. That includes a good one that follows a misdated fix, even if the fix is then withdrawn.
- A signal that's dated ahead puts all fixes and signals out of order until the clock catches up,
  so a day ahead loses the day. That time is unknown before an "off", and time off before an "on".
- A smaller error moves the stop's edge by as much. What's driven while off is taken for a move, but
  for the step to an arrival.

## Shuffles in the yard
A lorry that waits at a gate and then pulls forward 80 m to the dock has two stops, with a trip
between. To list that as one call, give a length of zero or more to any plain summary, of a whole
track or from partway through one. The odometer and the plain summary stay as they are.

```stet
log = lorry.summary().without_shuffles(100)
for stop in log.stops { Console.print("called from {stop.start} to {stop.end}") }
```

A *shuffle* is a trip that's shorter than the length, begins at the moment that one stop ends, and
ends at the moment that the next begins. Each is judged by its distance in the plain summary, so
several in a row may all be shuffles.
- **Its two stops become one,** at the second's place, and add their times. Its moving time becomes
  that stop's idling, in the totals too, and its unknown time becomes the stop's.
- **Its distance, climb and descent** go to the trip that arrived at the first stop. That trip then
  leads to the shuffle's destination, and keeps its own times.
- **The other totals and the splits don't change,** so a split may fall within a stop.

**A shuffle stays listed if no trip arrived at its first stop,** since the trips have to add up to
the total distance. That's so at the stop that a track starts with, and at one that begins after an
outage, a relocation or a move while off has ended a trip or stop. Shuffles that follow go to it.

Partway through a track, the last trip may still change sides. It isn't a shuffle until its stop
has begun, and one that "off" ended is listed again if its arrival makes it long enough.

## Guesses about bad fixes
These seven rules keep bad fixes from spoiling a day. Each is a guess, and can be wrong both ways.
The figures are for the default settings and 5 m fixes. NOTES.md has the exact rules.

**A fix that's dated far ahead** is withdrawn once more than `relocation_fixes` fixes in a row are
dated over `max_outage` before it, and agree. The last of them is a relocation.
- It lets through a date that's up to `max_outage` ahead, and two misdated fixes that are accepted
  in a row. Good fixes are then ignored until the clock catches up. A first fix that's dated in the
  past is believed too, and adds unknown time.
- It loses the way from the last good fix to the relocation, which is 150 m at 30 m/s with a fix
  each second. A true fix after an outage is withdrawn if the receiver then sends its backlog.

**A first fix, or the first after an outage,** was an outlier if the next `departure_fixes` fixes
agree on another spot. The step from it isn't counted.
- It lets through an outlier if the object drives off at once, if a second bad fix agrees with it,
  if it confirmed a relocation, or if `departure_fixes` is 1.
- It loses a real first step that ends in a halt or a crawl. If fixes are minutes apart, that can be
  a whole trip.

**Outliers at a recognized stop** are withdrawn if a later fix is back at the stop, and would be a
jump or a relocation but for this rule. They have to be still held back, and that fix has to be
within reach of the last one before them. It's accepted, and they count as ignored.
- It lets through a stale fix of the stop during a real departure, and the stop then lasts until
  that fix. Outliers still count on a trip or before a stop is recognized. One that ends an outage,
  shows a move or confirms a relocation ends the stop, so what follows it may be mileage.
- It loses the real fixes before a stale one. The trip is a straight line to the next fix, without
  their corners, and is lost if "off" comes first.

**A vague fix** has only left a recognized stop if it's farther from the stop's place than
`noise_margin` times twice its own accuracy. That's 120 m for a 30 m fix, where the noise radius is
70 m. It doesn't apply at a lone first fix that may be an outlier.
- It lets through fixes that are off by more than that, as when a receiver reports a good accuracy
  again before its error has shrunk. A vague fix that hasn't left also pulls the stop's place a
  little. If it ends an outage it may become the anchor, and its error is then in the next trip.
- It loses the start of a vague departure, which is noticed later. That time goes to the stop, and
  the way is a straight line. A trip or an arrival that stays that near is lost, unless better fixes
  show it.

**Heights across a stop** go on, with any slope, as across a short halt. For that, the stop's height
has to be within the height noise of the one at the last step that added distance. The stop's height
is its last, or the first after "on" if the object leaves at once. Otherwise heights start afresh
from there, as they do after an outage, a relocation, a move while off or an impossible change of
height.
- It lets through drift that's inside the height noise, which adds up. Four stops on level ground
  that each drift up by 15 m are a climb of 60 m.
- It loses a real change beyond the noise during a stop, and any part of a slope that hadn't been
  counted yet. So a slow walk up 600 m that's taken for stops has a climb of 544 m with 20 m fixes,
  but of 0 with a `height_noise` of 2 m. A longer `stop_time` mends that.

**Among jumps that disagree,** a fix may be as far away as the longest silence allows, in whatever
order they came, so a tunnel with wild fixes at its ends is counted.
- It lets through any wild fix within that reach, which is 4.2 km after a silent minute. That's
  mileage on a trip, and at a stop if `departure_fixes` of them come in a row, or "off" comes next.
- It loses a stretch that's longer than any one silence explains, such as two tunnels with only wild
  fixes between them.

**A change of height** that's faster than `max_vertical_speed`, after allowing for noise, is neither
climb nor descent.
- It lets through a wrong height that's near enough: 30 m off after a second, or 1,500 m off after
  two and a half minutes with no height. The way there and the way back are judged separately.
- It loses a real change that fast, as in an aircraft, and the real change across a wrong height.
  It also loses any part of a slope that hadn't been counted yet.

## What's proved
These hold for all fixes, signals and settings, for calls that return. It isn't proved that no call
panics, and one does if a total passes 9 × 10¹⁵ m. A fix that has been withdrawn no longer counts as
accepted.
- An *honest* fix is within its stated accuracy of the true position. On a phone only about two in
  three are, so the proofs that need honest fixes don't cover it. A phone's noise is only tested.
- An *accurate* fix is no vaguer than `worst_accuracy`.
- A fix is *within reach* of an earlier one if `max_speed` and noise explain the step.
- Fixes are *held back* if they've left the place where the object rests, but are still too few to
  confirm a departure.
- An *outage* is a wait of more than `max_outage` for an accepted fix, with the ignition on. It runs
  from the latest accepted fix or signal.

**Standing still**
- A fix inside the anchor's noise radius adds no distance.
- An object that stands still for a whole track, with honest fixes, has a distance of exactly 0.
- So does one whose first fix is bad, if the rest are honest and all clear of that fix's area and
  noise radius, and `departure_fixes` is above 1. The same after an outage is only tested.
- One that drives in and then stands, with honest fixes, adds no more than the noise radius that it
  arrived with and twice their worst accuracy, however long it stands. That's 30 m for 5 m fixes and
  the default margin. It's counted from the first fix at the spot, which has to come during a trip.
- Whenever it begins, standing with honest fixes adds no more than the way from the anchor to the
  spot, plus one fix's error, unless fixes of another place are held back. If the object was at rest
  and has just sent a fix after more than `max_outage`, take the anchor from before that fix if it's
  farther away.
- At a recognized stop, an accepted fix that hasn't left it adds no distance, climb or descent, and
  leaves none held back. If any were, such a fix is always accepted, so long as it's accurate, in
  order, and within reach of the last fix that the stop took. It's only tested that this is the last
  accepted fix before them, and that the wait runs from it, or from a later signal, once they're
  withdrawn.
- Outliers that have left a recognized stop add no distance, and leave none for "off" to add,
  however soon such a fix follows them. They have to be fewer than `departure_fixes` and at most
  `relocation_fixes`, with no other fix held back or jump in question. All have to be dated within
  `max_outage` after a fix of the stop, with the ignition on since then.
- In those two, which fixes have left a stop is only tested.

**Travel**
- During a trip, each accepted fix beyond the noise radius adds the straight line from the anchor,
  to the nearest millimeter, unless it ends an outage. While the trip lasts, the anchor is never
  more than the noise radius behind.
- `summarize` gives exactly the sum of the steps if the whole track is one clear drive: more than
  `departure_fixes` accurate fixes, with no outage. Each has to be within reach of every earlier
  one, and outside its noise radius and stop area. If "off" is added next, three such fixes are
  enough, whatever `departure_fixes` is.
- That any other travel starts a trip is only tested. That includes every departure from a stop, and
  a start with fixes closer together, as on a walk.
- The distance never goes down, and a fix that ends an outage adds none.
- After an outage or a relocation, measuring goes on from within the noise radius of the new fix.
  After a relocation while off that may be a later fix, up to the first after "on", and nothing is
  measured until then.

**The ignition**
- A signal is ignored just if it's a repeat, or is dated before the latest accepted fix or signal,
  and then it changes nothing.
- No signal adds distance, climb or descent, or moves the anchor, unless fixes are held back. If
  "off" takes them for a departure, it adds distance and the anchor goes to one of them. That
  they're measured as any departure's are, and just when they're dropped, is only tested.
- From just after "off" to the next "on", whatever the fixes say, all the time that elapses is time
  off, and lies in one stop. No other time is time off. Only an arrival adds distance, climb or
  descent. That's one straight step, added to the trip that ended at the signal, whose times don't
  change. A track that begins off has none.
- If "off" comes during a trip, the next fix is an arrival just if it's accepted and meets the
  conditions under "An arrival". The trip then leads to that fix, and the anchor and the stop are
  placed there. The same for a short trip that "off" itself confirmed is only tested.
- A fix that's taken to show a move adds no distance, measuring goes on from it, and the time since
  "on" is unknown. Which fixes show one is only tested.

**Jumps**
- A fix that's out of reach of the last accepted one is ignored, confirms a relocation, or is back
  at a stop and withdraws the fixes that were held back. None of those adds distance. That the limit
  holds over many steps too is only tested.
- An ignored fix changes nothing that's measured. An accurate fix that's within reach of all the
  accepted ones is accepted, unless a jump is in question or it's dated before an accepted signal.
- A relocation takes a run of `relocation_fixes` fixes after the jump, or after the first fix that
  contradicts a date. Each can be reached from the one before.
- A jump that lasts is accepted, whatever came before it. If more than `relocation_fixes` accurate
  fixes come in a row, each within reach of the one before, at least one is accepted, unless the
  first is out of order. If the jump has come within reach by then, telling it from travel is only
  tested.

**Wrong dates**
- The latest accepted fix is withdrawn if it's followed by more than `relocation_fixes` accurate
  fixes, each more than `max_outage` before it, later than the other accepted fixes and any that it
  withdrew, not before an accepted signal, and within reach of the one before. No fix is withdrawn
  as misdated without such a run.
- The withdrawn fix counts as ignored. All is measured as if it had never come, and the last of the
  run were a relocation. That later fixes get the same outcomes as without it is only tested.

**Summaries,** from `summary()`, `summarize` or `summarize_events`
- Moving, stopped and unknown time are never negative, and add up exactly to the elapsed time. Apart
  from the time off, it's only tested which time is moving and which is stopped.
- The trips' distances, climbs, descents and moving times add up to the totals, and so do the stops'
  stopped times. Some unknown time may lie in no trip or stop. Trips and stops are listed in order
  and never overlap, and each one's times make up its length.
- Each stop's time off is part of its stopped time, and they add up to the total.
- Each chosen distance that was reached has exactly one split, and there are no others. They're in
  order of both distance and time.
- In `summary()`, elapsed time runs from the first accepted fix to the latest accepted fix or
  signal, so it leaves out any ignored fixes at either end. Each split is within it. Unknown time is
  at least that of the gaps, outages and relocations with the ignition on.
- `summarize` ignores no fix of a track whose fixes are accurate, each within reach of all the
  earlier ones. That it equals `add` and `summary()` on other tracks is only tested, and so is
  the same of `summarize_events`.

**Without shuffles,** for any length and any of those summaries
- The first four points under "Summaries" still hold. Only the trips, the stops, and the totals of
  moving and stopped time can differ from the plain summary's. With a length of zero, nothing does.
- Every trip that isn't a shuffle is listed, with its own times and starting place, and at least its
  own distance. Every stop's span of time lies within a listed stop's.
- Nothing is left to fold: by its listed distance, no trip is a shuffle from a stop that a trip
  arrived at. That assumes that every trip takes some time, which is only tested.
- The rest is only tested, against a slow model: exactly which shuffles go and which stops are
  joined, each stop's place and times, which trip takes a shuffle's distance, climb and descent, and
  where each trip leads.

## What's only tested
Where trips and stops begin and end, which other time is unknown, other stop locations, the amount
of climb, the moment of each split, `is_stopped()`, when a better fix replaces the anchor, and how
`Fix` reads floats. It's also only tested that a cart with honest fixes comes to a stop, that noise
or a stray outlier doesn't end one, that honest heights add no climb on level ground, that an
impossible change of height adds none, that a tunnel among wild fixes is counted, and that jumps
which disagree add no distance. NOTES.md says where an outlier does count. After "on", it's only
tested that a departure counts the line from the anchor.

So are the heights across a stop, that the longest silence depends only on the jumps' dates, and
that outliers are withdrawn just when the next fix would have been a jump or a relocation.

So is closeness to the truth, on a simulated receiver. A cart that's parked for eight hours among
outliers logs 0 m. With 5 m accuracy, a 5 km loop is within 1% if the errors drift slowly, and
within 6% if each fix's error is independent. A van whose tracker sleeps through 20 drops has 20
trips and 20 stops, and is within 0.5% of its 30 km. With a fix every 30 or 60 seconds, parked or
not, it has every trip, is as close to its 30 km, and has every stop within 30 m of the truth.
