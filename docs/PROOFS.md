# What's proved, and on what conditions

This page gives the exact conditions of what [README.md](../README.md) calls proved, and uses its
words. The claims are in odometer.stet, src/odometer/promises.stet and proved.stet.

## What's proved
These hold for all fixes, signals and settings, for calls that return. It isn't proved that no call
panics, and one does if a total passes 9 × 10¹⁵ m. A fix that has been withdrawn no longer counts as
accepted.
- An *honest* fix is within its stated accuracy of the true position. On a phone only about two in
  three are, so the proofs that need honest fixes don't cover it. A phone's noise is only tested.
- An *accurate* fix is no vaguer than `worst_accuracy`.
- A fix is *within reach* of an earlier one if `max_speed` and noise explain the step.
- Fixes are *held back* if they've left the place where the object rests, but are still too few to
  confirm a departure.
- An *outage* is a wait of more than `max_outage` for an accepted fix, with the ignition on. It runs
  from the latest accepted fix or signal.

### Standing still
- A fix inside the anchor's noise radius adds no distance.
- An object that stands still for a whole track, with honest fixes, has a distance of exactly 0.
- So does one whose first fix is bad, if the rest are honest and all clear of that fix's area and
  noise radius, and `departure_fixes` is above 1. The same after an outage is only tested.
- One that drives in and then stands, with honest fixes, adds no more than the noise radius that it
  arrived with and twice their worst accuracy, however long it stands. That's 30 m for 5 m fixes and
  the default margin. It's counted from the first fix at the spot, which has to come during a trip.
- Whenever it begins, standing with honest fixes adds no more than the way from the anchor to the
  spot, plus one fix's error, unless fixes of another place are held back. If the object was at rest
  and has just sent a fix after more than `max_outage`, take the anchor from before that fix if it's
  farther away.
- At a recognized stop, an accepted fix that hasn't left it adds no distance, climb or descent, and
  leaves none held back. If any were, such a fix is always accepted, so long as it's accurate, in
  order, and within reach of the last fix that the stop took. It's only tested that this is the last
  accepted fix before them, and that the wait runs from it, or from a later signal, once they're
  withdrawn.
- Outliers that have left a recognized stop add no distance, and leave none for "off" to add,
  however soon such a fix follows them. They have to be fewer than `departure_fixes` and at most
  `relocation_fixes`, with no other fix held back or jump in question. All have to be dated within
  `max_outage` after a fix of the stop, with the ignition on since then.
- In those two, which fixes have left a stop is only tested.

### Travel
- During a trip, each accepted fix beyond the noise radius adds the straight line from the anchor,
  to the nearest millimeter, unless it ends an outage. While the trip lasts, the anchor is never
  more than the noise radius behind.
- `summarize` gives exactly the sum of the steps if the whole track is one clear drive: more than
  `departure_fixes` accurate fixes, with no outage. Each has to be within reach of every earlier
  one, and outside its noise radius and stop area. If "off" is added next, three such fixes are
  enough, whatever `departure_fixes` is.
- That any other travel starts a trip is only tested. That includes every departure from a stop, and
  a start with fixes closer together, as on a walk.
- The distance never goes down, and a fix that ends an outage adds none.
- After an outage or a relocation, measuring goes on from within the noise radius of the new fix.
  After a relocation while off that may be a later fix, up to the first after "on", and nothing is
  measured until then.

### The ignition
- A signal is ignored just if it's a repeat, or is dated before the latest accepted fix or signal,
  and then it changes nothing.
- No signal adds distance, climb or descent, or moves the anchor, unless fixes are held back. If
  "off" takes them for a departure, it adds distance and the anchor goes to one of them. That
  they're measured as any departure's are, and just when they're dropped, is only tested.
- From just after "off" to the next "on", whatever the fixes say, all the time that elapses is time
  off, and lies in one stop. No other time is time off. Only an arrival adds distance, climb or
  descent. That's one straight step, added to the trip that ended at the signal, whose times don't
  change. A track that begins off has none.
- If "off" comes during a trip, the next fix is an arrival just if it's accepted and meets the
  conditions in NOTES.md. The trip then leads to that fix, and the anchor and the stop are placed
  there. The same for a short trip that "off" itself confirmed is only tested.
- A fix that's taken to show a move adds no distance, measuring goes on from it, and the time since
  "on" is unknown. Which fixes show one is only tested.

### Jumps
- A fix that's out of reach of the last accepted one is ignored, confirms a relocation, or is back
  at a stop and withdraws the fixes that were held back. None of those adds distance. That the limit
  holds over many steps too is only tested.
- An ignored fix changes nothing that's measured. An accurate fix that's within reach of all the
  accepted ones is accepted, unless a jump is in question or it's dated before an accepted signal.
- A relocation takes a run of `relocation_fixes` fixes after the jump, or after the first fix that
  contradicts a date. Each can be reached from the one before.
- A jump that lasts is accepted, whatever came before it. If more than `relocation_fixes` accurate
  fixes come in a row, each within reach of the one before, at least one is accepted, unless the
  first is out of order. If the jump has come within reach by then, telling it from travel is only
  tested.

### Wrong dates
- The latest accepted fix is withdrawn if it's followed by more than `relocation_fixes` accurate
  fixes, each more than `max_outage` before it, later than the other accepted fixes and any that it
  withdrew, not before an accepted signal, and within reach of the one before. No fix is withdrawn
  as misdated without such a run.
- The withdrawn fix counts as ignored. All is measured as if it had never come, and the last of the
  run were a relocation. That later fixes get the same outcomes as without it is only tested.

### Summaries
These hold of a summary from `summary()`, `summarize` or `summarize_events`.
- Moving, stopped and unknown time are never negative, and add up exactly to the elapsed time. Apart
  from the time off, it's only tested which time is moving and which is stopped.
- The trips' distances, climbs, descents and moving times add up to the totals, and so do the stops'
  stopped times. Some unknown time may lie in no trip or stop. Trips and stops are listed in order
  and never overlap, and each one's times make up its length.
- Each stop's time off is part of its stopped time, and they add up to the total.
- Each chosen distance that the odometer has reached has exactly one split, and there are no others.
  They're in order of both distance and time. The odometer may be some meters behind the object.
- In `summary()`, elapsed time runs from the first accepted fix to the latest accepted fix or
  signal, so it leaves out any ignored fixes at either end. Each split is within it. Unknown time is
  at least that of the gaps, outages and relocations with the ignition on.
- `summarize` ignores no fix of a track whose fixes are accurate, each within reach of all the
  earlier ones. That it equals `add` and `summary()` on other tracks is only tested, and so is
  the same of `summarize_events`.

### Without shuffles
These hold for any length, and any of those summaries.
- The first four points under "Summaries" still hold. Only the trips, the stops, and the totals of
  moving and stopped time can differ from the plain summary's. With a length of zero, nothing does.
- Every trip that isn't a shuffle is listed, with its own times and starting place, and at least its
  own distance. Every stop's span of time lies within a listed stop's.
- Nothing is left to fold: by its listed distance, no trip is a shuffle from a stop that a trip
  arrived at. That assumes that every trip takes some time, which is only tested.
- The rest is only tested, against a slow model: exactly which shuffles go and which stops are
  joined, each stop's place and times, which trip takes a shuffle's distance, climb and descent, and
  where each trip leads.

## What's only tested
Where trips and stops begin and end, which other time is unknown, other stop locations, the amount
of climb, the moment of each split, `is_stopped()`, when a better fix replaces the anchor, and how
`Fix` reads floats. It's also only tested that a cart with honest fixes comes to a stop, that noise
or a stray outlier doesn't end one, that honest heights add no climb on level ground, that an
impossible change of height adds none, that jumps which disagree add no distance, and that a tunnel
is counted among wild fixes that the true ones don't agree with. [LIMITS.md](LIMITS.md) says where
an outlier does count, and when a tunnel is lost. After "on", it's only tested that a departure
counts the line from the anchor.

So are the heights across a stop, that the longest silence depends only on the jumps' dates, and
that outliers are withdrawn just when the next fix would have been a jump or a relocation.

So is closeness to the truth, on a simulated receiver. A cart that's parked for eight hours among
outliers logs 0 m. With 5 m accuracy, a 5 km loop is within 1% if the errors drift slowly, and
within 6% if each fix's error is independent. A van whose tracker sleeps through 20 drops has 20
trips and 20 stops, and is within 0.5% of its 30 km. With a fix every 30 or 60 seconds, parked or
not, it has every trip, is as close to its 30 km, and has every stop within 30 m of the truth.
