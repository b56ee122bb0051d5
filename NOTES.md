# Notes

## Rules that must always hold
1. A parked cart travels nowhere: fixes inside the anchor's noise radius add no distance.
2. Moving, stopped and unknown time add up exactly to the elapsed time.
3. A fix that implies an impossible speed is ignored.
4. A relocation is accepted only after several later fixes agree, and is never mileage.
5. The odometer never runs backward.
6. The trips and stops agree with the totals, and never overlap.
7. Each chosen distance that was reached has one split time, and they come in order.
8. A parked cart gets no mileage from a bad first fix, if the later ones are honest and all clear of
   its area and noise radius, and `departure_fixes` is above 1.
9. A misdated fix that's withdrawn leaves no trace but in the count of ignored fixes.
10. Jumps that disagree add no mileage. A fix within reach of the longest silence isn't a jump.
11. From just after "off" to the next "on", only an arrival adds distance, climb or descent: one
    step, to the trip that ended at the signal. Whatever the fixes say, all the elapsed time is the
    time off of one stop.
12. A signal measures nothing but the fixes that were held back.
13. These rules hold with signals too, and a track with none is measured as if there were no
    ignition.
14. Asking for a summary without the shuffles changes nothing in the odometer or the plain summary.
    With a length of zero, it equals the plain summary. Rules 2, 6 and 7 hold of it too.
15. At a recognized stop, outliers that are too few in a row for a departure add no mileage, however
    soon a true fix follows them. "Off" still measures any that are held back. An outlier that ends
    an outage, shows a move or confirms a relocation ends the stop, and isn't withdrawn, so what
    follows it may be mileage.
16. On level ground, honest heights add no climb or descent, however many stops there are.
17. The longest silence among jumps depends only on their dates.

## Other rules
- The straight line across a short gap, such as a tunnel, is distance. Across an outage or a
  relocation it isn't.
- A short halt is moving time. Only a recognized stop is stopped time.
- Elapsed time runs from the first accepted fix to the latest accepted fix or signal.
- The latest accepted fix is withdrawn once more than `relocation_fixes` accurate fixes in a row
  contradict its date. Each has to be dated more than `max_outage` before it, later than every other
  accepted fix, and within reach of the one before. The last is `:relocated`, and the others are
  `:out_of_order`. Then all is as if the withdrawn fix had been ignored and the run had confirmed a
  jump. If it was the first fix, the track starts at the relocation.
- A vague fix, or an exact repeat of one in that run, neither counts toward it nor breaks it.
- Other wrong dates are believed. A first fix that's dated years back adds those years as unknown
  time.
- An outlier at a possible speed counts on a trip, until its stop is recognized. At a stop, fewer
  than `departure_fixes` in a row don't, unless "off" comes next.
- At a recognized stop with fixes held back, an accurate fix is accepted if it's in order, hasn't
  left the stop, and is within reach of the last accepted fix before them. If it would otherwise
  have been a jump or a relocation, they're withdrawn, and count as ignored. Its wait then runs from
  the fix or signal before them, so it may be a gap or an outage.
- If that fix is itself withdrawn as misdated, they count as accepted again, by rule 9. So a run
  against its date has to be later than they are.
- A small jump in a fast drive passes as travel if the object is soon within reach of the last
  accepted fix, at no more than twice its present speed. So 80 m counts at 30 m/s with 1 m fixes.
- A later fix agrees with a jump if it can be reached from the previous fix of that run. If it can
  also be reached from the last accepted fix, the run has to explain it at less than half the speed.
- Once two jumps disagree, the reach from the last accepted fix stops growing. A fix is allowed the
  longest silence since then, wherever among the jumps it fell. Going on from farther away takes a
  relocation, so that part of a drive isn't counted.
- A silence is time in which no jump is dated. Time past the fix's own date is no part of one.
- The speed limit holds over several steps too. While the speed from an accepted fix is over the
  limit, later ones have to be within reach of that fix as well. So noise is only allowed once.
- An exact repeat of a fix in a jump's run is out of order, and doesn't count toward the run.
- A run's times aren't believed. Any other fix that's later than the last accepted one drops those
  in the run that are dated at or after it, and is compared with the rest.
- A track's first fix, or one that measuring starts over from after an outage, may be an outlier,
  unless it confirmed a relocation. It is one if the next `departure_fixes` accepted fixes have all
  left its area, and are all inside the noise radius of the first of them. It stays accepted, but
  the step from it is no distance, climb or trip, and its time is unknown. Measuring starts over
  from the first of those fixes, and a stop before the outage stays ended. With `departure_fixes` at
  1 the step counts.
- An outage or a relocation among the fixes that would show an outlier starts measuring over by
  itself. The outlier adds no distance, and a stop is dated from the far side of the break.
- A relocation ends a stop, unless it lands back in it or the ignition is off. It doesn't end a
  trip.
- A stop goes on through a gap or an outage if the object is still there afterward. That time counts
  toward `stop_time`, and with the ignition on it's the stop's `unknown`.
- A wait at the start of a track, or after a relocation or an outage ended a stop or a trip, is
  unknown until it has become a stop or part of a trip. So are the fixes that may be a departure.
- A trip's time leaves out the crossing of a stop's area at either end, and its distance doesn't.
- Distance that's counted before a stop is recognized stays with the trip that ends there.
- On a trip, a fix also lingers in an area if it could be of the same spot as the area's first fix,
  by their two accuracies, unless its accuracy figure is less than half of that one's.
- To leave a stop, a fix has to be outside the noise radius around both its place and the anchor.
  It also has to be farther from the place than `noise_margin` times twice its own accuracy, unless
  the object rests at a lone first fix that may be an outlier. Every rule that asks whether a fix
  has left a stop means this, including those for an arrival and a move while off.
- A stop's place is the mean of its fixes, weighted toward the accurate ones.
- At rest, a fix inside the noise radius with less than half the anchor's accuracy figure replaces
  the anchor, and adds no distance.
- Unless `height_noise` is set, a height is as accurate as its fix. Inside the noise, one with over
  twice the accuracy figure of the last that counted doesn't extend a slope, and one with under half
  replaces it and adds nothing.
- Each accepted fix's height is compared with the last one that an accepted fix gave. A change by
  more than `max_vertical_speed` allows plus the height noise is neither climb nor descent, and
  heights are measured on from the new one. The fix's position counts as usual.
- A stop's height is its last, or the first after "on" if none came between that and the departure.
  If it's within the height noise of the one at the last step that added distance, heights and any
  slope go on as across a short halt. If not, or there's no such step, they start afresh from it.
- The height at a step is the latest that any fix had by then. A step before the first height after
  "on" has none, and is passed over in that comparison.
- Heights also start afresh after an outage, even one that ends at "off", a relocation, a move while
  off or an impossible change of height. The change across it isn't climb or descent, and no step
  from before it is compared with.
- Climb and descent go to the trip whose step counts them, even if some came before its start.
- A split's `elapsed` runs from the first accepted fix, and includes stops.

### The ignition
- It starts on. Signals before the first accepted fix only set its state, so a track may begin off,
  at a stop.
- A signal is ignored if it repeats the present state, or else if it's dated before the latest
  accepted fix or signal. It then changes nothing, even if that fix is later withdrawn, and it isn't
  counted among the ignored fixes.
- An accurate fix that's dated before the latest accepted signal is out of order. It breaks a run
  against a date, as other late fixes do. A fix and a signal may share a time, in either order.
- With the ignition on, a signal ends or starts a wait as a fix does. If the wait that "off" ends is
  longer than `max_outage`, it's unknown time of the trip or stop, and the anchor holds. So a
  departure after "on" counts the line from the anchor.
- "Off" is a stop at once. A trip ends at the signal, and the stop begins there, placed at the
  latest accepted fix. The anchor holds. At rest, the stop goes on or the wait so far becomes one.
- Fixes that are held back at "off" are first measured as a departure, however few. If they include
  a stop, so are any that leave it, and if they end in one, "off" ends no trip. They're only dropped
  if the object rests at a fix that may be an outlier, and they're all inside the noise radius of
  the first of them. One alone always is.
- Dropped fixes are never counted later, whatever the fixes while off show. If those have left the
  stop, the next trip starts as after a move, from another lone first fix. So one dropped fix can
  lose a whole round of short drives.
- When "off" ends a trip, the first accepted fix after it may be that trip's arrival, if it comes
  before "on". It has to have left the stop, be no relocation, and be dated at most `max_outage`
  after the accepted fix before it. It also has to be within that fix's reach by the time of the
  signal, and some time has to lie between that fix and the signal.
- The step to an arrival is measured as on any trip, as if the fix were dated at the signal. It
  becomes the anchor, and the stop is placed there afresh. The trip still ends at the signal.
- Until "on", all time is that stop's stopped time and its time off. Of the other fixes, only those
  that haven't left the stop count toward its place, and a much better one replaces the anchor as at
  any rest.
- After a relocation while off, the first fix from then on that's inside the stop takes the anchor,
  unless it's inside the noise radius. That keeps the jump out of the next trip.
- A lone first fix may still be an outlier once the ignition has made a stop of it. If it is one,
  its stop stays, at the outlier's place, and ends at "on".
- After "on" the stop goes on as any other does. It ends at that signal or at its last fix,
  whichever is later. Another "off" before a departure is part of the same stop.
- The time off is no outage. A departure counts the straight line from the anchor, and a split on
  that line is timed from the stop's end.
- The object was moved while off if the first accepted fix after the latest "on" has left the stop,
  and either the accepted fix before it had too, or it's out of the anchor's reach in the time since
  "on". The fix before may be one that "off" dropped. The new fix is treated as ending an outage.
- Stopped time that isn't time off is idling.

### The summary without shuffles
- A shuffle is a trip that's shorter than the given length, begins at the moment that one stop ends,
  and ends at the moment that the next begins. Each is judged by its distance in the plain summary.
- It isn't listed. Its two stops become one, from the first's start to the second's end, at the
  second's place. They add their stopped time, unknown time and time off.
- Its moving time becomes that stop's idling, in the totals too, and its unknown time the stop's.
- Its distance, climb and descent go to the trip that arrived at the first stop, which then leads to
  the shuffle's destination and keeps its own times.
- A trip arrived at a stop if it ends at the moment that the stop begins, and no other stop comes
  between them. A shuffle from a stop that no trip arrived at stays listed, as any other trip does.
  That's so at a track's first stop, and after an outage, a relocation or a move while off. It takes
  in any shuffles that follow it.
- The other totals, the splits and the count of ignored fixes are those of the plain summary.
