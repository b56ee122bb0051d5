# Notes

README.md explains the words that these rules use. There's no open question about the spec.

## Rules that must always hold
They hold with or without signals. An honest fix or height is as accurate as it says.

1. A parked cart travels nowhere: fixes inside the anchor's noise radius add no distance.
2. Moving, stopped and unknown time add up exactly to the elapsed time.
3. A fix that implies an impossible speed is ignored.
4. A relocation is accepted only after several later fixes agree, and is never mileage.
5. The odometer never runs backward.
6. The trips and stops agree with the totals, and never overlap.
7. Each chosen distance that the odometer has reached has one split time, and they come in order.
8. A parked cart gets no mileage from a bad first fix, if the later ones are honest and all clear of
   its area and noise radius, and `departure_fixes` is above 1.
9. A misdated fix that's withdrawn leaves no trace but in the count of ignored fixes.
10. Jumps that disagree add no mileage. A fix within reach of the longest silence among them isn't a
    jump, unless it agrees with one. That silence depends only on their dates.
11. From just after "off" to the next "on", only an arrival adds distance, climb or descent: one
    step, to the trip that ended at the signal. Whatever the fixes say, all the elapsed time is the
    time off of one stop.
12. A signal measures nothing but the fixes that were held back.
13. On level ground, honest heights add no climb or descent, however many stops there are.
14. Rules 2, 6 and 7 hold of a summary without shuffles. With a length of zero, it's the plain one.
15. At a recognized stop, outliers that are too few in a row for a departure add no mileage, however
    soon a true fix follows them. "Off" still measures any that are held back. With the ignition on,
    an outlier that ends an outage, shows a move or confirms a relocation ends the stop, and isn't
    withdrawn, so what follows it may be mileage.

## Other rules
### Time
- Elapsed time runs from the first accepted fix to the latest accepted fix or signal. A split's
  `elapsed` runs from the same fix, and includes stops.
- A wait at the start of a track, or after a relocation or an outage ended a stop or a trip, is
  unknown until it has become a stop or part of a trip. So is that of fixes that are held back.
- A trip's time leaves out the crossing of a stop's area at either end, and its distance doesn't.
  What's counted before a stop is recognized stays with the trip, even an outlier at a possible
  speed.

### Stops
- On a trip, a fix also lingers in an area if it could be of the same spot as the area's first fix,
  by their two accuracies, unless its accuracy figure is less than half of that one's.
- To leave a stop, a fix has to be outside the noise radius around both its place and the anchor.
  It also has to be farther from the place than `noise_margin` times twice its own accuracy, unless
  the object rests at a lone first fix. Every rule that asks whether a fix has left means this.
- A stop's place is the mean of its fixes that haven't left, weighted toward the accurate ones.
- At rest, even while off, a fix inside the noise radius with less than half the anchor's accuracy
  figure replaces the anchor, and adds no distance.
- A stop goes on through a gap or an outage if the object is still there afterward. That time counts
  toward `stop_time`, and with the ignition on it's the stop's `unknown`.
- A relocation ends a stop, unless it lands back in it or the ignition is off. It doesn't end a
  trip.

### Jumps
- The speed limit holds over several steps too. While the speed from an accepted fix is over the
  limit, later ones have to be within reach of that fix as well. So noise is only allowed once.
- A later fix agrees with a jump if it can be reached from the previous fix of that run. If it can
  also be reached from the last accepted fix, the run has to explain it at less than half the speed.
  So a small jump in a fast drive passes as travel, as 80 m does at 30 m/s with 1 m fixes.
- Once two jumps disagree, the reach from the last accepted fix stops growing. A fix is allowed the
  longest silence since then, which is time up to its own date in which no jump is dated. Going on
  from farther away takes a relocation.
- An exact repeat of a fix in a jump's run is out of order, and doesn't count toward the run. Any
  other fix that's later than the last accepted one drops those in the run that are dated at or
  after it, and is compared with the rest.

### Withdrawals
- The latest accepted fix is withdrawn as misdated once more than `relocation_fixes` accurate fixes
  in a row contradict its date. Each has to be dated more than `max_outage` before it, later than
  every other accepted fix, and within reach of the one before. The last is `:relocated`, as if the
  run had confirmed a jump, and the others are `:out_of_order`. If the first fix is withdrawn, the
  track starts at the relocation.
- A vague fix, or an exact repeat of one in that run, neither counts toward it nor breaks it.
- Other wrong dates are believed. A first fix that's dated years back adds those years as unknown
  time.
- At a recognized stop with fixes held back, an accurate fix is accepted if it's in order, hasn't
  left the stop, and is within reach of the last accepted fix before them. If it would otherwise
  have been a jump or a relocation, they're withdrawn as outliers. Its wait then runs from the fix
  or signal before them, so it may be a gap or an outage.
- If that fix is itself withdrawn as misdated, they count as accepted again, by rule 9. So a run
  against its date has to be later than they are.

### A lone first fix
- A track's first fix, or one that measuring starts over from after an outage, may be an outlier,
  unless it confirmed a relocation. It is one if the next `departure_fixes` accepted fixes have all
  left its area, and are all inside the noise radius of the first of them. It stays accepted, but
  the step from it is no distance, climb or trip, and its time is unknown. Measuring starts over
  from the first of those fixes, and a stop before the outage stays ended. With `departure_fixes` at
  1 the step counts.
- It may still be an outlier once the ignition has made a stop of it. If it is, that stop stays, at
  the outlier's place, and ends at "on".
- An outage or a relocation among the fixes that would show an outlier starts measuring over by
  itself. The outlier adds no distance, and a stop is dated from the far side of the break.

### Heights
- Unless `height_noise` is set, a height is as accurate as its fix. Inside the noise, one with over
  twice the accuracy figure of the last that counted doesn't extend a slope, and one with under half
  replaces it and adds nothing.
- Each accepted fix's height is compared with the last one that an accepted fix gave. A change by
  more than `max_vertical_speed` allows plus the height noise is impossible. The fix's position
  counts as usual.
- Heights start afresh after an impossible change, a relocation, a move while off, or an outage,
  even one that ends at "off". The change across it isn't climb or descent, and no step from before
  it is compared with.
- A stop's height is its last, or the first after "on" if none came between that and the departure.
  If it's within the height noise of the one at the last step that added distance, heights and any
  slope go on as across a short halt. If not, or there's no such step, they start afresh from it.
- The height at a step is the latest that any fix had by then. A step before the first height after
  "on" has none, and is passed over in that comparison.

### The ignition
- Signals before the first accepted fix only set its state, so a track may begin off, at a stop.
- A signal is ignored if it repeats the present state, or else if it's dated before the latest
  accepted fix or signal. It then changes nothing, even if that fix is later withdrawn, and it isn't
  counted among the ignored fixes.
- An accurate fix that's dated before the latest accepted signal is out of order. It breaks a run
  against a date, as other late fixes do. A fix and a signal may share a time, in either order.
- With the ignition on, a signal ends or starts a wait as a fix does. If the wait that "off" ends is
  longer than `max_outage`, it's unknown time of the trip or stop, and the anchor holds. The time
  off is no outage.
- At "off" a trip ends, and the stop begins, placed at the latest accepted fix. The anchor holds. At
  rest, the stop goes on or the wait so far becomes one.
- Fixes that are held back at "off" are first measured as a departure, however few. If they include
  a stop, so are any that leave it, and if they end in one, "off" ends no trip. They're only dropped
  if the object rests at a lone first fix, and they're all inside the noise radius of the first of
  them, as one alone always is. Dropped fixes are never counted, whatever later ones show.
- When "off" ends a trip, the first accepted fix after it is that trip's arrival if it comes before
  "on", has left the stop, is no relocation, and is dated at most `max_outage` after the accepted
  fix before it. It also has to be within that fix's reach by the time of the signal, and some time
  has to lie between that fix and the signal.
- The step to an arrival is measured as on any trip, as if the fix were dated at the signal, where
  the trip still ends. The fix then becomes the anchor, with its own date, and the stop is placed
  there afresh.
- After a relocation while off, the first fix from then on that's inside the stop takes the anchor,
  unless it's inside the noise radius. That keeps the jump out of the next trip.
- A stop ends at "on" or at its last fix, whichever is later, and a split on the line from the
  anchor is timed from then. Another "off" before a departure is part of the same stop.
- The object was moved while off if the first accepted fix after the latest "on" has left the stop,
  and either the accepted fix before it had too, or it's out of the anchor's reach in the time since
  "on". The fix before may be one that "off" dropped. The new fix is treated as ending an outage.

### Shuffles
- A trip arrived at a stop if it ends at the moment that the stop begins, and no other stop comes
  between them.
