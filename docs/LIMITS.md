# Where the odometer guesses wrong

The package can't tell a bad fix from a true one, so it guesses, and each guess can be wrong both
ways. This page says what each lets through and what it loses. [README.md](../README.md) explains
the words and has the advice, and [NOTES.md](../NOTES.md) has the exact rules. The figures are for
the default settings and fixes with an accuracy of 5 m, unless they say otherwise.

## Distance, stops and splits
**Distance** only grows when a fix is outside the anchor's noise radius.
- It lets through errors that are larger than that. A simulated walk of 12 km, with independent
  errors and an accuracy that wanders among 3, 10 and 30 m, came out up to 19% too long with a fix
  each second, and up to 63% with five a second.
- It loses a little at corners, and the end of a trip that's inside the noise radius. That way
  usually goes to the next trip, but it's lost for good if a much better fix then takes the anchor.
  Forty hops of 190 m, with 30 m fixes on the way and 5 m fixes at rest, give 5,260 m of 7,600.

**A split** is timed when the odometer reaches its distance.
- One in the last meters before a stop is missing during the stop, and is then timed after it. A
  runner who passes 5,000 m and rests at 5,015 m has a distance of 4,995 m and no split. If the rest
  takes an hour, the split is an hour late.

**A stop** is where fixes are in one area for `stop_time`, with only a few outside it in between.
- It lets through a slow pace. A steady walk at 0.5 m/s with 20 m fixes comes out as 19 stops in 100
  minutes, with almost no moving time.
- It also lets through passing a place again, if fixes are far apart. With a fix each minute, a van
  that goes out 4,500 m and straight back gets a stop of two minutes at 3,600 m. An hour of
  90-second laps of a 400 m track, with a fix every 30 seconds, is one stop and no distance.

**An outage** ends a trip or a stop if the object turns up elsewhere, and the way isn't counted.
- With no signals, a tracker that sleeps between drives loses every drive of three fixes or fewer.
  The first ends an outage, and the rest are too few for a departure. Ten such drives of 2.7 km give
  no distance and no trip, and no fix is ignored.

**A shuffle** is judged by its distance, which leaves out any relocation on the way.
- So `without_shuffles` can join stops that are far apart. If a trip of 90 m has a relocation of 50
  km in it, the call before it is listed 50 km from where it was.

## Bad fixes
**A fix that's dated far ahead** is withdrawn once enough fixes in a row contradict its date.
- It lets through a date that's up to `max_outage` ahead, plus the time that the next four fixes
  take. With a fix each minute, 18 minutes gets through. Good fixes are then ignored until the clock
  catches up. A first fix that's dated in the past is believed too, and adds unknown time.
- It also lets through two misdated fixes. They needn't be next to each other, since up to
  `relocation_fixes` good ones between them are just ignored. With a fix each minute, two that are
  four minutes apart and a day ahead leave 9 km of an hour's 54.
- It loses the way from the last good fix to the relocation, which is 150 m at 30 m/s with a fix
  each second. A true fix after an outage is withdrawn if the receiver then sends its backlog.

**A lone first fix,** of a track or after an outage or a move, was an outlier if the next few agree
on another spot. The step from it isn't counted.
- It lets through an outlier if the object drives off at once, if a second bad fix agrees with it,
  if it confirmed a relocation, or if `departure_fixes` is 1.
- It loses a real first step that ends in a halt or a crawl. If fixes are minutes apart, that can be
  a whole trip.
- It doesn't mend the place of a stop that the ignition made. If a track begins off with a fix
  that's 2 km out, the whole night's stop is there, however many true fixes follow.

**Outliers at a recognized stop** are withdrawn if they're still held back, and a fix comes back to
the stop faster than they allow.
- It lets through a stale fix of the stop during a real departure, and the stop then lasts until
  that fix. Outliers still count on a trip or before a stop is recognized.
- An outlier that ends an outage, shows a move or confirms a relocation ends the stop, and isn't
  withdrawn, so what follows it may be mileage. Say that a parked tracker sleeps for half an hour,
  and then sends a burst each minute whose first fix is 300 to 600 m out. Four bursts make a false
  trip, and eight hours make it 71.7 km. There are two cures, and each gives 0 m and one stop: a
  `max_outage` that's longer than the sleep, or "off" before it.
- With `departure_fixes` at 5, four outliers that agree on a jump make a false trip too.
- It loses the real fixes before a stale one. The trip is a straight line to the next fix, without
  their corners, and is lost if "off" comes first.

**A vague fix** has more room before it has left a recognized stop. That's 120 m for a 30 m fix,
where the noise radius is 70 m.
- It lets through fixes that are off by more than that, as when a receiver reports a good accuracy
  again before its error has shrunk. A vague fix that hasn't left also pulls the stop's place a
  little. If it ends an outage it may become the anchor, and its error is then in the next trip.
- It loses the start of a vague departure, which is noticed later. That time goes to the stop, and
  the way is a straight line. A trip or an arrival that stays that near is lost, unless better fixes
  show it.
- So a parked phone whose accuracy keeps changing may gain mileage. In simulated nights whose errors
  lag behind the accuracy, that's about 700 m if it switches between 5 and 30 m every ten minutes,
  and 13 km if it switches between 5 and 50 m each minute.

**Among jumps that disagree,** a fix may be as far away as the longest silence between their dates
allows. So a tunnel with wild fixes at its ends is usually counted.
- It lets through any wild fix within that reach, which is 4.2 km after a silent minute. That's
  mileage on a trip, and at a stop if `departure_fixes` of them come in a row, or "off" comes next.
- It loses a stretch that's longer than any one silence explains, such as two tunnels with only wild
  fixes between them.
- Wild fixes can then shut out the true ones for as long as they break each run before it's a
  relocation. If four wild fixes are followed by an hour in which every fourth is wild, that whole
  hour is ignored, which is 108 km at 30 m/s.

**A jump that later fixes agree with** is a relocation, and the way there isn't counted.
- It loses a tunnel if one wild fix points down it, since the true fixes at the far end then agree
  with that one. A drive of 5,400 m with a minute's tunnel gives 3,510 m, if a fix at the mouth is
  about 1,200 m ahead.
- It also loses a tunnel in which the receiver repeats its last position, since the first true fix
  is then a jump. A drive of 6,600 m with 100 seconds of that gives 3,510 m.

## Heights
**Heights across a stop** go on, with any slope, unless they've drifted beyond the height noise.
- It lets through drift that's inside the height noise, which adds up. Four stops on level ground
  that each drift up by 15 m are a climb of 60 m.
- It loses a real change beyond the noise during a stop, and any part of a slope that hadn't been
  counted yet. So a slow walk up 600 m that's taken for stops has a climb of 544 m with 20 m fixes,
  but of 0 with a `height_noise` of 2 m. A longer `stop_time` mends that.

**A change of height** that's faster than `max_vertical_speed`, after allowing for noise, is neither
climb nor descent.
- It lets through a wrong height that's near enough: 30 m off after a second, or 1,500 m off after
  two and a half minutes with no height. The way there and the way back are judged separately.
- It loses a real change that fast, as in an aircraft, and the real change across a wrong height.
  It also loses any part of a slope that hadn't been counted yet.

## The ignition
**An arrival** is the first fix after "off", if the trip could have got there by the signal. The
trip goes on to it, and the stop is placed there.
- It lets through an outlier just after "off" that's within reach, which is 1,420 m if the last
  fix came 20 seconds before the signal. The step is mileage and the stop is at the outlier. If
  honest fixes follow while off, the next trip starts as after a move. It also lets through the
  start of a ferry's crossing or a tow, up to the first fix.
- It loses the end of a trip if no fix comes while off, or the first is too late or isn't an
  arrival for another reason. The stop is then at the last fix on the way. The straight line from
  there goes to the next trip, unless that starts as after a move.
- So a tracker that sleeps, and gives no position with "off", splits a call in two if it waits after
  "on". If its last fix was 300 m short, it has a stop there, a trip of 300 m at "on", and another
  stop. If the first fix comes so soon that it shows a move, the 300 m are lost, and no length of
  shuffle joins the stops. With 30 or 60 seconds between fixes, nearly every simulated day of such a
  tracker had a misplaced or an extra stop.

**A short trip** may end before enough fixes have confirmed it. So at "off", the fixes that are held
back are a departure, however few. They're only dropped if they agree against a lone first fix.
- It lets through an outlier just before "off". One that's 45 m out splits a parked van's stop in
  two, with a trip of 45 m between them, or of 90 m if the next fix is taken for its arrival. One
  that's 2 km out, a minute after the last fix, makes that 4 km.
- It loses a trip with no fix on the way. The stops at its ends are one, at the first's place. It
  also loses a trip with only one fix after a lone first one.
- One loss can bring more. If fixes while off showed the new place, the next trip starts as after a
  move, from a lone first fix. So trips can go on being lost, and their stops misplaced, until three
  fixes come between an "on" and its "off". The same goes for a track that starts on the move.
- That can lose a whole day, even if each "off" has a position, and no fix is ignored to show it.
  Twenty drives of two fixes each, from a track's start, give 0 m with signals and 117 km without.
  With a fix each minute and no position at "off", one simulated parcel round logged 25.5 km with
  signals, and its true 37.9 km without.

**A move while off,** as by a ferry or a tow truck, isn't distance if the fixes around "on" show it.
- It lets through a move that no fix showed, if it's within the anchor's reach in the time since
  "on": 720 m if the first fix takes ten seconds, and 4.2 km if it takes a minute. The straight line
  is then mileage. So is the way driven in an outage that ended at "off".
- It loses the way to the first fix of a real drive if the fix before "on" was an outlier, or was
  dropped at "off". A bad fix on waking that's out of reach splits the stop in two, and if the
  object drives off at once, the step from that fix is counted.

**Signals are believed,** whatever the fixes say, and are never withdrawn.
- A missed "off" makes the next "on" a repeat. That stop is left to the fixes, as with no signals.
- A missed "on" loses the whole of the next trip. Its time is time off, and the stops at its ends
  are one, at the first's place. If no fix came in between, its first may pass as an arrival.
- A signal that's dated before the latest accepted fix or signal is ignored, and costs what a missed
  one does. That includes a good one that follows a misdated fix, even if the fix is then withdrawn.
- A signal that's dated ahead puts all fixes and signals out of order until the clock catches up,
  so a day ahead loses the day. That time is unknown before an "off", and time off before an "on".
- A smaller error moves the stop's edge by as much. What's driven while off is taken for a move, but
  for the step to an arrival.
