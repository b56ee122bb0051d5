# Reviews

## 2027-01-07, of 7234214
Times are in seconds and lengths in meters. The settings are the defaults, y is 0 and the accuracy
is 5, unless a case says otherwise. "The drive" has a fix every 30 seconds from t = 0 to 600, at
x = 15t.

**Tried,** from another package that imports this one:
- README's first example, the demo, and floats that are NaN, infinite or just out of range.
- Walks, hills, laps and turns with a known answer, and 1,500 simulated days of a van. Those had 1
  to 60 seconds between fixes, with and without signals, sleep and repeated messages.
- `without_shuffles` against a model of my own, on 18,000 messy tracks with many ties. They agreed.
- 10,000 tracks at the ends of time, space and the settings. None panicked.
- A million events each of driving, jumps, outages, wrong dates and signals, and 200,000 chosen
  splits. None took a second.

### Bugs
**1. A slow, steady walk uphill has no climb, and almost no moving time.**
- Input: a fix each second from t = 0 to 6000, at x = t / 2 and height t / 10, with an accuracy of
  20. That's a walker at 1.8 km/h who gains 360 m an hour and never halts. Every fix is exact.
- Right answer: about 600 of climb, and about 6000 moving. SPEC.md's stop is where fixes linger in a
  small area, and these go on for 3 km. With an accuracy of 5, the same track gives a climb of
  598.4, 6000 moving and no stop.
- It gave: **a climb of 0, with 18 moving and 5982 stopped,** and a distance of 2880. There are 19
  stops, and 18 trips of 160 m in one second each. `height_noise: 2` changes nothing.
- The climb is also 0 at 0.3 m/s with an accuracy of 5, at 0.4 with 10, and at 1 with 50. With
  drifting noise it was 0 at 0.6 with 20, and at 0.8 with 30. One test allows for a pace "that's
  taken for stops", but only checks the distance. README.md warns of none of this. Even if such a
  pace may count as stopped, the distance is counted and the whole hill is lost.

**2. Stops on the way up a long hill lose all of its climb.**
- Input: a fix each second, at height x / 20, from x = 0. Forty times over, go on at 10 m/s for 30
  seconds and then stand for 180. There are no signals. That's a round of 40 drops up a 5% road.
- Right answer: about 600 of climb. The heights are exact, never fall, and end 600 above the first,
  which is 30 times the noise. None changes while the van stands, so the rule about a change of
  height during a stop doesn't explain it. With halts of 100 seconds, the climb is 599.
- It gave: **a climb of 0,** in the total and in all 40 trips, with the right distance of 12,000.

### For the owner to decide
These follow the rules in README.md or NOTES.md, but could hurt a user. I saw each of them.
1. **Signals can lose a whole day.** Take 50 drives of 1800, each with two fixes, and one fix while
   off. For i from 0 to 49, with T = 600i and X = 1800i: on at T, X + 900 at T + 60, X + 1800 at
   T + 120, off, and X + 1800 at T + 300. The distance is 0, and 89,100 without the signals. All the
   fixes are accepted, so nothing tells the caller.
2. **One misdated signal, or two misdated fixes, lose good driving.** After the drive, off at 600
   and a fix there at 900, an "on" that's dated 899 loses the next 9 km. An "off" that's dated a day
   ahead loses all that follows that day, and so do two such fixes in a row.
3. **One outlier just before "off" gives a parked van kilometers.** It's at x = 0 each minute until
   600, x = 2000 at 660, off at 690, and x = 0 at 720. That's a trip of 4000. README's example of
   this is only 45 m out.
4. **A tracker that sleeps, and gives no position with "off", splits a call in two.** The drive, off
   at 620, on at 2000, and x = 9300 every 30 seconds from 2030 to 2300. The van hasn't moved since
   620, but it has a stop at 9000, a trip of 300 at t = 2000, and another stop. If the first fix is
   dated 2000, the 300 is lost, and no length of shuffle joins the two stops. Nearly every such
   simulated day with 30 or 60 seconds between fixes had a misplaced or an extra stop.
5. **A tow is mileage if the first fix is slow.** The drive, off at 600, on at 4000, and x = 13,000
   at 4060, 4090 and 4120 add a trip of 4000.
6. **The ignition loses climb as bug 2 does.** With "off" and "on" around halts of 30 seconds, that
   hill's climb is 0 too. There it's the rule that heights are measured afresh.
7. **Passing the same place again can be a stop, if fixes are far apart.** A fix each minute at
   x = 0, 900, … 4500, 3600, … 0 gives a stop of 120 at x = 3600, though the van never halts. An
   hour of 90-second laps of a 400 m circle, with a fix every 30 seconds, is one stop and 0 m.
8. **A shuffle from a track's first stop stays listed,** though the ticket lists none. That's the
   open question in NOTES.md.
9. **Folding can join stops that are 50 km apart.** The drive, off at 600, on at 900, x = 9030, 9060
   and 9090 at 910, 920 and 930, and x = 59,000 every 10 seconds from 940 to 1290. The relocation
   isn't distance, so with a length of 100 the call at x = 9000 is listed at x = 59,000.

## 2027-01-07, a second review, of 13c962a
The code is as in the review above, and so are the units and defaults. "The fast drive" has a fix
each second from t = 0 to 60, at x = 30t.

**Tried,** from another package, where that review didn't look:
- Fixes that come in bursts, and outliers, late messages and wrong dates in among good fixes.
- 264 simulated hilly days, on foot and by car, with 0.2 to 10 seconds between fixes, a barometer or
  none, and an accuracy that's steady or keeps changing. Also 420 parked nights of a phone.
- 5,000 messy tracks, each also shifted in time and space, rotated, with its heights negated or left
  out, and with a vague fix after every event. Nothing changed that shouldn't have, and no trip took
  no time.
- Split times around stops, README's advice for fixes that are minutes apart, and other values of
  `stop_time`, `stop_radius`, `departure_fixes`, `relocation_fixes` and `noise_margin`.

### Bugs
**1. A parked van drives 72 km overnight, on outliers that never come two in a row.**
- Input: x = 0 each minute from t = 0 to 300. Then, for i from 1 to 480 and T = 300 + 60i, a burst
  of three fixes: x = 300 + 100(i mod 4) at T, x = 0 at T + 1, and x = 0 at T + 2. That's a tracker
  that wakes each minute, and whose first fix on waking is bad.
- Right answer: a distance of 0, and one stop at x = 0. SPEC.md adds no mileage while the object
  stands still. NOTES.md says that at a stop, fewer than `departure_fixes` outliers in a row don't
  count, and here two exact fixes follow each one. If those come at T + 20 and T + 40, it gives 0.
- It gave: **a trip of 72,300, with 28,800 moving.** All 480 outliers were `:accepted`, and all 960
  true fixes in the bursts were `:jumped`.
- Three bad fixes are enough. Take 15 such bursts, where the first fix is at x = 300 in the first
  three and at 0 in the rest. That gives a trip of 300, and a stop at x = 300 from 360 to 480.
- With one burst in five starting badly, by a normal error of 300 on each axis, 77 of 100 nights had
  mileage, and the median was 1752. With one in ten it was 20 nights. Evenly spaced, none had any.

**2. One late wild fix loses a tunnel that's otherwise counted.** This one needs rare input.
- Input: the fast drive, and then three wild fixes at x = 0, in this order: y = 50,000 at t = 130,
  y = -50,000 at 190, and y = 70,000 at 95. Then x = 30t each second from 191 to 250.
- Right answer: 7500. NOTES.md allows a fix the longest silence, "wherever among the jumps it fell",
  and by rule 10 one within that reach isn't a jump. No jump is dated between 130 and 190, which
  allows 4200, and the fix at 191 is 3930 from the last accepted one. It does give 7500 if the same
  three come in order of time, or if the late one is left out.
- It gave: **3480.** The fix at 191 was `:jumped`, and the one at 194 was a relocation.

### For the owner to decide
These follow the rules in README.md or NOTES.md, but could hurt a user. I saw each of them.
1. **A phone whose accuracy changes gains mileage, even when parked.** I used the receiver of
   tests/noise.tests, with a `memory` of 0.98 and no outliers, and switched its accuracy between 5
   and 30 every ten minutes. Of 30 parked nights, 28 had mileage, with a median of 149 m in two
   trips. Switching between 5 and 50 each minute, all did, with a median of 920 m. At a steady 5 or
   30, none did. A 12 km walk with a fix each second, independent errors and an accuracy that
   wanders among 3, 10 and 30 came out 11% to 19% too long, and 42% to 59% with five a second.
2. **Signals can lose a whole day even if "off" has a position,** passed first as README.md says.
   For i from 0 to 19, with T = 1000i and X = 6000i: on at T, X + 3000 at T + 200, X + 6000 at
   T + 400, and off. The distance is 0, and 117,000 without the signals, and every fix is accepted.
   README's advice to leave out the signals doesn't cover such a tracker.
3. **With no signals, a tracker that sleeps loses every drive of three fixes.** It's at x = 0 each
   minute until 300. Then each hour it goes 2700 farther, with fixes a minute and 900 apart. Ten
   such drives give a distance of 0 and no trip, and every fix is accepted.
4. **A split just before a stop is missing, or is timed after the stop.** A runner has a fix each
   second at x = 3t, passes 5000 at t = 1667, and stands at 5015 until t = 5272. There's no split at
   5000. Once the runner goes on, there's one at t = 5278, which is an hour late.
5. **One wild fix that points down a tunnel loses it.** The fast drive, x = 3000 at t = 61, and
   x = 30t each second from 121 to 180 give 3510, and 5400 without that fix. That's the rule about
   half the speed, but rule 10 and README's "a tunnel with wild fixes at its ends is counted" read
   as if it couldn't happen.
6. **A receiver that repeats its last position in a tunnel loses it too.** The fast drive, x = 1800
   each second from 61 to 159, and x = 30t from 160 to 220 give 3510 of 6600.
7. **Wild fixes can shut out the true ones for good.** The fast drive goes on until t = 3660, but
   y = ±50,000 in turn at 61, 62, 63 and 64, and y = 50,000 at every fourth second after that. All
   3600 fixes are `:jumped`, though three in four are exact, and the distance is 1800 of 109,800.
8. **Short hops lose distance if fixes are better at rest.** Forty times over, go 130 at 10 m/s with
   an accuracy of 30, and stand for 200 seconds with 5. Exact fixes each second give 3200 of 5200,
   and 5200 if the accuracy is always 30. README.md only warns of "the last few meters".
9. **A bad first fix misplaces a whole night, if the track begins off.** Off at 0, x = 2000 at 0,
   and x = 0 each minute for eight hours give one stop at x = 2000, against 480 fixes.
10. **Two misdated fixes needn't be next to each other to lose the day.** Take an hour at x = 15t
    with a fix each minute, and date those of t = 660 and 900 a day ahead. That gives 9000 of
    54,000. Dating only the first ahead, by 18 minutes, gives 33,300. So a date can get through
    that's further ahead than README's "up to `max_outage`".
