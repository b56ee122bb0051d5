# Reviews

## 2027-01-07, of 7234214
Times are in seconds and lengths in meters. The settings are the defaults, y is 0 and the accuracy
is 5, unless a case says otherwise. "The drive" has a fix every 30 seconds from t = 0 to 600, at
x = 15t.

**Tried,** from another package that imports this one:
- README's first example, the demo, and floats that are NaN, infinite or just out of range.
- Walks, hills, laps and turns with a known answer, and 1,500 simulated days of a van. Those had 1
  to 60 seconds between fixes, with and without signals, sleep and repeated messages.
- `without_shuffles` against a model of my own, on 18,000 messy tracks with many ties. They agreed.
- 10,000 tracks at the ends of time, space and the settings. None panicked.
- A million events each of driving, jumps, outages, wrong dates and signals, and 200,000 chosen
  splits. None took a second.

### Bugs
**1. A slow, steady walk uphill has no climb, and almost no moving time.**
- Input: a fix each second from t = 0 to 6000, at x = t / 2 and height t / 10, with an accuracy of
  20. That's a walker at 1.8 km/h who gains 360 m an hour and never halts. Every fix is exact.
- Right answer: about 600 of climb, and about 6000 moving. SPEC.md's stop is where fixes linger in a
  small area, and these go on for 3 km. With an accuracy of 5, the same track gives a climb of
  598.4, 6000 moving and no stop.
- It gave: **a climb of 0, with 18 moving and 5982 stopped,** and a distance of 2880. There are 19
  stops, and 18 trips of 160 m in one second each. `height_noise: 2` changes nothing.
- The climb is also 0 at 0.3 m/s with an accuracy of 5, at 0.4 with 10, and at 1 with 50. With
  drifting noise it was 0 at 0.6 with 20, and at 0.8 with 30. One test allows for a pace "that's
  taken for stops", but only checks the distance. README.md warns of none of this. Even if such a
  pace may count as stopped, the distance is counted and the whole hill is lost.

**2. Stops on the way up a long hill lose all of its climb.**
- Input: a fix each second, at height x / 20, from x = 0. Forty times over, go on at 10 m/s for 30
  seconds and then stand for 180. There are no signals. That's a round of 40 drops up a 5% road.
- Right answer: about 600 of climb. The heights are exact, never fall, and end 600 above the first,
  which is 30 times the noise. None changes while the van stands, so the rule about a change of
  height during a stop doesn't explain it. With halts of 100 seconds, the climb is 599.
- It gave: **a climb of 0,** in the total and in all 40 trips, with the right distance of 12,000.

### For the owner to decide
These follow the rules in README.md or NOTES.md, but could hurt a user. I saw each of them.
1. **Signals can lose a whole day.** Take 50 drives of 1800, each with two fixes, and one fix while
   off. For i from 0 to 49, with T = 600i and X = 1800i: on at T, X + 900 at T + 60, X + 1800 at
   T + 120, off, and X + 1800 at T + 300. The distance is 0, and 89,100 without the signals. All the
   fixes are accepted, so nothing tells the caller.
2. **One misdated signal, or two misdated fixes, lose good driving.** After the drive, off at 600
   and a fix there at 900, an "on" that's dated 899 loses the next 9 km. An "off" that's dated a day
   ahead loses all that follows that day, and so do two such fixes in a row.
3. **One outlier just before "off" gives a parked van kilometers.** It's at x = 0 each minute until
   600, x = 2000 at 660, off at 690, and x = 0 at 720. That's a trip of 4000. README's example of
   this is only 45 m out.
4. **A tracker that sleeps, and gives no position with "off", splits a call in two.** The drive, off
   at 620, on at 2000, and x = 9300 every 30 seconds from 2030 to 2300. The van hasn't moved since
   620, but it has a stop at 9000, a trip of 300 at t = 2000, and another stop. If the first fix is
   dated 2000, the 300 is lost, and no length of shuffle joins the two stops. Nearly every such
   simulated day with 30 or 60 seconds between fixes had a misplaced or an extra stop.
5. **A tow is mileage if the first fix is slow.** The drive, off at 600, on at 4000, and x = 13,000
   at 4060, 4090 and 4120 add a trip of 4000.
6. **The ignition loses climb as bug 2 does.** With "off" and "on" around halts of 30 seconds, that
   hill's climb is 0 too. There it's the rule that heights are measured afresh.
7. **Passing the same place again can be a stop, if fixes are far apart.** A fix each minute at
   x = 0, 900, … 4500, 3600, … 0 gives a stop of 120 at x = 3600, though the van never halts. An
   hour of 90-second laps of a 400 m circle, with a fix every 30 seconds, is one stop and 0 m.
8. **A shuffle from a track's first stop stays listed,** though the ticket lists none. That's the
   open question in NOTES.md.
9. **Folding can join stops that are 50 km apart.** The drive, off at 600, on at 900, x = 9030, 9060
   and 9090 at 910, 920 and 930, and x = 59,000 every 10 seconds from 940 to 1290. The relocation
   isn't distance, so with a length of 100 the call at x = 9000 is listed at x = 59,000.
