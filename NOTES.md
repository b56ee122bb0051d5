# Notes

## Open questions
- **Does the straight line across a gap count as distance?** The spec doesn't say. It counts
  across a short gap, such as a tunnel, and not across a long outage or a relocation.
- **Is a short halt moving time?** It is here: only a recognized stop is stopped time.
- **Does an ignored fix extend the elapsed time?** It doesn't here, since a receiver without a lock
  often has a wrong clock too. Elapsed time runs from the first accepted fix to the last.
- **Can the clock jump?** The spec only speaks of jumps in position, so a good fix's time is
  believed. After one that's dated far ahead, earlier ones are reported as out of order.

## Rules that must always hold
1. A parked cart travels nowhere: fixes inside the anchor's noise radius add no distance.
2. Moving, stopped and unknown time add up exactly to the elapsed time.
3. A fix that implies an impossible speed is ignored.
4. A relocation is accepted only after several later fixes agree, and the jump is never mileage.
5. The odometer never runs backward.
6. The trips and stops agree with the totals, and never overlap.
7. Each chosen distance that was reached has one split time, and they come in order.
