// Finds the longest stretch of time in which no fix is dated, though fixes may come in any order.

// A tree of all the dates, since a late fix may break any silence. `longest` is the longest between
// the first and the last. Dates are halved at the highest bit in which they differ, so no order of
// fixes makes the tree more than 64 deep.
pub type Silences {
  first: Moment,
  last: Moment,
  longest: Duration = 0s,
  halves: Box<Halves>? = none,
}

type Halves { early: Silences, late: Silences }

pub fn Silences.new(start: Moment) -> Silences { Silences { first: start, last: start } }

// Breaks the silence at this time.
pub fn Silences.add(edit self, time: Moment) {
  if time == @first or time == @last { return }

  // It belongs in a half if it shares more high bits with that end than the two ends do.
  from_first = differing_bits(time, @first)
  from_last = differing_bits(time, @last)
  if edit @halves is some(halves) and min(from_first, from_last) < differing_bits(@first, @last) {
    if from_first < from_last { halves.early.add(time) } else { halves.late.add(time) }
  } else {
    others = replace(edit self, Silences(time))
    @halves = Box.of(
      if time < others.first {
        Halves { early: Silences(time), late: others }
      } else {
        Halves { early: others, late: Silences(time) }
      }
    )
  }

  @sum_up_halves()
}

// The longest silence from the start up to this time. What's dated after it doesn't count.
pub fn Silences.longest_until(self, time: Moment) -> Duration {
  if time <= @first { return 0s }
  if time >= @last { return max(@longest, time - @last) }

  halves = @halves else panic("it has several dates")
  max(halves.early.longest_until(min(time, halves.late.first)), halves.late.longest_until(time))
}

fn Silences.sum_up_halves(edit self) {
  halves = @halves else panic("it has several dates")
  @first = halves.early.first
  @last = halves.late.last
  between = halves.late.first - halves.early.last
  @longest = max(between, max(halves.early.longest, halves.late.longest))
}

fn differing_bits(a: Moment, b: Moment) -> u64 { u64.wrap(a.micros()) ^ u64.wrap(b.micros()) }
