// Finds the longest stretch of time in which no fix is dated, though fixes may come in any order.

// `gaps` is in order of time. One that's no longer than an earlier one isn't kept, so they're few.
// The longest alone wouldn't do, since it may end at a fix that's dated far ahead.
pub type Silences { gaps: List<Gap> }

type Gap { start: Moment, end: Moment }

const end_of_time = Moment.epoch() + Duration.from_seconds(Int.max_value())

pub fn Silences.new(start: Moment) -> Silences {
  Silences { gaps: [Gap { start, end: end_of_time }] }
}

// Breaks the silence at this time.
pub fn Silences.add(edit self, time: Moment) {
  var at = @gaps.partition_point(gap => gap.end <= time)
  if at == @gaps.size or time <= @gaps[at].start { return }

  broken = @gaps.remove(at)
  for half in [Gap { ..broken, end: time }, Gap { ..broken, start: time }] {
    if half.length() > @longest_of_first(at) {
      @gaps.insert(at, half)
      at += 1
    }
  }
}

// The longest silence from the start up to this time. What's dated after it doesn't count.
pub fn Silences.longest_until(self, time: Moment) -> Duration {
  at = @gaps.partition_point(gap => gap.end <= time)
  unfinished = if @gaps.get(at) is some(gap) { time - gap.start } else { 0s }
  max(@longest_of_first(at), unfinished)
}

fn Silences.longest_of_first(self, count: Int) -> Duration {
  if count == 0 { 0s } else { @gaps[count - 1].length() }
}

fn Gap.length(self) -> Duration { @end - @start }
