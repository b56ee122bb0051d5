import random
import ./samples { at }

fn silences_of(seconds: [Int]) -> Silences {
  var silences = Silences(at(0))
  for second in seconds { silences.add(at(second)) }
  silences
}

// The slow and plain way.
fn longest_of(seconds: [Int], until: Int) -> Duration {
  times = ([0, until] + seconds.filter(second => second < until)).sorted()
  (List.filled_by(times.size - 1, i => times[i + 1] - times[i]).max() else 0) * 1s
}

test "a date far ahead is no silence, and hides none" {
  expect silences_of([1, 61, 9000]).longest_until(at(62)) == 60s
  expect silences_of([9000, 1, 61, 8000, 62]).longest_until(at(63)) == 60s
  expect silences_of([1, 61, 9000, 62]).longest_until(at(162)) == 100s
}

test "a late fix breaks the silence that it's dated in" {
  expect silences_of([1, 61, 62, 21]).longest_until(at(63)) == 40s
}

test "the longest silence is exact for fixes in order" (seconds: List<u8>, until: u8) {
  times = seconds.map(second => Int(second)).sorted()
  expect silences_of(times).longest_until(at(until)) == longest_of(times, until)
}

test "the longest silence is exact for fixes in any order" (seconds: List<u8>, until: u8) {
  times = seconds.map(second => Int(second))
  expect silences_of(times).longest_until(at(until)) == longest_of(times, until)
}

test "the longest silence is exact after each of many fixes, however far apart" (seed: u64) {
  var rng = random.new(seed), silences = Silences(at(0)), times = List<Int>()
  span = Int(10).pow(rng.between(1, 11))
  for _ in 0..100 {
    time = rng.between(1, span)
    expect silences.longest_until(at(time)) == longest_of(times, time)
    silences.add(at(time))
    times.push(time)
  }
}

test "the longest silence is exact across the epoch, where all of a date's bits change" (
  seconds: List<u8>,
  until: u8,
) {
  var silences = Silences(Moment.from_seconds(-100))
  times = seconds.map(second => Int(second))
  for time in times { silences.add(Moment.from_seconds(time - 100)) }
  expect silences.longest_until(Moment.from_seconds(Int(until) - 100)) == longest_of(times, until)
}
