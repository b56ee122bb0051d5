import ./samples { fix, off_signal, on_signal, parked }

// Judges a fix that isn't back at a stop.
fn Gate.outcome_of(edit self, fix: Fix) -> Outcome { @judge(fix, journey: none).outcome }

fn outcomes(track: [Fix], settings: Settings = Settings {}) -> List<Outcome> {
  var gate = Gate(settings)
  track.map(next => gate.outcome_of(next))
}

// The outcomes of fixes at these places, a second apart.
fn outcomes_along(xs: [Int], settings: Settings = Settings {}) -> List<Outcome> {
  outcomes(List.filled_by(xs.size, i => fix(i, xs[i])), settings)
}

test "a step may be as long as the top speed and the noise radius allow" {
  expect outcomes_along([0, 90]) == [:accepted, :accepted]
  expect outcomes_along([0, 91]) == [:accepted, :jumped]
  expect outcomes([fix(0, 0), fix(10, 0, 720)]) == [:accepted, :accepted]
  expect outcomes([fix(0, 0), fix(10, 0, 721)]) == [:accepted, :jumped]
}

test "the noise radius takes both accuracies and the margin" {
  // 70 m of travel, and 3 * (1 + 9) m of noise.
  settings = Settings { noise_margin: 3 }
  first = fix(0, 0, accuracy: 1)
  expect outcomes([first, fix(1, 100, accuracy: 9)], settings) == [:accepted, :accepted]
  expect outcomes([first, fix(1, 101, accuracy: 9)], settings) == [:accepted, :jumped]
}

test "the noise radius isn't granted again for each step" {
  // At 5 m/s, 40 m takes more than two seconds and 20 m of noise.
  expect outcomes_along([0, 20, 40], Settings { max_speed: 5 }) == [:accepted, :accepted, :jumped]
}

test "the top speed may be kept up for good, with noise on top" {
  along = List.filled_by(1000, i => 70 * i + if i % 3 == 0 { -10 } else { 10 })
  expect outcomes_along(along).all(outcome => outcome is :accepted)
}

test "a wait saves up no speed, and a relocation starts afresh" {
  expect outcomes_along([0, 0, 0, 0, 90, 161])[4..] == [:accepted, :jumped]
  expect outcomes_along([0, 5000, 5000, 5000, 5000, 5090])[4..] == [:relocated, :accepted]
}

test "a vague fix is ignored, even as the first" {
  expect outcomes([fix(0, 9000, accuracy: 50.001), fix(1, 0, accuracy: 50)])
    == [:too_vague, :accepted]
}

test "a repeated or late fix is ignored" {
  expect outcomes([fix(5, 0), fix(5, 0), fix(4, 0), fix(6, 0)])
    == [:accepted, :out_of_order, :out_of_order, :accepted]
}

test "a jump is accepted once three later fixes agree" {
  expect outcomes_along([0, 5000, 5030, 5060, 5090, 5120])
    == [:accepted, :jumped, :jumped, :jumped, :relocated, :accepted]
  expect outcomes_along([0, 5000, 5030], Settings { relocation_fixes: 1 })
    == [:accepted, :jumped, :relocated]
}

test "a fix back home starts the count again" {
  expect outcomes_along([0, 5000, 5000, 5000, 0, 5000])
    == [:accepted, :jumped, :jumped, :jumped, :accepted, :jumped]
}

test "jumps that disagree never relocate" {
  expect outcomes_along([0, 5000, -5000, 5000, -5000, 5000, -5000])[1..].all(o => o is :jumped)
}

test "once jumps disagree, a fix has to be within the reach that the first of them exceeded" {
  expect outcomes_along([0, 5000, -5000, 90]) == [:accepted, :jumped, :jumped, :accepted]
  expect outcomes_along([0, 5000, -5000, 9000, 91, 121, 151, 181])[4..]
    == [:jumped, :jumped, :jumped, :relocated]

  // The first is the earliest, and not the first to come.
  expect outcomes([fix(0, 0), fix(3600, 9_000_000), fix(1, 5000), fix(2, 91)])[3] == :jumped
}

test "once jumps disagree, a fix is allowed the longest silence among them" {
  // Ten seconds and the noise make 720 m. The jumps around the silence may agree with each other.
  jumps = [fix(0, 0), fix(1, 5000), fix(11, each(5000, 9000)), fix(12, -5000), fix(17, 20_000)]
  expect outcomes(jumps + [fix(18, 720)])[5] == :accepted
  expect outcomes(jumps + [fix(18, 721)])[5] == :jumped
}

test "a silence before the last accepted fix isn't allowed again" {
  track = [fix(0, 0), fix(1, 5000), fix(61, -5000), fix(62, 0), fix(63, 5000), fix(64, -5000)]
  expect outcomes(track + [fix(65, 91)])[3..] == [:accepted, :jumped, :jumped, :jumped]
}

test "the reach grows again after a fix is believed" {
  expect outcomes_along([0, 5000, -5000, 0, 5000, 160])[3..] == [:accepted, :jumped, :accepted]
}

test "a repeated jump is no witness, and doesn't break the run" {
  jump = fix(1, 5000)
  expect outcomes([fix(0, 0), jump, fix(2, 5000), jump, jump, fix(3, 5000), fix(4, 5000)])
    == [:accepted, :jumped, :jumped, :out_of_order, :out_of_order, :jumped, :relocated]
}

test "a small jump doesn't turn into travel by waiting" {
  expect outcomes_along([0, 120, 120, 120, 120])
    == [:accepted, :jumped, :jumped, :jumped, :relocated]
}

test "a car that drives past an outlier isn't drawn to it" {
  expect outcomes_along([0, 100, 60, 90]) == [:accepted, :jumped, :accepted, :accepted]
}

test "a fix that fits both sides goes with the jump only at less than half the speed" {
  // Beyond the noise, 84 m takes 32 m/s from home and 16 m/s from the jump.
  expect outcomes_along([0, 120, 84]) == [:accepted, :jumped, :accepted]
  expect outcomes_along([0, 120, 85]) == [:accepted, :jumped, :jumped]
}

test "a jump that's dated far ahead blocks nothing" {
  expect outcomes([fix(0, 0), fix(3600, 9_000_000), fix(1, 10)]) == [:accepted, :jumped, :accepted]
}

test "a small jump doesn't turn into travel by being repeated" {
  // At two seconds it's within reach of home.
  again = fix(2, 120)
  expect outcomes([fix(0, 0), fix(1, 120), again, again, fix(3, 120), fix(4, 120)])
    == [:accepted, :jumped, :jumped, :out_of_order, :jumped, :relocated]
}

test "a jump that's dated far ahead doesn't hold up a real one" {
  expect outcomes([fix(0, 0), fix(3600, 9_000_000)] + parked(1, 4, 5000))
    == [:accepted, :jumped, :jumped, :jumped, :jumped, :relocated]
}

test "a witness that's dated far ahead doesn't hold up its run" {
  expect outcomes([fix(0, 0), fix(1, 5000), fix(3600, 5000)] + parked(2, 4, 5000))
    == [:accepted, :jumped, :jumped, :jumped, :jumped, :relocated]
}

test "a jump is accepted even if its fixes come in swapped pairs" {
  track = [fix(0, 0)] + [2, 1, 4, 3, 6, 5, 8].map(second => fix(second, 5000))
  expect outcomes(track).find(:relocated) == 7
}

// The outcomes of these fixes, after one at 0 s and another that's dated 5000 s.
fn outcomes_after_outage(track: [Fix], settings: Settings = Settings {}) -> List<Outcome> {
  copy outcomes([fix(0, 0), fix(5000, 0)] + track, settings)[2..]
}

fn relocates_at(track: [Fix]) -> Int? { outcomes_after_outage(track).find(:relocated) }

test "a misdated fix is withdrawn by more than relocation_fixes fixes, from any place" {
  expect outcomes_after_outage(parked(1, 5, each(0, 9_000_000)))
    == [:out_of_order, :out_of_order, :out_of_order, :relocated, :accepted]
  expect outcomes_after_outage(parked(1, 2, 0), Settings { relocation_fixes: 1 })
    == [:out_of_order, :relocated]
}

test "a witness against a date is more than an outage before it, and after the other fixes" {
  expect relocates_at(parked(4096, 4099, 0)) == 3 and relocates_at(parked(4097, 4200, 0)) is none
  expect relocates_at(parked(-9, 0, 0)) is none and relocates_at(parked(0, 4, 0)) == 4
}

test "any other accurate fix breaks a run against a date" {
  other = each(fix(0, 0), fix(4500, 0), fix(5001, 9000), fix(3, 9000))
  expect relocates_at(parked(1, 2, 0) + [other] + parked(4, 9, 0)) == 6
}

test "a witness against a date starts a run of its own if it's out of reach or out of order" {
  expect relocates_at(parked(1, 2, 0) + parked(3, 9, 91)) == 5
  expect relocates_at(parked(5, 7, 0) + parked(1, 4, 0)) == 6
}

test "a vague fix or a repeat is no witness against a date, and doesn't break the run" {
  other = each(fix(1, 0), fix(2, 0), fix(3, 0, accuracy: 51))
  expect relocates_at(parked(1, 2, 0) + [other] + parked(4, 9, 0)) == 4
}

test "the fix that withdraws a misdated one may be withdrawn in turn, but no earlier one" {
  expect outcomes_after_outage(parked(2000, 2003, 0) + parked(1, 4, 0))[7] == :relocated
  expect outcomes_after_outage(parked(1, 4, 0) + parked(-2000, -1990, 0))
      .find_last_where(o => o is :relocated)
    == 3
  expect relocates_at([fix(5001, 0)] + parked(1, 9, 0)) is none
}

test "a signal is ignored if it repeats the present state, which starts on" {
  var gate = Gate(Settings {})
  expect [
    on_signal(0),
    off_signal(1),
    off_signal(2),
    off_signal(0),
    on_signal(1),
    on_signal(3),
  ].map(signal => gate.judge_signal(signal))
    == [:repeated, :accepted, :repeated, :repeated, :accepted, :repeated]
}

test "a signal is ignored if it's dated before the latest accepted fix or signal" {
  var gate = Gate(Settings {})
  for next in [fix(10, 0), fix(20, 9000), fix(30, 0, accuracy: 51)] { _ = gate.outcome_of(next) }
  expect [off_signal(9), off_signal(10), on_signal(15), off_signal(14), off_signal(15)].map(
    signal => gate.judge_signal(signal)
  ) == [:out_of_order, :accepted, :accepted, :out_of_order, :accepted]
}

test "an accurate fix that's dated before the latest accepted signal is out of order" {
  var gate = Gate(Settings {})
  if each(false, true) { _ = gate.outcome_of(fix(0, 0)) }
  _ = gate.judge_signal(off_signal(10))
  expect [fix(9, 0, accuracy: 51), fix(9, 0), fix(10, 0), fix(10, 1)].map(
    next => gate.outcome_of(next)
  ) == [:too_vague, :out_of_order, :accepted, :out_of_order]
}

test "a jump's run goes on through a signal" {
  var gate = Gate(Settings {})
  for next in [fix(0, 0)] + parked(1, 3, 5000) { _ = gate.outcome_of(next) }
  expect gate.judge_signal(off_signal(4)) == :accepted
    and gate.outcome_of(fix(4, 5000)) == :relocated
}

test "a fix that's dated before a signal is no witness against a date, and breaks the run" {
  var gate = Gate(Settings {})
  _ = gate.outcome_of(fix(0, 0))
  _ = gate.judge_signal(off_signal(10))
  track = [fix(5000, 0)] + parked(6, 12, 0) + [fix(9, 0)] + parked(13, 20, 0)
  expect track.map(next => gate.outcome_of(next)).find(:relocated) == 12
}

test "an accepted signal ends a run against a date, and an ignored one doesn't" {
  var gate = Gate(Settings {})
  for next in [fix(0, 0), fix(5000, 0)] + parked(1, 3, 0) { _ = gate.outcome_of(next) }
  is_ignored =
    gate.judge_signal(each(on_signal(5000), off_signal(3), off_signal(5000))).is_ignored()
  expect gate.outcome_of(fix(4, 0)) == if is_ignored { :relocated } else { :out_of_order }
}
