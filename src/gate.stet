// Decides which fixes and signals to believe.

import ./fixes { Fix, separation }
import ./journey { Journey }
import ./settings { Settings }
import ./signals { Ignition, Signal, SignalOutcome }
import ./silences { Silences }

// What became of a fix.
pub type Outcome =
  | accepted
  | relocated     // It confirmed a jump or a wrong date, so measuring goes on from here.
  | jumped        // It's ignored, as it implies an impossible speed or follows a fix that did.
  | too_vague     // It's ignored, as its accuracy is worse than `worst_accuracy`.
  | out_of_order  // It's ignored, as it's a repeat, or late for the last accepted fix or signal.

pub table Outcome.is_ignored(self) -> Bool {
  :accepted or :relocated                => false
  :jumped or :too_vague or :out_of_order => true
}

// A fix's outcome, along with which accepted fixes it withdraws.
pub table Verdict    | outcome: Outcome {
  accepted           | :accepted
  withdraws_outliers | :accepted
  relocated          | :relocated
  withdraws_misdated | :relocated
  jumped             | :jumped
  too_vague          | :too_vague
  out_of_order       | :out_of_order
}

pub fn Verdict.is_ignored(self) -> Bool { @outcome.is_ignored() }

// `suspects` holds a fix that jumped, and then the later ones that agree with it.
pub type Gate {
  pub readonly settings: Settings,
  pub readonly trusted: Fix?,
  // This keeps up with the trusted fix, except while the speed from here is over the limit. A fix
  // has to be within reach of both, or each step could be too long by the noise radius.
  pub readonly baseline: Fix?,
  pub readonly suspects: List<Fix>,
  // The silences among all the jumps since the trusted fix, and whether one has displaced another.
  silences: Silences? = none,
  jumps_disagree: Bool = false,
  // The date of the accepted fix before the trusted one.
  pub readonly previous: Moment? = none,
  // The latest accurate fixes, which agree with each other that the trusted one is misdated.
  pub readonly objectors: List<Fix> = [],
  // The latest accepted signal.
  pub readonly signal: Signal? = none,
}
  claim (@baseline is none) == (@trusted is none)
  claim if @suspects.is_empty() { @silences is none and not @jumps_disagree }
  claim @suspects.size <= @settings.relocation_fixes
  claim every i in 1..@suspects.size { @settings.can_reach(@suspects[i - 1], @suspects[i]) }
  claim every j in 0..@suspects.size {
    every i in 0..j { @suspects[i].time < @suspects[j].time }
  }
  claim every suspect in @suspects { @trusted is some(before) and before.time < suspect.time }
  claim if @previous is some(time) { @trusted is some(latest) and time < latest.time }
  claim @objectors.size <= @settings.relocation_fixes
  claim every i in 1..@objectors.size { @settings.can_reach(@objectors[i - 1], @objectors[i]) }
  claim every objector in @objectors { @is_objection(objector) }

pub fn Gate.new(settings: Settings) -> Gate {
  Gate { settings, trusted: none, baseline: none, suspects: [] }
}

// All that it asks of the journey is whether a fix that would be a jump is back at a stop.
pub fn Gate.judge(edit self, fix: Fix, journey: Journey?) -> Verdict {
  spec is_return = journey is some(before) and before.is_return(fix, old @settings)

  claim @settings == old @settings and @signal == old @signal
  claim if not result.is_ignored() { not @is_before_signal(fix) }
  claim @trusted == if result.is_ignored() { old @trusted } else { some(fix) }
  claim @baseline == old @baseline
    or @baseline == fix and not result.is_ignored()
    or @baseline == journey?.gauge.latest and result is :withdraws_outliers
  claim (result is :too_vague) == (fix.accuracy > @settings.worst_accuracy)

  // Time only goes back when the trusted fix is withdrawn, and then not past the one before it.
  claim (result is :withdraws_misdated) == (old self).shows_misdating(fix)
  claim if old @trusted is some(before) and result is :accepted | :withdraws_outliers | :relocated {
    fix.time > before.time
  }

  claim @tracks_dates(old self, fix, result.outcome)

  // A fix that's back at a stop is no jump, and no other withdraws outliers.
  claim if is_return { result is not :jumped | :relocated }
  claim if result is :withdraws_outliers { is_return }

  // Otherwise only a relocation gets past the speed limit, at the end of a run of fixes that agree.
  claim if result is :accepted { (old self).is_possible(fix) }
  claim if result is :relocated {
    (old @suspects).size == @settings.relocation_fixes
      and (old @suspects).last() is some(latest)
      and @settings.can_reach(latest, fix)
  }

  // The run is made of fixes that were offered since the last one that was believed.
  claim match result.outcome {
    :accepted | :relocated => @suspects.is_empty()
    :jumped => @suspects == [fix] or @suspects == before_time(old @suspects, fix.time) + [fix]
    :too_vague | :out_of_order => @suspects == old @suspects
  }

  // A good fix is believed unless a jump is in question.
  claim if result is not :too_vague and (old @suspects).is_empty() {
    (result is :accepted) == (old self).is_possible(fix)
  }

  // Nothing keeps a run from starting, or from growing.
  claim (result is :out_of_order)
    == ((old self).is_stale(fix) and result is not :too_vague | :withdraws_misdated)
  claim if result is :jumped
      and (old @suspects).last() is some(latest)
      and @settings.can_reach(latest, fix) {
    @suspects == old @suspects + [fix]
  }

  if fix.accuracy > @settings.worst_accuracy { return :too_vague }
  if @signal is some(signal) and fix.time < signal.time {
    @objectors.clear()
    return :out_of_order
  }

  trusted = @trusted else {
    @trust(fix, baseline: fix)
    return :accepted
  }

  if fix.time <= trusted.time { return @judge_late(trusted, fix) }
  @objectors.clear()

  // A repeated message neither supports a jump nor breaks its run.
  earlier = @suspects.partition_point(suspect => suspect.time < fix.time)
  if @suspects.get(earlier) == fix { return :out_of_order }

  baseline = @baseline else panic("it's set along with the trusted fix")
  is_in_reach = @settings.can_reach(trusted, fix)
    and @settings.can_reach(baseline, fix)
    and not @is_scatter(trusted, fix)

  // A suspect's clock is as doubtful as its place. One that's dated far ahead mustn't hold up the
  // run, or the jump would pass as travel once it came within reach.
  joins_run = @suspects[..earlier].last() is some(suspect)
    and @settings.can_reach(suspect, fix)
    and (not is_in_reach or sides_with(suspect, trusted, fix, @settings))
  if is_in_reach and not joins_run {
    @accept(fix, from: baseline)
    return :accepted
  }

  // If the way back to a stop is impossible, it's the fixes that left it that were wrong.
  if journey is some(current) and current.is_return(fix, @settings) {
    @accept(fix, from: current.gauge.latest)
    return :withdraws_outliers
  }

  if not joins_run {
    @jumps_disagree = not @suspects.is_empty()
    @suspects = [fix]
  } else if earlier < @settings.relocation_fixes {
    @suspects.truncate(earlier)
    @suspects.push(fix)
  } else {
    @trust(fix, baseline: fix)
    return :relocated
  }

  @break_silence(trusted, fix)
  :jumped
}

// Believes a fix that's within reach of an earlier one, whatever has come between them.
pub fn Gate.accept(edit self, fix: Fix, from: Fix) {
  proved require @previous is not some(previous) or previous < fix.time

  @trust(fix, baseline: if @settings.can_travel(from, fix) { fix } else { from })
}

pub fn Gate.judge_signal(edit self, signal: Signal) -> SignalOutcome {
  if signal.ignition == @ignition() { return :repeated }
  if @signal is some(latest) and signal.time < latest.time { return :out_of_order }
  if @trusted is some(latest) and signal.time < latest.time { return :out_of_order }

  // Any fix that could contradict the trusted one's date is now out of order.
  @objectors.clear()
  @signal = signal
  :accepted
}

pub fn Gate.ignition(self) -> Ignition { @signal?.ignition else :on }

// Ignores a fix that's no later than the trusted one, unless it's the last of a run that shows that
// one to be misdated. Then it takes that one's place.
fn Gate.judge_late(edit self, trusted: Fix, fix: Fix) -> Verdict {
  proved require @trusted == trusted and fix.accuracy <= @settings.worst_accuracy
  proved require not @is_before_signal(fix)
  claim result is :out_of_order | :withdraws_misdated
  claim (result is :withdraws_misdated) == (old self).shows_misdating(fix)
  claim @tracks_dates(old self, fix, result.outcome)

  if not @contradicts(trusted, fix) {
    @objectors.clear()
    return :out_of_order
  }

  // As in a jump's run, a repeated message counts for nothing.
  earlier = @objectors.partition_point(objector => objector.time < fix.time)
  if @objectors.get(earlier) == fix { return :out_of_order }

  if @objectors.last() is some(last) and not @settings.can_reach(last, fix) { @objectors.clear() }
  if @objectors.size < @settings.relocation_fixes {
    @objectors.push(fix)
    return :out_of_order
  }

  @trust(fix, baseline: fix)
  :withdraws_misdated
}

// Whether a fix would be in order but for the trusted one, and is too far before it to be just
// late.
fn Gate.contradicts(self, trusted: Fix, fix: Fix) -> Bool {
  trusted.time - fix.time > @settings.max_outage
    and (@previous is not some(previous) or previous < fix.time)
}

// Whether a fix is only within reach because time has passed among jumps that disagree. The longest
// silence still counts, since a receiver often goes wild at the ends of a tunnel.
fn Gate.is_scatter(self, trusted: Fix, fix: Fix) -> Bool {
  if not @jumps_disagree { return false }
  silences = @silences else panic("each jump breaks the silence")
  time = trusted.time + silences.longest_until(fix.time)
  not @settings.can_reach(trusted, Fix { ..fix, time })
}

fn Gate.break_silence(edit self, trusted: Fix, jump: Fix) {
  proved require not @suspects.is_empty()

  if @silences is none { @silences = Silences(trusted.time) }
  if edit @silences is some(silences) { silences.add(jump.time) }
}

// Whether a fix is in order, and a possible speed explains it from the trusted fix and the
// baseline.
pub spec fn Gate.is_possible(self, fix: Fix) -> Bool {
  not @is_before_signal(fix)
    and (@trusted is not some(before) or @settings.can_reach(before, fix))
    and (@baseline is not some(before) or @settings.can_reach(before, fix))
}

// Whether a fix is a repeat, before the latest signal, or no later than the trusted fix.
pub spec fn Gate.is_stale(self, fix: Fix) -> Bool {
  @suspects.has(fix)
    or @is_before_signal(fix)
    or @trusted is some(before) and fix.time <= before.time
}

pub spec fn Gate.is_before_signal(self, fix: Fix) -> Bool {
  @signal is some(signal) and fix.time < signal.time
}

// This time, or the latest signal's if that's later.
pub spec fn Gate.or_signal(self, time: Moment) -> Moment {
  if @signal is some(signal) and time < signal.time { signal.time } else { time }
}

// Whether an accurate fix is more than an outage before the trusted one, and after all the others.
pub spec fn Gate.is_objection(self, fix: Fix) -> Bool {
  fix.accuracy <= @settings.worst_accuracy
    and not @is_before_signal(fix)
    and @trusted is some(latest)
    and fix.time.micros() + @settings.max_outage.micros() < latest.time.micros()
    and (@previous is not some(previous) or previous < fix.time)
}

// Whether a fix completes a run that contradicts the trusted one's date.
pub spec fn Gate.shows_misdating(self, fix: Fix) -> Bool {
  @is_objection(fix)
    and @objectors.size == @settings.relocation_fixes
    and @objectors.last() is some(latest)
    and @settings.can_reach(latest, fix)
}

// The objectors are the latest accurate fixes in a row, and nothing keeps their run from growing.
pub spec fn Gate.tracks_dates(self, before: Gate, fix: Fix, outcome: Outcome) -> Bool {
  withdraws = before.shows_misdating(fix)
  previous = if outcome.is_ignored() or withdraws { before.previous } else { before.trusted?.time }
  @previous == previous
    and if outcome is :too_vague {
      @objectors == before.objectors
    } else if withdraws or not before.is_objection(fix) {
      @objectors.is_empty()
    } else if before.objectors.last() is some(latest) and @settings.can_reach(latest, fix) {
      @objectors == before.objectors + [fix]
    } else {
      @objectors == [fix] or @objectors == before.objectors and @objectors.has(fix)
    }
}

spec fn before_time(run: [Fix], time: Moment) -> [Fix] {
  run[..run.find_where(fix => fix.time >= time) else run.size]
}

// A trusted fix that isn't earlier than this one is withdrawn.
fn Gate.trust(edit self, fix: Fix, baseline: Fix) {
  proved require @previous is not some(previous) or previous < fix.time

  if @trusted is some(before) and before.time < fix.time { @previous = before.time }
  @trusted = fix
  @baseline = baseline
  @suspects.clear()
  @objectors.clear()
  @silences = none
  @jumps_disagree = false
}

// Whether a fix that can be reached from both continues from the suspect. Any place can be reached
// from the trusted fix once enough time has passed, so a jump would soon pass as travel if that
// settled it. The suspect wins if it needs less than half the speed.
fn sides_with(suspect: Fix, trusted: Fix, fix: Fix, settings: Settings) -> Bool {
  2.0 * least_speed(suspect, fix, settings) < least_speed(trusted, fix, settings)
}

// The speed that a step needs once noise has explained all that it can, in millimeters a second.
fn least_speed(from: Fix, to: Fix, settings: Settings) -> F64 {
  beyond_noise = separation(from.position(), to.position()).units - settings.noise_radius(from, to)
  F64(Int(max(beyond_noise, 0))) / (to.time - from.time).float_seconds()
}
