// Judges how the player and the forecaster met each change in the mix. Both get the same test.
import ./storm { Spell }
import ./units { Percent, Tick, day_ticks, ticks_per_second }

// A needle has to stay over for this long, so that a wobble doesn't count as a reaction.
pub const hold_ticks = ticks_per_second

// A player who's no further than this behind the forecaster has kept up with it.
const grace_ticks = 15

// The mix goes from `from` to `to` at `start`. The next change, or the end of the day, is at `end`.
pub data Shift { start: Tick, end: Tick, from: Percent, to: Percent } where 0 < start

// A needle has followed a change once it has spent a second nearer the new mix than the old, having
// moved at least a quarter as far as the mix did. One that was there before the change, or only
// drifted over from near halfway, wasn't reacting to anything. `arrival` begins its first second on
// the new side, which is before `tick` if it drifted over first.
pub type Response =
  | followed(tick: Tick, arrival: Tick)
  | already_there
  | drifted_over
  | stayed_behind

pub table Verdict | label: Str {
  ahead           | "Ahead"
  caught          | "Caught"
  slow            | "Slow"
  missed          | "Missed"
  in_place        | "In place"
  excused         | "Excused"
}

pub type Change {
  pub readonly shift: Shift,
  pub readonly player: Response,
  pub readonly forecaster: Response,
  pub readonly verdict: Verdict,
}
  // A change gets the one verdict that README.md's table gives it.
  claim every verdict: Verdict {
    (@verdict == verdict) == is_earned(verdict, @player, @forecaster, @shift)
  }

// The table in README.md, row by row.
spec fn is_earned(verdict: Verdict, player: Response, forecaster: Response, shift: Shift) -> Bool {
  match verdict {
    :ahead => player is :followed(yours, _)
      and (forecaster == :stayed_behind or (forecaster is :followed(theirs, _) and yours < theirs))
    :caught => player is :followed(yours, _)
      and (is_in_place(forecaster)
        or (forecaster is :followed(theirs, _) and 0 <= yours - theirs <= 15))
    :slow => player is :followed(yours, arrival)
      and forecaster is :followed(theirs, _)
      and min(yours, arrival) - theirs > 15
    :missed =>
      player == :stayed_behind and forecaster is :followed(theirs, _) and shift.end - theirs >= 25
    :in_place => is_in_place(player)
      or (player is :followed(yours, arrival)
        and forecaster is :followed(theirs, _)
        and arrival <= theirs + 15 < yours)
    :excused => player == :stayed_behind
      and (forecaster is not :followed(_, _)
        or (forecaster is :followed(theirs, _) and shift.end - theirs < 25))
  }
}

spec fn is_in_place(response: Response) -> Bool { response is :already_there | :drifted_over }

// Judges the change from one spell to the next, given the whole day's trace of each needle.
pub fn Change.new(before: Spell, after: Spell, player: [Percent], forecaster: [Percent]) -> Change {
  require player.size == day_ticks and forecaster.size == day_ticks
  require before.end == after.start
  claim result.shift
    == Shift { start: after.start, end: after.end, from: before.mix, to: after.mix }

  claim describes(result.player, player, result.shift)
  claim describes(result.forecaster, forecaster, result.shift)

  // A change is missed just when the forecaster detected it with 2.5 s to go, and the player never
  // got there.
  claim (result.verdict == :missed)
    == (detects_early(forecaster, result.shift) and not arrives(player, result.shift))

  // Nobody is blamed for a change if their needle was never behind the forecaster's.
  claim if keeps_up(player, forecaster, result.shift) { result.verdict is not (:slow | :missed) }

  // Nor if they copied the forecaster, up to 1.5 s late.
  claim every delay in 0..=15 {
    if copies(player, forecaster, result.shift, delay) { result.verdict is not (:slow | :missed) }
  }

  // Nor if they began a second on the new side within 1.5 s of its detecting the change.
  claim if result.verdict is :slow | :missed and result.forecaster is :followed(theirs, _) {
    every first in after.start..=min(theirs + 15, after.end - 10) {
      not is_over_from(player, result.shift, first)
    }
  }

  // Nor for one that the forecaster couldn't make out either.
  claim if result.verdict is :slow | :missed { detects(forecaster, result.shift) }

  shift = Shift { start: after.start, end: after.end, from: before.mix, to: after.mix }
  (yours, theirs) = (response_of(player, shift), response_of(forecaster, shift))
  if theirs is :followed(tick, _) {
    // A needle that keeps up shares the forecaster's second on the new side.
    prove if keeps_up(player, forecaster, shift) { is_over_from(player, shift, tick) }

    // A copy has that second later, if there's time left for it.
    prove every delay in 0..=15 {
      if copies(player, forecaster, shift, delay) and tick + delay <= shift.end - 10 {
        is_over_from(player, shift, tick + delay)
      }
    }
  }

  Change { shift, player: yours, forecaster: theirs, verdict: verdict_for(yours, theirs, shift) }
}

// The tick when the player followed the change, or else when the chance to had gone.
pub fn Change.lag_end(self) -> Tick {
  if @player is :followed(tick, _) { tick } else { @shift.end }
}

// Whether a trace is nearer the new mix than the old for the whole second from `first`.
spec fn is_over_from(trace: [Percent], shift: Shift, first: Int) -> Bool {
  0 <= first <= trace.size - 10 and every tick in first..first + 10 {
    (trace[tick] - shift.to).abs() < (trace[tick] - shift.from).abs()
  }
}

// Whether there's such a second that's finished before the next change begins.
pub spec fn arrives(trace: [Percent], shift: Shift) -> Bool {
  any first in shift.start..=shift.end - 10 { is_over_from(trace, shift, first) }
}

// Whether, for that second, it has come a quarter of the shift from where the old mix left it.
spec fn has_moved_by(trace: [Percent], shift: Shift, first: Int) -> Bool {
  0 < shift.start <= first <= trace.size - 10 and every tick in first..first + 10 {
    if shift.to > shift.from {
      4 * (trace[tick] - trace[shift.start - 1]) >= shift.to - shift.from
    } else {
      4 * (trace[shift.start - 1] - trace[tick]) >= shift.from - shift.to
    }
  }
}

// Whether it was over on the old mix's last tick, and stayed for the new one's first second.
spec fn was_there(trace: [Percent], shift: Shift) -> Bool {
  is_over_from(trace, shift, shift.start - 1) and is_over_from(trace, shift, shift.start)
}

pub spec fn detects(trace: [Percent], shift: Shift) -> Bool {
  not was_there(trace, shift) and any first in shift.start..=shift.end - 10 {
    is_over_from(trace, shift, first) and has_moved_by(trace, shift, first)
  }
}

// Whether it detects the change at least 2.5 s before the next one, or the end of the day.
pub spec fn detects_early(trace: [Percent], shift: Shift) -> Bool {
  not was_there(trace, shift) and any first in shift.start..=shift.end - 25 {
    is_over_from(trace, shift, first) and has_moved_by(trace, shift, first)
  }
}

// Whether one trace leans at least as far the change's way as another, until the next change.
spec fn keeps_up(trace: [Percent], other: [Percent], shift: Shift) -> Bool {
  require trace.size == day_ticks and other.size == day_ticks

  every tick in shift.start..shift.end {
    if shift.to > shift.from { trace[tick] >= other[tick] } else { trace[tick] <= other[tick] }
  }
}

// Whether one trace does what another did `delay` ticks earlier, until the next change.
spec fn copies(trace: [Percent], other: [Percent], shift: Shift, delay: Int) -> Bool {
  require trace.size == day_ticks and other.size == day_ticks and delay >= 0

  every tick in shift.start + delay..shift.end { trace[tick] == other[tick - delay] }
}

// Whether a response is what the trace did. A reaction is timed from the first second that counts.
pub spec fn describes(response: Response, trace: [Percent], shift: Shift) -> Bool {
  match response {
    :followed(tick, arrival) => not was_there(trace, shift)
      and shift.start <= arrival <= tick <= shift.end - 10
      and (every first in shift.start..=arrival {
        is_over_from(trace, shift, first) == (first == arrival)
      })
      and every first in shift.start..=tick {
        (is_over_from(trace, shift, first) and has_moved_by(trace, shift, first)) == (first == tick)
      }
    :already_there => arrives(trace, shift) and was_there(trace, shift)
    :drifted_over =>
      arrives(trace, shift) and not was_there(trace, shift) and not detects(trace, shift)
    :stayed_behind => not arrives(trace, shift)
  }
}

fn response_of(trace: [Percent], shift: Shift) -> Response {
  require trace.size == day_ticks
  claim (result is :stayed_behind) == not arrives(trace, shift)
  claim (result is :followed(_, _)) == detects(trace, shift)
  claim describes(result, trace, shift)

  // A tick's entry is made once its animal is counted, so the one at the change may be a reaction.
  before = trace[shift.start - 1]
  var arrival: Tick? = none
  for first in shift.start..=shift.end - hold_ticks {
    invariant if arrival is some(tick) {
      shift.start <= tick < first and is_over_from(trace, shift, tick)
    }

    invariant every earlier in shift.start..(arrival else first) {
      not is_over_from(trace, shift, earlier)
    }

    second = trace[first..first + hold_ticks]
    if not second.all(needle => shift.favors_new(needle)) { continue }
    if first == shift.start and shift.favors_new(before) { return :already_there }
    if second.all(needle => shift.is_real_move(before, needle)) {
      return :followed(first, arrival else first)
    }

    if arrival is none { arrival = first }
  }

  if arrival is none { :stayed_behind } else { :drifted_over }
}

fn Shift.is_real_move(self, before: Percent, after: Percent) -> Bool {
  progress = if @to > @from { after - before } else { before - after }
  4 * progress >= (@to - @from).abs()
}

fn Shift.favors_new(self, needle: Percent) -> Bool { (needle - @to).abs() < (needle - @from).abs() }

fn verdict_for(player: Response, forecaster: Response, shift: Shift) -> Verdict {
  match (player, forecaster) {
    (:followed(yours, arrival), :followed(theirs, _)) => {
      if yours < theirs { return :ahead }
      if yours <= theirs + grace_ticks { return :caught }

      // Having drifted over in time, a player loses nothing by going further.
      if arrival <= theirs + grace_ticks { :in_place } else { :slow }
    }
    (:followed(_, _), :stayed_behind) => :ahead
    (:followed(_, _), _) => :caught
    (:already_there | :drifted_over, _) => :in_place
    // A fair chance is the time to react after the forecaster, and then to stay.
    (:stayed_behind, :followed(theirs, _)) if theirs + grace_ticks + hold_ticks <= shift.end =>
      :missed
    (:stayed_behind, _) => :excused
  }
}
