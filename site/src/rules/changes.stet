// Judges how the player and the forecaster met each change in the mix. Both get the same test.
import ./storm { Spell }
import ./units { Percent, Tick, day_ticks, ticks_per_second }

// A needle has to stay over for this long, so that a wobble doesn't count as a reaction.
pub const hold_ticks = ticks_per_second

// A player who's no further than this behind the forecaster has kept up with it.
const grace_ticks = 15

// The mix goes from `from` to `to` at `start`. The next change, or the end of the day, is at `end`.
pub data Shift { start: Tick, end: Tick, from: Percent, to: Percent }

// A needle has followed a change once it has been nearer the new mix than the old for a second.
// One that was there from the first tick wasn't reacting to anything.
pub type Response = followed(tick: Tick) | already_there | stayed_behind

pub table Verdict | label: Str {
  ahead           | "Ahead"
  caught          | "Caught"
  slow            | "Slow"
  missed          | "Missed"
  in_place        | "In place"
  excused         | "Excused"
}

pub type Change {
  pub readonly shift: Shift,
  pub readonly player: Response,
  pub readonly forecaster: Response,
  pub readonly verdict: Verdict,
}

// Judges the change from one spell to the next, given the whole day's trace of each needle.
pub fn Change.new(before: Spell, after: Spell, player: [Percent], forecaster: [Percent]) -> Change {
  require player.size == day_ticks and forecaster.size == day_ticks
  claim result.shift
    == Shift { start: after.start, end: after.end, from: before.mix, to: after.mix }

  // A change is missed just when the forecaster detected it in time, and the player never got
  // there.
  claim (result.verdict == :missed)
    == (detects(forecaster, result.shift) and not arrives(player, result.shift))

  // Nobody is blamed for a change if their needle did just what the forecaster's did.
  claim if player == forecaster { result.verdict != :missed and result.verdict != :slow }

  shift = Shift { start: after.start, end: after.end, from: before.mix, to: after.mix }
  (yours, theirs) = (response_of(player, shift), response_of(forecaster, shift))
  Change { shift, player: yours, forecaster: theirs, verdict: verdict_for(yours, theirs) }
}

// The tick when the player followed the change, or else when the chance to had gone.
pub fn Change.lag_end(self) -> Tick {
  if @player is :followed(tick) { tick } else { @shift.end }
}

// Whether a trace is nearer the new mix than the old for the whole second from `first`.
spec fn is_over_from(trace: [Percent], shift: Shift, first: Int) -> Bool {
  0 <= first <= trace.size - 10 and every tick in first..first + 10 {
    (trace[tick] - shift.to).abs() < (trace[tick] - shift.from).abs()
  }
}

// Whether there's such a second that's finished before the next change begins.
pub spec fn arrives(trace: [Percent], shift: Shift) -> Bool {
  any first in shift.start..=shift.end - 10 { is_over_from(trace, shift, first) }
}

pub spec fn detects(trace: [Percent], shift: Shift) -> Bool {
  arrives(trace, shift) and not is_over_from(trace, shift, shift.start)
}

fn response_of(trace: [Percent], shift: Shift) -> Response {
  require trace.size == day_ticks
  claim (result is :stayed_behind) == not arrives(trace, shift)
  claim (result is :followed(_)) == detects(trace, shift)

  for first in shift.start..=shift.end - hold_ticks {
    if trace[first..first + hold_ticks].all(needle => shift.favors_new(needle)) {
      return if first == shift.start { :already_there } else { :followed(first) }
    }
  }

  :stayed_behind
}

fn Shift.favors_new(self, needle: Percent) -> Bool { (needle - @to).abs() < (needle - @from).abs() }

fn verdict_for(player: Response, forecaster: Response) -> Verdict {
  match (player, forecaster) {
    (:followed(yours), :followed(theirs)) if yours < theirs => :ahead
    (:followed(yours), :followed(theirs)) if yours > theirs + grace_ticks => :slow
    (:followed(_), :stayed_behind) => :ahead
    (:followed(_), _) => :caught
    (:already_there, _) => :in_place
    (:stayed_behind, :followed(_)) => :missed
    (:stayed_behind, _) => :excused
  }
}
