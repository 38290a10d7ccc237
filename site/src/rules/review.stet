// Looks back over a finished day.
import ./changes { Change, Shift, arrives, describes, detects, detects_early }
import ./round { Round }
import ./storm { Storm }
import ./streaks { Chase, Streak, find_streaks, was_chased }
import ./units { Percent, day_ticks }

// A lucky streak, and each needle's chase of it, if there was one.
pub data Temptation { streak: Streak, player_chase: Chase?, forecaster_chase: Chase? }

// How far each needle was from the truth on average, in tenths of a point. `idle` is for a needle
// that's left at 50% all day.
pub data Errors { player: Int, forecaster: Int, idle: Int }

pub table Rank | title: Str {
  chief        | "Chief meteorologist"
  barometer    | "Human barometer"
  watcher      | "Window watcher"
  weathercock  | "Rusty weathercock"
  seaweed      | "Damp seaweed"
}

pub type Review {
  pub readonly round: Round,
  pub readonly changes: List<Change>,
  pub readonly temptations: List<Temptation>,
  pub readonly errors: Errors,
}
  // There's no review until the day is over, so it can't give the mix away.
  claim @round.needles.size == day_ticks
  // Every change in the mix is judged, once.
  claim @changes.size == @round.storm.spells().size - 1
  claim every i in 0..@changes.size { @changes[i].shift == shift_after(@round.storm, i) }
  // Each reaction is that of its own needle on this day.
  claim every change in @changes { describes(change.player, @round.needles, change.shift) }
  claim every change in @changes {
    describes(change.forecaster, @round.forecast_trace(), change.shift)
  }
  // A change is marked as missed just when the forecaster detected it at least 2.5 s before the
  // next one began, and the player's needle never got there.
  claim every change in @changes {
    (change.verdict == :missed) == was_missed(@round, change.shift)
  }
  // Each error is that of its own needle.
  claim is_error_of(@errors.player, @round.storm, @round.needles)
  claim is_error_of(@errors.forecaster, @round.storm, @round.forecast_trace())
  // A streak is marked as chased just when the player's own needle chased it.
  claim every temptation in @temptations {
    (temptation.player_chase is not none) == was_chased(temptation.streak, @round.needles)
  }
  // The forecaster's needle gets the same test.
  claim every temptation in @temptations {
    (temptation.forecaster_chase is not none)
      == was_chased(temptation.streak, @round.forecast_trace())
  }

// A storm's spells have no gaps, so the end of the new spell is the start of the next change.
spec fn shift_after(storm: Storm, index: Int) -> Shift {
  require 0 <= index < storm.spells().size - 1

  (before, after) = (storm.spells()[index], storm.spells()[index + 1])
  Shift { start: after.start, end: after.end, from: before.mix, to: after.mix }
}

spec fn was_missed(round: Round, shift: Shift) -> Bool {
  detects_early(round.forecast_trace(), shift) and not arrives(round.needles, shift)
}

pub fn Review.new(take round: Round) -> Review {
  require round.is_over()
  claim identical(result.round, old round)

  spells = round.storm.spells()
  forecasts = round.forecast_trace()
  changes =
    List.filled_by(spells.size - 1, i => Change(spells[i], spells[i + 1], round.needles, forecasts))
  temptations = find_streaks(round.storm).map(streak => {
    Temptation {
      streak,
      player_chase: streak.chase_in(round.needles),
      forecaster_chase: streak.chase_in(forecasts),
    }
  })

  errors = Errors {
    player: average_error(round.storm, round.needles),
    forecaster: average_error(round.storm, forecasts),
    idle: average_error(round.storm, List.filled(day_ticks, Percent(50))),
  }

  Review { round, changes, temptations, errors }
}

pub fn Review.player_chases(self) -> Size {
  @temptations.count(temptation => temptation.player_chase is not none)
}

pub fn Review.forecaster_chases(self) -> Size {
  @temptations.count(temptation => temptation.forecaster_chase is not none)
}

pub fn Review.has_chase(self) -> Bool {
  @temptations.any(temptation => temptation.player_chase is not none)
}

pub fn Review.shows_steady_hand(self) -> Bool {
  // The praise is for a player who followed at least one change and chased nothing.
  claim result
    == ((any change in @changes { detects(@round.needles, change.shift) })
      and every temptation in @temptations { not was_chased(temptation.streak, @round.needles) })

  // Doing nothing earns none.
  claim if result {
    any needle in @round.needles { needle != @round.needles[0] }
  }

  @changes.any(change => change.player is :followed(_, _)) and not @has_chase()
}

// Whether `error` is a trace's average distance from the truth, to the nearest tenth of a point.
spec fn is_error_of(error: Int, storm: Storm, trace: [Percent]) -> Bool {
  require trace.size == day_ticks

  distance = range_list(0, day_ticks).sum(tick => (trace[tick] - storm.mix_at(tick)).abs())
  2 * (error * day_ticks - 10 * distance).abs() <= day_ticks
}

fn average_error(storm: Storm, trace: [Percent]) -> Int {
  require trace.size == day_ticks
  claim is_error_of(result, storm, trace)

  var total = 0
  for tick, needle in trace { total += (needle - storm.mix_at(tick)).abs() }
  (total * 10 + day_ticks / 2) / day_ticks
}

// The rank goes by how much of the way the player got from an idle needle to the forecaster.
pub fn Errors.rank(self) -> Rank {
  // Doing nothing earns nothing, even on a day that fools the forecaster.
  claim (result == :seaweed) == (@player >= @idle)
  claim (result == :chief) == (@player < @forecaster and @player < @idle)

  (gained, possible) = (@idle - @player, @idle - @forecaster)
  if gained <= 0 { return :seaweed }
  if gained > possible { return :chief }
  if gained * 10 >= possible * 7 { return :barometer }
  if gained * 10 >= possible * 4 { return :watcher }
  :weathercock
}
