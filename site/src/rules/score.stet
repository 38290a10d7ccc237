// The figures that the almanac gives for a day.
import ./review { Review }

// The errors are in tenths of a point.
pub data Score {
  error: Int,
  forecaster_error: Int,
  late: Size,
  changes: Size,
  chases: Size,
  forecaster_chases: Size,
  streaks: Size,
}

pub fn Score.new(review: Review) -> Score {
  claim result.error == review.errors.player and result.forecaster_error == review.errors.forecaster

  // A late change is one that's Slow or Missed.
  claim result.late
    == review.changes.count(change => change.verdict == :slow or change.verdict == :missed)
  claim result.changes == review.changes.size

  claim result.chases == review.temptations.count(temptation => temptation.player_chase is not none)
  claim result.forecaster_chases
    == review.temptations.count(temptation => temptation.forecaster_chase is not none)
  claim result.streaks == review.temptations.size

  Score {
    error: review.errors.player,
    forecaster_error: review.errors.forecaster,
    late: review.changes.count(change => change.verdict is :slow | :missed),
    changes: review.changes.size,
    chases: review.player_chases(),
    forecaster_chases: review.forecaster_chases(),
    streaks: review.temptations.size,
  }
}

// It's negative on a day when the player beat the forecaster.
pub fn Score.gap(self) -> Int { @error - @forecaster_error }
