const quiet_day = Score {
  error: 100,
  forecaster_error: 100,
  late: 0,
  changes: 4,
  chases: 0,
  forecaster_chases: 0,
  streaks: 0,
}

// Whether the player is too slow and too jumpy, over 20 changes and 60 streaks, of which the
// forecaster chased 22.
fn habits_with(late: Int, chases: Int) -> (Bool, Bool) {
  totals = Totals { late, changes: 20, chases, forecaster_chases: 22, streaks: 60 }
  (totals.is_too_slow(), totals.is_too_jumpy())
}

test habits_with {
  5, 28 => (true, true)
  4, 28 => (false, true)
  5, 27 => (true, false)
  4, 27 => (false, false)
  0, 0  => (false, false)
}

test "five days with no streaks are never too jumpy" {
  expect recent_totals(List.filled(5, quiet_day))?.is_too_jumpy() == false
}

test "the habits go by the last five days alone, and need all five" {
  days = List.filled_by(7, i => {
    Score { ..quiet_day, late: i, changes: 10, chases: 2 * i, forecaster_chases: 1, streaks: 20 }
  })

  expect recent_totals(days)
    == Totals { late: 20, changes: 50, chases: 40, forecaster_chases: 5, streaks: 100 }
  expect recent_totals(days[..each(0..5)]) is none
}

fn trend_with(gaps: [Int]) -> (Int, Int, Direction)? {
  trend = try trend_of(gaps.map(gap => Score { ..quiet_day, error: 100 + gap }))
  (trend.earlier, trend.later, trend.direction())
}

test "the trend compares the two averages once they're rounded" {
  expect trend_with([30, 30, 30, 30, 30, 10, 10, 10, 10, 12]) == (30, 10, :improving)
  expect trend_with([30, 30, 30, 30, 30, 10, 10, 10, 10, 13]) == (30, 11, :unclear)
  expect trend_with([-5, -5, -5, -5, -5, 15, 15, 15, 15, 15]) == (-5, 15, :slipping)
  expect trend_with([-5, -5, -5, -5, -5, 15, 15, 15, 15, 12]) == (-5, 14, :unclear)
}

test "a negative average gap is rounded to the nearest tenth" {
  expect trend_with([0, 0, 0, 0, -2, 0, 0, 0, 0, -3]) == (0, -1, :unclear)
}

test "the trend goes by the last ten days alone, and needs all ten" {
  expect trend_with([900, 30, 30, 30, 30, 30, 10, 10, 10, 10, 10]) == (30, 10, :improving)
  expect trend_with(List.filled(each(0..10), 30)) is none
}
