// What a player's latest days say about them. Every list of scores here is oldest first.
import ./score { Score }

pub const habit_days = 5
pub const trend_days = 2 * habit_days

// The average gap has to move by this many tenths of a point to count.
const least_trend = 20

pub data Totals { late: Int, changes: Int, chases: Int, forecaster_chases: Int, streaks: Int }

// The totals of the last five days, once there are that many.
pub fn recent_totals(scores: [Score]) -> Totals? {
  claim (result is none) == (scores.size < 5)
  claim if result is some(totals) { adds_up(totals, scores[scores.size - 5..]) }

  if scores.size < habit_days { return none }
  recent = scores[scores.size - habit_days..]
  Totals {
    late: recent.sum(score => score.late),
    changes: recent.sum(score => score.changes),
    chases: recent.sum(score => score.chases),
    forecaster_chases: recent.sum(score => score.forecaster_chases),
    streaks: recent.sum(score => score.streaks),
  }
}

spec fn adds_up(totals: Totals, days: [Score]) -> Bool {
  totals.late == days.sum(day => day.late)
    and totals.changes == days.sum(day => day.changes)
    and totals.chases == days.sum(day => day.chases)
    and totals.forecaster_chases == days.sum(day => day.forecaster_chases)
    and totals.streaks == days.sum(day => day.streaks)
}

pub fn Totals.is_too_slow(self) -> Bool {
  // At least a quarter of the changes were late.
  claim if @changes > 0 { result == (100 * @late >= 25 * @changes) }

  // Nobody is called slow who was never late.
  claim if result { @late > 0 }

  @late > 0 and 4 * @late >= @changes
}

pub fn Totals.is_too_jumpy(self) -> Bool {
  // The player chased more streaks than the forecaster, by at least a tenth of them all.
  claim if @streaks > 0 {
    result == (100 * @chases >= 100 * @forecaster_chases + 10 * @streaks)
  }

  // Nobody is called jumpy who was as steady as the forecaster, even if there were no streaks.
  claim if result { @chases > @forecaster_chases }

  extra = @chases - @forecaster_chases
  extra > 0 and 10 * extra >= @streaks
}

pub table Direction | label: Str {
  improving         | "Improving"
  slipping          | "Slipping"
  unclear           | "No clear change"
}

// The average gap of the last five days and of the five before, in tenths of a point.
pub data Trend { earlier: Int, later: Int }

pub fn trend_of(scores: [Score]) -> Trend? {
  claim (result is none) == (scores.size < 10)
  claim if result is some(trend) {
    is_average_gap(trend.earlier, scores[scores.size - 10..scores.size - 5])
      and is_average_gap(trend.later, scores[scores.size - 5..])
  }

  if scores.size < trend_days { return none }
  middle = scores.size - habit_days
  Trend {
    earlier: average_gap(scores[middle - habit_days..middle]),
    later: average_gap(scores[middle..]),
  }
}

// Whether `average` is right to the nearest tenth of a point. Five days never leave a tie.
spec fn is_average_gap(average: Int, days: [Score]) -> Bool {
  2 * (average * 5 - days.sum(day => day.error - day.forecaster_error)).abs() < 5
}

fn average_gap(days: [Score]) -> Int {
  (days.sum(day => day.gap()) + habit_days / 2).floor_div(habit_days)
}

pub fn Trend.direction(self) -> Direction {
  claim (result == :improving) == (@later <= @earlier - 20)
  claim (result == :slipping) == (@later >= @earlier + 20)

  if @earlier - @later >= least_trend { return :improving }
  if @later - @earlier >= least_trend { :slipping } else { :unclear }
}
