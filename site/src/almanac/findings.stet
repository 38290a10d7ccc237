// What the almanac makes of a rain's latest days: the player's habits, and their trend.
import ../rules/habits { Totals, habit_days, recent_totals, trend_days, trend_of }
import ../wording { tenths }
import ./archive { Day }

fn more_days(count: Int) -> Text { count.with_noun("more day", "more days") }

fn span_of(days: [Day]) -> Text {
  "days {days[0].place.number} to {days[days.size - 1].place.number}"
}

pub view Habits(days: List<Day>) {
  <section class="habits">
    <h3>"Your habits"</h3>
    if recent_totals(days.map(day => day.score)) is some(totals) {
      <Advice totals={totals}/>
      <p class="basis">
        "Over {span_of(days[days.size - habit_days..])}, {totals.late} of {totals.changes} changes "
        "were late. Of {totals.streaks.with_noun("streak", "streaks")}, you chased {totals.chases} "
        "and the forecaster {totals.forecaster_chases}."
      </p>
    } else {
      <p>"It needs {more_days(habit_days - days.size)} to tell your habits."</p>
    }
  </section>
}

view Advice(totals: Totals) {
  if totals.is_too_slow() {
    <p class="finding">"Too slow"</p>
    <p>"When the animals keep disagreeing with your needle, move it sooner and further."</p>
  }
  if totals.is_too_jumpy() {
    <p class="finding">"Too jumpy"</p>
    <p>"A few alike are often just luck, so let a run go on a little before you swing."</p>
  }
  if not totals.is_too_slow() and not totals.is_too_jumpy() {
    <p class="finding good">"No bad habit stands out"</p>
  }
}

pub view Trend(days: List<Day>) {
  <section class="trend">
    <h3>"Your trend"</h3>
    if trend_of(days.map(day => day.score)) is some(trend) {
      direction = trend.direction()
      <p class="finding" class.good={direction == :improving} class.neutral={direction == :unclear}>
        {direction.label}
      </p>
      <p class="basis">
        "Your average gap went from {tenths(trend.earlier)} to {tenths(trend.later)}, between the "
        "five days before and the last five."
      </p>
    } else {
      <p>"It needs {more_days(trend_days - days.size)} to show a trend."</p>
    }
  </section>
}
