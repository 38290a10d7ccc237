// The table of a rain's days, newest first.
import fields
import extra/data_table { Query }
import ../rules/ledger { days_kept }
import ../wording { tenths }
import ./archive { Day }

const one_page = Query { page_size: days_kept }

data DayRow {
  index: Int,
  day: Text,
  storm: Text,
  error: Text,
  forecaster_error: Text,
  gap: Text,
  late: Text,
  chases: Text,
  forecaster_chases: Text,
  streaks: Text,
}

DayRow is fields.Fields

fn row_for(day: Day, index: Int) -> DayRow {
  score = day.score
  DayRow {
    index,
    day: "Day {day.place.number}",
    storm: "{day.entry.seed}",
    error: tenths(score.error),
    forecaster_error: tenths(score.forecaster_error),
    gap: tenths(score.gap()),
    late: "{score.late} of {score.changes}",
    chases: "{score.chases}",
    forecaster_chases: "{score.forecaster_chases}",
    streaks: "{score.streaks}",
  }
}

fn figure_column(field: Str, label: Str) -> data_table.Column {
  data_table.column(field, label, sortable: false, numeric: true)
}

pub view DayList(days: List<Day>, on.choose: Day) {
  live columns = [
    data_table.column("day", "Day", sortable: false),
    data_table.column("storm", "Storm no.", sortable: false),
    figure_column("error", "Your error"),
    figure_column("forecaster_error", "Forecaster’s"),
    figure_column("gap", "Gap"),
    figure_column("late", "Changes late"),
    figure_column("chases", "You chased"),
    figure_column("forecaster_chases", "Forecaster chased"),
    figure_column("streaks", "Streaks"),
  ]
  live rows = List.filled_by(days.size, index => row_for(days[index], index)).reversed()
  live table = data_table.table(@rows, row => "{row.day} {row.storm}", @columns, one_page)

  <section class="days">
    <h3>"Day by day"</h3>
    <p class="hint">"Choose a day to read its paper again."</p>
    <data_table.Table table={@table} label="Your days, newest first">
      view cell(row, field) {
        if field == "day" {
          day = days.get(row.index) else return
          <button id="day-{day.place.number}" class="link row-link" on.click={on.choose(day)}>
            {row.day}
          </button>
        } else {
          "{@table.cell_text(row, field)}"
        }
      }
    </data_table.Table>
    <p class="footnote">
      "The gap is your error less the forecaster’s, so lower is better. A change is late if it was "
      "Slow or Missed. You and the forecaster get the same test for chasing a streak."
    </p>
  </section>
}
