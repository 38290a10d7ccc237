// The moments that mattered: each change in the mix, and each streak that was chased.
import fields
import icons { Icon }
import extra/data_table
import ../drawing/colors { verdict_color }
import ../rules/changes { Change, Response, Shift, Verdict }
import ../rules/review { Review }
import ../rules/streaks { Chase, Streak }
import ../rules/units { Percent, Tick }
import ../wording { tenths, time_of_day }
import ./replay

data ChangeRow { index: Int, time: Text, mix: Text, you: Text, forecaster: Text, verdict: Verdict }
ChangeRow is fields.Fields

fn row_for(change: Change, index: Int) -> ChangeRow {
  ChangeRow {
    index,
    time: time_of_day(change.shift.start),
    mix: "{change.shift.from}% → {change.shift.to}%",
    you: player_text(change),
    forecaster: response_text(change.forecaster, change.shift),
    verdict: change.verdict,
  }
}

// A late time needs explaining if it isn't called slow.
fn player_text(change: Change) -> Text {
  text = response_text(change.player, change.shift)
  if change.verdict == :in_place and change.player is :followed(_, _) {
    return "Drifted over, then {text}"
  }

  text
}

fn response_text(response: Response, shift: Shift) -> Text {
  match response {
    :followed(tick, _) => "{tenths(tick - shift.start)} s"
    :already_there => "Already there"
    :drifted_over => "Drifted over"
    :stayed_behind => "Not in time"
  }
}

pub view Changes(changes: List<Change>) {
  live columns = [
    data_table.column("time", "Change", sortable: false),
    data_table.column("mix", "Cats", sortable: false),
    data_table.column("you", "You", sortable: false),
    data_table.column("forecaster", "Forecaster", sortable: false),
    data_table.column("verdict", "Verdict", sortable: false),
    data_table.actions_column("Replay"),
  ]
  live rows = List.filled_by(changes.size, index => row_for(changes[index], index))
  live table = data_table.table(@rows, row => row.time, @columns)

  <section class="changes">
    <h3>"When the weather turned"</h3>
    <data_table.Table table={@table} label="Changes in the mix">
      view cell(row, field) {
        color = verdict_color(row.verdict)
        match field {
          "time" => <span>
            <b class="numeral" style.background-color={color}>"{row.index + 1}"</b> " {row.time}"
          </span>
          "verdict" => <span class="badge" style.color={color}>{row.verdict.label}</span>
          "actions" => {
            change = changes[row.index]
            <ClipButton what="change" start={change.shift.start} end={change.lag_end()}/>
          }
          else => "{@table.cell_text(row, field)}"
        }
      }
    </data_table.Table>
    <p class="footnote">
      "The times are how long each needle took to make a clear move to the new mix’s side, if it "
      "then stayed a second. Slow is reaching that side more than 1.5 s after the forecaster’s "
      "time. A change is only missed if the forecaster’s time left at least 2.5 s before the next "
      "change or the end of the day: 1.5 s to react, and the second to stay. If it left less, or "
      "the forecaster didn’t catch the change, you’re excused."
    </p>
  </section>
}

pub view Chases(review: Review) {
  live forecasts = review.round.forecast_trace()

  <section class="chases">
    <h3>"When it only seemed to"</h3>
    if review.shows_steady_hand() {
      <p>"A steady hand. You didn’t chase a single lucky streak."</p>
    } else if not review.has_chase() {
      <p>"You didn’t chase a single lucky streak."</p>
    }
    <ul>
      for temptation in review.temptations key temptation.streak.start {
        chase = temptation.player_chase else continue
        forecast = @forecasts[temptation.streak.peak_in(@forecasts)]
        <ChaseItem streak={temptation.streak} chase={chase} forecast={forecast}/>
      }
    </ul>
  </section>
}

view ChaseItem(streak: Streak, chase: Chase, forecast: Percent) {
  <li>
    <p>
      <strong>"{run_text(streak)}, at {time_of_day(streak.start)}."</strong>
      " The mix held at {streak.spell.mix}% cats, but you swung to {chase.needle}%."
      " The forecaster got as far as {forecast}%."
    </p>
    <ClipButton what="streak" start={streak.start} end={max(streak.end, chase.tick)}/>
  </li>
}

view ClipButton(what: Str, start: Tick, end: Tick) {
  <button
    class="ghost icon small"
    aria-label="Replay the {what} at {time_of_day(start)}"
    data-tip="Replay this"
    on.click={replay.play_clip(start, end)}
  >
    <Icon name={icons.circle_play}/>
  </button>
}

fn run_text(streak: Streak) -> Text {
  if streak.alike == streak.size { return "{streak.alike} {streak.species.plural} in a row" }
  "{streak.alike} {streak.species.plural} out of {streak.size}"
}
