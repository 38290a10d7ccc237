// The chart of a day, which lays the player's trace over the truth and the forecaster's.
import browser
import ../rules/changes { Change }
import ../rules/review { Review, Temptation }
import ../rules/round { Round }
import ../rules/storm { Storm }
import ../rules/units { Percent, Species, day_ticks, ticks_per_hour }
import ../wording { time_of_day }
import ./colors {
  cat_color, dog_color, forecaster_color, grid_color, label_color, paper_color, player_color,
  truth_color, verdict_color,
}
import ./pen { Pen, fill_box, fill_circle, fit, outline, stroke_shape, write }
import ./plot { Plot }

const cursor_color = "#a67c2e"
const streak_color = "#f5d257"
const chase_color = "#d3c2f2"

// `cursor` is the time that the replay is showing.
pub fn draw_chart(pen: Pen, review: Review, cursor: F64) {
  (width, height) = fit(pen)
  plot = Plot(width, height)
  for temptation in review.temptations { shade_streak(pen, plot, temptation) }
  draw_axes(pen, plot)
  for change in review.changes { shade_lateness(pen, plot, change, review.round.needles) }
  for index, change in review.changes { mark_change(pen, plot, change, index + 1) }
  mark_animals(pen, plot, review.round.storm)
  shade_doubt(pen, plot, review.round)
  draw_truth(pen, plot, review.round.storm)
  draw_trace(pen, plot, review.round.forecast_trace(), forecaster_color, 1.5)
  draw_trace(pen, plot, review.round.needles, player_color, 2.6)
  draw_cursor(pen, plot, plot.x_of_time(cursor))
}

fn draw_cursor(pen: Pen, plot: Plot, x: F64) {
  stroke_shape(pen, cursor_color, 1.5, "M{x} {plot.top - 20.0} V{plot.bottom + 20.0}")
  fill_circle(pen, cursor_color, x, plot.bottom + 20.0, 3.5)
}

fn draw_axes(pen: Pen, plot: Plot) {
  pen.font = "12px system-ui, sans-serif"
  for percent in 0..=100 by 25 {
    stroke_shape(pen, grid_color, 1.0, "M{plot.left} {plot.y(percent)} H{plot.right}")
    write(pen, label_color, "{percent}%", plot.left - 5.0, plot.y(percent), align: :right)
  }

  hours_apart = if plot.right - plot.left < 480.0 { 4 } else { 2 }
  for step in 0..=day_ticks / (hours_apart * ticks_per_hour) {
    tick = step * hours_apart * ticks_per_hour
    hour = time_of_day(tick).replace(":00", "")
    align: CanvasTextAlign = if tick == day_ticks { :right } else { :center }
    write(pen, label_color, hour, plot.x(tick), plot.bottom + 30.0, align: align)
  }
}

// Cats are marked along the top, and dogs along the bottom.
fn row_y(plot: Plot, species: Species) -> F64 {
  if species == :cat { plot.top - 13.0 } else { plot.bottom + 13.0 }
}

fn mark_animals(pen: Pen, plot: Plot, storm: Storm) {
  pen.font = "bold 12px system-ui, sans-serif"
  for (species, color) in [(Species.cat, cat_color), (Species.dog, dog_color)] {
    y = row_y(plot, species)
    write(pen, color, species.plural, plot.left - 5.0, y, align: :right)
    for tick, animal in storm.animals {
      if animal == species {
        fill_box(pen, color, plot.x(tick), y - 4.0, plot.x(1) - plot.left, 8.0)
      }
    }
  }
}

// Every streak is lit up in its row. One that was chased has a column too, until the swing's peak.
fn shade_streak(pen: Pen, plot: Plot, temptation: Temptation) {
  streak = temptation.streak
  left = plot.x(streak.start) - 2.0
  if temptation.player_chase is some(chase) {
    width = plot.x(max(streak.end, chase.tick)) + 2.0 - left
    fill_box(pen, chase_color, left, plot.top - 6.0, width, plot.bottom - plot.top + 12.0)
  }

  top = row_y(plot, streak.species) - 7.0
  fill_box(pen, streak_color, left, top, plot.x(streak.end) + 2.0 - left, 14.0)
}

// Shades the gap between the player and the truth, for as long as a slow or missed change was owed.
fn shade_lateness(pen: Pen, plot: Plot, change: Change, needles: [Percent]) {
  if change.verdict is not (:slow | :missed) { return }
  shift = change.shift
  end = change.lag_end()
  pen.begin_path()
  pen.move_to(plot.x(shift.start), plot.y(shift.to))
  for tick in shift.start..end { pen.line_to(plot.x(tick), plot.y(needles[tick])) }
  pen.line_to(plot.x(end), plot.y(shift.to))
  pen.fill_style = "{verdict_color(change.verdict)}26"
  pen.fill()
}

fn mark_change(pen: Pen, plot: Plot, change: Change, number: Int) {
  (x, color, label) =
    (plot.x(change.shift.start), verdict_color(change.verdict), change.verdict.label)
  pen.set_line_dash([2.0, 4.0])
  stroke_shape(pen, label_color, 1.0, "M{x} 20 V{plot.bottom}")
  pen.set_line_dash(List<F64>())
  fill_circle(pen, color, x, 11.0, 8.5)
  pen.font = "bold 11px system-ui, sans-serif"
  write(pen, paper_color, "{number}", x, 11.5)

  room = plot.x(change.shift.end) - x - 22.0
  if pen.measure_text(label).width < room { write(pen, color, label, x + 12.0, 11.5, align: :left) }
}

// The range that the forecaster was 80% sure of.
fn shade_doubt(pen: Pen, plot: Plot, round: Round) {
  pen.begin_path()
  for tick, forecast in round.forecasts { pen.line_to(plot.x(tick), plot.y(forecast.high)) }
  for tick, forecast in reverse round.forecasts { pen.line_to(plot.x(tick), plot.y(forecast.low)) }
  pen.fill_style = "{forecaster_color}17"
  pen.fill()
}

fn draw_truth(pen: Pen, plot: Plot, storm: Storm) {
  pen.begin_path()
  for spell in storm.spells() {
    pen.line_to(plot.x(spell.start), plot.y(spell.mix))
    pen.line_to(plot.x(spell.end), plot.y(spell.mix))
  }

  outline(pen, truth_color, 3.0)
}

fn draw_trace(pen: Pen, plot: Plot, trace: [Percent], color: Str, width: F64) {
  pen.begin_path()
  for tick, percent in trace { pen.line_to(plot.x(tick), plot.y(percent)) }
  outline(pen, color, width)
}
