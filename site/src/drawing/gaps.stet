// The almanac's chart, of each day's gap between the player and the forecaster.
import browser
import ../wording { tenths }
import ./colors { forecaster_color, grid_color, label_color, player_color }
import ./pen { Pen, fill_circle, fit, outline, stroke_shape, write }
import ./plot { Plot }

// The room that a day's number needs under the chart, in CSS pixels.
const label_width = 32.0

// Gaps are in tenths of a point.
pub data DayGap { number: Int, gap: Int }

data Scale { low: Int, high: Int, step: Int }

// It always has room on both sides of zero.
fn Scale.new(days: [DayGap]) -> Scale {
  var low = -1, high = 1
  for day in days { (low, high) = (min(low, day.gap), max(high, day.gap)) }
  step = 50 * (high - low).ceil_div(300)
  Scale { low: low.floor_div(step) * step, high: high.ceil_div(step) * step, step }
}

fn Scale.y(self, plot: Plot, gap: Int) -> F64 {
  plot.bottom - (plot.bottom - plot.top) * F64(gap - @low) / F64(@high - @low)
}

// The days are oldest first, and each is in the middle of an equal share of the width.
pub fn draw_gaps(pen: Pen, days: [DayGap]) {
  (width, height) = fit(pen)
  plot = Plot { left: 40.0, right: width - 8.0, top: 10.0, bottom: height - 26.0 }
  scale = Scale(days)
  draw_grid(pen, plot, scale)

  share = (plot.right - plot.left) / F64(days.size)
  points = List.filled_by(days.size, i => {
    (plot.left + share * (F64(i) + 0.5), scale.y(plot, days[i].gap))
  })

  pen.begin_path()
  for (x, y) in points { pen.line_to(x, y) }
  outline(pen, player_color, 2.0)

  days_per_label = (label_width / share).ceil().to_int_clamped(1, 100)
  for i, (x, y) in points {
    fill_circle(pen, player_color, x, y, 3.5)
    if (days.size - 1 - i) % days_per_label == 0 {
      write(pen, label_color, "{days[i].number}", x, plot.bottom + 16.0)
    }
  }
}

fn draw_grid(pen: Pen, plot: Plot, scale: Scale) {
  pen.font = "12px system-ui, sans-serif"
  write(pen, label_color, "Day", plot.left - 8.0, plot.bottom + 16.0, align: :right)
  for line in scale.low / scale.step..=scale.high / scale.step {
    (gap, y) = (line * scale.step, scale.y(plot, line * scale.step))
    (color, width) = if gap == 0 { (forecaster_color, 2.0) } else { (grid_color, 1.0) }
    stroke_shape(pen, color, width, "M{plot.left} {y} H{plot.right}")
    write(pen, label_color, tenths(gap).replace(".0", ""), plot.left - 8.0, y, align: :right)
  }
}
