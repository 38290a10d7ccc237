// The chart of a rain's gaps, and its key.
import browser
import ../drawing/gaps { DayGap, draw_gaps }
import ../drawing/pen { keep_drawn }
import ../wording { tenths }
import ./archive { Day }

pub view GapChart(days: List<Day>) {
  live gaps = days.map(day => DayGap { number: day.place.number, gap: day.score.gap() })
  live in_words = @gaps.map(day => "day {day.number}, {tenths(day.gap)}").join("; ")

  <figure>
    <h3>"Your gap to the forecaster"</h3>
    // The key gives other days a new canvas, which is drawn afresh.
    <canvas
      id="gaps"
      key={@in_words}
      role="img"
      aria-label="A chart of your gaps, oldest first: {@in_words}"
      on.mount={await keep_drawn(element, () => :still(0.0), (pen, _) => draw_gaps(pen, @gaps))}
    ></canvas>
    <figcaption>
      <span class="player">"Your gap, in points"</span>
      <span class="forecaster">"The forecaster"</span>
    </figcaption>
  </figure>
}
