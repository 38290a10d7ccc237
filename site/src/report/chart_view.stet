// The chart of the day, and its key.
import browser
import ../drawing/chart { draw_chart }
import ../drawing/colors { verdict_color }
import ../drawing/pen { keep_drawn }
import ../drawing/plot { Plot }
import ../rules/changes { Verdict }
import ../rules/review { Review }
import ./replay

fn seek_to(pointer: PointerEvent) {
  replay.seek(Plot(pointer.width, pointer.height).time_at(pointer.x))
}

pub view Chart(review: Review) {
  <figure>
    <canvas
      id="chart"
      role="img"
      aria-label="A chart of the share of cats through the day: yours, the forecaster’s and the true one"
      on.pointerdown={seek_to(event)}
      on.pointermove={if not replay.is_running { seek_to(event) }}
      on.mount={
        await keep_drawn(
          element,
          () => :still(replay.time),
          (pen, _) => draw_chart(pen, review, replay.time),
        )
      }
    ></canvas>
    <figcaption>
      <span class="truth">"True share of cats"</span>
      <span class="player">"You"</span>
      <span class="forecaster">"Forecaster, and its 80% range"</span>
      for verdict in [Verdict.slow, Verdict.missed] {
        <span class="late" style.color={verdict_color(verdict)}>{verdict.label}</span>
      }
      <span class="streak">"Lucky streak"</span>
      <span class="chased">"Chased"</span>
    </figcaption>
  </figure>
}
