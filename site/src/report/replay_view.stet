// The window again, at any moment of the day, with all three needles on the dial.
import browser
import icons { Icon }
import ../drawing/colors { forecaster_color, player_color, truth_color }
import ../drawing/dial { Needle }
import ../drawing/pen { Pen, keep_drawn }
import ../drawing/scene { draw_scene }
import ../rules/round { Round }
import ../rules/units { Percent, Tick, day_ticks }
import ../wording { time_of_day }
import ./replay

data Reading { key name: Text, percent: Percent, color: Literal }

fn readings_at(round: Round, tick: Tick) -> List<Reading> {
  [
    Reading { name: "Truth", percent: round.storm.mix_at(tick), color: truth_color },
    Reading { name: "Forecaster", percent: round.forecasts[tick].mix, color: forecaster_color },
    Reading { name: "You", percent: round.needles[tick], color: player_color },
  ]
}

fn draw(pen: Pen, round: Round) {
  needles = readings_at(round, replay.tick).map(reading => {
    Needle { percent: F64(reading.percent), color: reading.color }
  })

  draw_scene(pen, round.storm.animals, replay.time, needles)
}

pub view Replay(round: Round) {
  <section aria-label="Replay">
    <div class="pane">
      <canvas
        id="rerun"
        role="img"
        aria-label="The window at {time_of_day(replay.tick)}"
        on.mount={
          await keep_drawn(element, () => :still(replay.time), (pen, _) => draw(pen, round))
        }
      ></canvas>
    </div>
    <div class="transport">
      <button
        class="icon"
        aria-label={if replay.is_running { "Stop the replay" } else { "Play the replay" }}
        on.click={if replay.is_running { replay.stop() } else { replay.play() }}
      >
        <Icon name={if replay.is_running { icons.pause } else { icons.play }}/>
      </button>
      <input
        type="range"
        min="0"
        max={day_ticks - 1}
        aria-label="Time of day"
        aria-valuetext={time_of_day(replay.tick)}
        value={replay.tick}
        on.input={replay.seek(F64(value))}
      />
      <time>{time_of_day(replay.tick)}</time>
    </div>
    <p class="readings">
      for reading in readings_at(round, replay.tick) {
        <span>
          "{reading.name} " <strong style.color={reading.color}>"{reading.percent}%"</strong>
        </span>
      }
    </p>
  </section>
}
