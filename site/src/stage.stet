// The screen where the game is played: the window, and the controls under it.
import browser
import ./drawing/colors { player_color }
import ./drawing/dial { Needle }
import ./drawing/pen { Pen, keep_drawn }
import ./drawing/scene { draw_scene }
import ./game
import ./needle
import ./rules/round { day_ms }
import ./rules/storm { Storm }
import ./rules/units { ms_per_tick }
import ./welcome { Welcome }
import ./wording { time_of_day }

// The storm behind the welcome begins with its sky already full, and repeats once it has drained.
const sample_head_start_ms = 6000.0
const sample_length_ms = 78_000.0

live sample_storm = Storm(game.rain, 7)

fn paint(canvas: HTMLCanvasElement) {
  is_motion_reduced = Window.matches_media("(prefers-reduced-motion: reduce)")
  await keep_drawn(
    canvas,
    () => if game.phase == :paused { :frozen } else { :moving },
    (pen, now) => draw(pen, if is_motion_reduced { 0.0 } else { now }),
  )
}

fn draw(pen: Pen, sample_ms: F64) {
  needles = [Needle { percent: F64(needle.percent), color: player_color }]
  if game.round is some(round) {
    ms = F64(round.elapsed_ms + game.ms_since_dusk)
    draw_scene(pen, round.storm.animals, ms / F64(ms_per_tick), needles)
  } else {
    ms = (sample_head_start_ms + sample_ms).floor_mod(sample_length_ms)
    draw_scene(pen, @sample_storm.animals, ms / F64(ms_per_tick), needles)
  }
}

pub view Stage() {
  <main class="stage">
    <div class="window">
      <canvas
        role="img"
        aria-label="Cats and dogs falling past a window"
        on.pointerdown={needle.follow(event)}
        on.pointermove={needle.follow(event)}
        on.mount={await paint(element)}
      ></canvas>
      if game.phase == :welcome { <Welcome/> }
      if game.ms_since_dusk > 0 {
        <p class="dusk" role="status">"Clearing up. Here comes the evening paper…"</p>
      }
    </div>
    <div class="controls">
      if game.round is some(round) { <Tally count={round.dogs} noun="dog"/> }
      <NeedleSlider/>
      if game.round is some(round) { <Tally count={round.cats} noun="cat"/> }
    </div>
  </main>
}

view NeedleSlider() {
  // The needle takes the focus when a day first runs. For one that's picked up, that's after its
  // pause, which can't give the focus back to the welcome.
  task take_focus {
    run while game.round is not none

    await until game.phase == :playing
    Window.focus("needle")
  }

  <div class="needle">
    <input
      id="needle"
      type="range"
      min="0"
      max="100"
      aria-label="Your forecast, in percent cats"
      value={needle.percent}
      on.pointerdown={needle.note_finger(event)}
      on.input={needle.move_to(F64(value))}
    />
    <p class="reading"><strong>"{needle.percent}%"</strong> " cats"</p>
    if game.round is some(round) {
      <p class="clock">{time_of_day(round.needles.size)}</p>
      <p class="time-left" role="timer">"{(day_ms - round.elapsed_ms).ceil_div(1000)} s left"</p>
    }
  </div>
}

view Tally(count: Int, noun: Literal) {
  <p class="tally {noun}">
    <strong>"{count}"</strong> if count == 1 { " {noun}" } else { " {noun}s" }
  </p>
}
