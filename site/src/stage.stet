// The screen where the game is played: the window, and the controls under it.
import browser
import ./drawing/colors { player_color }
import ./drawing/dial { Needle }
import ./drawing/scene { draw_scene }
import ./needle
import ./rules/storm { Storm }
import ./rules/units { ms_per_tick }

fn paint(canvas: HTMLCanvasElement) {
  pen = canvas.get_context("2d") else return
  storm = Storm(:downpour, 1)
  loop {
    now = await Window.next_frame()
    needles = [Needle { percent: F64(needle.percent), color: player_color }]
    draw_scene(pen, storm, now / F64(ms_per_tick), needles)
  }
}

pub view Stage() {
  <main class="stage">
    <div class="window">
      <canvas
        role="img"
        aria-label="Cats and dogs falling past a window"
        on.pointerdown={needle.follow(event)}
        on.pointermove={needle.follow(event)}
        on.mount={await paint(element)}
      ></canvas>
    </div>
    <div class="controls">
      <NeedleSlider/>
    </div>
  </main>
}

view NeedleSlider() {
  <div class="needle">
    <input
      id="needle"
      type="range"
      min="0"
      max="100"
      aria-label="Your forecast, in percent cats"
      value={needle.percent}
      on.input={needle.move_to(F64(value))}
    />
    <p class="reading"><strong>"{needle.percent}%"</strong> " cats"</p>
  </div>
}
