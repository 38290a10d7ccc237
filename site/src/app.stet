import browser
import ./drawing/scene { draw_scene }
import ./rules/storm { Storm }
import ./rules/units { ms_per_tick }

fn paint(canvas: HTMLCanvasElement) {
  pen = canvas.get_context("2d") else return
  storm = Storm(:downpour, 1)
  loop {
    now = await Window.next_frame()
    draw_scene(pen, storm, now / F64(ms_per_tick))
  }
}

view Page() {
  <div class="room dark">
    <header>
      <h1>"Turning to Dogs " <em>"by Evening"</em></h1>
    </header>
    <main class="stage">
      <canvas
        role="img"
        aria-label="The view from the window"
        on.mount={await paint(element)}
      ></canvas>
    </main>
  </div>
}
