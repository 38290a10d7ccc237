// Small conveniences over the browser's 2D canvas.
import browser
import math { tau }

pub type Pen = CanvasRenderingContext2D

// After the browser resets its graphics, it gives each canvas back blank. This counts those times,
// so that whatever isn't painted at every frame can be painted again.
var wipes = 0

task count_wipes { document.on_contextrestored(_ => @wipes += 1, capture: true) }

// Gives a canvas one pixel for each of the screen's, clears it, and sets its pen to draw in CSS
// pixels. Returns its width and height in those.
pub fn fit(pen: Pen) -> (F64, F64) {
  canvas = pen.canvas
  (width, height) = (F64(canvas.client_width), F64(canvas.client_height))
  ratio = window.device_pixel_ratio
  (across, down) =
    ((width * ratio).to_int_clamped(1, 8192), (height * ratio).to_int_clamped(1, 8192))
  if canvas.width != across or canvas.height != down {
    canvas.width = across
    canvas.height = down
  }

  pen.reset_transform()
  pen.scale(ratio, ratio)
  pen.clear_rect(0, 0, width, height)
  pen.line_cap = :round
  pen.line_join = :round
  (width, height)
}

// What a canvas shows, which says how often it has to be drawn.
pub type Picture =
  | moving              // It's drawn at every frame.
  | still(moment: F64)  // It's drawn whenever that moment or the canvas's size has changed.
  | frozen              // It's drawn once, and stretches if the canvas's size changes.

// Draws a canvas as often as its picture needs, and again if it's wiped. `draw` is given the
// frame's time. Only a moving picture may use that, since the others don't wait for their first
// frame.
pub fn keep_drawn(canvas: HTMLCanvasElement, showing: fn() -> Picture, draw: fn(Pen, F64)) {
  pen = canvas.get_context("2d") else return
  var now = if showing() == :moving { await Window.next_frame() } else { 0.0 }
  var drawn: (Picture, Dimensions?, Int)? = none
  loop {
    picture = showing()
    wanted =
      (picture, if picture is :still(_) { some(dimensions_of(canvas)) } else { none }, @wipes)
    if picture == :moving or drawn != wanted { draw(pen, now) }
    drawn = wanted
    now = await Window.next_frame()
  }
}

data Dimensions { width: Int, height: Int, pixel_ratio: F64 }

fn dimensions_of(canvas: HTMLCanvasElement) -> Dimensions {
  Dimensions {
    width: canvas.client_width,
    height: canvas.client_height,
    pixel_ratio: window.device_pixel_ratio,
  }
}

pub fn fill_box(pen: Pen, color: Str, x: F64, y: F64, width: F64, height: F64) {
  pen.fill_style = color
  pen.fill_rect(x, y, width, height)
}

pub fn fill_oval(pen: Pen, color: Str, x: F64, y: F64, radius_x: F64, radius_y: F64) {
  pen.fill_style = color
  pen.begin_path()
  pen.ellipse(x, y, radius_x, radius_y, 0, 0, tau)
  pen.fill()
}

pub fn fill_circle(pen: Pen, color: Str, x: F64, y: F64, radius: F64) {
  fill_oval(pen, color, x, y, radius, radius)
}

// A shape is written as the path of an SVG.
pub fn fill_shape(pen: Pen, color: Str, shape: Str) {
  pen.fill_style = color
  pen.fill(Path2D(shape))
}

pub fn stroke_shape(pen: Pen, color: Str, width: F64, shape: Str) {
  pen.stroke_style = color
  pen.line_width = width
  pen.stroke(Path2D(shape))
}

// Strokes the pen's current path, such as the oval that was just filled.
pub fn outline(pen: Pen, color: Str, width: F64) {
  pen.stroke_style = color
  pen.line_width = width
  pen.stroke()
}

pub fn write(pen: Pen, color: Str, text: Str, x: F64, y: F64, align: CanvasTextAlign = :center) {
  pen.fill_style = color
  pen.text_align = align
  pen.text_baseline = :middle
  pen.fill_text(text, x, y)
}

// Draws with the origin moved to a point, and then puts the pen back as it was.
pub fn placed(pen: Pen, x: F64, y: F64, draw: fn()) {
  pen.save()
  pen.translate(x, y)
  draw()
  pen.restore()
}
