// The window itself, and what stands on its sill.
import browser
import ./pen { Pen, fill_box, fill_oval, fill_shape, placed, stroke_shape }
import ./street { Street, frame_width, scene_height, sill_y }

const paint = "#efe4cf"
const shaded_paint = "#c9b99c"

pub fn draw_window(pen: Pen, street: Street, seconds: F64) {
  draw_frame(pen, street.width)
  if street.curtain_width() == 0.0 { return }

  draw_curtain(pen, street.curtain_width())
  placed(pen, street.width, 0.0, () => {
    pen.scale(-1, 1)
    draw_curtain(pen, street.curtain_width())
  })

  placed(pen, street.width * 0.17, sill_y + 6.0, () => draw_plant(pen))
  placed(pen, street.width * 0.81, sill_y + 6.0, () => draw_tea(pen, seconds))
}

// The glazing bars are far thinner than an animal, so they never hide one.
fn draw_frame(pen: Pen, width: F64) {
  panes = (width / 380.0).round().to_int_clamped(1, 3)
  for bar in 1..panes {
    x = width * F64(bar) / F64(panes)
    fill_box(pen, shaded_paint, x - 3.0, 0.0, 6.0, sill_y)
    fill_box(pen, paint, x - 3.0, 0.0, 4.0, sill_y)
  }

  edge = "M0 {scene_height} V0 H{width} V{scene_height}"
  stroke_shape(pen, shaded_paint, 2.0 * frame_width, edge)
  stroke_shape(pen, paint, 2.0 * frame_width - 7.0, edge)
  fill_box(pen, shaded_paint, 0.0, sill_y - 6.0, width, 20.0)
  fill_box(pen, paint, 0.0, sill_y + 12.0, width, scene_height - sill_y)
}

fn draw_curtain(pen: Pen, width: F64) {
  fill_shape(pen, "#8a3241", "M0 0 H{width} C{width} 190 62 320 28 392 C44 450 50 520 48 600 H0 Z")
  folds = "M22 0 C22 190 18 320 9 392 L13 600 M54 0 C54 190 40 320 19 392 C28 450 32 520 31 600"
  stroke_shape(pen, "#6d2535", 6.0, folds)
  stroke_shape(pen, "#d9ab52", 8.0, "M0 384 Q14 396 29 391")
}

fn draw_plant(pen: Pen) {
  for leaf in [-2, 2, -1, 1, 0] {
    placed(pen, 0.0, -30.0, () => {
      pen.rotate(F64(leaf) * 0.48)
      fill_oval(pen, if leaf % 2 == 0 { "#5f9e66" } else { "#437c56" }, 0.0, -29.0, 9.0, 27.0)
    })
  }

  fill_shape(pen, "#b5654a", "M-21 -32 H21 L16 0 H-16 Z")
  fill_box(pen, "#cb7a5b", -25.0, -40.0, 50.0, 10.0)
}

fn draw_tea(pen: Pen, seconds: F64) {
  stroke_shape(pen, "#f7f1e3", 5.0, "M18 -31 C36 -33 36 -9 17 -11")
  fill_shape(pen, "#f7f1e3", "M-20 -40 H20 V-9 Q20 0 11 0 H-11 Q-20 0 -20 -9 Z")
  fill_box(pen, "#8a3241", -20.0, -31.0, 40.0, 6.0)
  for x in [-7.0, 7.0] {
    curl = 7.0 * (seconds * 1.6 + x).sin()
    stroke_shape(pen, "rgb(255 255 255 / 0.35)", 3.0, "M{x} -47 q{curl} -8 0 -16 t0 -16")
  }
}
