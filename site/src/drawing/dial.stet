// The brass weather glass on the sill. Dogs are on its left, and cats on its right.
import browser
import math { pi }
import ./colors { cat_color, dog_color, paper_color }
import ./pen { Pen, fill_circle, fill_shape, outline, placed, stroke_shape, write }

const radius = 128.0
const brass = "#d9ab52"
const dark_brass = "#7c5a22"
const engraving = "#4a3d38"

// `percent` is the share of cats that it points to.
pub data Needle { percent: F64, color: Text }

// The origin is the needles' pivot. Later needles lie over earlier ones.
pub fn draw_dial(pen: Pen, needles: [Needle]) {
  fill_shape(pen, dark_brass, half_disc(radius + 11.0, 20.0))
  fill_shape(pen, brass, half_disc(radius + 9.0, 18.0))
  fill_shape(pen, paper_color, half_disc(radius, 10.0))
  draw_scale(pen)
  pen.font = "italic bold 19px Georgia, serif"
  write(pen, dog_color, "Dogs", -52.0, -22.0)
  write(pen, cat_color, "Cats", 52.0, -22.0)
  for needle in needles {
    toward(pen, needle.percent, () => fill_shape(pen, needle.color, "M-5 0 L-1 -120 H1 L5 0 Z"))
  }

  fill_circle(pen, brass, 0.0, 0.0, 9.0)
  outline(pen, dark_brass, 2.0)
}

fn half_disc(size: F64, foot: F64) -> Text {
  "M{-size} {foot} V0 A{size} {size} 0 0 1 {size} 0 V{foot} Z"
}

fn draw_scale(pen: Pen) {
  tint = pen.create_linear_gradient(-radius, 0, radius, 0)
  tint.add_color_stop(0, dog_color)
  tint.add_color_stop(0.5, "#e3dccb")
  tint.add_color_stop(1, cat_color)
  pen.begin_path()
  pen.arc(0, 0, radius - 9.0, pi, 0)
  pen.stroke_style = tint
  pen.line_width = 9
  pen.stroke()

  pen.font = "14px Georgia, serif"
  for percent in 0..=100 by 5 {
    toward(pen, F64(percent), () => {
      stroke_shape(pen, engraving, 1.2, "M0 -111 v{if percent % 25 == 0 { 11 } else { 5 }}")
      if percent % 25 == 0 { write(pen, engraving, "{percent}", 0.0, -89.0) }
    })
  }
}

// Draws with straight up turned to a mark on the scale.
fn toward(pen: Pen, percent: F64, draw: fn()) {
  placed(pen, 0.0, 0.0, () => {
    pen.rotate((percent - 50.0) / 100.0 * pi)
    draw()
  })
}
