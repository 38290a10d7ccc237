// The sky and the street. `dusk` runs from 0 in the morning to 1 at the end of the day.
import browser
import math { tau }
import ./pen { Pen, fill_box, fill_circle, fill_shape, outline, placed, stroke_shape }
import ./street { Street, gutter_y, ridge_y, scatter, scene_height }

// Blends a color by day into its color at dusk. Each is written as 0xRRGGBB.
fn blend(by_day: Int, at_dusk: Int, dusk: F64) -> Text {
  channels = [16, 8, 0].map(shift => {
    (from, to) = (F64((by_day >> shift) & 255), F64((at_dusk >> shift) & 255))
    (from + (to - from) * dusk).to_fixed(0)
  })

  "rgb({channels.join(" ")})"
}

pub fn draw_sky(pen: Pen, street: Street, seconds: F64, dusk: F64) {
  sky = pen.create_linear_gradient(0, 0, 0, gutter_y)
  sky.add_color_stop(0, blend(0x3f5f7d, 0x1d1d42, dusk))
  sky.add_color_stop(0.6, blend(0x6f93a8, 0x5b3f73, dusk))
  sky.add_color_stop(1, blend(0xb9cfcb, 0xe58a7b, dusk))
  pen.fill_style = sky
  pen.fill_rect(0, 0, street.width, scene_height)
  draw_cloud_bank(pen, street, blend(0x45637e, 0x2f2856, dusk), 62.0, seconds * 5.0)
  draw_cloud_bank(pen, street, blend(0x344c66, 0x1b1a3b, dusk), 8.0, 900.0 + seconds * 11.0)
  draw_skyline(pen, street, dusk)
}

fn draw_cloud_bank(pen: Pen, street: Street, color: Str, y: F64, drift: F64) {
  spacing = 84.0
  first = (drift / spacing).to_int_clamped() - 1
  pen.begin_path()
  for puff in first..first + (street.width / spacing).to_int_clamped() + 4 {
    x = F64(puff) * spacing - drift
    pen.move_to(x, y)
    pen.arc(x, y - 26.0 * scatter(puff, 1), 56.0 + 28.0 * scatter(puff, 2), 0, tau)
  }

  pen.fill_style = color
  pen.fill()
}

fn draw_skyline(pen: Pen, street: Street, dusk: F64) {
  color = blend(0x819fad, 0x774a70, dusk)
  for block in 0..=(street.width / 44.0).to_int_clamped() {
    (x, top) = (F64(block) * 44.0, 352.0 + 62.0 * scatter(block, 3))
    fill_box(pen, color, x, top, 45.0, gutter_y - top)
    if scatter(block, 4) < 0.2 {
      fill_shape(pen, color, "M{x + 6.0} {top + 1.0} l16 -54 l16 54 Z")
    }

    for floor in 0..3 {
      pane_x = x + 6.0 + 28.0 * scatter(block, 5 + floor)
      fill_box(
        pen,
        blend(0x96b1bb, 0xffd591, dusk),
        pane_x,
        top + 9.0 + 15.0 * F64(floor),
        4.0,
        6.0,
      )
    }
  }
}

pub fn draw_houses(pen: Pen, street: Street, dusk: F64) {
  walls = [0x77666c, 0x586f72, 0x7d7468]
  for house in 0..street.house_count() {
    wall = blend(walls[house % walls.size], 0x352b45, dusk * 0.75)
    placed(pen, (F64(house) + 0.5) * street.house_width(), gutter_y, () => {
      draw_house(pen, street.house_width() / 2.0, wall, dusk)
    })
  }
}

// The origin is at the height of the gutter, under the ridge.
fn draw_house(pen: Pen, half: F64, wall: Str, dusk: F64) {
  roof = "M{-half} 6 L0 {ridge_y - gutter_y + 6.0} L{half} 6"
  fill_shape(pen, wall, "{roof} V150 H{-half} Z")
  stroke_shape(pen, blend(0x323f52, 0x1e1b33, dusk), 13.0, roof)

  (glass, trim) = (blend(0x3d4d60, 0xffd382, dusk), blend(0xb9b4a9, 0x4b3a4d, dusk))
  fill_circle(pen, glass, 0.0, -32.0, 14.0)
  outline(pen, trim, 3.0)
  stroke_shape(pen, trim, 2.0, "M-14 -32 h28 M0 -46 v28")
  for x in [-0.45 * half - 19.0, 0.45 * half - 19.0] {
    fill_box(pen, glass, x, 46.0, 38.0, 56.0)
    stroke_shape(pen, trim, 3.0, "M{x} 46 h38 v56 h-38 Z m19 0 v56 m-19 -30 h38")
  }
}

// This goes over the animals, so that they sit down in the water.
pub fn draw_gutter(pen: Pen, street: Street, seconds: F64, dusk: F64) {
  pen.begin_path()
  pen.move_to(0, gutter_y + 8.0)
  for step in 0..=(street.width / 8.0).to_int_clamped() + 1 {
    x = F64(step) * 8.0
    pen.line_to(
      x,
      gutter_y - 2.0 + 2.0 * ((x - street.width / 2.0).abs() / 9.0 - seconds * 9.0).sin(),
    )
  }

  pen.line_to(street.width, gutter_y + 8.0)
  pen.fill_style = "rgb(165 215 235 / 0.8)"
  pen.fill()
  fill_box(pen, blend(0x477f78, 0x2c4b58, dusk), 0.0, gutter_y + 4.0, street.width, 28.0)
  fill_box(pen, blend(0x79b3a4, 0x567f85, dusk), 0.0, gutter_y + 3.0, street.width, 5.0)
  fill_box(pen, "rgb(0 0 0 / 0.22)", 0.0, gutter_y + 27.0, street.width, 10.0)
  for bracket in 0..=(street.width / 110.0).to_int_clamped() {
    fill_box(pen, "rgb(0 0 0 / 0.2)", 50.0 + F64(bracket) * 110.0, gutter_y + 3.0, 6.0, 29.0)
  }
}

pub fn draw_raindrops(pen: Pen, street: Street, seconds: F64) {
  pen.begin_path()
  for drop in 0..(street.width / 11.0).to_int_clamped() {
    speed = 0.8 + 0.6 * scatter(drop, 8)
    y = (scatter(drop, 9) + seconds * speed).floor_mod(1.0) * scene_height
    x = scatter(drop, 10) * (street.width + 60.0) - y * 0.1
    pen.move_to(x, y)
    pen.line_to(x + 1.8 * speed, y - 18.0 * speed)
  }

  outline(pen, "rgb(225 240 255 / 0.26)", 1.3)
}
