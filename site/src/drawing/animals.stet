// Draws the cats and the dogs. They have to be told apart at a glance, so cats are always ginger
// with pointed ears and a long tail, and dogs are always white with floppy blue ears.
import browser
import ../rules/units { Species }
import ./pen { Pen, fill_circle, fill_oval, fill_shape, outline, placed, stroke_shape }
import ./tumble { Pose }

const ink = "#2b2233"
const pink = "#f58a9b"
const cream = "#ffe9c7"
const dog_coat = "#f2f7ff"
const cat_coats: List<Text> = ["#ffa238", "#f78f2e", "#ffb347"]
const dog_patches: List<Text> = ["#3f74c9", "#2f5aa8", "#4f8fe0"]

// `look` picks its markings. `wave` runs from -1 to 1, and moves its limbs.
data Figure { look: Int, wave: F64, is_falling: Bool }

pub fn draw_animal(pen: Pen, species: Species, tick: Int, pose: Pose, age: F64) {
  claim (draw_cat called) == (species == :cat) and (draw_dog called) == (species == :dog)

  wave = (age * 11.0 + F64(tick)).sin()
  figure = Figure { look: tick % 3, wave, is_falling: pose.motion == :falling }
  placed(pen, pose.x, pose.y, () => {
    if pose.motion is :floating(seconds) { draw_splash(pen, seconds) }
    pen.rotate(pose.angle)
    match species {
      :cat => draw_cat(pen, figure)
      :dog => draw_dog(pen, figure)
    }
  })
}

fn draw_cat(pen: Pen, figure: Figure) {
  coat = cat_coats[figure.look]
  tail = "M8 19 C30 25 33 10 {29.0 + 4.0 * figure.wave} -9"
  draw_body(pen, figure, coat, tail)
  fill_oval(pen, cream, 0.0, 14.0, 7.0, 9.0)

  ears = "M-18 -14 L-18 -33 L-4 -23 Z M18 -14 L18 -33 L4 -23 Z"
  stroke_shape(pen, ink, 3.5, ears)
  fill_shape(pen, coat, ears)
  fill_shape(pen, pink, "M-15 -19 V-28 L-8 -23 Z M15 -19 V-28 L8 -23 Z")
  draw_part(pen, coat, 0.0, -10.0, 20.0, 16.0)
  stroke_shape(pen, "#c4600f", 2.2, "M0 -24 v6 M-6 -23 l1 4 M6 -23 l-1 4")
  fill_oval(pen, cream, 0.0, -3.0, 8.0, 5.5)
  draw_eyes(pen, figure, 8.5, -11.0)
  fill_shape(pen, "#d9566f", "M-3 -7 h6 l-3 3.5 Z")
  stroke_shape(pen, ink, 1.1, "M-4 -2 q2 2 4 -1 q2 3 4 1")
  stroke_shape(pen, cream, 1.1, "M-13 -6 l-13 -2 M-13 -3 l-12 3 M13 -6 l13 -2 M13 -3 l12 3")
}

fn draw_dog(pen: Pen, figure: Figure) {
  patch = dog_patches[figure.look]
  draw_body(pen, figure, dog_coat, "M9 20 L22 {17.0 + 4.0 * figure.wave}")
  fill_oval(pen, patch, -4.0, 17.0, 5.5, 5.0)
  draw_part(pen, dog_coat, 0.0, -12.0, 17.0, 17.0)
  if figure.look > 0 {
    fill_oval(pen, "#a9c8f5", F64(figure.look) * 14.0 - 21.0, -16.0, 6.5, 7.5)
  }

  // The wind lifts its ears.
  lift = if figure.is_falling { 0.8 + 0.3 * figure.wave } else { 0.35 }
  for side in [-1.0, 1.0] {
    placed(pen, side * 13.0, -24.0, () => {
      pen.rotate(-side * lift)
      draw_part(pen, patch, 0.0, 11.0, 7.0, 13.5)
    })
  }

  draw_eyes(pen, figure, 6.5, -16.0)
  fill_oval(pen, pink, 0.0, 3.0, 4.0, 6.0)
  fill_oval(pen, "#fff", 0.0, -5.0, 9.0, 5.5)
  fill_oval(pen, ink, 0.0, -8.0, 4.6, 3.4)
  stroke_shape(pen, ink, 1.3, "M-8 -3 q4 5 8 0 q4 5 8 0 M0 -6 v3")
}

fn draw_body(pen: Pen, figure: Figure, coat: Str, tail: Str) {
  kick = if figure.is_falling { 3.5 * figure.wave } else { 0.0 }
  arms = "M-8 9 L-20 {7.0 + kick} M8 9 L20 {7.0 - kick}"
  legs = "M-6 21 L{-11.0 + kick} 30 M6 21 L{11.0 + kick} 30"
  stroke_shape(pen, ink, 9.5, "{tail} {arms} {legs}")
  stroke_shape(pen, coat, 6.0, "{tail} {arms} {legs}")
  draw_part(pen, coat, 0.0, 12.0, 13.0, 15.0)
}

fn draw_part(pen: Pen, color: Str, x: F64, y: F64, radius_x: F64, radius_y: F64) {
  fill_oval(pen, color, x, y, radius_x, radius_y)
  outline(pen, ink, 1.8)
}

// Its eyes are wide on the way down, and shut with pleasure once it has landed.
fn draw_eyes(pen: Pen, figure: Figure, spread: F64, y: F64) {
  for x in [-spread, spread] {
    if figure.is_falling {
      fill_oval(pen, ink, x, y, 2.8, 3.4)
      fill_circle(pen, "#fff", x + 0.9, y - 1.2, 1.0)
    } else {
      stroke_shape(pen, ink, 1.8, "M{x - 3.0} {y + 1.0} q3 -5 6 0")
    }
  }
}

fn draw_splash(pen: Pen, seconds: F64) {
  progress = seconds / 0.45
  if progress >= 1.0 { return }
  for side in [-1.0, -0.6, 0.6, 1.0] {
    rise = (200.0 - 90.0 * side.abs()) * progress * (1.0 - progress)
    fill_circle(
      pen,
      "rgb(205 235 250 / {1.0 - progress})",
      side * (18.0 + 34.0 * progress),
      8.0 - rise,
      3.5,
    )
  }
}
