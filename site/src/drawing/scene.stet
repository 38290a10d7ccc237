// The whole view from the window, at any moment of a day.
import browser
import ../rules/storm { Storm }
import ../rules/units { day_ticks, ticks_per_second }
import ./animals { draw_animal }
import ./dial { Needle, draw_dial }
import ./indoors { draw_window }
import ./outdoors { draw_gutter, draw_houses, draw_raindrops, draw_sky }
import ./pen { Pen, fit, placed }
import ./street { Street, scene_height, sill_y }
import ./tumble { pose_at }

// `time` is in ticks, and may fall between two.
pub fn draw_scene(pen: Pen, storm: Storm, time: F64, needles: [Needle]) {
  (width, height) = fit(pen)
  if width == 0.0 or height == 0.0 { return }
  zoom = height / scene_height
  pen.scale(zoom, zoom)

  street = Street { width: width / zoom }
  seconds = time / F64(ticks_per_second)
  dusk = min(time / F64(day_ticks), 1.0).powi(3)
  draw_sky(pen, street, seconds, dusk)
  draw_houses(pen, street, dusk)
  draw_raindrops(pen, street, seconds)
  draw_animals(pen, street, storm, time)
  draw_gutter(pen, street, seconds, dusk)
  draw_window(pen, street, seconds)
  placed(pen, street.width / 2.0, sill_y + 6.0, () => {
    shrink = min(street.width / 420.0, 1.0)
    pen.scale(shrink, shrink)
    draw_dial(pen, needles)
  })
}

fn draw_animals(pen: Pen, street: Street, storm: Storm, time: F64) {
  for tick, animal in storm.animals {
    species = animal else continue
    age = (time - F64(tick)) / F64(ticks_per_second)
    if pose_at(street, tick, age) is some(pose) { draw_animal(pen, species, tick, pose, age) }
  }
}
