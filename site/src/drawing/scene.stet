// The whole view from the window, at any moment of a day.
import browser
import ../rules/units { Species, day_ticks, ticks_per_second }
import ./animals { draw_animal }
import ./dial { Needle, draw_dial }
import ./indoors { draw_window }
import ./outdoors { draw_gutter, draw_houses, draw_raindrops, draw_sky }
import ./pen { Pen, fit, placed }
import ./street { Street, scene_height, sill_y }
import ./tumble { Pose, pose_at }

// `animals` has an entry for each tick. `time` is in ticks, and may fall between two. The scene
// isn't given the true mix, so it can't give a change away.
pub fn draw_scene(pen: Pen, animals: [Species?], time: F64, needles: [Needle]) {
  // All the animals are drawn, as they are at this time, unless the canvas has no area.
  claim before draw_animals(_, _, drawn, moment) { drawn == animals and identical(moment, time) }
  claim draw_animals called or any fit(_) returned size { size.0 == 0.0 or size.1 == 0.0 }
  claim draw_animals.calls.size <= 1
  claim never uses draw_animal except [draw_animals]

  (width, height) = fit(pen)
  if width == 0.0 or height == 0.0 { return }
  zoom = height / scene_height
  pen.scale(zoom, zoom)

  street = Street { width: width / zoom }
  seconds = time / F64(ticks_per_second)
  dusk = min(time / F64(day_ticks), 1.0).powi(3)
  draw_sky(pen, street, seconds, dusk)
  draw_houses(pen, street, dusk)
  draw_raindrops(pen, street, seconds)
  draw_animals(pen, street, animals, time)
  draw_gutter(pen, street, seconds, dusk)
  draw_window(pen, street, seconds)
  placed(pen, street.width / 2.0, sill_y + 6.0, () => {
    shrink = min(street.width / 420.0, 1.0)
    pen.scale(shrink, shrink)
    draw_dial(pen, needles)
  })
}

// Where a tick's animal is at this time, if it's in sight.
spec fn pose_of(street: Street, tick: Int, time: F64) -> Pose? {
  pose_at(street, tick, (time - F64(tick)) / 10.0)
}

fn draw_animals(pen: Pen, street: Street, animals: [Species?], time: F64) {
  // Nothing is drawn but the day's own animals, each as what it's counted as.
  claim before draw_animal(_, species, tick, pose) {
    0 <= tick < animals.size
      and animals[tick] == some(species)
      and identical(pose_of(street, tick, time), some(pose))
  }

  // Each one that's in sight is drawn, once.
  claim before draw_animal(_, _, tick) { not draw_animal(tick: tick) called }
  claim every tick in 0..animals.size {
    if animals[tick] is not none and pose_of(street, tick, time) is not none {
      draw_animal(tick: tick) called
    }
  }

  for tick, animal in animals {
    invariant every later in tick..animals.size { not draw_animal(tick: later) called }

    species = animal else continue
    age = (time - F64(tick)) / F64(ticks_per_second)
    if pose_at(street, tick, age) is some(pose) { draw_animal(pen, species, tick, pose, age) }
  }
}
