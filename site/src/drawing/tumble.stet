// An animal's way down. It falls, lands on its feet, slides off the roof and floats along the
// gutter. The path doesn't depend on its species, so where it falls gives nothing away.
import ../rules/units { day_ticks }
import ./street { Street, frame_width, gutter_y, scatter }

// No part of an animal is further than this from its middle.
pub const animal_radius = 40.0

// Speeds are in units a second.
const fall_speed = 200.0
const slide_speed = 190.0
const float_speed = 170.0

// How far an animal's middle is above what it sits on.
const seat_height = 27.0

pub type Motion = falling | sliding | floating(seconds: F64)

pub data Pose { x: F64, y: F64, angle: F64, motion: Motion }

// A tick of the day, on a canvas that's from a fifth as wide as it's high to 16 times as wide.
spec fn is_ordinary(street: Street, tick: Int) -> Bool {
  120.0 <= street.width <= 9600.0 and 0 <= tick < day_ticks
}

// Whether an animal at `x` is clear of the frame and any curtains, but for rounding.
spec fn clears_the_sides(street: Street, x: F64) -> Bool {
  margin = max(street.curtain_width(), frame_width) + 39.9
  margin <= x <= street.width - margin
}

// Where the animal of a tick is, `age` seconds after that tick began. It's none when out of sight.
pub fn pose_at(street: Street, tick: Int, age: F64) -> Pose? {
  spec is_new = is_ordinary(street, tick) and 0.0 <= age <= 1.0

  // From its tick until a second later, an animal is falling between the window's edges.
  claim if is_new {
    result is some(pose)
      and pose.motion == :falling
      and 53.9 <= pose.y <= 254.1
      and clears_the_sides(street, pose.x)
  }

  x = lane(street, tick)
  valley = (x / street.house_width()).round() * street.house_width()
  tilt = (street.roof_slope().atan() * 0.8).copysign(valley - x)

  prove if is_new { 0.0 <= x <= street.width }
  proof roof_is_low(street, x)
  first_y = frame_width + animal_radius
  since_landing = age - (seat_y(street, x - valley) - first_y) / fall_speed
  prove if is_new { 300.0 <= seat_y(street, x - valley) <= gutter_y }
  prove if is_new { since_landing < 0.0 }
  prove if is_new { 53.9 <= first_y + fall_speed * age <= 254.1 }
  prove if is_new { -animal_radius < x < street.width + animal_radius }
  since_splash = since_landing - (valley - x).abs() / slide_speed
  pose = if since_landing < 0.0 {
    angle = tilt + spin(tick) * since_landing
    Pose { x, y: first_y + fall_speed * age, angle, motion: :falling }
  } else if since_splash < 0.0 {
    slid_x = x + (slide_speed * since_landing).copysign(valley - x)
    Pose { x: slid_x, y: seat_y(street, slid_x - valley), angle: tilt, motion: :sliding }
  } else {
    afloat(street, valley, tilt, since_splash)
  }

  is_in_sight = pose.y > -animal_radius and -animal_radius < pose.x < street.width + animal_radius
  if is_in_sight { pose } else { none }
}

// Steps of the golden ratio keep each animal well apart from those just before and after it.
fn lane(street: Street, tick: Int) -> F64 {
  claim if is_ordinary(street, tick) { clears_the_sides(street, result) }

  margin = max(street.curtain_width(), frame_width) + animal_radius
  margin + (F64(tick) * 0.618034).floor_mod(1.0) * (street.width - 2.0 * margin)
}

// In radians a second.
fn spin(tick: Int) -> F64 {
  (0.8 + 2.4 * scatter(tick, 11)).copysign(scatter(tick, 12) - 0.5)
}

fn seat_y(street: Street, from_valley: F64) -> F64 {
  gutter_y - seat_height - from_valley.abs() * street.roof_slope()
}

// No lane is over half a house from a valley, so no roof is high enough to cut a fall short.
proof fn roof_is_low(street: Street, x: F64) {
  spec house = street.house_width()
  spec from_valley = x - (x / house).round() * house
  spec is_in_range = 120.0 <= street.width <= 9600.0 and 0.0 <= x <= 9600.0
  claim if is_in_range { 300.0 <= seat_y(street, from_valley) <= gutter_y }

  if is_in_range {
    prove 10.0 <= house <= 5000.0
    houses_from_valley = x / house - (x / house).round()
    prove houses_from_valley.abs() <= 0.5001
    prove (from_valley - houses_from_valley * house).abs() <= 1e-6
    prove (from_valley * street.roof_slope() - houses_from_valley * 160.0).abs() <= 1.0
    prove 0.0 <= from_valley.abs() * street.roof_slope() <= 100.0
  }
}

// The water runs from the middle of the street to both ends.
fn afloat(street: Street, valley: F64, tilt: F64, seconds: F64) -> Pose {
  heading = (valley - street.width / 2.0 + tilt).sign()
  unsettled = (-8.0 * seconds).exp()
  Pose {
    x: valley + heading * float_speed * seconds,
    y: gutter_y - 8.0 - (seat_height - 8.0) * unsettled + 2.5 * (seconds * 7.0).sin(),
    angle: tilt * unsettled + 0.12 * (seconds * 5.0).sin(),
    motion: :floating(seconds),
  }
}
