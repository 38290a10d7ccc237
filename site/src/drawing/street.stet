// Where things are in the view from the window. It's always 600 units high, and as wide as the
// canvas allows.
pub const scene_height = 600.0
pub const frame_width = 14.0
pub const ridge_y = 372.0
pub const gutter_y = 452.0
pub const sill_y = 570.0

pub data Street { width: F64 }

pub fn Street.house_count(self) -> Int { (@width / 310.0).round().to_int_clamped(2, 12) }

pub fn Street.house_width(self) -> F64 { @width / F64(@house_count()) }

pub fn Street.roof_slope(self) -> F64 { (gutter_y - ridge_y) / (@house_width() / 2.0) }

// A narrow window has no room for curtains.
pub fn Street.curtain_width(self) -> F64 {
  if @width < 700.0 { 0.0 } else { 84.0 }
}

// A number from 0 up to 1 that looks random, and is always the same for the same two arguments. It
// lets the whole scene be worked out from the time, so that any moment can be replayed.
pub fn scatter(index: Int, salt: Int) -> F64 {
  ((F64(index) * 12.9898 + F64(salt) * 78.233).sin() * 43758.5453).floor_mod(1.0)
}
