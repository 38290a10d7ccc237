// The units that everything else is measured in.

// A tick is a tenth of a second of play, and a minute on the clock of the day that goes by.
pub const ms_per_tick = 100
pub const ticks_per_second = 10
pub const ticks_per_hour = 60

// The day runs from 8 in the morning until 8 in the evening.
pub const first_hour = 8
pub const day_ticks = 720

pub type Tick = Int where 0 <= it <= day_ticks

// A share of cats. The rest are dogs.
pub type Percent = Int where 0 <= it <= 100

pub table Species | plural: Str {
  cat             | "cats"
  dog             | "dogs"
}
