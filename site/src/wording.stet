// Puts the game's numbers into words.
import ./rules/paused_day { PausedDay }
import ./rules/units { Tick, first_hour, ticks_per_hour }

pub const link_notice = "A storm from a link doesn’t count toward your best."

pub fn time_of_day(tick: Tick) -> Text {
  hour = first_hour + tick / ticks_per_hour
  minutes = (tick % ticks_per_hour).zero_pad(2)
  "{(hour - 1) % 12 + 1}:{minutes} {if hour < 12 { "am" } else { "pm" }}"
}

pub fn paused_at(day: PausedDay) -> Text {
  "{day.rain.label}, paused at {time_of_day(day.needles.size)}"
}

// Errors are kept in tenths of a point, and a tick is a tenth of a second.
pub fn tenths(count: Int) -> Text { (F64(count) / 10.0).to_fixed(1).replace("-", "−") }
