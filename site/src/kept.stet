// The one paused day that the browser keeps. A phone may kill its browser soon after a pause, so
// the day is in the `:unsent` area, which outlasts that.
import ./rules/paused_day { PausedDay }

pub const day_key = "paused-day"

// It's read afresh each time, since another tab may have changed it.
pub fn day() -> PausedDay? { PausedDay.read(try Storage.get(:unsent, day_key)) }

// A browser that won't save doesn't stop a pause, so there's nothing to report.
pub fn keep(paused: PausedDay) {
  claim before Storage.set(_, key, text) { key == day_key and text == paused.write() }

  _ = Storage.set(:unsent, day_key, paused.write())
}

pub fn clear() {
  claim before Storage.set(_, key, text) { key == day_key and text is none }

  _ = Storage.set(:unsent, day_key, none)
}

// Another tab may have paused a different day since, and that one stays.
pub fn forget(id: Str) {
  if day()?.id == id { clear() }
}
