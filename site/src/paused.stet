// The one paused day that the browser keeps. A phone may kill its browser soon after a pause, so
// the day is in the `:unsent` area, which outlasts that.
import ./rules/ledger { key_prefix }
import ./rules/paused_day { PausedDay }

pub const day_key = "paused-day"
const finished_prefix = "finished/"

// Neither kind of key is the bests', or one of the almanac's.
claim day_key != "bests" and not day_key.starts_with(key_prefix)
claim not "bests".starts_with(finished_prefix)
claim not finished_prefix.starts_with(key_prefix) and not key_prefix.starts_with(finished_prefix)

// It's read afresh each time, since another tab may have changed it.
pub fn day() -> PausedDay? { PausedDay.read(try Storage.get(:unsent, day_key)) }

// A browser that won't save doesn't stop a pause, so there's nothing to report.
pub fn keep(today: PausedDay) {
  claim before Storage.set(area, key, text) {
    area == :unsent and key == day_key and text == today.write()
  }

  if not is_finished(today.id) { _ = Storage.set(:unsent, day_key, today.write()) }
}

// Another tab may have paused a day since this one was read, and then that one stays.
pub fn drop(named: PausedDay) {
  claim before Storage.set(area, key, text) { area == :unsent and key == day_key and text is none }
  claim before Storage.set(_, _, _) { last day() returned found and found == some(named) }

  if day() == named { _ = Storage.set(:unsent, day_key, none) }
}

// A tab may pick up a day that another still has, and the other may sleep through all that follows.
// So a finished day leaves a mark for good. It's in the almanac's area, so that a crash which takes
// the day's entry takes its mark too.
pub fn finish(id: Str) {
  claim before Storage.set(area, key, _) {
    area == :unsent and (key == day_key or key.starts_with(finished_prefix))
  }

  if day()?.id == id { _ = Storage.set(:unsent, day_key, none) }
  _ = Storage.set(:unsent, "{finished_prefix}{id}", "yes")
}

// Earlier versions of the page left their marks in `:local`.
pub fn is_finished(id: Str) -> Bool {
  key = "{finished_prefix}{id}"
  Storage.get(:unsent, key) is not none or Storage.get(:local, key) is not none
}
