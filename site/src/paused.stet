// The one paused day that the browser keeps, and which paused days have been finished.
import ./rules/paused_day { PausedDay }
import ./saved { finished_key, finished_prefix, paused_day_key }

// It's read afresh each time, since another tab may have changed it.
pub fn day() -> PausedDay? { PausedDay.read(try saved.read(paused_day_key)) }

// A browser that won't save doesn't stop a pause, so there's nothing to report.
pub fn keep(today: PausedDay) {
  claim before Storage.set(area, key, text) {
    area == :unsent and key == paused_day_key and text == today.write()
  }

  if not is_finished(today.id) { _ = saved.write(paused_day_key, today.write()) }
}

// Another tab may have paused a day since this one was read, and then that one stays.
pub fn drop(named: PausedDay) {
  claim before Storage.set(area, key, text) {
    area == :unsent and key == paused_day_key and text is none
  }

  claim before Storage.set(_, _, _) { last day() returned found and found == some(named) }

  if day() == named { _ = saved.write(paused_day_key, none) }
}

// A tab may pick up a day that another still has, and the other may sleep through all that follows.
// So a finished day leaves a mark for good.
pub fn finish(id: Str) {
  claim before Storage.set(area, key, _) {
    area == :unsent and (key == paused_day_key or key.starts_with(finished_prefix))
  }

  if day()?.id == id { _ = saved.write(paused_day_key, none) }
  _ = saved.write(finished_key(id), "yes")
}

pub fn is_finished(id: Str) -> Bool { saved.read_or_earlier(finished_key(id)) is not none }
