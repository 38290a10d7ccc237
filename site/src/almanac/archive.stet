// The almanac's days, as the browser keeps them.
import ../rules/entry { Entry }
import ../rules/ledger { Ledger, Place, prefix_of }
import ../rules/score { Score }
import ../rules/storm { Rain }
import ../saved

// It's read afresh each time, since another tab may have entered a day.
fn ledger_of(rain: Rain) -> Ledger { Ledger(rain, saved.keys_for(rain)) }

// Returns false if the browser wouldn't save the day.
pub fn enter(rain: Rain, entry: Entry) -> Bool {
  // It leaves the bests and the other rains alone.
  claim before Storage.set(_, key, _) { key.starts_with(prefix_of(rain)) }

  // A kill can't undo what it saves.
  claim before Storage.set(area, _, text) { area == :unsent or text is none }

  // No older day drops out for one that couldn't be saved.
  claim if not result { Storage.set.calls.size == 1 }

  if not saved.write(ledger_of(rain).next_key(entry.seed), entry.write()) { return false }
  ledger = ledger_of(rain)
  for place in ledger.dropped() { saved.remove_day(rain, place.key) }
  true
}

pub fn clear(rain: Rain) {
  // It leaves the bests and the other rains alone, and saves nothing but marks.
  claim before Storage.set(area, key, text) {
    key.starts_with(prefix_of(rain)) and (text is none or (area == :unsent and text == "yes"))
  }

  ledger = ledger_of(rain)
  for place in ledger.places { saved.remove_day(rain, place.key) }
}

// Whether anything is saved for a rain, even a day that can't be read.
pub fn has_entries(rain: Rain) -> Bool { not ledger_of(rain).places.is_empty() }

pub data Day { place: Place, entry: Entry, score: Score }

// A rain's days, oldest first, without any that can't be read.
pub fn days_in(rain: Rain) -> List<Day> {
  ledger = ledger_of(rain)
  ledger.latest().filter_map(place => {
    entry = try Entry.read(try saved.read_or_earlier(place.key))
    some(Day { place, entry, score: Score(entry.review(rain)) })
  })
}
