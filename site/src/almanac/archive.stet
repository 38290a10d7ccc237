// The almanac's days, as the browser keeps them. They're in its local storage, where a save is over
// at once, so even a reload on a day's last frame can't lose it.
import ../rules/entry { Entry }
import ../rules/ledger { Ledger, Place, prefix_of }
import ../rules/score { Score }
import ../rules/storm { Rain }

// It's read afresh each time, since another tab may have entered a day.
fn ledger_of(rain: Rain) -> Ledger { Ledger(rain, Storage.keys(:local)) }

// Returns false if the browser wouldn't save the day.
pub fn enter(rain: Rain, entry: Entry) -> Bool {
  // It leaves the bests and the other rains alone.
  claim before Storage.set(_, key, _) { key.starts_with(prefix_of(rain)) }

  // No older day drops out for one that couldn't be saved.
  claim if not result { Storage.set.calls.size == 1 }

  if not Storage.set(:local, ledger_of(rain).next_key(entry.seed), entry.write()) { return false }
  ledger = ledger_of(rain)
  for place in ledger.dropped() { _ = Storage.set(:local, place.key, none) }
  true
}

pub fn clear(rain: Rain) {
  // It leaves the bests and the other rains alone, and saves nothing.
  claim before Storage.set(_, key, text) { key.starts_with(prefix_of(rain)) and text is none }

  ledger = ledger_of(rain)
  for place in ledger.places { _ = Storage.set(:local, place.key, none) }
}

// Whether anything is saved for a rain, even a day that can't be read.
pub fn has_entries(rain: Rain) -> Bool { not ledger_of(rain).places.is_empty() }

pub data Day { place: Place, entry: Entry, score: Score }

// A rain's days, oldest first, without any that can't be read.
pub fn days_in(rain: Rain) -> List<Day> {
  ledger = ledger_of(rain)
  ledger.kept().filter_map(place => {
    entry = try Entry.read(try Storage.get(:local, place.key))
    some(Day { place, entry, score: Score(entry.review(rain)) })
  })
}
