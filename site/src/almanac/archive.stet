// The almanac's days, as the browser keeps them. They're saved in the `:unsent` area, which
// outlasts both a reload on a day's last frame and a killed browser. Earlier versions of the page
// saved them in `:local`, so days are read and removed there too.
import browser
import ../rules/entry { Entry }
import ../rules/ledger { Ledger, Place, prefix_of, removal_key }
import ../rules/score { Score }
import ../rules/storm { Rain }

// It's read afresh each time, since another tab may have entered a day.
fn ledger_of(rain: Rain) -> Ledger {
  earlier = Storage.keys(:local).filter(key => {
    Storage.get(:unsent, key) is none and Storage.get(:unsent, removal_key(rain, key)) is none
  })

  Ledger(rain, Storage.keys(:unsent) + earlier)
}

// A kill can undo a removal from `:local`, so that leaves a mark which a kill can't.
fn remove(rain: Rain, key: Str) {
  claim after Storage.set(area, removed, _) returned _ {
    if area == :local {
      Storage.set(:unsent, removal_key(rain, removed), some("yes")) called
    }
  }

  _ = Storage.set(:unsent, key, none)
  if Storage.get(:local, key) is none { return }
  _ = Storage.set(:local, key, none)  // This comes first, to make room for the mark.
  _ = Storage.set(:unsent, removal_key(rain, key), "yes")
}

// Returns false if the browser wouldn't save the day.
pub fn enter(rain: Rain, entry: Entry) -> Bool {
  // It leaves the bests and the other rains alone.
  claim before Storage.set(_, key, _) { key.starts_with(prefix_of(rain)) }

  // A kill can't undo what it saves.
  claim before Storage.set(area, _, text) { area == :unsent or text is none }

  // No older day drops out for one that couldn't be saved.
  claim if not result { Storage.set.calls.size == 1 }

  if not Storage.set(:unsent, ledger_of(rain).next_key(entry.seed), entry.write()) { return false }
  ledger = ledger_of(rain)
  for place in ledger.dropped() { remove(rain, place.key) }
  true
}

// The browser copies a save to its disk afterward, and doesn't say if that fails. It does for a
// file, so this writes the day as one too, which is never read.
pub fn reaches_disk(entry: Entry) -> Bool {
  await Storage.set_file("disk-check", File([entry.write()], "day.json"))
}

pub fn clear(rain: Rain) {
  // It leaves the bests and the other rains alone, and saves nothing but marks.
  claim before Storage.set(area, key, text) {
    key.starts_with(prefix_of(rain)) and (text is none or (area == :unsent and text == "yes"))
  }

  ledger = ledger_of(rain)
  for place in ledger.places { remove(rain, place.key) }
}

// Whether anything is saved for a rain, even a day that can't be read.
pub fn has_entries(rain: Rain) -> Bool { not ledger_of(rain).places.is_empty() }

pub data Day { place: Place, entry: Entry, score: Score }

// A rain's days, oldest first, without any that can't be read.
pub fn days_in(rain: Rain) -> List<Day> {
  ledger = ledger_of(rain)
  ledger.latest().filter_map(place => {
    text = Storage.get(:unsent, place.key) else try Storage.get(:local, place.key)
    entry = try Entry.read(text)
    some(Day { place, entry, score: Score(entry.review(rain)) })
  })
}
