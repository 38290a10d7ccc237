// Everything that the page saves in the browser, and where. Players already have these keys, so
// none can change.
//
//   bests                       The smallest error in each rain (bests.stet)
//   paused-day                  The one paused day (paused.stet)
//   finished/ID                 A mark for each paused day that was finished (paused.stet)
//   almanac/RAIN/NUMBER/STORM   A day in the almanac (almanac/archive.stet, rules/ledger.stet)
//   almanac/RAIN/removed/KEY    A mark for each earlier version's day that was removed
//   disk-check                  A file that's never read, which shows that the disk can be written
//
// Text is saved only in the `:unsent` area, since no other outlasts a killed browser. Earlier
// versions of the page saved bests, days and the marks on finished days in `:local`, so those are
// read there too. No other file reads or writes either area.
import browser
import storage
import ./bests { Bests }
import ./rules/ledger { key_prefix, prefix_of }
import ./rules/storm { Rain }

const bests_key = "bests"
pub const paused_day_key = "paused-day"
pub const finished_prefix = "finished/"

// No key is of two kinds.
claim paused_day_key != bests_key and not paused_day_key.starts_with(key_prefix)
claim not bests_key.starts_with(finished_prefix)
claim not finished_prefix.starts_with(key_prefix) and not key_prefix.starts_with(finished_prefix)
claim every rain: Rain { not bests_key.starts_with(prefix_of(rain)) }

pub fn finished_key(id: Str) -> Text { "{finished_prefix}{id}" }

// A day's `key` already has its rain's prefix, so a mark's key has that twice. The first makes the
// mark one of that rain's keys, which are all that entering or clearing may touch. It's followed by
// no number, so a mark is never taken for a day.
fn removal_key(rain: Rain, key: Str) -> Text { "{prefix_of(rain)}removed/{key}" }

// None removes the key. Returns false if the browser wouldn't save.
pub fn write(key: Str, text: Str?) -> Bool { Storage.set(:unsent, key, text) }

pub fn read(key: Str) -> Text? { Storage.get(:unsent, key) }

pub fn read_or_earlier(key: Str) -> Text? { read(key) else Storage.get(:local, key) }

// Every key, once, but for those of this rain's days that have been removed.
pub fn keys_for(rain: Rain) -> List<Text> {
  earlier =
    Storage.keys(:local).filter(key => read(key) is none and read(removal_key(rain, key)) is none)
  Storage.keys(:unsent) + earlier
}

// A kill can undo a removal from `:local`, so that leaves a mark which a kill can't.
pub fn remove_day(rain: Rain, key: Str) {
  claim after Storage.set(area, removed, _) returned _ {
    if area == :local {
      Storage.set(:unsent, removal_key(rain, removed), some("yes")) called
    }
  }

  _ = write(key, none)
  if Storage.get(:local, key) is none { return }
  _ = Storage.set(:local, key, none)  // This comes first, to make room for the mark.
  _ = write(removal_key(rain, key), "yes")
}

// The browser copies a save to its disk afterward, and doesn't say if that fails. It does for a
// file, so this writes the same text as one.
pub fn reaches_disk(text: Str) -> Bool {
  await Storage.set_file("disk-check", File([text], "day.json"))
}

// The bests are in slots, so that the welcome follows another tab's.
live current_bests = storage.slot(bests_key, Bests {}, area: :unsent)
live earlier_bests = storage.slot(bests_key, Bests {}, area: :local)

// This version's bests and an earlier version's, either of which may have the smaller error.
pub fn all_bests() -> List<Bests> { [@current_bests.value, @earlier_bests.value] }

// Returns false if the browser wouldn't save them.
pub fn change_bests(make_change: pure fn(edit Bests)) -> Bool {
  @current_bests.change(make_change)
  not @current_bests.has_failed
}
