// The player's smallest error in each kind of rain, which the browser keeps.
import json { Json }
import storage
import ./rules/storm { Rain }

// Each key is a rain's name, and each error is in tenths of a point.
data Bests { errors: Map<Text, Size> = Map() }
Bests is Json

// The `:unsent` area outlasts a killed browser. What earlier versions of the page saved in `:local`
// is only read.
live saved = storage.slot("bests", Bests {}, area: :unsent)
live saved_earlier = storage.slot("bests", Bests {})

pub live has_failed = @saved.has_failed

pub fn best_in(rain: Rain) -> Size? {
  [@saved.value, @saved_earlier.value].filter_map(bests => bests.errors.get(rain.name)).min()
}

// Returns true if this beat an earlier best.
pub fn record(rain: Rain, error: Size) -> Bool {
  is_better = best_in(rain) is some(best) and error < best
  @saved.change(it => it.errors[rain.name] = min(error, it.errors.get(rain.name) else error))
  is_better
}
