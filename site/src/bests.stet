// The player's smallest error in each kind of rain, which the browser keeps.
import json { Json }
import ./rules/storm { Rain }
import ./saved

// Each key is a rain's name, and each error is in tenths of a point.
pub data Bests { errors: Map<Text, Size> = Map() }
pub Bests is Json

pub fn best_in(rain: Rain) -> Size? {
  saved.all_bests().filter_map(bests => bests.errors.get(rain.name)).min()
}

// A rain's first day beats nothing.
pub fn is_beaten(rain: Rain, error: Size) -> Bool { best_in(rain) is some(best) and error < best }

// Returns false if the browser wouldn't save the bests.
pub fn record(rain: Rain, error: Size) -> Bool {
  saved.change_bests(it => it.errors[rain.name] = min(error, it.errors.get(rain.name) else error))
}
