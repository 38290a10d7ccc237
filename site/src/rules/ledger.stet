// Numbers one rain's saved days, and says which of them are kept.
//
// Each day is saved by itself, under a key such as "almanac/downpour/17/1381063". So a damaged day
// spoils no other and still holds its number. The key ends with the day's storm, so that two tabs
// which take the same number at the same moment don't save over each other.
import ./storm { Rain, Seed }

pub const days_kept = 30
pub const key_prefix = "almanac/"

pub data Place { number: Size, key: Text }

// The places are oldest first.
pub type Ledger { pub readonly rain: Rain, pub readonly places: List<Place> }
  claim every i in 0..@places.size {
    every earlier in 0..i { @places[earlier].number <= @places[i].number }
  }
  claim every place in @places { place.key.starts_with(prefix_of(@rain)) }

pub fn prefix_of(rain: Rain) -> Text { "{key_prefix}{rain.name}/" }

// No key belongs to two rains.
claim every rain: Rain {
  every other: Rain {
    prefix_of(rain).starts_with(prefix_of(other)) == (rain == other)
  }
}

// Picks this rain's days out of all the keys that the browser has.
pub fn Ledger.new(rain: Rain, keys: [Text]) -> Ledger {
  claim result.rain == rain

  places = keys.filter_map(key => place_of(rain, key))
  Ledger { rain, places: places.sorted_by(place => place.number) }
}

fn place_of(rain: Rain, key: Str) -> Place? {
  (number, _) = (try key.strip_prefix(prefix_of(rain))).cut('/')
  Place { number: try Size.of(try number.to_int()), key }
}

pub fn Ledger.next_number(self) -> Int {
  // Days are numbered from 1, and none is skipped.
  claim if @places.is_empty() {
    result == 1
  } else {
    any place in @places { result == place.number + 1 }
  }

  // No number that's in use is given out again.
  claim every place in @places { result > place.number }

  (@places.last()?.number else 0) + 1
}

pub fn Ledger.next_key(self, seed: Seed) -> Text { "{prefix_of(@rain)}{@next_number()}/{seed}" }

pub fn Ledger.latest(self) -> [Place] { @places[@overflow()..] }

pub fn Ledger.dropped(self) -> [Place] {
  // Each day is either dropped or kept, and the latest 30 are kept.
  claim result + @latest() == @places and @latest().size == min(@places.size, 30)

  @places[..@overflow()]
}

fn Ledger.overflow(self) -> Size { max(@places.size - days_kept, 0) }
