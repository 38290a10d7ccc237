// Steps that the almanac's page tests share.
import test_tabs { BrowserTab, TabStorageArea, css }
import ../rules/entry { Entry }
import ../rules/storm { Rain, Seed }
import ../rules/units { Percent, day_ticks }

// Saves a day as another tab would have, which is much quicker than playing it.
pub fn save_day(
  tab: BrowserTab,
  rain: Rain,
  number: Int,
  seed: Seed,
  needles: [Percent],
  area: TabStorageArea = :unsent,
) {
  tab.store(area, "almanac/{rain.name}/{number}/{seed}", Entry { seed, needles }.write())
}

pub fn save_idle_day(
  tab: BrowserTab,
  rain: Rain,
  number: Int,
  seed: Seed,
  area: TabStorageArea = :unsent,
) {
  save_day(tab, rain, number, seed, List.filled(day_ticks, Percent(50)), area: area)
}

pub fn saved_keys(tab: BrowserTab) -> List<Text> {
  keys = tab.stored_keys(:local) + tab.stored_keys(:unsent)
  keys.filter(key => key.starts_with("almanac/") and not key.contains("/removed/"))
}

// The rows of the almanac that's open. They're read on a wide screen, where they aren't cards.
pub fn rows(tab: BrowserTab) -> List<Text> {
  tab.resize(1280, 800)
  texts = tab.texts(css(".days tbody tr"))
  tab.resize(360, 480)
  texts
}

pub fn everything_saved(tab: BrowserTab) -> List<(Text, Text?)> {
  [TabStorageArea.local, :unsent].flat_map(area => {
    tab.stored_keys(area).map(key => (key, tab.stored(area, key)))
  })
}
