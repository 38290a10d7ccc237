// Steps that the almanac's page tests share.
import test_tabs { BrowserTab }
import ../rules/entry { Entry }
import ../rules/storm { Rain, Seed }
import ../rules/units { Percent, day_ticks }

// Saves a day on which the needle was never touched, as another tab would have.
pub fn save_idle_day(tab: BrowserTab, rain: Rain, number: Int, seed: Seed) {
  entry = Entry { seed, needles: List.filled(day_ticks, Percent(50)) }
  tab.store(:local, "almanac/{rain.name}/{number}/{seed}", entry.write())
}

pub fn saved_keys(tab: BrowserTab) -> List<Text> {
  tab.stored_keys(:local).filter(key => key.starts_with("almanac/"))
}
