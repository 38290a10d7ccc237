// Steps that the almanac's page tests share.
import test_tabs { BrowserTab, css }
import ../rules/entry { Entry }
import ../rules/storm { Rain, Seed }
import ../rules/units { Percent, day_ticks }

// Saves a day on which the needle was never touched, as another tab would have.
pub fn save_idle_day(tab: BrowserTab, rain: Rain, number: Int, seed: Seed) {
  entry = Entry { seed, needles: List.filled(day_ticks, Percent(50)) }
  tab.store(:local, "almanac/{rain.name}/{number}/{seed}", entry.write())
}

pub fn saved_keys(tab: BrowserTab) -> List<Text> {
  tab.stored_keys(:local).filter(key => key.starts_with("almanac/"))
}

// The rows of the almanac that's open. They're read on a wide screen, where they aren't cards.
pub fn rows(tab: BrowserTab) -> List<Text> {
  tab.resize(1280, 800)
  texts = tab.texts(css(".days tbody tr"))
  tab.resize(360, 480)
  texts
}
