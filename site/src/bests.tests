import test_tabs { BrowserTab, TabStorageArea, css, wait }
import ./almanac/helpers as almanac_helpers { rows }
import ./dealer { Dealer }
import ./helpers { StackedDeck, errors, finish_day, link_notice, open_small, play_out, start_day }

// Left at 50% in a downpour, the needle is 26.2 points out in the first storm, and 22.4 in the
// other.
with test_tabs, Dealer = StackedDeck { seeds: [1381063, 1681444] }

// Left at 50%, the needle is 16.6 points out in this storm.
const link = "/?rain=cloudburst&storm=1206139"

// Leaves this text as the bests, for the next tab to find when it opens.
fn save_bests(text: Str, area: TabStorageArea = :unsent) {
  earlier = open_small("/")
  earlier.store(area, "bests", text)
  earlier.close()
}

test "a better day replaces the best for its own rain, and a worse one doesn't" {
  set_time_limit(180s)
  (before, after, is_better) = each((263, "26.2", true), (120, "12.0", false))
  save_bests("\{\"errors\":\{\"downpour\":{before}}}", area: each(TabStorageArea.unsent, :local))
  tab = finish_day("/")
  expect errors(tab)[0] == "26.2 points"
  expect tab.is_visible("New best") == is_better
  tab.visit("/")
  expect tab.texts(css(".best")) == ["Your best: {after} points out"]
  tab.click("Drizzle")
  expect tab.count(css(".best")) == 0
}

test "a day that only ties an earlier version's best is no new best, and is entered all the same"
    with Dealer = StackedDeck { seeds: [1683467] } {
  set_time_limit(180s)
  save_bests(`{"errors":{"downpour":238,"drizzle":150}}`, area: :local)
  tab = finish_day("/")
  expect errors(tab)[0] == "23.8 points" and not tab.is_visible("New best")
  tab.reload()
  expect tab.texts(css(".best")) == ["Your best: 23.8 points out"]
  tab.click("Almanac")
  expect rows(tab).map(row => row.first_bytes(23)) == ["Day 1 1683467 23.8 10.3"]
  tab.click("Back")
  tab.click("Drizzle")
  expect tab.texts(css(".best")) == ["Your best: 15.0 points out"]
}

test "the first day sets a best, even over saved bests that can't be read" {
  set_time_limit(180s)
  save_bests("raining")
  tab = finish_day("/")
  expect not tab.is_visible("New best")
  tab.reload()
  expect tab.texts(css(".best")) == ["Your best: 26.2 points out"]
}

test "a day of drizzle sets the best in drizzle, and leaves the downpour's alone" {
  set_time_limit(180s)
  save_bests(`{"errors":{"downpour":900}}`)
  tab = open_small("/")
  tab.click("Drizzle")
  tab.click("Start the day")
  play_out(tab)
  error = errors(tab)[0]
  tab.click("Change the rain")
  expect tab.texts(css(".best")) == ["Your best: {error} out"]
  tab.click("Downpour")
  expect tab.texts(css(".best")) == ["Your best: 90.0 points out"]
}

test "a day sets a best as soon as it's over, before its paper comes" {
  set_time_limit(180s)
  tab = start_day()
  wait(72s)
  expect tab.texts(css(".time-left")) == ["0 s left"]
  tab.reload()
  expect tab.texts(css(".best")) == ["Your best: 26.2 points out"]
}

test "a storm from a link doesn't lower a best, or create one" {
  set_time_limit(180s)
  has_best = each(true, false)
  if has_best { save_bests(`{"errors":{"cloudburst":200}}`) }
  tab = finish_day(link)
  expect errors(tab)[0] == "16.6 points"
  expect tab.is_visible(link_notice) and not tab.is_visible("New best")
  tab.reload()
  expect tab.texts(css(".best")) == if has_best { ["Your best: 20.0 points out"] } else { [] }
}

test "another day after a link's is dealt, and counts" {
  set_time_limit(240s)
  tab = finish_day(link)
  tab.click("Another day")
  play_out(tab)
  error = errors(tab)[0]
  expect error != "16.6 points" and not tab.is_visible(link_notice)
  tab.click("Change the rain")
  expect tab.texts(css(".best")) == ["Your best: {error} out"]
}

test "a day of other rain than the link's counts, and only the link's welcome has the notice" {
  set_time_limit(180s)
  tab = open_small(link)
  expect tab.is_visible(link_notice)
  tab.click("Drizzle")
  expect not tab.is_visible(link_notice)
  tab.click("Start the day")
  play_out(tab)
  error = errors(tab)[0]
  expect not tab.is_visible(link_notice)
  tab.click("Change the rain")
  expect tab.texts(css(".best")) == ["Your best: {error} out"]
}

test "a link that was set aside still doesn't count, or repeat the last day's new best" {
  set_time_limit(240s)
  save_bests(`{"errors":{"drizzle":900}}`)
  tab = open_small(link)
  tab.click("Drizzle")
  tab.click("Start the day")
  play_out(tab)
  expect tab.is_visible("New best")
  before = tab.stored(:unsent, "bests")

  tab.click("Change the rain")
  tab.click("Cloudburst")
  tab.click("Start the day")
  play_out(tab)
  expect tab.is_visible(link_notice) and not tab.is_visible("New best")
  expect tab.stored(:unsent, "bests") == before
}

const best_not_kept = "This browser wouldn’t save your best."

// Once a save has failed, the bests aren't saved over another tab's, though the day itself is.
test "a paper says so if the day was saved but its best wasn't" {
  set_time_limit(240s)
  tab = open_small("/")
  tab.set_storage_full(true)
  tab.click("Start the day")
  play_out(tab)
  tab.set_storage_full(false)
  tab.store(:unsent, "bests", `{"errors":{"drizzle":900}}`)
  tab.click("Another day")
  play_out(tab)
  expect errors(tab)[0] == "22.4 points" and tab.texts(css(".lost-notice")) == [best_not_kept]
}
