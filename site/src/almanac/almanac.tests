import test_tabs { BrowserTab, css, wait }
import ../dealer { Dealer }
import ../helpers { StackedDeck, errors, open_small, play_out, start_day }
import ./helpers as almanac_helpers { everything_saved, rows, save_idle_day, saved_keys }

with test_tabs, Dealer = StackedDeck { seeds: [1381063, 1500000] }

const idle_row = "1381063 26.2 9.5 16.7 3 of 4 0 7 12"

fn rain_on_show(tab: BrowserTab) -> List<Text> { tab.texts(css("[role=tab][aria-selected=true]")) }

fn is_empty(tab: BrowserTab) -> Bool {
  rows(tab).is_empty() and tab.has_text(css(".empty"), "To earn an entry, play a day")
}

test "a day is listed under its own rain after a reload on its last frame" {
  set_time_limit(180s)
  tab = start_day()
  wait(72s)
  expect tab.texts(css(".time-left")) == ["0 s left"]
  tab.reload()
  tab.click("Almanac")
  expect rows(tab) == ["Day 1 {idle_row}"]
  for rain in ["Drizzle", "Cloudburst"] {
    tab.click(rain)
    expect is_empty(tab)
  }
}

test "a best that was saved earlier makes no entry" {
  tab = open_small("/")
  tab.store(:local, "bests", `{"errors":{"downpour":200}}`)
  tab.click("Almanac")
  expect is_empty(tab)
}

test "two tabs' days are numbered in the order that they finished" {
  set_time_limit(240s)
  (first, second) = (open_small("/"), open_small("/"))
  first.click("Start the day")
  play_out(first)
  first.click("Almanac")
  second.click("Start the day")
  play_out(second)

  // The first tab hears of the second's day, even before it's reloaded.
  listed = rows(first)
  expect listed.size == 2 and listed[0].starts_with("Day 2 1500000 ")
  expect listed[1] == "Day 1 {idle_row}"
  second.reload()
  second.click("Almanac")
  expect rows(second) == listed
}

test "a day that can't be read is left out, and its number isn't used again" {
  set_time_limit(180s)
  tab = open_small("/")
  for number in 1..=4 { save_idle_day(tab, :downpour, number, 1381063) }
  tab.store(:unsent, "almanac/downpour/2/1381063", `{"seed":1381063,"needles":[50,5`)
  tab.store(:unsent, "almanac/downpour/4/1381063", `{"seed":1381063,"needles":[50]}`)
  tab.click("Start the day")
  play_out(tab)
  tab.click("Almanac")
  expect rows(tab) == ["Day 5 {idle_row}", "Day 3 {idle_row}", "Day 1 {idle_row}"]
}

test "the keyboard works the almanac, and Back finds the welcome as it was, with its link" {
  tab = open_small("/?rain=cloudburst&storm=42")
  tab.press("right")
  welcome = tab.screen()
  tab.press("tab")
  tab.press("enter")
  expect rain_on_show(tab) == ["Cloudburst"]
  tab.press("tab")
  tab.press("tab")
  tab.press("left")
  expect rain_on_show(tab) == ["Downpour"]
  tab.press("shift+tab")
  tab.press("enter")
  expect tab.screen() == welcome and tab.has_text(css(".outlook"), "storm no. 42.")
  expect tab.texts(css(".reading")) == ["52% cats"] and tab.is_focused("Almanac")

  tab.press("enter")
  expect rain_on_show(tab) == ["Cloudburst"]
}

test "the almanac can't be opened during a day, and Back finds the paper as it was" {
  set_time_limit(180s)
  tab = open_small("/")
  tab.store(:local, "bests", `{"errors":{"downpour":900}}`)
  tab.click("Start the day")
  expect not tab.is_visible("Almanac")
  tab.click("Pause")
  expect not tab.is_visible("Almanac")
  tab.click("Carry on")
  wait(73s)
  expect not tab.is_visible("Almanac")
  wait(2s)

  tab.type("Time of day", "300")
  paper = tab.screen()
  tab.click("Play the replay")
  tab.click("Almanac")
  tab.click("Drizzle")
  wait(2s)
  tab.click("Back")
  expect tab.screen() == paper and tab.is_visible("New best") and tab.is_focused("Almanac")
}

fn best_shown(tab: BrowserTab) -> List<Text> {
  tab.reload()
  tab.texts(css(".best"))
}

test "the oldest of 31 days drops out, and clearing empties one rain, but the best stays"
    with Dealer = StackedDeck { seeds: [1381063, 1381063, 1381063] } {
  set_time_limit(360s)
  tab = open_small("/")
  tab.click("Start the day")
  play_out(tab, moves: [(0, 70), (140, 35)])
  expect errors(tab)[0] == "21.1 points"
  best: List<Text> = ["Your best: 21.1 points out"]
  for number in 2..=30 { save_idle_day(tab, :downpour, number, 1381063) }
  save_idle_day(tab, :drizzle, 1, 1596369)
  tab.click("Another day")
  play_out(tab)
  tab.click("Almanac")
  listed = List.filled_by(30, i => "Day {31 - i} {idle_row}")
  expect rows(tab) == listed and not saved_keys(tab).has("almanac/downpour/1/1381063")
  expect best_shown(tab) == best

  saved = everything_saved(tab)
  tab.click("Almanac")
  tab.click("Clear this almanac")
  expect tab.is_visible("Clear your downpour almanac?")
  tab.click("Cancel")
  tab.click("Clear this almanac")
  tab.press("escape")
  expect rows(tab) == listed and everything_saved(tab) == saved

  tab.click("Clear this almanac")
  tab.click("Clear it")
  expect is_empty(tab) and tab.is_focused(css("#almanac-title"))
  tab.click("Drizzle")
  expect rows(tab).size == 1
  expect best_shown(tab) == best

  tab.click("Start the day")
  play_out(tab)
  tab.click("Almanac")
  expect rows(tab) == ["Day 1 {idle_row}"]
}

test "the almanac that's cleared is the one on show, even if none of its days can be read" {
  tab = open_small("/")
  save_idle_day(tab, :downpour, 1, 1381063)
  saved = everything_saved(tab)
  tab.store(:unsent, "almanac/drizzle/4/1596369", "raining")
  tab.click("Almanac")
  tab.click("Drizzle")
  expect is_empty(tab)
  tab.click("Clear this almanac")
  tab.click("Clear it")
  expect everything_saved(tab) == saved and not tab.is_visible("Clear this almanac")
}
