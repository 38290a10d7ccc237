import test_tabs { BrowserTab, css, wait }
import ../dealer { Dealer }
import ../helpers {
  StackedDeck, chosen_rain, errors, link_notice, lost_day_notice, open_small, play_out,
}
import ./helpers as almanac_helpers { everything_saved, rows, save_idle_day }

with test_tabs, Dealer = StackedDeck { seeds: [1596369] }

// All that a paper says about its day, as its replay stands.
fn story(tab: BrowserTab) -> List<Text> {
  tab.texts(css(".masthead, hgroup h2, hgroup h2 + p, .figures, .spread"))
}

test "an old paper is that evening's, even after a reload with another storm's link" {
  set_time_limit(180s)
  tab = open_small("/")
  tab.click("Drizzle")
  tab.click("Start the day")
  play_out(tab, moves: [(260, 20)])
  (evening, saved) = (story(tab), everything_saved(tab))

  tab.visit("/?rain=cloudburst&storm=42")
  tab.click("Almanac")
  tab.click("Drizzle")
  tab.click("Day 1")
  expect story(tab) == evening
  expect tab.texts(css(".edition")) == ["Day 1, from your almanac"]
  expect not tab.is_visible(link_notice) and not tab.is_visible("Another day")
  expect errors(tab) == ["20.3 points", "9.8 points"]
  expect tab.texts(css(".figures dt + dd"))[2..] == ["0 of 2", "1 of 6"]
  expect tab.is_visible("2 in place") and tab.is_visible("The forecaster chased 2")
  expect tab.texts(css(".chases strong")) == ["4 dogs in a row, at 12:06 pm."]

  tab.type("Time of day", "350")
  tab.click("Play the replay")
  wait(1s)
  expect tab.texts(css("time")) == ["2:00 pm"] and tab.texts(css(".readings span"))[2] == "You 20%"
  tab.click("Share")
  expect (tab.copied() else "").ends_with("/?rain=drizzle&storm=1596369")

  tab.click("Back to the almanac")
  expect rows(tab) == ["Day 1 1596369 20.3 9.8 10.5 0 of 2 1 2 6"]
  tab.click("Back")
  expect tab.has_text(css(".outlook"), "You’ve been sent storm no. 42.")
  expect chosen_rain(tab) == ["Cloudburst"]
  expect everything_saved(tab) == saved
}

test "an old paper has none of tonight's notices, and leaves tonight's paper as it was" {
  set_time_limit(180s)
  (address, is_full, notice) = each(
    ("/", false, "New best"),
    ("/", true, lost_day_notice),
    ("/?rain=downpour&storm=1", false, link_notice),
  )

  earlier = open_small("/")
  earlier.store(:local, "bests", `{"errors":{"downpour":900}}`)
  save_idle_day(earlier, :downpour, 7, 1381063)
  earlier.close()
  tab = open_small(address)
  tab.set_storage_full(is_full)
  tab.click("Start the day")
  play_out(tab)
  tab.type("Time of day", "300")
  expect tab.is_visible(notice)
  (tonight, saved) = (tab.screen(), everything_saved(tab))

  tab.click("Almanac")
  tab.click("Day 7")
  expect errors(tab)[0] == "26.2 points" and not tab.is_visible(notice)
  tab.click("Play the replay")
  wait(1s)
  tab.click("Back to the almanac")
  tab.click("Back")
  wait(1s)
  expect tab.screen() == tonight and everything_saved(tab) == saved
}

test "the keyboard opens an old paper at its top, and comes back to its row" {
  set_time_limit(120s)
  tab = open_small("/")
  for number in 1..=8 { save_idle_day(tab, :downpour, number, 1_000_000 + number) }
  tab.click("Almanac")
  tab.focus("Day 3")
  tab.press("tab")
  tab.press("enter")
  expect tab.texts(css(".masthead span"))[0] == "Downpour, storm no. 1000002"
  expect 0.0 <= tab.bounding_box(css(".masthead")).y < 480.0
  tab.press("tab")
  tab.press("enter")
  expect tab.is_focused("Day 2") and 0.0 <= tab.bounding_box("Day 2").y < 480.0
}

test "a full almanac fits at every width, and a finger can open its oldest day" {
  set_time_limit(120s)
  tab = open_small("/")
  for number in 101..=130 { save_idle_day(tab, :cloudburst, number, 1_305_000 + number) }
  tab.click("Cloudburst")
  tab.click("Almanac")
  for width in [1280, 844, 780, 740, 640, 390, 320, 280] {
    tab.resize(width, 568)
    (page, last) = (
      tab.bounding_box(css(".almanac")),
      tab.bounding_box(css(".days tr:last-child td:last-child")),
    )
    expect (width, tab.overflows_horizontally(css("html"))) == (width, false)
    expect (width, last.x + last.width <= page.x + page.width) == (width, true)
  }

  tab.tap("Day 101")
  expect tab.texts(css(".masthead span"))[0] == "Cloudburst, storm no. 1305101"
  expect not tab.overflows_horizontally(css("html"))
}
