import test_tabs { css, wait }
import ../helpers { finish_day, finish_known_day }

with test_tabs

test "the front page has the day's figures, and shares its storm" {
  set_time_limit(180s)
  tab = finish_known_day()
  expect tab.texts(css(".masthead span"))
    == ["Downpour, storm no. 1", "Rainfall: 134 cats, 152 dogs"]
  expect tab.texts(css("hgroup > *")) == [
    "Cats at first, turning to dogs by evening",
    "Window watcher. The forecaster beat you by 6.6 points.",
    helpers.link_notice,
  ]
  expect tab.texts(css(".figures div")) == [
    "Your average error 19.4 points Left at 50%, it would be 31.0",
    "The forecaster’s 12.8 points It saw only what you saw",
    "Changes followed 3 of 5 1 ahead, 1 caught, 1 slow, 1 missed, 1 in place",
    "Lucky streaks chased 1 of 7 The forecaster chased 5 Runs that only looked like a change",
  ]
  expect not tab.overflows_horizontally(css("html"))

  tab.click("Share")
  expect (tab.copied() else "").ends_with("/?rain=downpour&storm=1")
  tab.click("Change the rain")
  expect tab.is_visible("Start the day")
  expect tab.count(css(".dusk")) == 0
}

test "another day is a new storm, with a clean slate" {
  set_time_limit(180s)
  tab = finish_known_day()
  tab.click("Another day")
  expect tab.texts(css(".tally, .reading, .clock")) == ["0 dogs", "50% cats", "8:00 am", "0 cats"]
  wait(73s)
  expect tab.count(css(".dusk")) == 1
  wait(2s)
  number = tab.texts(css(".masthead span"))[0].strip_prefix("Downpour, storm no. ")?.to_int()
  expect number is some(seed) and seed >= 1_000_000
  expect tab.texts(css("hgroup strong")) == ["Damp seaweed."]
}

test "Share's message is gone when another day starts, and the slider takes a tap" {
  set_time_limit(180s)
  tab = finish_day("/")
  tab.resize(375, 667)
  tab.click("Share")
  expect tab.count(css(".toast")) == 1
  tab.click("Another day")
  always(() => tab.count(css(".toast")) == 0, () => wait(1s))
  expect tab.is_focused(css("#needle"))
  tab.finger_down(css("#needle"), 1.0, 14.0)
  tab.finger_up()
  expect tab.texts(css(".reading")) == ["0% cats"]
}
