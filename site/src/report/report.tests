import test_tabs { BrowserTab, css, wait }
import ../dealer { Dealer }
import ../helpers {
  StackedDeck, errors, finish_day, finish_known_day, lost_day_notice, notices, open_small, play_out,
}

with test_tabs

fn verdicts(tab: BrowserTab) -> List<Text> { tab.texts(css(".changes .badge")) }

// README.md gives this day and the next as its example.
test "an idle needle loses to the forecaster in drizzle storm 0" {
  set_time_limit(180s)
  tab = finish_day("/?rain=drizzle&storm=0")
  expect tab.is_visible("Rainfall: 112 cats, 90 dogs")
  expect tab.texts(css("hgroup > *"))[..2] == [
    "Cats at first, and cats again by evening",
    "Damp seaweed. The forecaster beat you by 13.8 points.",
  ]
  expect errors(tab) == ["26.5 points", "12.7 points"]
  expect verdicts(tab) == ["Missed", "In place", "Missed", "Excused"]
  expect tab.texts(css(".figures div"))[3]
    == "Lucky streaks chased 0 of 10 The forecaster chased 3 Runs that only looked like a change"
}

test "a needle that's on the truth beats the forecaster in drizzle storm 0" {
  set_time_limit(180s)
  truth = [(0, 70), (192, 15), (324, 65), (452, 25), (586, 90)]
  tab = finish_day("/?rain=drizzle&storm=0", moves: truth)
  expect errors(tab)[0] == "0.0 points"
  expect tab.texts(css("hgroup p"))[0]
    == "Chief meteorologist. You beat the forecaster by 12.7 points."
  expect verdicts(tab) == ["Ahead", "Ahead", "Ahead", "Caught"]
  expect tab.texts(css(".chases p")) == ["A steady hand. You didn’t chase a single lucky streak."]
}

test "the front page has the day's figures, and shares its storm" {
  set_time_limit(180s)
  tab = finish_known_day()
  expect tab.texts(css(".masthead span"))
    == ["Downpour, storm no. 1", "Rainfall: 134 cats, 152 dogs"]
  expect tab.texts(css("hgroup > *")) == [
    "Cats at first, turning to dogs by evening",
    "Window watcher. The forecaster beat you by 6.6 points.",
    helpers.link_notice,
  ]
  expect tab.texts(css(".figures div")) == [
    "Your average error 19.4 points Left at 50%, it would be 31.0",
    "The forecaster’s 12.8 points It saw only what you saw",
    "Changes followed 3 of 5 1 ahead, 1 caught, 1 slow, 1 missed, 1 in place",
    "Lucky streaks chased 1 of 7 The forecaster chased 5 Runs that only looked like a change",
  ]
  expect not tab.overflows_horizontally(css("html"))

  tab.click("Share")
  expect (tab.copied() else "").ends_with("/?rain=downpour&storm=1")
  tab.click("Change the rain")
  expect tab.is_visible("Start the day")
  expect tab.count(css(".dusk")) == 0
}

test "another day is a new storm, with a clean slate" {
  set_time_limit(180s)
  tab = finish_known_day()
  tab.click("Another day")
  expect tab.texts(css(".tally, .reading, .clock")) == ["0 dogs", "50% cats", "8:00 am", "0 cats"]
  wait(73s)
  expect tab.count(css(".dusk")) == 1
  wait(2s)
  number = tab.texts(css(".masthead span"))[0].strip_prefix("Downpour, storm no. ")?.to_int()
  expect number is some(seed) and seed >= 1_000_000
  expect tab.texts(css("hgroup strong")) == ["Damp seaweed."]
}

test "Share's message is gone when another day starts, and the slider takes a tap" {
  set_time_limit(180s)
  tab = finish_day("/")
  tab.resize(375, 667)
  tab.click("Share")
  expect tab.count(css(".toast")) == 1
  tab.click("Another day")
  always(() => tab.count(css(".toast")) == 0, () => wait(1s))
  expect tab.is_focused(css("#needle"))
  tab.finger_down(css("#needle"), 1.0, 14.0)
  tab.finger_up()
  expect tab.texts(css(".reading")) == ["0% cats"]
}

test "a link's paper doesn't repeat the notice of an earlier day that couldn't be saved"
    with Dealer = StackedDeck { seeds: [1381063] } {
  set_time_limit(240s)
  tab = open_small("/?rain=drizzle&storm=0")
  tab.set_storage_full(true)
  tab.click("Downpour")
  tab.click("Start the day")
  play_out(tab)
  expect notices(tab) == [lost_day_notice]

  for button in ["Change the rain", "Drizzle", "Start the day"] { tab.click(button) }
  play_out(tab)
  expect tab.is_visible("Drizzle, storm no. 0") and notices(tab) == [helpers.link_notice]
}
