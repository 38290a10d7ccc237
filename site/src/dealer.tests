import test_tabs { css }
import ./helpers { StackedDeck, give_up, play_out, start_day }

with test_tabs, Dealer = StackedDeck { seeds: [1381063] }

test "the dealer is asked for a storm only when no link names one" {
  set_time_limit(180s)
  tab = start_day(address: "/?rain=downpour&storm=1")
  tab.click("Pause")
  give_up(tab)
  tab.click("Start the day")
  play_out(tab)
  expect tab.texts(css(".masthead span"))[0] == "Downpour, storm no. 1381063"
}
