import test_tabs { css, wait }
import ../dealer { Dealer }
import ../helpers { StackedDeck, finish_day, open_small, play_out, start_day }
import ./helpers as almanac_helpers { save_idle_day, saved_keys }

with test_tabs, Dealer = StackedDeck { seeds: [1381063, 1305033] }

const not_kept = "This browser wouldn’t save the day, so it couldn’t be kept in your almanac."

test "a dealt day is entered once, from the moment that it's over" {
  set_time_limit(180s)
  tab = start_day()
  wait(71900ms)
  expect saved_keys(tab).is_empty()
  wait(100ms)
  expect tab.texts(css(".time-left")) == ["0 s left"]
  expect saved_keys(tab) == ["almanac/downpour/1/1381063"]
  wait(5s)
  expect tab.is_visible("Another day") and not tab.is_visible(not_kept)
  expect saved_keys(tab) == ["almanac/downpour/1/1381063"]
  expect tab.stored(:local, "almanac/downpour/1/1381063")
    == "\{\"seed\":1381063,\"needles\":[50{",50".repeat(719)}]}"
}

test "a day from a link isn't entered, and nor is one that's given up" {
  set_time_limit(180s)
  tab = finish_day("/?rain=cloudburst&storm=1305033")
  expect not tab.is_visible(not_kept)
  tab.click("Another day")
  wait(10s)
  tab.click("Pause")
  tab.click("Give up this day")
  expect saved_keys(tab).is_empty()
}

test "two tabs that finish on the same frame both keep their days" {
  set_time_limit(240s)
  (first, second) = (open_small("/"), open_small("/"))
  first.click("Start the day")
  second.click("Start the day")
  wait(73s)
  expect saved_keys(first).map(key => key.cut_last('/').1 else "").sorted()
    == ["1305033", "1381063"]
}

test "if the browser won't save, the paper says so, no day drops out, and the game plays on" {
  set_time_limit(240s)
  tab = open_small("/")
  for number in 1..=30 { save_idle_day(tab, :downpour, number, 1_000_000 + number) }
  before = saved_keys(tab)
  tab.set_storage_full(true)
  tab.click("Start the day")
  play_out(tab)
  expect tab.is_visible(not_kept) and tab.texts(css(".figures .player")) == ["26.2 points"]
  expect saved_keys(tab) == before

  tab.set_storage_full(false)
  tab.click("Another day")
  play_out(tab)
  expect not tab.is_visible(not_kept)
  expect saved_keys(tab).filter(key => not before.has(key)) == ["almanac/downpour/31/1305033"]
  expect before.filter(key => not saved_keys(tab).has(key)) == ["almanac/downpour/1/1000001"]
}
