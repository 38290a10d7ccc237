import test_tabs { css, wait }
import ../dealer { Dealer }
import ../helpers {
  StackedDeck, errors, finish_day, give_up, lost_day_notice, open_small, play_out, start_day,
}
import ./helpers as almanac_helpers { rows, save_idle_day, saved_keys }

with test_tabs, Dealer = StackedDeck { seeds: [1381063, 1305033] }

test "a dealt day is entered once, from the moment that it's over" {
  set_time_limit(180s)
  tab = start_day()
  wait(71900ms)
  expect saved_keys(tab).is_empty()
  wait(100ms)
  expect tab.texts(css(".time-left")) == ["0 s left"]
  expect saved_keys(tab) == ["almanac/downpour/1/1381063"]
  wait(5s)
  expect tab.is_visible("Another day") and not tab.is_visible(lost_day_notice)
  expect saved_keys(tab) == ["almanac/downpour/1/1381063"]
  expect tab.stored(:unsent, "almanac/downpour/1/1381063")
    == "\{\"seed\":1381063,\"needles\":[50{",50".repeat(719)}]}"
}

test "a day from a link isn't entered, and nor is one that's given up" {
  set_time_limit(180s)
  tab = finish_day("/?rain=cloudburst&storm=1305033")
  expect not tab.is_visible(lost_day_notice)
  tab.click("Another day")
  wait(10s)
  tab.click("Pause")
  give_up(tab)
  expect saved_keys(tab).is_empty()
}

test "two tabs that finish on the same frame both keep their days" {
  set_time_limit(240s)
  (first, second) = (open_small("/"), open_small("/"))
  first.click("Start the day")
  second.click("Start the day")
  wait(73s)
  expect saved_keys(first).map(key => key.cut_last('/').1 else "").sorted()
    == ["1305033", "1381063"]
}

test "if the browser won't save, the paper says so, no day drops out, and the game plays on" {
  set_time_limit(240s)
  tab = open_small("/")
  for number in 1..=30 {
    save_idle_day(tab, :downpour, number, 1_000_000 + number, area: :local)
  }

  before = saved_keys(tab)
  tab.set_storage_full(true)
  tab.click("Start the day")
  play_out(tab)
  expect tab.is_visible(lost_day_notice) and errors(tab)[0] == "26.2 points"
  expect saved_keys(tab) == before

  tab.set_storage_full(false)
  tab.click("Another day")
  play_out(tab)
  expect not tab.is_visible(lost_day_notice)
  expect saved_keys(tab).filter(key => not before.has(key)) == ["almanac/downpour/31/1305033"]
  expect before.filter(key => not saved_keys(tab).has(key)) == ["almanac/downpour/1/1000001"]
}

test "a day and a best from an earlier version of the page stay until that day is cleared"
    with Dealer = StackedDeck { seeds: [1681444] } {
  set_time_limit(180s)
  tab = open_small("/")
  save_idle_day(tab, :downpour, 1, 1381063, area: :local)
  tab.store(:local, "bests", `{"errors":{"downpour":262}}`)
  tab.click("Start the day")
  play_out(tab)
  expect errors(tab) == ["22.4 points", "10.2 points"]
  expect tab.is_visible("New best")
  tab.reload()
  tab.click("Almanac")
  expect rows(tab).map(row => row.first_bytes(18)) == ["Day 2 1681444 22.4", "Day 1 1381063 26.2"]

  tab.click("Clear this almanac")
  tab.click("Clear it")
  expect saved_keys(tab).is_empty()
  expect tab.stored(:unsent, "almanac/downpour/removed/almanac/downpour/1/1381063") == "yes"

  // A kill may undo the removal.
  save_idle_day(tab, :downpour, 1, 1381063, area: :local)
  tab.reload()
  expect tab.texts(css(".best")) == ["Your best: 22.4 points out"]
  tab.click("Almanac")
  expect rows(tab).is_empty() and not tab.is_visible("Clear this almanac")

  // The mark doesn't hide a new day that has the same number and storm.
  save_idle_day(tab, :downpour, 1, 1381063)
  wait(100ms)
  expect rows(tab).size == 1
}
