// What one tab's paused day means for another tab.
import test_tabs { css, wait }
import ./almanac/helpers as almanac_helpers { everything_saved, rows, saved_keys }
import ./dealer { Dealer }
import ./helpers {
  StackedDeck, asks_about, carry_on, chosen_rain, errors, give_up, link_notice, notices, offers,
  open_small, pause_after, paused_day_key, saved_pause, start_day,
}
import ./rules/storm { Storm }

with test_tabs, Dealer = StackedDeck { seeds: [1381063, 1596369] }

const repeat_notice = "You’ve already finished this day in another tab, so it doesn’t count again."

test "a day that's open in two tabs counts only where it's finished first"
    with Dealer = StackedDeck { seeds: [1381063, 1381063] } {
  set_time_limit(360s)
  original = pause_after(60s)
  other = open_small("/")
  other.click("Pick up your day")
  (first, second) = if each(true, false) { (original, other) } else { (other, original) }
  carry_on(first, 15s)
  expect errors(first)[0] == "26.2 points" and not first.is_visible(repeat_notice)
  saved = everything_saved(first)

  // Having seen the truth, the player does better, and pauses on the way.
  second.click("Carry on")
  second.type("Your forecast, in percent cats", "{Storm(:downpour, 1381063).mix_at(719)}")
  wait(1s)
  second.click("Pause")
  expect second.stored(:unsent, paused_day_key) is none
  carry_on(second, 14s)
  expect errors(second)[0] < "26.2 points"
  expect second.is_visible(repeat_notice) and not second.is_visible("New best")
  expect everything_saved(second) == saved and saved_keys(second) == ["almanac/downpour/1/1381063"]

  // The same storm on another day is no repeat.
  second.click("Another day")
  second.click("Pause")
  carry_on(second, 75s)
  expect not second.is_visible(repeat_notice) and saved_keys(second).size == 2
}

test "a paused day doesn't count again if an earlier version of the page has finished it" {
  set_time_limit(180s)
  tab = pause_after(1s)
  day = saved_pause(tab)
  tab.store(:local, "finished/{day.id}", "yes")
  carry_on(tab, 74s)
  expect tab.is_visible(repeat_notice) and saved_keys(tab).is_empty()
}

test "a day counts once if two tabs play it at the same time" {
  set_time_limit(180s)
  first = pause_after(66s)
  second = open_small("/")
  second.click("Pick up your day")
  first.click("Carry on")
  carry_on(second, 9s)
  expect errors(first) == errors(second) and saved_keys(first) == ["almanac/downpour/1/1381063"]
  expect first.is_visible(repeat_notice) != second.is_visible(repeat_notice)
}

test "a day that's given up in one tab still counts if the other finishes it"
    with Dealer = StackedDeck { seeds: [1681444] } {
  set_time_limit(180s)
  first = pause_after(60s)
  second = open_small("/")
  expect offers(second) == ["Downpour, paused at 6:00 pm"]
  second.click("Pick up your day")
  give_up(second)
  expect offers(second).is_empty()
  second.close()

  carry_on(first, 15s)
  expect errors(first) == ["22.4 points", "10.2 points"] and notices(first).is_empty()
  first.click("Change the rain")
  expect first.texts(css(".best")) == ["Your best: 22.4 points out"]
  first.click("Almanac")
  expect rows(first).map(row => row.first_bytes(23)) == ["Day 1 1681444 22.4 10.2"]
}

test "a link's day that's finished in two tabs has only the link's notice in each" {
  set_time_limit(180s)
  first = start_day(address: "/?rain=drizzle&storm=0")
  wait(60s)
  first.click("Pause")
  second = open_small("/")
  second.click("Pick up your day")
  for tab in [second, first] {
    carry_on(tab, 15s)
    expect notices(tab) == [link_notice]
  }

  first.click("Change the rain")
  expect chosen_rain(first) == ["Drizzle"] and first.count(css(".best")) == 0
  expect offers(first).is_empty() and saved_keys(first).is_empty()
}

test "finishing or giving up a day leaves the one that another tab has paused since" {
  set_time_limit(240s)
  first = pause_after(66s)
  second = start_day()
  second.click("Start anyway")
  wait(1s)
  second.click("Pause")
  second.close()
  is_finishing = each(true, false)
  if is_finishing {
    carry_on(first, 9s)
    first.click("Change the rain")
  } else {
    first.click("Give up this day")
    expect asks_about(first, "This day will be gone for good.")
    first.click("Give it up")
  }

  expect offers(first) == ["Downpour, paused at 8:10 am"]
  expect saved_keys(first).size == if is_finishing { 1 } else { 0 }
}

test "a welcome follows another tab's pauses, and never picks up a day that has gone" {
  set_time_limit(120s)
  welcome = open_small("/")
  playing = pause_after(1s)
  wait(100ms)
  expect offers(welcome) == ["Downpour, paused at 8:10 am"]
  carry_on(playing, 1s)
  playing.click("Pause")
  wait(100ms)
  expect offers(welcome) == ["Downpour, paused at 8:20 am"]

  welcome.store(:unsent, paused_day_key, none, is_heard: false)
  welcome.click("Pick up your day")
  expect offers(welcome).is_empty() and welcome.is_visible("Start the day")
}
