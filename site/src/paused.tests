// Keeping a paused day, and picking it up.
import test_tabs { BrowserTab, css, wait }
import ./almanac/helpers as almanac_helpers { rows, save_idle_day, saved_keys }
import ./dealer { Dealer }
import ./helpers {
  StackedDeck, carry_on, chosen_rain, errors, give_up, link_notice, offers, open_small, pause_after,
  readings, saved_pause, start_day,
}

with test_tabs, Dealer = StackedDeck { seeds: [1381063, 1596369] }

fn hold(tab: BrowserTab, key: Str, time: Duration) {
  tab.key_down(key)
  wait(time)
  tab.key_up(key)
}

// At 25 frames a second, the pause comes partway through a tick, with the needle between two
// points.
fn paper_after_pause(is_picked_up: Bool) -> Text {
  tab = open_small("/?rain=cloudburst&storm=1305033")
  tab.set_frame_rate(25)
  tab.click("Start the day")
  wait(1s)
  hold(tab, "right", 160ms)
  tab.click("Pause")
  day = saved_pause(tab)
  expect day.elapsed_ms % 100 != 0 and day.needle != day.needle.round()
  if is_picked_up {
    tab.reload()
    tab.click("Pick up your day")
  }

  wait(840ms)
  tab.click("Carry on")
  hold(tab, "right", 160ms)
  wait(840ms)
  tab.set_frame_rate(10)
  wait(74s)
  expect tab.is_visible("Another day")
  paper = tab.screen()
  tab.close()
  paper
}

test "a dealt day is picked up after a reload, and counts like any other" {
  set_time_limit(180s)
  tab = pause_after(26s)
  tab.reload()
  expect offers(tab) == ["Downpour, paused at 12:20 pm"]
  tab.click("Pick up your day")
  wait(2s)
  expect tab.is_visible("Rain stopped play")
  expect readings(tab) == ["50 dogs", "50% cats", "12:20 pm", "46 s left", "52 cats"]

  carry_on(tab, 49s)
  expect tab.is_visible("Rainfall: 159 cats, 126 dogs")
  expect errors(tab) == ["26.2 points", "9.5 points"]
  tab.reload()
  expect offers(tab).is_empty() and tab.texts(css(".best")) == ["Your best: 26.2 points out"]
  tab.click("Almanac")
  expect rows(tab) == ["Day 1 1381063 26.2 9.5 16.7 3 of 4 0 7 12"]
}

test "picking a day up brings back its needle and its rain, and sets the page's link aside"
    with Dealer = StackedDeck { seeds: [1596369, 1500000] } {
  set_time_limit(240s)
  first = open_small("/")
  first.click("Drizzle")
  first.click("Start the day")
  wait(26s)
  first.type("Your forecast, in percent cats", "20")
  wait(10s)
  first.click("Pause")
  first.close()

  tab = open_small("/?rain={each("cloudburst", "drizzle")}&storm=42")
  expect tab.has_text(css(".outlook"), "You’ve been sent storm no. 42.")
  expect offers(tab) == ["Drizzle, paused at 2:00 pm"]
  tab.click("Pick up your day")
  expect readings(tab) == ["30 dogs", "20% cats", "2:00 pm", "36 s left", "71 cats"]
  carry_on(tab, 39s)
  expect errors(tab) == ["20.3 points", "9.8 points"] and not tab.is_visible(link_notice)
  expect tab.texts(css(".chases strong")) == ["4 dogs in a row, at 12:06 pm."]

  tab.click("Another day")
  wait(72s)
  expect saved_keys(tab) == ["almanac/drizzle/1/1596369", "almanac/drizzle/2/1500000"]
}

test "a day from a link is still one, after being picked up twice" {
  set_time_limit(180s)
  first = start_day(address: "/?rain=cloudburst&storm=1305033")
  wait(12s)
  first.click("Pause")
  first.close()

  second = open_small("/")
  expect offers(second) == ["Cloudburst, paused at 10:00 am"]
  second.click("Pick up your day")
  carry_on(second, 48s)
  second.hide()
  second.close()

  tab = open_small("/")
  expect offers(tab) == ["Cloudburst, paused at 6:00 pm"]
  tab.click("Pick up your day")
  expect tab.texts(css(".tally")) == ["249 dogs", "149 cats"]
  carry_on(tab, 15s)
  expect errors(tab) == ["28.0 points", "10.5 points"] and tab.is_visible(link_notice)
  expect tab.stored(:unsent, "bests") is none and saved_keys(tab).is_empty()
  tab.click("Change the rain")
  expect offers(tab).is_empty()
}

test "the offer outlasts choosing a rain and clearing an almanac, but not giving the day up" {
  set_time_limit(120s)
  tab = pause_after(3s)
  save_idle_day(tab, :downpour, 1, 1381063)
  tab.reload()
  for button in ["Drizzle", "Almanac", "Downpour", "Clear this almanac", "Clear it", "Back"] {
    tab.click(button)
  }

  expect offers(tab) == ["Downpour, paused at 8:30 am"] and chosen_rain(tab) == ["Drizzle"]
  tab.click("Pick up your day")
  give_up(tab)
  expect offers(tab).is_empty() and chosen_rain(tab) == ["Downpour"]
  tab.reload()
  expect offers(tab).is_empty() and chosen_rain(tab) == ["Downpour"]
}

test "a day that's paused before any animal is counted comes back" {
  tab = pause_after(0s)
  tab.reload()
  expect offers(tab) == ["Downpour, paused at 8:00 am"]
  tab.click("Pick up your day")
  expect readings(tab) == ["0 dogs", "50% cats", "8:00 am", "72 s left", "0 cats"]
}

test "a damaged paused day isn't offered, and another can be started" {
  tab = pause_after(1s)
  text = tab.stored(:unsent, helpers.paused_day_key) else panic("nothing was kept")
  tab.store(:unsent, helpers.paused_day_key, each(text.first_bytes(60), text.replace("[50,", "[")))
  tab.reload()
  expect offers(tab).is_empty()
  tab.click("Start the day")
  wait(1s)
  expect tab.texts(css(".clock")) == ["8:10 am"]
}

test "if the browser won't save, a pause looks the same, and the day carries on to its paper"
    with Dealer = StackedDeck { seeds: [1381063, 1381063] } {
  set_time_limit(180s)
  tab = pause_after(26s)
  screen = tab.screen()
  give_up(tab)
  expect offers(tab).is_empty()
  tab.close()

  full = open_small("/")
  full.set_storage_full(true)
  full.click("Start the day")
  wait(26s)
  full.click("Pause")
  expect full.screen() == screen and full.stored(:unsent, helpers.paused_day_key) is none
  carry_on(full, 49s)
  expect errors(full) == ["26.2 points", "9.5 points"]
}

test "the keyboard picks a day up, and then has the needle" {
  set_time_limit(120s)
  tab = pause_after(1s)
  tab.reload()
  expect tab.is_focused("Start the day")
  tab.press("right")
  tab.press("shift+tab")
  tab.press("enter")
  expect tab.is_focused("Carry on")
  tab.press(each("enter", "p", "escape"))
  expect tab.is_focused(css("#needle"))
  tab.press("left")
  wait(1s)
  expect tab.texts(css(".reading, .clock")) == ["48% cats", "8:20 am"]

  // A later pause gives the focus back as any other does.
  tab.click("Pause")
  tab.click("Carry on")
  expect tab.is_focused("Pause")
}

test "a day that's picked up gets the same paper as after an ordinary pause" {
  set_time_limit(240s)
  expect paper_after_pause(true) == paper_after_pause(false)
}

test "a day that was picked up and given up leaves the next day's focus alone" {
  set_time_limit(120s)
  tab = pause_after(1s)
  tab.reload()
  tab.click("Pick up your day")
  give_up(tab)
  tab.click("Start the day")
  tab.click("Pause")
  tab.click("Carry on")
  expect tab.is_focused("Pause")
}
