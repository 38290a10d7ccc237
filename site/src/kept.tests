import test_tabs { BrowserTab, css, wait }
import ./almanac/helpers as almanac_helpers { everything_saved, rows, save_idle_day, saved_keys }
import ./dealer { Dealer }
import ./helpers {
  StackedDeck, chosen_rain, errors, finish_day, give_up, link_notice, open_small, start_day,
}
import ./rules/storm { Storm }

with test_tabs, Dealer = StackedDeck { seeds: [1381063, 1596369] }

fn offers(tab: BrowserTab) -> List<Text> { tab.texts(css(".offer small")) }

fn readings(tab: BrowserTab) -> List<Text> {
  tab.texts(css(".tally, .reading, .clock, .time-left"))
}

// Plays a dealt downpour with an idle needle, and leaves it paused.
fn pause_after(time: Duration) -> BrowserTab {
  tab = start_day()
  wait(time)
  tab.click("Pause")
  tab
}

fn carry_on(tab: BrowserTab, time: Duration) {
  tab.click("Carry on")
  wait(time)
}

test "a dealt day is picked up after a reload, and counts like any other" {
  set_time_limit(180s)
  tab = pause_after(26s)
  tab.reload()
  expect offers(tab) == ["Downpour, paused at 12:20 pm"]
  tab.click("Pick up your day")
  wait(2s)
  expect tab.is_visible("Rain stopped play")
  expect readings(tab) == ["50 dogs", "50% cats", "12:20 pm", "46 s left", "52 cats"]

  carry_on(tab, 49s)
  expect tab.is_visible("Rainfall: 159 cats, 126 dogs")
  expect errors(tab) == ["26.2 points", "9.5 points"]
  tab.reload()
  expect offers(tab).is_empty() and tab.texts(css(".best")) == ["Your best: 26.2 points out"]
  tab.click("Almanac")
  expect rows(tab) == ["Day 1 1381063 26.2 9.5 16.7 3 of 4 0 7 12"]
}

test "a day brings back its needle and its rain, and sets the page's link aside"
    with Dealer = StackedDeck { seeds: [1596369, 1500000] } {
  set_time_limit(240s)
  first = open_small("/")
  first.click("Drizzle")
  first.click("Start the day")
  wait(26s)
  first.type("Your forecast, in percent cats", "20")
  wait(10s)
  first.click("Pause")
  first.close()

  tab = open_small("/?rain={each("cloudburst", "drizzle")}&storm=42")
  expect tab.has_text(css(".outlook"), "You’ve been sent storm no. 42.")
  expect offers(tab) == ["Drizzle, paused at 2:00 pm"]
  tab.click("Pick up your day")
  expect readings(tab) == ["30 dogs", "20% cats", "2:00 pm", "36 s left", "71 cats"]
  carry_on(tab, 39s)
  expect errors(tab) == ["20.3 points", "9.8 points"] and not tab.is_visible(link_notice)
  expect tab.texts(css(".chases strong")) == ["4 dogs in a row, at 12:06 pm."]

  tab.click("Another day")
  wait(72s)
  expect saved_keys(tab) == ["almanac/drizzle/1/1596369", "almanac/drizzle/2/1500000"]
}

test "a day from a link is still one, after being picked up twice" {
  set_time_limit(180s)
  first = start_day(address: "/?rain=cloudburst&storm=1305033")
  wait(12s)
  first.click("Pause")
  first.close()

  second = open_small("/")
  expect offers(second) == ["Cloudburst, paused at 10:00 am"]
  second.click("Pick up your day")
  carry_on(second, 48s)
  second.hide()
  second.close()

  tab = open_small("/")
  expect offers(tab) == ["Cloudburst, paused at 6:00 pm"]
  tab.click("Pick up your day")
  expect tab.texts(css(".tally")) == ["249 dogs", "149 cats"]
  carry_on(tab, 15s)
  expect errors(tab) == ["28.0 points", "10.5 points"] and tab.is_visible(link_notice)
  expect tab.stored(:unsent, "bests") is none and saved_keys(tab).is_empty()
  tab.click("Change the rain")
  expect offers(tab).is_empty()
}

test "the offer outlasts choosing a rain and clearing an almanac, but not giving the day up" {
  set_time_limit(120s)
  tab = pause_after(3s)
  save_idle_day(tab, :downpour, 1, 1381063)
  tab.reload()
  for button in ["Drizzle", "Almanac", "Downpour", "Clear this almanac", "Clear it", "Back"] {
    tab.click(button)
  }

  expect offers(tab) == ["Downpour, paused at 8:30 am"] and chosen_rain(tab) == ["Drizzle"]
  tab.click("Pick up your day")
  give_up(tab)
  expect offers(tab).is_empty() and chosen_rain(tab) == ["Downpour"]
  tab.reload()
  expect offers(tab).is_empty() and chosen_rain(tab) == ["Downpour"]
}

test "starting another day drops the kept one as soon as the player says yes" {
  set_time_limit(120s)
  tab = pause_after(3s)
  tab.reload()
  tab.click("Drizzle")
  tab.click("Start the day")
  tab.click("Start anyway")
  expect tab.stored(:unsent, day_key) is none
  wait(12s)
  tab.click("Pause")
  tab.reload()
  expect offers(tab) == ["Drizzle, paused at 10:00 am"]
}

test "a day that's paused before any animal is counted comes back" {
  tab = pause_after(0s)
  tab.reload()
  expect offers(tab) == ["Downpour, paused at 8:00 am"]
  tab.click("Pick up your day")
  expect readings(tab) == ["0 dogs", "50% cats", "8:00 am", "72 s left", "0 cats"]
}

test "a damaged day isn't offered, and another can be started" {
  tab = pause_after(1s)
  text = tab.stored(:unsent, day_key) else panic("nothing was kept")
  tab.store(:unsent, day_key, each(text.first_bytes(60), text.replace("[50,", "[")))
  tab.reload()
  expect offers(tab).is_empty()
  tab.click("Start the day")
  wait(1s)
  expect tab.texts(css(".clock")) == ["8:10 am"]
}

test "if the browser won't save, a pause looks the same, and the day carries on to its paper"
    with Dealer = StackedDeck { seeds: [1381063, 1381063] } {
  set_time_limit(180s)
  tab = pause_after(26s)
  screen = tab.screen()
  give_up(tab)
  expect offers(tab).is_empty()
  tab.close()

  full = open_small("/")
  full.set_storage_full(true)
  full.click("Start the day")
  wait(26s)
  full.click("Pause")
  expect full.screen() == screen and full.stored(:unsent, day_key) is none
  carry_on(full, 49s)
  expect errors(full) == ["26.2 points", "9.5 points"]
}

test "the keyboard picks a day up, and then has the needle" {
  set_time_limit(120s)
  tab = pause_after(1s)
  tab.reload()
  expect tab.is_focused("Start the day")
  tab.press("right")
  tab.press("shift+tab")
  tab.press("enter")
  expect tab.is_focused("Carry on")
  tab.press(each("enter", "p", "escape"))
  expect tab.is_focused(css("#needle"))
  tab.press("left")
  wait(1s)
  expect tab.texts(css(".reading, .clock")) == ["48% cats", "8:20 am"]

  // A later pause gives the focus back as any other does.
  tab.click("Pause")
  tab.click("Carry on")
  expect tab.is_focused("Pause")
}

const repeat_notice = "You’ve already finished this day in another tab, so it doesn’t count again."

test "a day that's open in two tabs counts only where it's finished first"
    with Dealer = StackedDeck { seeds: [1381063, 1381063] } {
  set_time_limit(360s)
  original = pause_after(60s)
  other = open_small("/")
  other.click("Pick up your day")
  (first, second) = if each(true, false) { (original, other) } else { (other, original) }
  carry_on(first, 15s)
  expect errors(first)[0] == "26.2 points" and not first.is_visible(repeat_notice)
  saved = everything_saved(first)

  // Having seen the truth, the player does better, and pauses on the way.
  second.click("Carry on")
  second.type("Your forecast, in percent cats", "{Storm(:downpour, 1381063).mix_at(719)}")
  wait(1s)
  second.click("Pause")
  expect second.stored(:unsent, day_key) is none
  carry_on(second, 14s)
  expect errors(second)[0] < "26.2 points"
  expect second.is_visible(repeat_notice) and not second.is_visible("New best")
  expect everything_saved(second) == saved and saved_keys(second) == ["almanac/downpour/1/1381063"]

  // The same storm on another day is no repeat.
  second.click("Another day")
  second.click("Pause")
  carry_on(second, 75s)
  expect not second.is_visible(repeat_notice) and saved_keys(second).size == 2
}

test "it doesn't count again if an earlier version of the page has finished it" {
  set_time_limit(180s)
  tab = pause_after(1s)
  day = PausedDay.read(tab.stored(:unsent, day_key) else "") else panic("nothing was kept")
  tab.store(:local, "finished/{day.id}", "yes")
  carry_on(tab, 74s)
  expect tab.is_visible(repeat_notice) and saved_keys(tab).is_empty()
}

test "it counts once if both tabs play it at the same time" {
  set_time_limit(180s)
  first = pause_after(66s)
  second = open_small("/")
  second.click("Pick up your day")
  first.click("Carry on")
  carry_on(second, 9s)
  expect errors(first) == errors(second) and saved_keys(first) == ["almanac/downpour/1/1381063"]
  expect first.is_visible(repeat_notice) != second.is_visible(repeat_notice)
}

test "finishing or giving up a day leaves the one that another tab has paused since" {
  set_time_limit(240s)
  first = pause_after(66s)
  second = start_day()
  second.click("Start anyway")
  wait(1s)
  second.click("Pause")
  second.close()
  is_finishing = each(true, false)
  if is_finishing {
    carry_on(first, 9s)
    first.click("Change the rain")
  } else {
    first.click("Give up this day")
    expect asks_about(first, "This day will be gone for good.")
    first.click("Give it up")
  }

  expect offers(first) == ["Downpour, paused at 8:10 am"]
  expect saved_keys(first).size == if is_finishing { 1 } else { 0 }
}

test "a welcome follows another tab's pauses, and never picks up a day that has gone" {
  set_time_limit(120s)
  welcome = open_small("/")
  playing = pause_after(1s)
  wait(100ms)
  expect offers(welcome) == ["Downpour, paused at 8:10 am"]
  carry_on(playing, 1s)
  playing.click("Pause")
  wait(100ms)
  expect offers(welcome) == ["Downpour, paused at 8:20 am"]

  welcome.store(:unsent, day_key, none, is_heard: false)
  welcome.click("Pick up your day")
  expect offers(welcome).is_empty() and welcome.is_visible("Start the day")
}

fn hold(tab: BrowserTab, key: Str, time: Duration) {
  tab.key_down(key)
  wait(time)
  tab.key_up(key)
}

// At 25 frames a second, the pause comes partway through a tick, with the needle between two
// points.
fn paper_after_pause(is_picked_up: Bool) -> Text {
  tab = open_small("/?rain=cloudburst&storm=1305033")
  tab.set_frame_rate(25)
  tab.click("Start the day")
  wait(1s)
  hold(tab, "right", 160ms)
  tab.click("Pause")
  day = PausedDay.read(tab.stored(:unsent, day_key) else "") else panic("nothing was kept")
  expect day.elapsed_ms % 100 != 0 and day.needle != day.needle.round()
  if is_picked_up {
    tab.reload()
    tab.click("Pick up your day")
  }

  wait(840ms)
  tab.click("Carry on")
  hold(tab, "right", 160ms)
  wait(840ms)
  tab.set_frame_rate(10)
  wait(74s)
  expect tab.is_visible("Another day")
  paper = tab.screen()
  tab.close()
  paper
}

test "a day that's picked up gets the same paper as after an ordinary pause" {
  set_time_limit(240s)
  expect paper_after_pause(true) == paper_after_pause(false)
}

fn asks_about(tab: BrowserTab, day: Str) -> Bool {
  tab.texts(css("dialog.confirm")).any(text => text.contains(day)) and tab.is_focused("Keep it")
}

fn is_asking(tab: BrowserTab) -> Bool { tab.count(css("dialog.confirm")) > 0 }

fn offers_in_new_tab() -> List<Text> {
  tab = open_small("/")
  found = offers(tab)
  tab.close()
  found
}

test "starting a day asks about the kept one, and a no leaves that and the page's link" {
  set_time_limit(240s)
  pause_after(26s).close()
  tab = open_small("/?rain=cloudburst&storm=42")
  welcome = tab.screen()
  for answer in ["enter", "escape"] {
    tab.press("enter")
    expect asks_about(tab, "Downpour, paused at 12:20 pm")
    tab.press("right")
    wait(1s)
    tab.press(answer)
    expect tab.screen() == welcome and offers_in_new_tab() == ["Downpour, paused at 12:20 pm"]
  }

  tab.click("Start the day")
  tab.click("Start anyway")
  expect tab.texts(css(".clock")) == ["8:00 am"] and tab.is_focused(css("#needle"))
  wait(75s)
  expect tab.texts(css(".masthead span"))[0] == "Cloudburst, storm no. 42"
  tab.click("Another day")
  expect not is_asking(tab) and tab.texts(css(".clock")) == ["8:00 am"]
}

test "two taps on a phone's offer don't give the day up" {
  set_time_limit(120s)
  tab = pause_after(26s)
  tab.resize(375, 553)
  tab.reload()
  offer = tab.bounding_box("Pick up your day")
  tab.tap("Pick up your day")
  wait(600ms)
  pause = tab.bounding_box(css("dialog"))
  (x, y) = (offer.x + offer.width / 2.0, offer.y + offer.height / 2.0)
  tab.finger_down(css("dialog"), x - pause.x, y - pause.y)
  tab.finger_up()
  if is_asking(tab) { tab.press("escape") }
  wait(1s)
  expect tab.is_visible("Rain stopped play")
  expect readings(tab) == ["50 dogs", "50% cats", "12:20 pm", "46 s left", "52 cats"]
  tab.reload()
  expect offers(tab) == ["Downpour, paused at 12:20 pm"]
}

test "the question names the day as it's kept now, in tabs that haven't seen its latest pause" {
  set_time_limit(240s)
  paper = finish_day("/?rain=drizzle&storm=1")
  first = pause_after(12s)
  second = open_small("/")
  second.click("Pick up your day")
  carry_on(second, 48s)
  second.click("Pause")
  second.close()

  for (tab, button) in [(first, "Give up this day"), (paper, "Another day")] {
    before = tab.screen()
    tab.click(button)
    expect asks_about(tab, "Downpour, paused at 6:00 pm")
    tab.click("Keep it")
    expect tab.screen() == before and offers_in_new_tab() == ["Downpour, paused at 6:00 pm"]
  }

  paper.click("Another day")
  paper.click("Start anyway")
  expect paper.texts(css(".clock")) == ["8:00 am"] and offers_in_new_tab().is_empty()
}

test "a yes drops no day that another tab paused while the question was open"
    with Dealer = StackedDeck { seeds: [1381063, 1596369, 1500000] } {
  set_time_limit(180s)
  is_same_day = each(true, false)
  other = start_day()
  tab = if is_same_day { open_small("/") } else { pause_after(0s) }
  if is_same_day {
    other.click("Pause")
    wait(100ms)
    tab.click("Pick up your day")
    other.click("Carry on")
  }

  (button, yes) = each(("Give up this day", "Give it up"), ("Start the day", "Start anyway"))
  if button == "Start the day" { tab.reload() }
  tab.click(button)
  expect asks_about(tab, "Downpour, paused at 8:00 am")
  wait(1s)
  other.click("Pause")
  later = other.stored(:unsent, day_key)
  tab.click(yes)
  expect later is not none and tab.stored(:unsent, day_key) == later
  expect not is_asking(tab) and not tab.is_visible("Rain stopped play")
}

test "no key runs the day under the question, or is left held by it" {
  tab = start_day()
  tab.key_down("right")
  tab.press("p")
  tab.click("Give up this day")
  tab.key_up("right")
  tab.press("p")
  wait(1s)
  expect asks_about(tab, "Downpour, paused at 8:00 am")
  tab.press("escape")
  wait(1s)
  carry_on(tab, 1s)
  expect tab.texts(css(".reading, .clock")) == ["52% cats", "8:10 am"]
}

test "the yes never appears under the button that asked for it" {
  set_time_limit(180s)
  tab = pause_after(1s)
  for (button, yes) in [("Give up this day", "Give it up"), ("Start the day", "Start anyway")] {
    for (width, height) in [(320, 454), (375, 553), (390, 844), (667, 375), (1280, 800)] {
      tab.resize(width, height)
      pressed = tab.bounding_box(button)
      tab.click(button)
      expect not pressed.overlaps(tab.bounding_box(yes))
      tab.click("Keep it")
    }

    tab.reload()
  }
}
