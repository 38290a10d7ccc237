// The questions that come before a paused day is dropped.
import test_tabs { BrowserTab, css, wait }
import ./dealer { Dealer }
import ./helpers {
  StackedDeck, asks_about, carry_on, finish_day, offers, open_small, pause_after, paused_day_key,
  readings, start_day,
}

with test_tabs, Dealer = StackedDeck { seeds: [1381063, 1596369] }

fn is_asking(tab: BrowserTab) -> Bool { tab.count(css("dialog.confirm")) > 0 }

fn offers_in_new_tab() -> List<Text> {
  tab = open_small("/")
  found = offers(tab)
  tab.close()
  found
}

test "starting a day asks about the kept one, and a no leaves that and the page's link" {
  set_time_limit(240s)
  pause_after(26s).close()
  tab = open_small("/?rain=cloudburst&storm=42")
  welcome = tab.screen()
  for answer in ["enter", "escape"] {
    tab.press("enter")
    expect asks_about(tab, "Downpour, paused at 12:20 pm")
    tab.press("right")
    wait(1s)
    tab.press(answer)
    expect tab.screen() == welcome and offers_in_new_tab() == ["Downpour, paused at 12:20 pm"]
  }

  tab.click("Start the day")
  tab.click("Start anyway")
  expect tab.texts(css(".clock")) == ["8:00 am"] and tab.is_focused(css("#needle"))
  wait(75s)
  expect tab.texts(css(".masthead span"))[0] == "Cloudburst, storm no. 42"
  tab.click("Another day")
  expect not is_asking(tab) and tab.texts(css(".clock")) == ["8:00 am"]
}

test "starting another day drops the kept one as soon as the player says yes" {
  set_time_limit(120s)
  tab = pause_after(3s)
  tab.reload()
  tab.click("Drizzle")
  tab.click("Start the day")
  tab.click("Start anyway")
  expect tab.stored(:unsent, paused_day_key) is none
  wait(12s)
  tab.click("Pause")
  tab.reload()
  expect offers(tab) == ["Drizzle, paused at 10:00 am"]
}

test "two taps on a phone's offer don't give the day up" {
  set_time_limit(120s)
  tab = pause_after(26s)
  tab.resize(375, 553)
  tab.reload()
  offer = tab.bounding_box("Pick up your day")
  tab.tap("Pick up your day")
  wait(600ms)
  pause = tab.bounding_box(css("dialog"))
  (x, y) = (offer.x + offer.width / 2.0, offer.y + offer.height / 2.0)
  tab.finger_down(css("dialog"), x - pause.x, y - pause.y)
  tab.finger_up()
  if is_asking(tab) { tab.press("escape") }
  wait(1s)
  expect tab.is_visible("Rain stopped play")
  expect readings(tab) == ["50 dogs", "50% cats", "12:20 pm", "46 s left", "52 cats"]
  tab.reload()
  expect offers(tab) == ["Downpour, paused at 12:20 pm"]
}

test "the question names the day as it's kept now, in tabs that haven't seen its latest pause" {
  set_time_limit(240s)
  paper = finish_day("/?rain=drizzle&storm=1")
  first = pause_after(12s)
  second = open_small("/")
  second.click("Pick up your day")
  carry_on(second, 48s)
  second.click("Pause")
  second.close()

  for (tab, button) in [(first, "Give up this day"), (paper, "Another day")] {
    before = tab.screen()
    tab.click(button)
    expect asks_about(tab, "Downpour, paused at 6:00 pm")
    tab.click("Keep it")
    expect tab.screen() == before and offers_in_new_tab() == ["Downpour, paused at 6:00 pm"]
  }

  paper.click("Another day")
  paper.click("Start anyway")
  expect paper.texts(css(".clock")) == ["8:00 am"] and offers_in_new_tab().is_empty()
}

test "a yes drops no day that another tab paused while the question was open"
    with Dealer = StackedDeck { seeds: [1381063, 1596369, 1500000] } {
  set_time_limit(180s)
  is_same_day = each(true, false)
  other = start_day()
  tab = if is_same_day { open_small("/") } else { pause_after(0s) }
  if is_same_day {
    other.click("Pause")
    wait(100ms)
    tab.click("Pick up your day")
    other.click("Carry on")
  }

  (button, yes) = each(("Give up this day", "Give it up"), ("Start the day", "Start anyway"))
  if button == "Start the day" { tab.reload() }
  tab.click(button)
  expect asks_about(tab, "Downpour, paused at 8:00 am")
  wait(1s)
  other.click("Pause")
  later = other.stored(:unsent, paused_day_key)
  tab.click(yes)
  expect later is not none and tab.stored(:unsent, paused_day_key) == later
  expect not is_asking(tab) and not tab.is_visible("Rain stopped play")
}

test "no key runs the day under the question, or is left held by it" {
  tab = start_day()
  tab.key_down("right")
  tab.press("p")
  tab.click("Give up this day")
  tab.key_up("right")
  tab.press("p")
  wait(1s)
  expect asks_about(tab, "Downpour, paused at 8:00 am")
  tab.press("escape")
  wait(1s)
  carry_on(tab, 1s)
  expect tab.texts(css(".reading, .clock")) == ["52% cats", "8:10 am"]
}

test "the yes never appears under the button that asked for it" {
  set_time_limit(180s)
  tab = pause_after(1s)
  for (button, yes) in [("Give up this day", "Give it up"), ("Start the day", "Start anyway")] {
    for (width, height) in [(320, 454), (375, 553), (390, 844), (667, 375), (1280, 800)] {
      tab.resize(width, height)
      pressed = tab.bounding_box(button)
      tab.click(button)
      expect not pressed.overlaps(tab.bounding_box(yes))
      tab.click("Keep it")
    }

    tab.reload()
  }
}
