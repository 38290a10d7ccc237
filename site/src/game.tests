import test_tabs { BrowserTab, css, role, wait }
import ./helpers { give_up, start_day }

with test_tabs

fn clock(tab: BrowserTab) -> Text { tab.texts(css(".clock"))[0] }

test "the clock runs at an hour in six seconds" {
  tab = start_day()
  wait(6s)
  expect clock(tab) == "9:00 am" and tab.texts(role(:timer)) == ["66 s left"]
}

test "on a slow screen the day takes one step a frame" {
  tab = start_day()
  tab.set_frame_rate(2)
  wait(6s)
  expect clock(tab) == "8:12 am"
}

test "a pause stops the day, however it's begun and ended" {
  set_time_limit(180s)
  tab = start_day()
  wait(1s)
  match each("button", "key", "hiding") {
    "button" => tab.click("Pause")
    "key" => tab.press("p")
    else => {
      tab.hide()
      wait(1m)
      tab.show()
    }
  }

  wait(2s)
  expect tab.is_visible("Rain stopped play")
  match each("button", "p", "escape") {
    "button" => tab.click("Carry on")
    key => tab.press(key)
  }

  expect clock(tab) == "8:10 am"
  wait(1s)
  expect clock(tab) == "8:20 am"
}

test "a key that's let go during a pause doesn't stick" {
  tab = start_day()
  tab.key_down("right")
  tab.press("p")
  tab.key_up("right")
  tab.click("Carry on")
  wait(2s)
  expect tab.texts(css(".reading")) == ["52% cats"]
}

test "a key that's still held doesn't slide the needle behind the pause screen" {
  tab = start_day()
  tab.key_down("right")
  tab.press("p")
  wait(2s)
  tab.key_up("right")
  tab.click("Carry on")
  expect tab.texts(css(".reading")) == ["52% cats"]
}

test "a pause holds the needle still, whatever had hold of it" {
  set_time_limit(120s)
  tab = start_day()
  grip = each("key", "mouse", "finger", "slider")
  target = if grip == "slider" { css("#needle") } else { css("canvas") }
  middle = tab.bounding_box(target).width / 2.0
  match grip {
    "key" => tab.key_down("left")
    "finger" => tab.finger_down(target, middle, 10.0)
    else => {
      tab.point_at(target, middle, 10.0)
      tab.pointer_down()
    }
  }

  tab.press("p")
  before = (tab.texts(css(".reading")), tab.value(css("#needle")))
  if grip == "finger" {
    tab.finger_move(css("dialog"), 20.0, 10.0)
  } else {
    tab.point_at(css("dialog"), 20.0, 10.0)
  }

  wait(1s)
  expect tab.is_visible("Rain stopped play")
  expect (tab.texts(css(".reading")), tab.value(css("#needle"))) == before
}

test "a day that's given up leaves nothing behind" {
  tab = start_day()
  tab.press("left")
  wait(3s)
  tab.click("Pause")
  give_up(tab)
  tab.click("Start the day")
  expect clock(tab) == "8:00 am"
  expect tab.texts(css(".tally, .reading")) == ["0 dogs", "50% cats", "0 cats"]
}

test "a day that's over can't be paused and given up" {
  set_time_limit(180s)
  tab = start_day()
  wait(72s)
  tab.press("p")
  tab.hide()
  tab.show()
  expect not tab.is_visible("Give up this day") and not tab.is_visible("Pause")
  wait(3s)
  expect tab.is_visible("Another day")
}
