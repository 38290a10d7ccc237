import math { pi }
import test_tabs { BrowserTab, TestColor, css, wait }
import ../helpers { finish_day, finish_known_day, species_seen }
import ../rules/storm { Storm }

with test_tabs

fn moment(tab: BrowserTab) -> Text { tab.texts(css("time"))[0] }

fn color_on_dial(tab: BrowserTab, percent: F64) -> TestColor {
  box = tab.bounding_box(css("#rerun"))
  (angle, reach) = (percent / 100.0 * pi, box.height * 0.05)
  tab.color_at(
    css("#rerun"),
    box.width / 2.0 - reach * angle.cos(),
    box.height * 0.96 - reach * angle.sin(),
  )
}

test "pointing at the chart shows that moment's three needles, and its animals" {
  set_time_limit(180s)
  tab = finish_known_day()
  expect moment(tab) == "9:52 am"
  tab.resize(1280, 800, pixel_ratio: 2.0)
  width = tab.bounding_box(css("#chart")).width
  tab.point_at(css("#chart"), 40.0 + (width - 48.0) * 361.5 / 720.0, 100.0)
  wait(200ms)
  expect moment(tab) == "2:01 pm"
  expect tab.texts(css(".readings span")) == ["Truth 80%", "Forecaster 68%", "You 15%"]
  expect color_on_dial(tab, 80.0) == TestColor { r: 43, g: 37, b: 48, a: 255 }
  expect color_on_dial(tab, 68.0) == TestColor { r: 13, g: 133, b: 119, a: 255 }
  expect color_on_dial(tab, 15.0) == TestColor { r: 200, g: 30, b: 74, a: 255 }

  (animals, box) = (Storm(:downpour, 1).animals, tab.bounding_box(css("#rerun")))
  for tick in 351..361 {
    expect species_seen(tab, css("#rerun"), box, tick, 362 - tick) == animals[tick]
  }

  // The chart's margins count as the ends of the day.
  tab.point_at(css("#chart"), 2.0, 100.0)
  expect moment(tab) == "8:00 am"
  tab.point_at(css("#chart"), width - 2.0, 100.0)
  expect tab.texts(css(".readings span")) == ["Truth 25%", "Forecaster 18%", "You 25%"]
}

test "a clip plays around its moment, and the replay can be stopped and started over" {
  set_time_limit(180s)
  tab = finish_known_day()
  tab.click("Replay the change at 9:52 am")
  expect moment(tab) == "9:32 am"

  // A mouse that only passes over the chart doesn't interrupt it.
  tab.hover(css("#chart"))
  wait(10s)
  expect moment(tab) == "11:00 am"

  tab.click("Replay the streak at 9:33 am")
  wait(1s)
  tab.click("Stop the replay")
  wait(1s)
  expect moment(tab) == "9:23 am"

  tab.type("Time of day", "719")
  tab.click("Play the replay")
  wait(1s)
  expect moment(tab) == "8:10 am"
}

test "on a slow screen the replay takes one step a frame, and stops by itself at the day's end" {
  set_time_limit(180s)
  tab = finish_day("/")
  tab.type("Time of day", "700")
  expect moment(tab) == "7:40 pm"
  tab.set_frame_rate(2)
  tab.click("Play the replay")
  wait(5s)
  expect moment(tab) == "7:50 pm" and tab.is_visible("Stop the replay")
  wait(6s)
  expect moment(tab) == "7:59 pm" and tab.is_visible("Play the replay")
}
