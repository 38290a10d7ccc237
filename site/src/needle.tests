import math { pi }
import random
import test_tabs { BrowserTab, TestColor, css, open_tab, wait }
import ./helpers { start_day }

with test_tabs

fn reading(tab: BrowserTab) -> Text { tab.texts(css(".reading"))[0] }

fn open_slowly() -> BrowserTab {
  tab = open_tab("/")
  tab.set_frame_rate(10)
  tab
}

test "the needle follows the mouse across the window, and stops at the ends" {
  tab = open_slowly()
  width = tab.bounding_box(css("canvas")).width
  for (across, expected) in [(0.05, "0% cats"), (0.32, "25% cats"), (0.95, "100% cats")] {
    tab.point_at(css("canvas"), width * across, 600.0)
    expect reading(tab) == expected
  }
}

test "a finger drags the needle, which stays put if the touch is interrupted" {
  tab = open_slowly()
  width = tab.bounding_box(css("canvas")).width
  tab.finger_down(css("canvas"), width * 0.32, 600.0)
  expect reading(tab) == "25% cats"
  tab.finger_move(css("canvas"), width * 0.68, 500.0)
  tab.cancel_touch()
  expect reading(tab) == "75% cats"
}

test "an arrow key nudges the needle, and sweeps it while held" {
  tab = open_slowly()
  tab.press("right")
  wait(1s)
  expect reading(tab) == "52% cats"
  tab.key_down("left")
  wait(2s)
  expect reading(tab) == "0% cats"
}

test "both arrow keys hold the needle still, until one is let go" {
  tab = start_day()
  tab.key_down("right")
  tab.key_down("left")
  wait(1s)
  expect reading(tab) == "52% cats"
  tab.key_up("right")
  wait(1s)
  expect reading(tab) == "0% cats"
}

test "a key that was held when the tab was hidden is let go" {
  tab = open_slowly()
  tab.key_down("right")
  tab.hide()
  before = reading(tab)
  tab.show()
  wait(2s)
  expect reading(tab) == before and before != "100% cats"
}

test "the dial points where the slider is set, even with reduced motion" {
  tab = open_slowly()
  tab.set_reduced_motion(each(false, true))
  tab.reload()
  wait(200ms)
  tab.type("Your forecast, in percent cats", "75")
  wait(200ms)
  box = tab.bounding_box(css("canvas"))
  (pivot_x, pivot_y, reach) = (box.width / 2.0, box.height * 0.96, 50.0 * (pi / 4.0).sin())
  crimson = TestColor { r: 200, g: 30, b: 74, a: 255 }
  expect tab.color_at(css("canvas"), pivot_x + reach, pivot_y - reach) == crimson
  expect tab.color_at(css("canvas"), pivot_x - reach, pivot_y - reach) != crimson
}

// How far across the window a finger is when it means this share.
fn x_of(tab: BrowserTab, percent: Int) -> F64 {
  tab.bounding_box(css("canvas")).width * (0.14 + 0.0072 * F64(percent))
}

test "a second finger leaves the needle alone until the first is lifted" {
  set_time_limit(120s)
  tab = start_day()
  window = css("canvas")
  tab.finger_down(window, x_of(tab, 74), 200.0)
  always(
    () => reading(tab) == "74% cats",
    () => {
      tab.finger_down(window, 2.0, 100.0, finger: 2)
      tab.finger_move(window, 30.0, 120.0, finger: 2)
      tab.finger_up(finger: 2)
      tab.finger_down(window, 2.0, 100.0, finger: 2)
      tab.finger_up()
    },
  )

  tab.finger_move(window, x_of(tab, 20), 100.0, finger: 2)
  expect reading(tab) == "20% cats"

  tab.press("p")
  tab.finger_up(finger: 2)
  tab.click("Carry on")
  tab.finger_down(window, x_of(tab, 60), 200.0, finger: 3)
  expect reading(tab) == "60% cats"
}

data Finger { number: Int, is_on_slider: Bool }

test "however three fingers come and go, only the earliest moves the needle from the window" {
  set_time_limit(240s)
  tab = start_day()
  var rng = random.new(each(1, 2, 3))
  var down = List<Finger>()
  for step in 0..40 {
    (number, share, before) = (1 + rng.below(3), rng.below(101), reading(tab))
    at = down.find_where(finger => finger.number == number)
    if at is some(i) and rng.below(3) == 0 {
      tab.finger_up(finger: number)
      _ = down.remove(i)
      expect (step, reading(tab)) == (step, before)
      continue
    }

    finger = if at is some(i) {
      copy down[i]
    } else {
      Finger { number, is_on_slider: rng.below(3) == 0 }
    }

    target = css(if finger.is_on_slider { "#needle" } else { "canvas" })
    x = if finger.is_on_slider { 20.0 + 2.0 * F64(share) } else { x_of(tab, share) }
    y = if finger.is_on_slider { 14.0 } else { 50.0 + F64(step) }
    if at is none {
      tab.finger_down(target, x, y, finger: number)
      down.push(finger)
    } else {
      tab.finger_move(target, x, y, finger: number)
    }

    if finger.is_on_slider { continue }
    expect (step, reading(tab)) == (step, if down[0] == finger { "{share}% cats" } else { before })
  }
}

test "a finger that's lifted over the paper has no hold on the next day" {
  set_time_limit(180s)
  tab = start_day()
  tab.finger_down(css(each("canvas", "#needle")), 100.0, 14.0)
  wait(75s)
  tab.finger_up()
  tab.click("Another day")
  tab.finger_down(css("canvas"), x_of(tab, 60), 200.0, finger: 2)
  expect reading(tab) == "60% cats"
}

test "a finger that strays up from the slider still hands over when it's lifted" {
  tab = start_day()
  tab.finger_down(css("#needle"), 100.0, 14.0)
  tab.finger_move(css("#needle"), 100.0, -60.0)
  tab.finger_down(css("canvas"), 2.0, 100.0, finger: 2)
  tab.finger_up()
  tab.finger_move(css("canvas"), x_of(tab, 20), 100.0, finger: 2)
  expect reading(tab) == "20% cats"
}
