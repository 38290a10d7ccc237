// Steps that the page tests share.
import test_tabs { BrowserTab, open_blank_tab, wait }

// At ten frames a second each frame is one tick. A small window is much quicker to paint.
pub fn open_small(address: Str) -> BrowserTab {
  tab = open_blank_tab()
  tab.resize(360, 480)
  tab.set_frame_rate(10)
  tab.visit(address)
  tab
}

pub fn start_day(address: Str = "/") -> BrowserTab {
  tab = open_small(address)
  tab.click("Start the day")
  tab
}

// Plays one known day through to its report. The true mix is 75% from tick 0, then 15% from 112,
// 80% from 300, 20% from 442, 90% from 533 and 25% from 616. The player chases three dogs at tick
// 96, is late for the first change, sleeps through the second, and follows the last two.
//
// The figures that the tests expect of this day were worked out apart from the page's code.
pub fn finish_known_day() -> BrowserTab {
  tab = start_day(address: "/?rain=downpour&storm=1")
  var now = 0
  for (tick, percent) in [(0, 75), (96, 45), (104, 75), (160, 15), (536, 90), (630, 25)] {
    wait(100ms * (tick - now))
    tab.type("Your forecast, in percent cats", "{percent}")
    now = tick
  }

  wait(12s)
  tab
}
