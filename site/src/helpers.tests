// Steps that the page tests share.
import test_tabs { BrowserTab, open_blank_tab }

// At ten frames a second each frame is one tick. A small window is much quicker to paint.
pub fn open_small(address: Str) -> BrowserTab {
  tab = open_blank_tab()
  tab.resize(360, 480)
  tab.set_frame_rate(10)
  tab.visit(address)
  tab
}

pub fn start_day(address: Str = "/") -> BrowserTab {
  tab = open_small(address)
  tab.click("Start the day")
  tab
}
