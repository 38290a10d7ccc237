import test_tabs { css, wait }
import ./helpers { start_day }

test "sound is off until it's asked for, and the day plays on with it" with test_tabs {
  tab = start_day()
  expect tab.attribute("Sound", "aria-pressed") == "false"
  tab.click("Sound")
  wait(3s)
  expect tab.attribute("Sound", "aria-pressed") == "true"
  expect tab.texts(css(".clock")) == ["8:30 am"]
  tab.press("s")
  expect tab.attribute("Sound", "aria-pressed") == "false"
}
