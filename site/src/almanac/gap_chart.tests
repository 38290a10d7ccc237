import test_tabs { BrowserTab, TestColor, css, wait }
import ../helpers { open_small }
import ../rules/helpers as rule_helpers { stepped }
import ../rules/storm { Storm }
import ./helpers as almanac_helpers { rows, save_day, save_idle_day }

with test_tabs

const player = TestColor { r: 200, g: 30, b: 74, a: 255 }
const forecaster = TestColor { r: 13, g: 133, b: 119, a: 255 }

// `across` is a share of the plot's width. Its scale is taken to run from `low` to 20 points.
fn pixel_at(tab: BrowserTab, across: F64, gap: F64, low: F64) -> TestColor {
  box = tab.bounding_box(css("#gaps"))
  y = 10.0 + (box.height - 36.0) * (20.0 - gap) / (20.0 - low)
  tab.color_at(css("#gaps"), 40.0 + (box.width - 48.0) * across, y)
}

test "the chart has each gap, oldest first, and the forecaster's line at zero" {
  set_time_limit(120s)
  tab = open_small("/")
  truth =
    stepped(Storm(:downpour, 1381063).spells().map(spell => (Int(spell.start), Int(spell.mix))))
  save_idle_day(tab, :downpour, 9, 1381063)
  save_day(tab, :downpour, 10, 1381063, truth)
  save_idle_day(tab, :cloudburst, 1, 1305033)
  tab.click("Almanac")
  expect rows(tab)[0] == "Day 10 1381063 0.0 9.5 −9.5 0 of 4 0 7 12"
  expect tab.name_of(css("#gaps"))
    == "A chart of your gaps, oldest first: day 9, 16.7; day 10, −9.5"

  tab.resize(1280, 800, pixel_ratio: 2.0)
  wait(200ms)
  expect pixel_at(tab, 0.25, 16.7, -10.0) == player and pixel_at(tab, 0.75, -9.5, -10.0) == player
  expect pixel_at(tab, 0.75, 16.7, -10.0).a == 0
  expect pixel_at(tab, 0.1, 0.0, -10.0) == forecaster

  tab.click("Cloudburst")
  wait(200ms)
  expect pixel_at(tab, 0.5, 17.5, -5.0) == player and pixel_at(tab, 0.5, 0.0, -5.0) == forecaster
}
