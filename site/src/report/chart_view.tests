import test_tabs { BrowserTab, TestColor, css, wait }
import ../helpers { finish_day_chasing_dogs, finish_known_day }

with test_tabs

const inks: List<(Text, TestColor)> = [
  ("paper", TestColor { r: 248, g: 241, b: 225 }),
  ("truth", TestColor { r: 43, g: 37, b: 48 }),
  ("player", TestColor { r: 200, g: 30, b: 74 }),
  ("forecaster", TestColor { r: 13, g: 133, b: 119 }),
  ("amber", TestColor { r: 156, g: 87, b: 0 }),
  ("green", TestColor { r: 44, g: 112, b: 40 }),
  ("slow", TestColor { r: 234, g: 218, b: 191 }),
  ("missed", TestColor { r: 241, g: 210, b: 203 }),
  ("streak", TestColor { r: 245, g: 210, b: 87 }),
  ("chased", TestColor { r: 211, g: 194, b: 242 }),
  ("cat", TestColor { r: 224, g: 123, b: 26 }),
  ("dog", TestColor { r: 63, g: 116, b: 201 }),
]

fn pixel_at(tab: BrowserTab, time: F64, percent: F64) -> TestColor {
  box = tab.bounding_box(css("#chart"))
  x = 40.0 + (box.width - 48.0) * time / 720.0
  y = 46.0 + (box.height - 84.0) * (100.0 - percent) / 100.0
  tab.color_at(css("#chart"), x, y)
}

// Names the color that a point of the chart is nearest to, as it looks over the paper.
fn ink_at(tab: BrowserTab, time: F64, percent: F64) -> Text {
  (seen, paper) = (pixel_at(tab, time, percent), inks[0].1)
  nearest = inks.min_by(((_, ink)) => {
    [(seen.r, paper.r, ink.r), (seen.g, paper.g, ink.g), (seen.b, paper.b, ink.b)].sum(
      ((over, under, wanted)) => ((over * seen.a + under * (255 - seen.a)) / 255 - wanted).abs()
    )
  })

  (nearest else panic("there are inks")).0
}

test "the chart draws each line and mark where the day put it" {
  set_time_limit(180s)
  tab = finish_known_day()
  tab.resize(1280, 800, pixel_ratio: 2.0)
  wait(200ms)

  // During the missed change, the three lines are well apart.
  expect [80.0, 68.0, 15.0].map(percent => ink_at(tab, 361.0, percent))
    == ["truth", "forecaster", "player"]
  expect [30.0, 8.0].map(percent => ink_at(tab, 361.0, percent)) == ["missed", "paper"]

  // The slow change is shaded until the player followed it, and the one that was caught isn't.
  expect [150.0, 170.0].map(time => ink_at(tab, time, 68.0)) == ["slow", "paper"]
  expect ink_at(tab, 619.0, 29.0) == "paper"

  // The changes were slow, missed, in place, ahead and caught. Each one's number has the same color
  // as its number and its verdict in the table.
  changes = [112.0, 300.0, 442.0, 533.0, 616.0]
  expect changes.map(time => ink_at(tab, time - 5.5, 112.3))
    == ["amber", "player", "truth", "green", "green"]
  for i, time in changes {
    (seen, row) = (pixel_at(tab, time - 5.5, 112.3), ".changes tbody tr:nth-child({i + 1})")
    color = "rgb({seen.r}, {seen.g}, {seen.b})"
    expect tab.attribute(css("{row} .numeral"), "style") == "background-color: {color};"
    expect tab.attribute(css("{row} .badge"), "style") == "color: {color};"
  }

  expect tab.texts(css("figcaption span"))[3..] == ["Slow", "Missed", "Lucky streak", "Chased"]

  // Before any animal has fallen, the forecaster's range is from 14% to 86%.
  is_shaded = [12.0, 16.0, 84.0, 88.0].map(percent => pixel_at(tab, 2.0, percent).a > 0)
  expect is_shaded == [false, true, true, false]

  // Only the streak that was chased has a column.
  expect [95.0, 430.0].map(time => ink_at(tab, time, 97.0)) == ["chased", "paper"]
  expect [429.8, 460.0].map(time => ink_at(tab, time, -6.6)) == ["streak", "paper"]

  // The first animal was a dog, and the second a cat.
  expect [5.5, 7.5].map(time => ink_at(tab, time, 104.5)) == ["paper", "cat"]
  expect [5.5, 7.5].map(time => ink_at(tab, time, -4.5)) == ["dog", "paper"]
}

test "a dog streak and a cat streak that are side by side are both marked" {
  set_time_limit(180s)
  tab = finish_day_chasing_dogs()
  tab.resize(1280, 800, pixel_ratio: 2.0)
  wait(200ms)
  expect [250.0, 270.0].map(time => ink_at(tab, time, -6.6)) == ["streak", "paper"]
  expect [250.0, 270.0].map(time => ink_at(tab, time, 106.6)) == ["paper", "streak"]
  expect [250.0, 270.0].map(time => ink_at(tab, time, 97.0)) == ["chased", "paper"]
}
