import test_tabs { BrowserTab, css }
import ../dealer { Dealer }
import ../helpers { StackedDeck, open_small, play_out }
import ../rules/helpers as rule_helpers { played, stepped }
import ../rules/storm { Seed, Storm }
import ../rules/units { Percent }
import ./helpers as almanac_helpers { rows, save_day, save_idle_day }

with test_tabs

const storms: List<Seed> = [1305033, 1990126, 1206139, 1855056, 1500000]

fn habits(tab: BrowserTab) -> List<Text> { tab.texts(css(".habits p")) }

fn trend(tab: BrowserTab) -> List<Text> { tab.texts(css(".trend p")) }

fn forecasts_in(seed: Seed) -> List<Percent> {
  played(Storm(:cloudburst, seed), stepped([(0, 50)])).forecast_trace()
}

test "with too few days, the habits and the trend each say how many more they need" {
  tab = open_small("/")
  tab.click("Almanac")
  expect habits(tab) == ["It needs 5 more days to tell your habits."]
  expect trend(tab) == ["It needs 10 more days to show a trend."]
  save_idle_day(tab, :downpour, 1, 1381063)
  expect habits(tab) == ["It needs 4 more days to tell your habits."]
  expect trend(tab) == ["It needs 9 more days to show a trend."]

  // A day that can't be read doesn't count.
  for number in 2..=5 { save_idle_day(tab, :downpour, number, 1381063) }
  tab.store(:unsent, "almanac/downpour/3/1381063", "raining")
  expect habits(tab) == ["It needs 1 more day to tell your habits."]
  expect trend(tab) == ["It needs 6 more days to show a trend."]
}

test "five idle days are too slow, and five like the forecaster's are then improving"
    with Dealer = StackedDeck { seeds: storms } {
  set_time_limit(600s)
  tab = open_small("/")
  tab.click("Cloudburst")
  for day in 0..5 {
    tab.click(if day == 0 { "Start the day" } else { "Another day" })
    play_out(tab)
  }

  tab.click("Almanac")
  expect rows(tab).map(row => "{row.words().list()[5]}") == ["9.6", "14.9", "5.2", "5.6", "17.5"]
  expect habits(tab) == [
    "Too slow",
    "When the animals keep disagreeing with your needle, move it sooner and further.",
    "Over days 1 to 5, 18 of 35 changes were late. Of 100 streaks, you chased 0 and the "
      + "forecaster 27.",
  ]
  expect trend(tab) == ["It needs 5 more days to show a trend."]

  for i, seed in storms { save_day(tab, :cloudburst, 6 + i, seed, forecasts_in(seed)) }

  expect habits(tab) == [
    "No bad habit stands out",
    "Over days 6 to 10, 0 of 35 changes were late. Of 100 streaks, you chased 27 and the "
      + "forecaster 27.",
  ]
  expect trend(tab) == [
    "Improving",
    "Your average gap went from 10.6 to 0.0, between the five days before and the last five.",
  ]
}

test "five days like the forecaster's from an earlier version, and then five idle, are slipping" {
  set_time_limit(120s)
  tab = open_small("/")
  for i, seed in storms {
    save_day(tab, :cloudburst, 1 + i, seed, forecasts_in(seed), area: :local)
    save_idle_day(tab, :cloudburst, 6 + i, seed)
  }

  tab.click("Cloudburst")
  tab.click("Almanac")
  expect rows(tab).map(row => row.words().list()[..3].join(" "))
    == List.filled_by(10, i => "Day {10 - i} {storms[(9 - i) % 5]}")
  expect trend(tab) == [
    "Slipping",
    "Your average gap went from 0.0 to 10.6, between the five days before and the last five.",
  ]
  expect habits(tab) == [
    "Too slow",
    "When the animals keep disagreeing with your needle, move it sooner and further.",
    "Over days 6 to 10, 18 of 35 changes were late. Of 100 streaks, you chased 0 and the "
      + "forecaster 27.",
  ]
}

test "a needle that only ever jumps at the last animal has both habits, each with its advice" {
  tab = open_small("/")
  for i, seed in storms {
    needles: List<Percent> = Storm(:cloudburst, seed).animals.map(animal => match animal {
      some(:cat) => 100
      some(:dog) => 0
      none => 50
    })

    save_day(tab, :cloudburst, 1 + i, seed, needles)
  }

  tab.click("Cloudburst")
  tab.click("Almanac")
  expect habits(tab)[..4] == [
    "Too slow",
    "When the animals keep disagreeing with your needle, move it sooner and further.",
    "Too jumpy",
    "A few alike are often just luck, so let a run go on a little before you swing.",
  ]
}
